// What a process does with each signal. Delivering signals is left to the caller.

must only panic explicitly

const signal_count = 64

pub type Signal = Int where 1 <= it <= signal_count

// A set of signals, in which signal n is bit n - 1.
pub type SignalMask = u64

pub type Action = default | ignore | handler(u64)

pub type Signals { actions: [Action; signal_count], pub pending: SignalMask }

pub Signals is Equal

pub fn Signals.new() -> Signals {
  claim result.pending == 0 and every signal: Signal { result.action(signal) == :default }

  Signals { actions: [Action.default; signal_count], pending: 0 }
}

// Returns a signal's action, or none for any integer that isn't a signal.
pub fn Signals.action(self, signal: Int) -> Action? {
  claim (result is not none) == (1 <= signal <= 64)

  @actions[(try Signal.of(signal)) - 1]
}

pub fn Signals.set_action(edit self, signal: Signal, action: Action) {
  claim @action(signal) == action and @differ_only_in(signal, old self)

  @actions[signal - 1] = action
}

// A handler's address means nothing in a new program. An ignored signal stays ignored, which is
// how `nohup` works.
internal fn Signals.reset_handlers(edit self) {
  claim @are_reset_from(old self)

  for edit action in @actions {
    if action is :handler(_) { action = :default }
  }
}

// Whether the pending signals, and every action but this signal's, are as they were in `former`.
pub spec fn Signals.differ_only_in(self, signal: Int, former: Signals) -> Bool {
  @pending == former.pending
    and every other: Signal { other == signal or @action(other) == former.action(other) }
}

// Whether the same signals are ignored and pending as in `former`, and none has a handler.
pub spec fn Signals.are_reset_from(self, former: Signals) -> Bool {
  @pending == former.pending and every signal: Signal {
    @action(signal) == if former.action(signal) == :ignore { Action.ignore } else { :default }
  }
}
