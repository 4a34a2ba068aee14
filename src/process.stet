// A simulated process, and the steps that replace its program:
//
//   1. `begin_exec` is the point of no return. It picks one thread, and tells the others to stop.
//   2. Each of the others sees `must_stop`, and calls `exit_thread`. Until then it's still running
//      the old program, so nothing of that is touched.
//   3. `finish_exec` swaps the program, closes marked descriptors and resets handlers.
//
// No step waits, so a caller with real threads can run each one under a lock.

import ./address { Address }
import ./chain { File }
import ./descriptors { Descriptors, OpenFile }
import ./program { Program, Request }
import ./refusal { Refusal }
import ./signals { SignalMask, Signals }

must only panic explicitly

// A process never uses an id twice, so a call from a thread that has gone is always refused.
pub type ThreadId = distinct Int

pub data Thread {
  instruction_pointer: Address,
  stack_pointer: Address,
  signal_stack: Address? = none,
  blocked: SignalMask = 0,
  pending: SignalMask = 0,
}

pub type Process {
  pub readonly id: Int,
  pub readonly program: Program,
  pub readonly threads: Map<ThreadId, Thread>,
  pub descriptors: Descriptors,
  pub signals: Signals,
  threads_started: Int,
  replacement: Replacement? = none,
}
  claim every id, _ in @threads { Int(id) <= @threads_started }
  claim if @replacement is some(begun) { @threads.has(begun.winner) }

  // No thread but the survivor ever sees the program change.
  claim every pub method { @program == old @program or @threads.size == 1 }

  // No id names a thread both before and after a change of program.
  claim every pub method {
    @program == old @program or every id, _ in @threads { not (old @threads).has(id) }
  }

  // Only finishing a replacement changes the program.
  claim every pub method except [finish_exec, switch_to, exec] { identical(@program, old @program) }

  // An id that has gone never comes back, so an old thread can't run in a new program.
  claim every pub method {
    @threads_started >= old @threads_started
      and every id, _ in @threads { (old @threads).has(id) or Int(id) > old @threads_started }
  }

  // There's no way back from the point of no return, and no other winner or program.
  claim every pub method except [finish_exec] {
    old @replacement is none or identical(@replacement, old @replacement)
  }

pub Process is Equal

// A replacement that has passed the point of no return, and is waiting for siblings to exit.
type Replacement { winner: ThreadId, program: Program }

Replacement is Equal

// What a replacement took from the process, for the caller to release once it holds no lock.
pub data Released { program: Program, closed: Map<Size, OpenFile> }

// The thread that every process starts with.
pub const first_thread = ThreadId(1)

// Returns a process whose one thread is about to start this program.
pub fn Process.new(id: Int, take program: Program) -> Process {
  claim result.id == id and identical(result.program, old program)
  claim result.may_proceed(first_thread) and result.is_starting(first_thread)

  threads = Map.of_pairs([(first_thread, at_start_of(program))])
  Process {
    id,
    program,
    threads,
    descriptors: Descriptors(),
    signals: Signals(),
    threads_started: 1,
  }
}

fn at_start_of(program: Program) -> Thread {
  Thread { instruction_pointer: program.entry(), stack_pointer: program.stack.pointer() }
}

// Starts a sibling of the calling thread. That's refused during a replacement, which could
// otherwise wait forever for its last sibling.
pub fn Process.spawn(edit self, caller: ThreadId, thread: Thread) -> ThreadId fails Refusal {
  claim succeeds == (old self).may_proceed(caller)
  claim if succeeds { Int(result) > old @threads_started } else { identical(self, old self) }
  claim if succeeds {
    @threads.get(result) == thread and @differs_only_in(result, old self)
  }

  @check_caller(caller)
  @threads_started += 1
  @threads[ThreadId(@threads_started)] = thread
  ThreadId(@threads_started)
}

// Records a thread's registers and signal masks. A thread runs until it exits, so this is allowed
// during a replacement too.
pub fn Process.set_thread(edit self, id: ThreadId, thread: Thread) fails Refusal {
  claim succeeds == (old @threads).has(id)
  claim if fails { identical(self, old self) }
  claim if succeeds {
    @threads.get(id) == thread and @differs_only_in(id, old self)
  }

  if not @threads.has(id) { fail :no_such_thread }
  @threads[id] = thread
}

// Any thread may exit but the winner of a replacement, which the new program needs.
pub fn Process.exit_thread(edit self, id: ThreadId) fails Refusal {
  claim succeeds == ((old @threads).has(id) and (old self).winner() != id)
  claim if fails { identical(self, old self) }
  claim if succeeds { not @threads.has(id) and @differs_only_in(id, old self) }

  // A replacement waits for this call, so it's too late for it to go wrong.
  claim never allocates
  claim never panics
  claim terminates

  if not @threads.has(id) { fail :no_such_thread }
  if @winner() == id { fail :replacing }
  @threads.swap_remove(id)
}

// Returns the thread that has begun a replacement, until that's finished.
pub fn Process.winner(self) -> ThreadId? { @replacement?.winner }

// Whether a replacement is waiting for this thread to exit.
pub fn Process.must_stop(self, id: ThreadId) -> Bool {
  @threads.has(id) and @winner() is some(winner) and winner != id
}

fn Process.check_caller(self, caller: ThreadId) fails Refusal {
  if not @threads.has(caller) { fail :no_such_thread }
  if @replacement is not none { fail :replacing }
}

// The point of no return. Of the threads that call this together, only the first succeeds.
pub fn Process.begin_exec(edit self, caller: ThreadId, take program: Program) fails Refusal {
  claim succeeds == (old self).may_proceed(caller)
  claim if fails { identical(self, old self) } else { @winner() == caller }
  claim if succeeds { @is_switching_to(caller, old program) }
  claim identical(self, Process { ..old self, replacement: @replacement })

  // Every sibling is told to stop, and the winner isn't.
  claim if succeeds {
    every id: ThreadId { @must_stop(id) == (@threads.has(id) and id != caller) }
  }

  claim never panics
  claim terminates

  @check_caller(caller)
  @replacement = Replacement { winner: caller, program }
}

// Completes the replacement if every sibling has exited. If one hasn't, or there's no replacement,
// it changes nothing and returns none.
pub fn Process.finish_exec(edit self) -> Released? {
  claim (result is not none) == (old @replacement is not none and old @threads.size == 1)
  claim if result is none { identical(self, old self) }
  claim if result is not none and old @replacement is some(begun) {
    identical(@program, begun.program)
      and @is_successor_of(old self, begun.winner)
      and @has_masks_of(old self, begun.winner)
  }

  claim if result is some(released) { released.came_from(old self) }

  // It's too late to report a failure.
  claim succeeds
  claim never panics
  claim terminates

  if @threads.size > 1 { return none }
  Replacement { winner, program } = try @replacement.take()
  @install(winner, program)
}

fn Process.install(edit self, winner: ThreadId, take program: Program) -> Released {
  claim never allocates

  // Unlike on Linux, the winner keeps its own id. If it took the first thread's, a late call from
  // that thread would pass for one of the new program's.
  edit thread = @threads.get(winner) else panic("the winner can't exit")
  thread = Thread { ..at_start_of(program), blocked: thread.blocked, pending: thread.pending }

  // These come after the siblings have gone, since one could still set a handler or open a file.
  @signals.reset_handlers()
  Released { closed: @descriptors.close_marked(), program: replace(edit @program, program) }
}

// Takes all three steps at once, for a simulation in which siblings can be stopped where they are.
pub fn Process.switch_to(edit self, caller: ThreadId, take program: Program) -> ignorable Released
    fails Refusal {
  claim succeeds == (old self).may_proceed(caller)
  claim if fails { identical(self, old self) }
  claim if succeeds {
    identical(@program, old program)
      and @is_successor_of(old self, caller)
      and @has_masks_of(old self, caller)
      and result.came_from(old self)
  }

  claim never panics
  claim terminates

  // `retain` may allocate, so the survivor's table is built before the point of no return.
  survivor = Map.of_pairs([(caller, @threads.get(caller) else fail :no_such_thread)])
  @begin_exec(caller, program)
  @threads = survivor
  @finish_exec() else panic("only the winner is left")
}

// The whole call: loads a program, and switches to it. `open` returns the file at a path, if there
// is one. If the call fails, the process is unchanged.
pub fn Process.exec(
  edit self,
  caller: ThreadId,
  request: Request,
  open: fn([u8]) -> File?,
) -> ignorable Released fails Refusal {
  claim if fails { identical(self, old self) } else { @is_successor_of(old self, caller) }
  claim if succeeds {
    @has_masks_of(old self, caller) and result.came_from(old self)
  }

  claim if succeeds {
    @program.has_strings_of(request) and @program.is_loaded_from(request, open)
  }

  claim succeeds == ((old self).may_proceed(caller) and request.is_good(open))
  claim if (old self).may_proceed(caller) and request.is_oversized(open) { fails :too_large(_) }

  @check_caller(caller)  // A thread that has already lost is told so, whatever it asked for.
  @switch_to(caller, Program.load(request, open))
}

// Whether a thread is alive, and no replacement is under way.
pub spec fn Process.may_proceed(self, caller: ThreadId) -> Bool {
  @threads.has(caller) and @replacement is none
}

// Whether the other threads and the rest of the process are as they were in `former`.
pub spec fn Process.differs_only_in(self, id: ThreadId, former: Process) -> Bool {
  identical(former, Process {
    ..self,
    threads: former.threads,
    threads_started: former.threads_started,
  })
    and every other: ThreadId {
      other == id or @threads.get(other) == former.threads.get(other)
    }
}

// Whether this is what a replacement by `winner` should make of the process `former`.
pub spec fn Process.is_successor_of(self, former: Process, winner: ThreadId) -> Bool {
  @id == former.id
    and @replacement is none
    and @is_starting(winner)
    and @descriptors.are_unmarked_ones_of(former.descriptors)
    and @signals.are_reset_from(former.signals)
}

// Whether this is the only thread, and it's about to start the program.
pub spec fn Process.is_starting(self, id: ThreadId) -> Bool {
  @threads.size == 1
    and @threads.get(id) is some(thread)
    and thread.instruction_pointer == @program.executable.entry
    and thread.stack_pointer == @program.stack.pointer()
    and thread.signal_stack is none
}

// Whether a thread has the same blocked and pending signals as it had in `former`.
pub spec fn Process.has_masks_of(self, former: Process, id: ThreadId) -> Bool {
  @threads.get(id) is some(now)
    and former.threads.get(id) is some(was)
    and now.blocked == was.blocked
    and now.pending == was.pending
}

// Whether this has all that a replacement takes from `former`, and nothing that's still in use.
pub spec fn Released.came_from(self, former: Process) -> Bool {
  identical(@program, former.program) and former.descriptors.has_marked_files(@closed)
}

// Whether `winner` has passed the point of no return, and this program is waiting to be installed.
pub spec fn Process.is_switching_to(self, winner: ThreadId, program: Program) -> Bool {
  @replacement is some(begun) and begun.winner == winner and identical(begun.program, program)
}

// Whether a thread has been told to stop, or has gone for good.
pub spec fn Process.has_lost(self, id: ThreadId) -> Bool { @must_stop(id) or @has_gone(id) }

// Whether an id has been used, and names no thread now.
pub spec fn Process.has_gone(self, id: ThreadId) -> Bool {
  not @threads.has(id) and Int(id) <= @threads_started
}
