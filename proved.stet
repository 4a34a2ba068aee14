// Callers of the package that are only here to be proved, for claims that no one function can make.
// The first half is about sequences of calls by any threads. The second is about input that a
// caller chooses freely, which must never crash or hang the kernel.

import ./src/chain { File }
import ./src/descriptors { Descriptor, DescriptorNumber }
import ./src/limits { Limits }
import ./src/process { Process, Released, Thread, ThreadId, out_of_ids }
import ./src/program { Addresses, Program, Request, promised_exit_word_size }
import ./src/refusal { OpenError }
import ./src/signals { Action, Signal }

// A file system that could hold anything, and fail on any path with any error.
pub data Files { stored: Map<List<u8>, File>, errors: Map<List<u8>, OpenError> }

fn Files.open(self, path: [u8]) -> File? fails OpenError {
  if @errors.get(path) is some(error) { fail error }
  @stored.get(path)
}

// Something that any thread, or the kernel, might do while a thread replaces the program.
pub type Call =
  | spawn(Thread)
  | set_thread(Thread)
  | write(u64, List<u8>)
  | set_exit_word(u64)
  | exit
  | begin(Program)
  | finish
  | switch_to(Program)
  | exec(Request, Files)
  | exec_at(Addresses, Files)
  | open_descriptor(Int, Descriptor)
  | close_descriptor(Int)
  | set_action(Int, Action)
  | kernel_put(Int, Descriptor)  // The kernel makes these three directly on the tables.
  | kernel_close(Int)
  | kernel_set_action(Int, Action)

fn Call.is_by_kernel(self) -> Bool {
  self is :kernel_put(_, _) | :kernel_close(_) | :kernel_set_action(_, _)
}

fn Call.edits_tables(self) -> Bool {
  @is_by_kernel() or self is :open_descriptor(_, _) | :close_descriptor(_) | :set_action(_, _)
}

// Two live threads try to replace the program. The one that gets there first proceeds and the other
// doesn't, whatever calls come between them, even if those finish the replacement.
pub fn race(
  edit process: Process,
  first: (ThreadId, Program),
  between: [(ThreadId, Call)],
  second: (ThreadId, Program),
) -> (Bool, Bool) {
  require process.winner() is none and first.0 != second.0
  require process.threads.has(first.0) and process.threads.has(second.0)
  claim result == (true, false)

  has_first_won = attempt(edit process, first.0, :begin(first.1))
  for (caller, call) in between {
    invariant process.must_stop(second.0)

    _ = attempt(edit process, caller, call)
  }

  (has_first_won, attempt(edit process, second.0, :begin(second.1)))
}

// A live thread begins a replacement, and then any threads make any calls, up to the one that
// finishes it. Returns the id that `begin_exec` gave, and whether a call finished it.
pub fn replace_in_steps(
  edit process: Process,
  winner: ThreadId,
  program: Program,
  calls: [(ThreadId, Call)],
) -> (ThreadId, Bool) {
  require process.winner() is none and process.threads.has(winner)
  spec is_quiet = every (_, call) in calls { not call.edits_tables() }
  spec never_writes = (old process).has_no_exit_words()
    and every (_, call) in calls { call is not :write(_, _) | :set_exit_word(_) }
  spec keeps_masks = every (caller, call) in calls {
    not (caller == winner and call is :set_thread(_))
  }

  // The program is the old one until the end, and then it's the winner's, which no write reached.
  claim if result.1 {
    identical(process.program, program)
  } else {
    process.program.differs_only_in_writes(old process.program)
      and (not never_writes or identical(process.program, old process.program))
  }

  claim result.1 or process.is_switching_to(winner, program)

  // The id that the winner was told names no thread until the end, and then it's the only one.
  claim (old process).is_next_id(result.0) and process.threads.has(result.0) == result.1
  claim if result.1 { process.threads.size == 1 }

  // The steps keep what a whole `exec` keeps, apart from what the threads change for themselves.
  claim if result.1 and is_quiet { process.is_successor_of(old process, result.0) }
  claim if result.1 and keeps_masks { process.has_masks_of(result.0, old process, winner) }

  new_thread = process.begin_exec(winner, program) catch _ { never }
  for (caller, call) in calls {
    invariant process.is_switching_to(winner, program) and process.is_next_id(new_thread)
    invariant if is_quiet {
      identical(process.descriptors, old process.descriptors)
        and identical(process.signals, old process.signals)
    }

    invariant if never_writes {
      process.has_no_exit_words() and identical(process.program, old process.program)
    }

    invariant if keeps_masks { process.has_masks_of(winner, old process, winner) }

    if attempt(edit process, caller, call) and call is :finish { return (new_thread, true) }
  }

  (new_thread, false)
}

// The steps as the README gives them always finish the replacement.
pub fn replace_in_order(edit process: Process, winner: ThreadId, program: Program) -> Released? {
  require process.winner() is none and process.threads.has(winner)
  claim succeeds
    and result is some(released)
    and released.came_from(old process)
    and process.is_successor_of(old process, released.new_thread)
  claim identical(process.program, program)

  process.begin_exec(winner, program)
  ids = process.threads.keys()
  for index, id in ids {
    invariant every other, _ in process.threads { other == winner or ids[index..].has(other) }
    invariant every later in index..ids.size { process.threads.has(ids[later]) }
    invariant process.is_after_exits(old process)

    if process.must_stop(id) { process.exit_thread(id) }
  }

  prove every other, _ in process.threads { other == winner }
  prove process.threads.size == 1
  process.finish_exec()
}

// A call finishes a replacement, any calls follow, and then one names a thread of the old program,
// or an id below 1, which no thread can have. Returns whether that was accepted, and the process
// just before it, or none if nothing finished.
pub fn call_late(
  edit process: Process,
  finishing: (ThreadId, Call),
  between: [(ThreadId, Call)],
  late: (ThreadId, Call),
) -> (Bool, Process)? {
  require finishing.1 is :finish | :switch_to(_) | :exec(_, _) | :exec_at(_, _)
  require late.1 is not :finish and not late.1.is_by_kernel()  // Those name no thread.
  proved require process.threads.has(late.0) or process.has_gone(late.0) or Int(late.0) < 1
  claim if result is some((is_accepted, before)) { not is_accepted and identical(process, before) }

  if not attempt(edit process, finishing.0, finishing.1) { return none }
  for (caller, call) in between {
    invariant process.has_gone(late.0) or Int(late.0) < 1

    _ = attempt(edit process, caller, call)
  }

  before = process
  (attempt(edit process, late.0, late.1), before)
}

// Any threads make any calls. Returns whether this id named a live thread at any point.
pub fn watch_thread(edit process: Process, id: ThreadId, calls: [(ThreadId, Call)]) -> Bool {
  require not process.must_stop(id)  // That's so of every id in a new process.

  // However a thread went, it's told to stop, and an id that no thread has had isn't.
  claim process.threads.has(id) or process.must_stop(id) == result

  var has_lived = process.threads.has(id)
  for (caller, call) in calls {
    invariant if process.threads.has(id) { has_lived } else { process.must_stop(id) == has_lived }

    _ = attempt(edit process, caller, call)
    if process.threads.has(id) { has_lived = true }
  }

  has_lived
}

// A thread names an exit word, and then any threads make any calls, up to the one that it goes by.
// Returns the address that it last named and the memory that it left, or none if it's still live.
pub fn name_and_go(
  edit process: Process,
  thread: ThreadId,
  address: u64,
  calls: [(ThreadId, Call)],
) -> (u64, Program)? {
  claim if succeeds { (result is none) == process.threads.has(thread) }
  claim if succeeds and result is some((word, memory)) {
    word == 0 or every at in word..word + promised_exit_word_size { memory.peek(at) == 0 }
  }

  process.set_exit_word(thread, address)
  var named = address
  for (caller, call) in calls {
    invariant process.threads.has(thread)
    invariant process.exit_word(thread) == if named == 0 { none } else { named }

    spec before = process
    released = perform(edit process, caller, call) catch _ { continue }
    if caller == thread and call is :set_exit_word(word) { named = word }
    if released is some(handed_back) {
      proof shows_zeros(handed_back, before, thread)
      return (named, handed_back.program)
    }

    if not process.threads.has(thread) { return (named, process.program) }
  }

  none
}

proof fn shows_zeros(released: Released, former: Process, thread: ThreadId) {
  require released.came_from(former)
  claim if former.exit_word(thread) is some(word) {
    every at in word..word + promised_exit_word_size { released.program.peek(at) == 0 }
  }
}

// Makes a call, and returns false if it's refused, or finishes nothing.
fn attempt(edit process: Process, caller: ThreadId, call: Call) -> Bool {
  released = perform(edit process, caller, call) catch _ { return false }
  call is not :finish or released is not none
}

// Makes a call, and returns what's handed back if it finishes a replacement.
fn perform(edit process: Process, caller: ThreadId, call: Call) -> Released? {
  match call {
    :spawn(thread) => _ = process.spawn(caller, thread)
    :set_thread(thread) => process.set_thread(caller, thread)
    :write(address, bytes) => process.write(caller, address, bytes)
    :set_exit_word(address) => process.set_exit_word(caller, address)
    :exit => process.exit_thread(caller)
    :begin(program) => process.begin_exec(caller, program)
    :finish => return process.finish_exec()
    :switch_to(program) => return process.switch_to(caller, program)
    :exec(request, files) => return process.exec(caller, request, path => files.open(path))
    :exec_at(addresses, files) =>
      return process.exec_at(caller, addresses, path => files.open(path))
    :open_descriptor(number, descriptor) => process.open_descriptor(caller, number, descriptor)
    :close_descriptor(number) => process.close_descriptor(caller, number)
    :set_action(signal, action) => process.set_action(caller, signal, action)
    :kernel_put(number, descriptor) =>
      process.descriptors.put(try DescriptorNumber.of(number), descriptor)
    :kernel_close(number) => process.descriptors.close(number)
    :kernel_set_action(signal, action) => process.signals.set_action(try Signal.of(signal), action)
  }

  none
}

// The rest of this file is about input that a caller chooses freely.

// The claims of a function that takes a closure are proved for the closures that it's given, so
// this and the next give `exec` and `exec_at` a file system that could hold anything.
pub fn exec_with_any_files(
  edit process: Process,
  caller: ThreadId,
  request: Request,
  files: Files,
) {
  // No limits, damaged file, failure of `open` or loop of scripts can crash or hang the call.
  claim never panics except [out_of_ids]
  claim terminates

  process.exec(caller, request, path => files.open(path))
}

pub fn exec_at_with_any_files(
  edit process: Process,
  caller: ThreadId,
  addresses: Addresses,
  files: Files,
) {
  // Nor can any addresses, whatever memory holds.
  claim never panics except [out_of_ids]
  claim terminates

  process.exec_at(caller, addresses, path => files.open(path))
}

// Those two take any Limits, and this shows that any numbers can be made into one.
pub fn limits_of_any_size(argument_bytes: Int, stack_bytes: Int) -> [Limits; 3] {
  claim never panics

  [Limits { argument_bytes, stack_bytes }, Limits { argument_bytes }, Limits { stack_bytes }]
}

// Passes on the numbers that a running program chooses, unchecked, to each call that takes one. A
// parameter with a narrower type would panic here, in the caller. `exec_at` takes addresses too,
// but needs a file system, so `exec_at_with_any_files` covers it.
pub fn pass_on_unchecked(
  edit process: Process,
  caller: ThreadId,
  number: Int,
  address: u64,
  descriptor: Descriptor,
  bytes: [u8],
) {
  claim never panics except [out_of_ids]

  process.open_descriptor(caller, number, descriptor) catch _ {}
  process.close_descriptor(caller, number) catch _ {}
  process.set_action(caller, number, :handler(address)) catch _ {}
  process.descriptors.close(number)
  _ = process.descriptors.get(number)
  _ = process.signals.action(number)

  thread = Thread { instruction_pointer: address, stack_pointer: address, signal_stack: address }
  process.set_thread(caller, thread) catch _ {}
  _ = process.spawn(caller, thread) catch _ { caller }
  process.write(caller, address, bytes) catch _ {}
  process.set_exit_word(caller, address) catch _ {}
  _ = process.program.byte_at(address)
  _ = process.program.stack.byte_at(address)
  _ = process.program.executable.byte_at(address)
  _ = process.program.executable.segments.any(segment => segment.has(address))
}
