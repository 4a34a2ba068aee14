// This file is only here for its proofs, which are about several calls together.

import ./src/chain { File }
import ./src/process { Process, Thread, ThreadId }
import ./src/program { Program, Request }

// Something that any thread might do while two others race.
pub type Call =
  | spawn(Thread)
  | set_thread(Thread)
  | exit
  | begin(Program)
  | finish
  | switch_to(Program)

// Two live threads try to replace the program. The one that gets there first proceeds and the other
// doesn't, whatever calls come between them, even if those finish the replacement.
pub fn race(
  edit process: Process,
  first: (ThreadId, Program),
  between: [(ThreadId, Call)],
  second: (ThreadId, Program),
) -> (Bool, Bool) {
  require process.winner() is none and first.0 != second.0
  require process.threads.has(first.0) and process.threads.has(second.0)
  claim result == (true, false)

  has_first_won = attempt(edit process, first.0, :begin(first.1))
  for (caller, call) in between {
    invariant process.has_lost(second.0)

    _ = attempt(edit process, caller, call)
  }

  (has_first_won, attempt(edit process, second.0, :begin(second.1)))
}

// Makes a call, and returns false if it's refused.
fn attempt(edit process: Process, caller: ThreadId, call: Call) -> Bool {
  {
    match call {
      :spawn(thread) => _ = process.spawn(caller, thread)
      :set_thread(thread) => process.set_thread(caller, thread)
      :exit => process.exit_thread(caller)
      :begin(program) => process.begin_exec(caller, program)
      :finish => _ = process.finish_exec()
      :switch_to(program) => process.switch_to(caller, program)
    }
  } catch _ {
    return false
  }

  true
}

// The claims of a function that takes a closure are proved for the closures that it's given, so
// this gives `exec` a file system that could hold anything.
pub fn exec_among(
  edit process: Process,
  caller: ThreadId,
  request: Request,
  files: Map<List<u8>, File>,
) {
  // No file, however damaged, and no loop of scripts can crash or hang the call.
  claim never panics
  claim terminates

  process.exec(caller, request, path => files.get(path))
}
