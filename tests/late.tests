// Calls that arrive after a replacement has finished, from threads of the old program.

import execve { Process, Thread, first_thread }
import ./helpers { load, worker }

test "the winner's late calls don't reach the new program, if a sibling finished for it" {
  var process = Process(1, load("/init"))
  sibling = process.spawn(first_thread, worker(2))
  process.begin_exec(first_thread, load("/sh"))
  process.exit_thread(sibling)
  expect process.finish_exec() is not none

  before = process
  if each(true, false) {
    saved = Thread { instruction_pointer: 0x1002, stack_pointer: 0x9000 }
    expect process.set_thread(first_thread, saved) fails :no_such_thread
  } else {
    expect process.exit_thread(first_thread) fails :no_such_thread
  }

  expect process == before
}
