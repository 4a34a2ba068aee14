import execve { Process, Request, Thread, ThreadId, first_thread }
import ./helpers { busy_process, load, old_process, open, top, worker }

test "a new process has one thread, at its program's entry point" {
  process = Process(1, load("/init"))
  start = Thread { instruction_pointer: 0x1000, stack_pointer: top - 80 }
  expect process.threads == Map.of_pairs([(first_thread, start)])
}

test "a thread that has gone can do nothing, and its id isn't used again" {
  var process = busy_process()
  gone = ThreadId(3)
  process.exit_thread(gone)
  expect process.spawn(first_thread, worker(4)) == ThreadId(4)

  before = process
  expect process.spawn(gone, worker(5)) fails :no_such_thread
  expect process.set_thread(gone, worker(5)) fails :no_such_thread
  expect process.exit_thread(gone) fails :no_such_thread
  expect process == before
}

test "until it exits, a thread's registers are recorded, even while a replacement waits for it" {
  var process = busy_process()
  process.begin_exec(first_thread, load("/sh"))
  thread = ThreadId(each(1, 2))
  process.set_thread(thread, worker(9))
  expect process.threads.get(thread) == worker(9) and process.threads.get(ThreadId(3)) == worker(3)
}

// Returns those of the ids from -1 to 5 that must stop.
fn told_to_stop(process: Process) -> List<Int> {
  [-1, 0, 1, 2, 3, 4, 5].filter(id => process.must_stop(ThreadId(id)))
}

test "a thread that has exited, or that the whole call retired, must stop" {
  var process = old_process()
  for number in [u8(2), 3] { _ = process.spawn(first_thread, worker(number)) }
  process.exit_thread(ThreadId(3))
  after_exit = told_to_stop(process)

  request = Request { path: "/new", arguments: [] }
  expect process.exec(first_thread, request, open).new_thread == ThreadId(4)
  expect told_to_stop(process) == [1, 2, 3] and after_exit == [3]
  expect process.exit_thread(ThreadId(2)) fails :no_such_thread
}

test "the winner's old id must stop once it's finished, and the promised id never must" {
  var process = old_process()
  sibling = process.spawn(first_thread, worker(2))
  expect process.begin_exec(first_thread, load("/new")) == ThreadId(3)
  expect told_to_stop(process) == [2]

  process.exit_thread(sibling)
  expect process.finish_exec() is not none
  expect told_to_stop(process) == [1, 2]
}
