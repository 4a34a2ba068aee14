import execve { Process, Thread, ThreadId, first_thread }
import ./helpers { busy_process, load, worker }

test "a new process has one thread, at its program's entry point" {
  process = Process(1, load("/init"))
  start = Thread { instruction_pointer: 0x1000, stack_pointer: (1 << 47) - 80 }
  expect process.threads == Map.of_pairs([(first_thread, start)])
}

test "a thread that has gone can do nothing, and its id isn't used again" {
  var process = busy_process()
  gone = ThreadId(3)
  process.exit_thread(gone)
  expect process.spawn(first_thread, worker(4)) == ThreadId(4)

  before = process
  expect process.spawn(gone, worker(5)) fails :no_such_thread
  expect process.set_thread(gone, worker(5)) fails :no_such_thread
  expect process.exit_thread(gone) fails :no_such_thread
  expect process == before
}

test "until it exits, a thread's registers are recorded, even while a replacement waits for it" {
  var process = busy_process()
  process.begin_exec(first_thread, load("/sh"))
  thread = ThreadId(each(1, 2))
  process.set_thread(thread, worker(9))
  expect process.threads.get(thread) == worker(9) and process.threads.get(ThreadId(3)) == worker(3)
}
