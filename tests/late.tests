// The new program's thread has a new id, so calls that arrive late from old threads are refused.

import cores
import execve {
  Descriptor, Process, Program, Refusal, Request, Signals, Thread, ThreadId, first_thread,
}
import ./helpers { load, old_process, open, worker }

const marked = Descriptor { file: 8, close_on_exec: true }

// Thread 1 runs /old, spawns thread 2, and begins replacing the program with /new.
fn waiting_process() -> Process {
  var process = old_process()
  _ = process.spawn(first_thread, worker(2))
  expect process.begin_exec(first_thread, load("/new")) == ThreadId(3)
  expect process.finish_exec() is none
  process
}

test "the winner's late calls don't reach the new program, if a sibling finished for it" {
  var process = waiting_process()
  process.exit_thread(ThreadId(2))
  expect process.finish_exec()?.new_thread == ThreadId(3)

  before = process
  request = Request { path: "/old", arguments: [] }
  expect process.set_thread(first_thread, worker(1)) fails :no_such_thread
  expect process.exit_thread(first_thread) fails :no_such_thread
  expect process.spawn(first_thread, worker(4)) fails :no_such_thread
  expect process.exec(first_thread, request, open) fails :no_such_thread
  expect process == before and process.threads.keys() == [ThreadId(3)]
  expect process.threads[ThreadId(3)].instruction_pointer == 0x5000
}

test "until the replacement is finished, the winner has its old id and the new one names nothing" {
  var process = waiting_process()
  expect process.set_thread(ThreadId(3), worker(3)) fails :no_such_thread
  process.set_thread(first_thread, worker(4))
  process.exit_thread(ThreadId(2))
  expect process.finish_exec() is not none

  thread = process.threads[ThreadId(3)]
  expect thread.instruction_pointer == 0x5000 and thread.blocked == 4
}

test "each replacement takes the next id, and a refused one takes none" {
  var process = old_process()
  missing = Request { path: "/missing", arguments: [] }
  expect process.exec(first_thread, missing, open) fails :not_found(_)
  expect process.exec(first_thread, Request { ..missing, path: "/new" }, open).new_thread
    == ThreadId(2)
  expect process.exec(ThreadId(2), Request { ..missing, path: "/old" }, open).new_thread
    == ThreadId(3)
  expect process.spawn(ThreadId(3), worker(4)) == ThreadId(4)
}

type Kernel { process: Process }

// Each call of the port holds the process's lock.
locked port Shared = Kernel {
  save,
  exit,
  finish,
  threads,
  switch_to,
  set_handler,
  open_marked,
  has_empty_tables,
}

fn Kernel.save(edit self, thread: ThreadId) -> Bool {
  @process.set_thread(thread, worker(4)) catch _ { return false }
  true
}

fn Kernel.exit(edit self, thread: ThreadId) fails Refusal { @process.exit_thread(thread) }

fn Kernel.finish(edit self) { _ = @process.finish_exec() }

fn Kernel.threads(self) -> Map<ThreadId, Thread> { @process.threads }

fn Kernel.switch_to(edit self, thread: ThreadId, take program: Program) -> Int fails Refusal {
  @process.switch_to(thread, program).closed.size
}

fn Kernel.set_handler(edit self, thread: ThreadId) fails Refusal {
  @process.set_action(thread, 2, :handler(0x1001))
}

fn Kernel.open_marked(edit self, thread: ThreadId) fails Refusal {
  @process.open_descriptor(thread, 3, marked)
}

fn Kernel.has_empty_tables(self) -> Bool {
  @process.descriptors.numbers().is_empty() and @process.signals == Signals()
}

test "in any order, saving the winner's registers as a sibling finishes leaves the new ones alone" {
  simulate(only: [], () => {
    with Shared = Kernel { process: waiting_process() } {
      were_saved = cores.map([first_thread, ThreadId(2)], thread => {
        is_saved = Shared.save(thread)
        if thread != first_thread { Shared.exit(thread) }
        Shared.finish()
        is_saved
      })

      threads = Shared.threads()
      expect threads.keys() == [ThreadId(3)] and threads[ThreadId(3)].instruction_pointer == 0x5000
      expect threads[ThreadId(3)].blocked == if were_saved[0] { 4 } else { 0 }
    }
  })
}

test "a sibling's late handler or marked descriptor doesn't reach the new program" {
  var process = old_process()
  _ = process.spawn(first_thread, worker(2))
  process.exec(first_thread, Request { path: "/new", arguments: [] }, open)

  // Thread 2 was in the kernel, which now finishes its call.
  before = process
  expect process.set_action(ThreadId(2), 2, :handler(0x1001)) fails :no_such_thread
  expect process.open_descriptor(ThreadId(2), 3, marked) fails :no_such_thread
  expect process == before
}

test "a thread can change actions and descriptors while a replacement waits, but not once gone" {
  var process = old_process()
  process.open_descriptor(first_thread, 1, Descriptor { file: 7 })
  sibling = process.spawn(first_thread, worker(2))
  process.begin_exec(first_thread, load("/new"))
  process.set_action(sibling, 2, :handler(0x1001))
  process.open_descriptor(sibling, 3, marked)
  process.exit_thread(sibling)
  expect process.finish_exec() is some(released) and released.closed == Map.of_pairs([(3, 8)])

  for thread in [first_thread, sibling] {
    expect process.set_action(thread, 2, :handler(0x1001)) fails :no_such_thread
    expect process.open_descriptor(thread, 3, marked) fails :no_such_thread
    expect process.close_descriptor(thread, 1) fails :no_such_thread
  }

  expect process.descriptors.numbers() == [1] and process.signals.action(2) == :default
  expect process.close_descriptor(ThreadId(3), 1) == Descriptor { file: 7 }
}

test "in any order, a sibling's marked descriptor is refused or handed back, and no handler stays" {
  simulate(only: [], () => {
    var process = old_process()
    sibling = process.spawn(first_thread, worker(2))
    with Shared = Kernel { process } {
      // Each counts the marked descriptors that it opened, or was handed back.
      counts = cores.map([first_thread, sibling], thread => {
        if thread == first_thread { return Shared.switch_to(thread, load("/new")) }
        Shared.set_handler(thread) catch :no_such_thread {}
        Shared.open_marked(thread) catch :no_such_thread { return 0 }
        1
      })

      expect counts[0] == counts[1] and Shared.has_empty_tables()
    }
  })
}
