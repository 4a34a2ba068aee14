// A process's descriptors and signal actions: the calls that change them, and what a replacement
// does to them.

import cores
import execve { Descriptor, Process, Program, Refusal, Request, Signals, ThreadId, first_thread }
import ./helpers { busy_process, load, old_process, open, worker }

const marked = Descriptor { file: 8, close_on_exec: true }

test "a bad signal is refused after a bad thread, changes nothing and isn't found" {
  var process = old_process()
  before = process
  signal = each(0, 65, -1, Int.min_value(), Int.max_value())
  expect process.set_action(first_thread, signal, :ignore) fails :bad_signal
  expect process.set_action(ThreadId(9), signal, :ignore) fails :no_such_thread
  expect process.signals.action(signal) is none and process == before
}

test "a negative descriptor is refused after a bad thread, changes nothing and isn't found" {
  var process = old_process()
  before = process
  number = each(-1, Int.min_value())
  descriptor = Descriptor { file: 7 }
  expect process.open_descriptor(first_thread, number, descriptor) fails :bad_descriptor
  expect process.close_descriptor(first_thread, number) fails :bad_descriptor
  expect process.open_descriptor(ThreadId(9), number, descriptor) fails :no_such_thread
  expect process.close_descriptor(ThreadId(9), number) fails :no_such_thread
  expect process.descriptors.close(number) is none
  expect process.descriptors.get(number) is none and process == before
}

test "closing a descriptor that isn't open is accepted, and changes nothing" {
  var process = old_process()
  before = process
  number = each(5, Int.max_value())
  expect process.close_descriptor(first_thread, number) is none
  expect process.descriptors.get(number) is none and process == before
}

test "the largest descriptors are kept or closed by a replacement, like any others" {
  var process = old_process()
  largest = Int.max_value()
  process.open_descriptor(first_thread, largest, Descriptor { file: 7 })
  process.open_descriptor(first_thread, largest - 1, Descriptor { file: 8, close_on_exec: true })
  released = process.switch_to(first_thread, load("/new"))
  expect released.closed == Map.of_pairs([(largest - 1, 8)])
  expect process.descriptors.numbers() == [largest]
  expect process.close_descriptor(released.new_thread, largest) == Descriptor { file: 7 }
}

test "a handler keeps any address, until the program is replaced" {
  var process = old_process()
  process.set_action(first_thread, 64, :handler(u64.max_value()))
  expect process.signals.action(64) == :handler(u64.max_value())

  process.exec(first_thread, Request { path: "/new", arguments: [] }, open)
  expect process.signals.action(64) == :default
}

test "a sibling's last descriptor and handler don't reach the new program" {
  var process = busy_process()
  process.begin_exec(first_thread, load("/sh"))
  process.descriptors.put(9, Descriptor { file: 109, close_on_exec: true })
  process.signals.set_action(64, :handler(0x1003))
  process.exit_thread(ThreadId(2))
  process.exit_thread(ThreadId(3))
  expect process.finish_exec() is some(released) and released.closed.get(9) == 109
  expect process.descriptors.numbers() == [0] and process.signals.action(64) == :default
}

test "a sibling's late handler or marked descriptor doesn't reach the new program" {
  var process = old_process()
  _ = process.spawn(first_thread, worker(2))
  process.exec(first_thread, Request { path: "/new", arguments: [] }, open)

  // Thread 2 was in the kernel, which now finishes its call.
  before = process
  expect process.set_action(ThreadId(2), 2, :handler(0x1001)) fails :no_such_thread
  expect process.open_descriptor(ThreadId(2), 3, marked) fails :no_such_thread
  expect process == before
}

test "a thread can change actions and descriptors while a replacement waits, but not once gone" {
  var process = old_process()
  process.open_descriptor(first_thread, 1, Descriptor { file: 7 })
  sibling = process.spawn(first_thread, worker(2))
  process.begin_exec(first_thread, load("/new"))
  process.set_action(sibling, 2, :handler(0x1001))
  process.open_descriptor(sibling, 3, marked)
  process.exit_thread(sibling)
  expect process.finish_exec() is some(released) and released.closed == Map.of_pairs([(3, 8)])

  for thread in [first_thread, sibling] {
    expect process.set_action(thread, 2, :handler(0x1001)) fails :no_such_thread
    expect process.open_descriptor(thread, 3, marked) fails :no_such_thread
    expect process.close_descriptor(thread, 1) fails :no_such_thread
  }

  expect process.descriptors.numbers() == [1] and process.signals.action(2) == :default
  expect process.close_descriptor(ThreadId(3), 1) == Descriptor { file: 7 }
}

test "a descriptor's last mark decides whether it's closed, even as a replacement waits" {
  var process = old_process()
  process.open_descriptor(first_thread, 3, Descriptor { file: 7, close_on_exec: true })
  process.open_descriptor(first_thread, 4, Descriptor { file: 8 })
  sibling = process.spawn(first_thread, worker(2))
  process.begin_exec(first_thread, load("/new"))
  expect process.open_descriptor(sibling, 3, Descriptor { file: 9 })
    == Descriptor { file: 7, close_on_exec: true }
  expect process.open_descriptor(sibling, 4, Descriptor { file: 10, close_on_exec: true })
    == Descriptor { file: 8 }

  process.exit_thread(sibling)
  expect process.finish_exec() is some(released) and released.closed == Map.of_pairs([(4, 10)])
  expect process.descriptors.numbers() == [3]
  expect process.descriptors.get(3) == Descriptor { file: 9 }
}

test "no signal is special, not even SIGKILL or SIGSTOP" {
  var process = old_process()
  process.set_action(first_thread, 9, :ignore)
  process.set_action(first_thread, 19, :handler(0x1001))
  process.exec(first_thread, Request { path: "/new", arguments: [] }, open)
  expect process.signals.action(9) == :ignore and process.signals.action(19) == :default
}

type Kernel { process: Process }

// Each call of the port holds the process's lock.
locked port Shared = Kernel { switch_to, set_handler, open_marked, has_empty_tables }

fn Kernel.switch_to(edit self, thread: ThreadId, take program: Program) -> Int fails Refusal {
  @process.switch_to(thread, program).closed.size
}

fn Kernel.set_handler(edit self, thread: ThreadId) fails Refusal {
  @process.set_action(thread, 2, :handler(0x1001))
}

fn Kernel.open_marked(edit self, thread: ThreadId) fails Refusal {
  @process.open_descriptor(thread, 3, marked)
}

fn Kernel.has_empty_tables(self) -> Bool {
  @process.descriptors.numbers().is_empty() and @process.signals == Signals()
}

test "in any order, a sibling's marked descriptor is refused or handed back, and no handler stays" {
  simulate(only: [], () => {
    var process = old_process()
    sibling = process.spawn(first_thread, worker(2))
    with Shared = Kernel { process } {
      // Each counts the marked descriptors that it opened, or was handed back.
      counts = cores.map([first_thread, sibling], thread => {
        if thread == first_thread { return Shared.switch_to(thread, load("/new")) }
        Shared.set_handler(thread) catch :no_such_thread {}
        Shared.open_marked(thread) catch :no_such_thread { return 0 }
        1
      })

      expect counts[0] == counts[1] and Shared.has_empty_tables()
    }
  })
}
