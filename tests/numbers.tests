// A running program chooses these numbers, so none of them may stop the kernel.

import execve { Descriptor, Request, Thread, ThreadId, first_thread }
import ./helpers { load, old_process, open, top }

const last_address: u64 = 0xffff_ffff_ffff_ffff

test "a bad signal is refused after a bad thread, changes nothing and isn't found" {
  var process = old_process()
  before = process
  signal = each(0, 65, -1, Int.min_value(), Int.max_value())
  expect process.set_action(first_thread, signal, :ignore) fails :bad_signal
  expect process.set_action(ThreadId(9), signal, :ignore) fails :no_such_thread
  expect process.signals.action(signal) is none and process == before
}

test "a negative descriptor is refused after a bad thread, changes nothing and isn't found" {
  var process = old_process()
  before = process
  number = each(-1, Int.min_value())
  descriptor = Descriptor { file: 7 }
  expect process.open_descriptor(first_thread, number, descriptor) fails :bad_descriptor
  expect process.close_descriptor(first_thread, number) fails :bad_descriptor
  expect process.open_descriptor(ThreadId(9), number, descriptor) fails :no_such_thread
  expect process.close_descriptor(ThreadId(9), number) fails :no_such_thread
  expect process.descriptors.close(number) is none
  expect process.descriptors.get(number) is none and process == before
}

test "closing a descriptor that isn't open is accepted, and changes nothing" {
  var process = old_process()
  before = process
  number = each(5, Int.max_value())
  expect process.close_descriptor(first_thread, number) is none
  expect process.descriptors.get(number) is none and process == before
}

test "the largest descriptors are kept or closed by a replacement, like any others" {
  var process = old_process()
  largest = Int.max_value()
  process.open_descriptor(first_thread, largest, Descriptor { file: 7 })
  process.open_descriptor(first_thread, largest - 1, Descriptor { file: 8, close_on_exec: true })
  released = process.switch_to(first_thread, load("/new"))
  expect released.closed == Map.of_pairs([(largest - 1, 8)])
  expect process.descriptors.numbers() == [largest]
  expect process.close_descriptor(released.new_thread, largest) == Descriptor { file: 7 }
}

test "registers and handlers keep any address, until the program is replaced" {
  var process = old_process()
  thread = Thread {
    instruction_pointer: last_address,
    stack_pointer: last_address - 7,
    signal_stack: 1 << 63,
  }

  process.set_thread(first_thread, thread)
  process.set_action(first_thread, 64, :handler(last_address))
  expect process.threads.get(first_thread) == thread
  expect process.signals.action(64) == :handler(last_address)

  process.exec(first_thread, Request { path: "/new", arguments: [] }, open)
  started = process.threads[ThreadId(2)]
  expect started.instruction_pointer == 0x5000 and started.signal_stack is none
  expect process.signals.action(64) == :default
}

test "no byte outside user memory can be read, even if its low bits name one that can" {
  program = load("/old")
  address = each(last_address, 1 << 63, (1 << 63) + 0x1000, top + 0x1000)
  expect program.byte_at(address) is none
  expect program.stack.byte_at(address) is none and program.executable.byte_at(address) is none
  expect program.byte_at(u64(0x1000)) == '/'
}
