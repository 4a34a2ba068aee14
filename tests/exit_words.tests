// A thread names a word, which is cleared when it goes.

import execve { Process, Program, ThreadId, first_thread }
import ./helpers { load, worker }

const top = 1 << 47
const second = ThreadId(2)
const third = ThreadId(3)

// Thread 1 runs /old, has written 32 bytes of 0xff at 0x3000, and has spawned threads 2 and 3.
fn three_threads() -> Process {
  var process = Process(1, load("/old"))
  process.write(first_thread, 0x3000, [u8(0xff); 32])
  _ = process.spawn(first_thread, worker(2))
  _ = process.spawn(first_thread, worker(3))
  process
}

// Returns the offsets of those of the 32 bytes that read 0, having checked that the rest read 0xff.
fn zeros_in(program: Program) -> List<Int> {
  var offsets = List<Int>()
  for offset in 0..32 {
    byte = program.byte_at(0x3000 + offset)
    if byte == 0 { offsets.push(offset) } else { expect byte == 0xff }
  }

  offsets
}

test "a thread has the word that it last named, and naming changes no byte" {
  var process = three_threads()
  expect process.exit_word(each(first_thread, second)) is none
  for address in [u64(0x3001), 0x3ffc, top - 4, 0x3008] {
    process.set_exit_word(second, address)
    expect process.exit_word(second) == address and process.exit_word(third) is none
  }

  process.set_exit_word(second, 0)
  expect process.exit_word(second) is none and zeros_in(process.program) == []
  for at in top - 4096..top {
    expect process.program.byte_at(at) == process.program.stack.byte_at(at)
  }
}

test "a word that can't be written is refused, and the thread keeps the one that it had" {
  var process = three_threads()
  process.set_exit_word(second, 0x3000)
  before = process
  (address, at_fault) = each(
    (u64(0x3ffe), u64(0x4000)),
    (0x2ffe, 0x2ffe),
    (u64.max_value(), u64.max_value()),
    (1, 1),
    (0x1000, 0x1000),
    (top - (8 << 20) - 1, top - (8 << 20) - 1),
    (top - 3, top),
    (top, top),
    (1 << 63, 1 << 63),
  )

  expect process.set_exit_word(second, address) fails :fault(at_fault)
  expect process.exit_word(second) == 0x3000 and process == before
}

test "a thread that has gone has no word, and is told that it has gone whatever it names" {
  var process = three_threads()
  process.set_exit_word(second, 0x3001)
  if each(true, false) {
    process.exit_thread(second)
  } else {
    process.switch_to(second, load("/old"))
  }

  before = process
  expect process.set_exit_word(second, each(u64(0), 0x2000, 0x3000)) fails :no_such_thread
  expect process.exit_word(second) is none and process == before
}
