// A thread names a word, which is cleared when it goes.

import cores
import execve {
  Addresses, File, Process, Program, Released, Request, Section, ThreadId, first_thread,
}
import ./helpers { load, old_process, open, pointers, stack_floor, top, worker }

const second = ThreadId(2)
const third = ThreadId(3)

// Thread 1 runs /old, has written 32 bytes of 0xff at 0x3000, and has spawned threads 2 and 3.
fn three_threads() -> Process {
  var process = old_process()
  process.write(first_thread, 0x3000, [u8(0xff); 32])
  _ = process.spawn(first_thread, worker(2))
  _ = process.spawn(first_thread, worker(3))
  process
}

// Returns the offsets of those of the 32 bytes that read 0, having checked that the rest read 0xff.
fn zeros_in(program: Program) -> List<Int> {
  var offsets = List<Int>()
  for offset in 0..32 {
    byte = program.byte_at(0x3000 + offset)
    if byte == 0 { offsets.push(offset) } else { expect byte == 0xff }
  }

  offsets
}

test "a thread has the word that it last named, and naming changes no byte" {
  var process = three_threads()
  expect process.exit_word(each(first_thread, second)) is none
  for address in [u64(0x3001), 0x3ffc, top - 4, 0x3008] {
    process.set_exit_word(second, address)
    expect process.exit_word(second) == address and process.exit_word(third) is none
  }

  process.set_exit_word(second, 0)
  expect process.exit_word(second) is none and zeros_in(process.program) == []
  for at in top - 4096..top {
    expect process.program.byte_at(at) == process.program.stack.byte_at(at)
  }
}

test "a word that can't be written is refused, and the thread keeps the one that it had" {
  var process = three_threads()
  process.set_exit_word(second, 0x3000)
  before = process
  (address, at_fault) = each(
    (u64(0x3ffe), u64(0x4000)),
    (0x2ffe, 0x2ffe),
    (u64.max_value(), u64.max_value()),
    (1, 1),
    (0x1000, 0x1000),
    (stack_floor - 1, stack_floor - 1),
    (top - 3, top),
    (top, top),
    (1 << 63, 1 << 63),
  )

  expect process.set_exit_word(second, address) fails :fault(at_fault)
  expect process.exit_word(second) == 0x3000 and process == before
}

test "a thread that has gone has no word, and is told that it has gone whatever it names" {
  var process = three_threads()
  process.set_exit_word(second, 0x3001)
  if each(true, false) {
    process.exit_thread(second)
  } else {
    process.switch_to(second, load("/old"))
  }

  before = process
  expect process.set_exit_word(second, each(u64(0), 0x2000, 0x3000)) fails :no_such_thread
  expect process.exit_word(second) is none and process == before
}

test "a thread's word is cleared when it exits" {
  var process = three_threads()
  process.set_exit_word(second, 0x3001)
  expect process.exit_word(second) == 0x3001 and zeros_in(process.program) == []
  process.exit_thread(second)
  expect zeros_in(process.program) == [1, 2, 3, 4] and process.exit_word(second) is none
  expect process.set_exit_word(second, 0x2000) fails :no_such_thread
}

test "only the last word that was named is cleared, and none after address 0" {
  var process = three_threads()
  process.set_exit_word(second, 0x3000)
  process.set_exit_word(second, 0x3008)
  process.set_exit_word(third, 0x3010)
  process.set_exit_word(third, 0)
  process.exit_thread(second)
  process.exit_thread(third)
  expect zeros_in(process.program) == [8, 9, 10, 11]
}

test "a word stays when registers are recorded, and isn't passed to a thread that's spawned" {
  var process = three_threads()
  process.set_exit_word(second, 0x3000)
  process.set_thread(second, worker(9))
  registers = process.threads[second]
  fourth = process.spawn(second, registers)
  expect fourth == ThreadId(4) and process.exit_word(fourth) is none
  process.exit_thread(fourth)
  expect zeros_in(process.program) == []
  process.exit_thread(second)
  expect zeros_in(process.program) == [0, 1, 2, 3]
}

test "a shared word is cleared each time that one of its threads goes, and can be written" {
  var process = three_threads()
  process.set_exit_word(second, 0x3000)
  process.set_exit_word(third, 0x3000)
  process.exit_thread(second)
  expect process.program.byte_at(0x3000) == 0
  process.write(first_thread, 0x3000, [7])
  expect process.program.byte_at(0x3000) == 7
  process.exit_thread(third)
  expect process.program.byte_at(0x3000) == 0
}

test "the last thread's word is cleared, even across two pages" {
  var process = old_process()
  process.set_exit_word(first_thread, top - 8194)
  process.write(first_thread, top - 8195, "abcdef")
  process.exit_thread(first_thread)
  for i, byte in "a\0\0\0\0f".bytes { expect process.program.byte_at(top - 8195 + i) == byte }
}

test "a word may lie across a segment and the stack, and the last thread leaves nothing to run" {
  edge = File(execve.link(0x1000, [
    Section { address: 0x1000, access: :code, contents: "code" },
    Section { address: stack_floor - 4096, access: :writable, contents: "", zeros: 4096 },
  ]))

  var process = old_process()
  request = Request { path: "/edge", arguments: [] }
  expect process.exec(first_thread, request, _ => edge).new_thread == second
  process.write(second, stack_floor - 3, "abcdef")
  process.set_exit_word(second, stack_floor - 2)
  process.exit_thread(second)
  for i, byte in "a\0\0\0\0f".bytes { expect process.program.byte_at(stack_floor - 3 + i) == byte }

  expect process.must_stop(second)
  expect process.exec(second, Request { ..request, path: "/new" }, open) fails :no_such_thread
  expect process.finish_exec() is none
}

type Way = exec | exec_at | switch_to | in_steps

// Thread 1 replaces the program with /new.
fn replace_by(way: Way, edit process: Process) -> Released {
  match way {
    :exec => process.exec(first_thread, Request { path: "/new", arguments: [] }, open)
    :exec_at => process.exec_at(first_thread, Addresses { path: 0x1000, arguments: 0 }, open)
    :switch_to => process.switch_to(first_thread, load("/new"))
    :in_steps => {
      process.begin_exec(first_thread, load("/new"))
      for sibling in [second, third] { process.exit_thread(sibling) }
      process.finish_exec() else panic("the winner is alone")
    }
  }
}

test "a replacement clears every thread's word, in the program that's handed back" {
  var process = three_threads()
  process.set_exit_word(first_thread, 0x3000)
  process.set_exit_word(second, 0x3008)
  released = replace_by(each(Way.all), edit process)
  expect zeros_in(released.program) == [0, 1, 2, 3, 8, 9, 10, 11]
  expect released.new_thread == ThreadId(4) and process.program == load("/new")
  for id in 1..=4 { expect process.exit_word(ThreadId(id)) is none }
}

test "with no words, the program that's handed back is as it was, and can be started again" {
  var process = three_threads()
  released = replace_by(each(Way.all), edit process)
  expect released.program == three_threads().program
  expect process.switch_to(ThreadId(4), released.program).new_thread == ThreadId(5)
  expect process.program.path == "/old".bytes and zeros_in(process.program) == []
}

test "while a replacement waits, words can be named, and each is cleared as its thread goes" {
  var process = three_threads()
  process.set_exit_word(first_thread, 0x3000)
  new_thread = process.begin_exec(first_thread, load("/new"))
  process.set_exit_word(second, 0x3008)
  expect process.set_exit_word(new_thread, 0x3010) fails :no_such_thread
  expect process.exit_thread(first_thread) fails :replacing
  expect process.finish_exec() is none and zeros_in(process.program) == []

  process.exit_thread(second)
  expect zeros_in(process.program) == [8, 9, 10, 11]
  process.write(third, 0x3008, [u8(0xff); 4])
  process.exit_thread(third)
  process.set_exit_word(first_thread, 0x3010)
  expect zeros_in(process.program) == []
  expect zeros_in((try process.finish_exec()).program) == [16, 17, 18, 19]
}

test "a replacement that's refused clears no word" {
  var process = three_threads()
  process.set_exit_word(each(first_thread, second), 0x3000)
  before = process
  request = Request { path: "/missing", arguments: [] }
  expect process.exec(first_thread, request, open) fails :not_found(_)
  expect process == before
}

test "strings that lie under exit words reach the new program whole" {
  var process = three_threads()
  process.write(first_thread, 0x3100, concat([pointers([0x3110, 0]), "/new\0"]))
  process.set_exit_word(first_thread, 0x3110)
  process.set_exit_word(second, 0x3100)
  released = process.exec_at(first_thread, Addresses { path: 0x3110, arguments: 0x3100 }, open)
  expect process.program.stack.arguments() == ["/new"] and released.program.byte_at(0x3110) == 0
}

test "the words of the old threads never reach a saved copy that's started in their place" {
  var process = three_threads()
  process.set_exit_word(second, 0x3000)
  saved = process.program
  released = process.switch_to(first_thread, saved)
  process.exit_thread(released.new_thread)
  expect zeros_in(released.program) == [0, 1, 2, 3] and zeros_in(process.program) == []
}

// Each call of the port holds the process's lock.
locked port Shared = Process { set_exit_word, begin_exec, exit_thread, finish_exec }

test "in any order, threads that name words and race to replace the program all have them cleared" {
  simulate(only: [], () => {
    with Shared = three_threads() {
      seen = cores.map([first_thread, second, third], thread => {
        Shared.set_exit_word(thread, 0x3010)
        Shared.set_exit_word(thread, u64(0x3000 + 2 * Int(thread)))
        _ = Shared.begin_exec(thread, load("/new")) catch :replacing { Shared.exit_thread(thread) }
        Shared.finish_exec().map(released => zeros_in(released.program))
      })

      expect seen.filter_map(zeros => zeros) == [[2, 3, 4, 5, 6, 7, 8, 9]]
    }
  })
}
