// Replacing by address. /old has "/new" at 0x1000, a page of "r" at 0x2000 and zeros at 0x3000.

import cores
import execve { Addresses, File, Limits, Process, Program, Request, ThreadId, first_thread }
import ./helpers { load, old_process, open, open_nothing, pointers, stack_floor, top, worker }

fn at(path: u64, arguments: u64, environment: u64, room: Int? = none) -> Addresses {
  Addresses { path, arguments, environment, limits: Limits { argument_bytes: room } }
}

test "strings may overlap and cross segments, and make the stack that the same strings would" {
  var process = old_process()
  process.write(first_thread, 0x3000, "ab\0")
  process.write(first_thread, 0x3010, "K=V\0")
  process.write(first_thread, 0x3101, pointers([0x3000, 0x2ffe, 0x3000, 0]))
  process.write(first_thread, 0x3200, pointers([0x3010, 0]))
  expect process.exec_at(first_thread, at(0x1000, 0x3101, 0x3200), open).new_thread == ThreadId(2)

  request = Request { path: "/new", arguments: ["ab", "rrab", "ab"], environment: ["K=V"] }
  expect process.program.stack.arguments() == request.arguments
  expect process.program.stack.environment() == request.environment
  expect process.program == Program.load(request, open)
}

test "a bad address names the byte that can't be read, and changes nothing" {
  var process = old_process()
  _ = process.spawn(first_thread, worker(2))
  process.write(first_thread, 0x3000, pointers([u64.max_value(), 0]))
  process.write(first_thread, 0x3100, "/missing\0")
  before = process
  expect process.exec_at(first_thread, at(0, 0, 0), open_nothing) fails :fault(0)
  expect process.exec_at(first_thread, at(0x1000, 0x3ffc, 0), open) fails :fault(0x4000)
  expect process.exec_at(first_thread, at(0x1000, 0, 0x3000), open) fails :fault(u64.max_value())
  expect process.exec_at(first_thread, at(0x3100, 0, 0x3000), open) fails :not_found(_)
  expect process == before

  expect process.exec_at(first_thread, at(0x1000, 0, 0), open).new_thread == ThreadId(3)
  expect process.program == load("/new")
}

test "a string that a fault cuts off counts as the bytes before it, plus 9" {
  var process = old_process()
  process.write(first_thread, 0x3ff6, "xxxxxxxxxx")
  process.write(first_thread, 0x3000, pointers([0x3ff6, 0, 0x9000, 0]))
  expect process.exec_at(first_thread, at(0x1000, 0x3000, 0, 19), open) fails :fault(0x4000)
  expect process.exec_at(first_thread, at(0x1000, 0x3000, 0, 18), open) fails :too_large(18)
  expect process.exec_at(first_thread, at(0x1000, 0x3010, 0, 9), open) fails :fault(0x9000)
  expect process.exec_at(first_thread, at(0x1000, 0x3010, 0, 8), open) fails :too_large(8)
  expect process.exec_at(first_thread, at(0x1000, 0x9000, 0, 0), open) fails :fault(0x9000)
}

test "a path needs a zero in its first 4,096 bytes" {
  var process = old_process()
  expect process.exec_at(first_thread, at(0x2000, 0, 0), open_nothing) fails :path_too_long
  expect process.exec_at(first_thread, at(0x2001, 0, 0), open) fails :not_found(
    List.filled(4095, u8('r'))
  )

  process.write(first_thread, 0x3000, "x".repeat(4096))
  expect process.exec_at(first_thread, at(0x3000, 0, 0), open_nothing) fails :path_too_long
  expect process.exec_at(first_thread, at(0x3001, 0, 0), open_nothing) fails :fault(0x4000)
}

test "only a path that's passed by address has a limit, and not an interpreter's or the kernel's" {
  long = "/" + "p".repeat(4999)
  files = Map.of_pairs([
    (copy long.bytes, try open("/new")),
    (copy "/far".bytes, File(concat(["#!", long]))),
  ])

  var process = old_process()
  process.write(first_thread, stack_floor, long)
  process.write(first_thread, stack_floor + 8192, "/far")
  (direct, by_script) = (at(stack_floor, 0, 0), at(stack_floor + 8192, 0, 0))
  expect process.exec_at(first_thread, direct, path => files.get(path)) fails :path_too_long

  process.exec_at(first_thread, by_script, path => files.get(path))
  expect process.program.entry() == 0x5000
  expect process.program.stack.arguments() == [long.bytes, "/far"]

  request = Request { path: long, arguments: [], limits: Limits { argument_bytes: 0 } }
  expect process.exec(ThreadId(2), request, path => files.get(path)).new_thread == ThreadId(3)
}

test "a script's first argument has its pointer read, but not its string" {
  var process = old_process()
  process.write(first_thread, 0x3000, "ab\0")
  process.write(first_thread, 0x3010, "/to-new\0")
  process.write(first_thread, 0x3100, pointers([0x9000, 0x3000, 0]))
  expect process.exec_at(first_thread, at(0x1000, 0x3100, 0), open) fails :fault(0x9000)

  // "/new" and "/to-new" count 29 bytes, and come before the pointer.
  expect process.exec_at(first_thread, at(0x3010, 0x8000, 0, 29), open) fails :fault(0x8000)
  expect process.exec_at(first_thread, at(0x3010, 0x8000, 0, 28), open) fails :too_large(28)

  process.exec_at(first_thread, at(0x3010, 0x3100, 0), open)
  expect process.program.entry() == 0x5000
  expect process.program.stack.arguments() == ["/new", "/to-new", "ab"]
}

test "later writes don't change a program that's been loaded" {
  var process = old_process()
  sibling = process.spawn(first_thread, worker(2))
  process.write(first_thread, 0x3000, "ab\0")
  process.write(first_thread, 0x3100, pointers([0x3000, 0]))
  process.begin_exec(first_thread, Program.load_at(process.program, at(0x1000, 0x3100, 0), open))
  process.write(sibling, 0x3000, "zz\0")
  expect process.program.byte_at(0x3000) == 'z'
  process.exit_thread(sibling)
  expect process.finish_exec() is not none and process.program == load("/new", ["ab"])

  pointer = process.program.stack.pointer()
  ones = List.filled(16, u8(0xff))
  expect process.write(each(first_thread, sibling), u64(pointer), ones) fails :no_such_thread
  process.write(ThreadId(3), u64(pointer), ones)
  expect process.program.byte_at(pointer) == 0xff and process.program.stack.arguments() == ["ab"]
}

test "a huge stack leaves 6 MiB of room for arguments" {
  limits = Limits { stack_bytes: 1 << 40 }
  var process = Process(1, Program.load(Request { path: "/old", arguments: [], limits }, open))
  floor = u64(top - (1 << 40))
  long = "a".repeat(6_291_448)
  addresses = Addresses { path: 0x1000, arguments: 0x3000, limits }
  process.write(first_thread, floor, long + "\0")
  process.write(first_thread, 0x3000, pointers([floor, 0]))
  expect process.exec_at(first_thread, addresses, open) fails :too_large(6_291_456)

  process.write(first_thread, 0x3000, pointers([floor + 1]))
  process.exec_at(first_thread, addresses, open)
  expect process.program.entry() == 0x5000
  expect process.program.stack.arguments() == [long.bytes[1..]]
}

test "the thread comes first, then the limits, and a segment under the stack comes last" {
  var process = old_process()
  sibling = process.spawn(first_thread, worker(2))
  process.write(first_thread, 0x3000, "/high\0")
  expect process.exec_at(first_thread, at(0x3000, 0, 1), open) fails :fault(1)
  expect process.exec_at(first_thread, at(0x3000, 0, 0), open) fails :no_room_for_stack

  all_wrong = at(0, 1, 1, -1)
  expect process.exec_at(first_thread, all_wrong, open_nothing) fails :bad_limits
  expect process.exec_at(ThreadId(9), all_wrong, open_nothing) fails :no_such_thread
  process.begin_exec(first_thread, load("/new"))
  expect process.exec_at(sibling, all_wrong, open_nothing) fails :replacing
}

test "a program can pass on the lists that it started with" {
  request = Request { path: "/old", arguments: ["a", "", "b"], environment: ["K=V"] }
  var process = Process(1, Program.load(request, open))
  pointer = u64(process.program.stack.pointer())
  process.exec_at(first_thread, at(0x1000, pointer + 8, pointer + 40), open)
  expect process.program == Program.load(Request { ..request, path: "/new" }, open)
}

type Kernel { process: Process }

// Each call of the port holds the process's lock.
locked port Shared = Kernel { overwrite, run_new, argument }

fn Kernel.overwrite(edit self, thread: ThreadId) -> Bool {
  @process.write(thread, 0x3000, "longer\0") catch _ { return false }
  true
}

fn Kernel.run_new(edit self, thread: ThreadId) -> Bool {
  @process.exec_at(thread, at(0x1000, 0x3100, 0), open) catch _ { return false }
  true
}

fn Kernel.argument(self) -> Text { @process.program.stack.arguments()[0].utf8_lossy() }

test "in any order, one of two calls proceeds, and gets all of a sibling's write or none of it" {
  simulate(only: [], () => {
    var process = old_process()
    process.write(first_thread, 0x3000, "ab\0")
    process.write(first_thread, 0x3100, pointers([0x3000, 0]))
    siblings = List.filled_by(2, _ => process.spawn(first_thread, worker(2)))
    with Shared = Kernel { process } {
      were_accepted = cores.map([first_thread] + siblings, thread => {
        if thread == first_thread { Shared.overwrite(thread) } else { Shared.run_new(thread) }
      })

      expect were_accepted[1] != were_accepted[2]
      expect Shared.argument() == if were_accepted[0] { "longer" } else { "ab" }
    }
  })
}
