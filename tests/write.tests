// A thread writes to its program's memory.

import execve { Access, File, Limits, Process, Program, Request, Section, first_thread }
import ./helpers { load, old_process, open, stack_floor, top, worker }

test "a write that can't be made whole writes nothing, and names the lowest bad address" {
  var process = old_process()
  (address, at_fault) = each(
    (u64(0x3ffe), u64(0x4000)),
    (0x2ffe, 0x2ffe),
    (0x1000, 0x1000),
    (0, 0),
    (stack_floor - 1, stack_floor - 1),
    (top - 3, top),
    (top, top),
    (1 << 63, 1 << 63),
    (u64.max_value(), u64.max_value()),
  )

  expect process.write(first_thread, address, [1, 2, 3, 4]) fails :fault(at_fault)
  expect process.program.byte_at(0x3ffe) == 0 and process.program.byte_at(0x3000) == 0
  expect process.write(first_thread, address, []) succeeds
  expect process == old_process()
}

test "a write reaches neither another process that runs the file, nor the next program" {
  file = try open("/old")
  request = Request { path: "/old", arguments: [] }
  var process = Process(1, Program.load(request, _ => file))
  other = Process(2, Program.load(request, _ => file))
  process.write(first_thread, 0x3000, [7])
  expect process.program.byte_at(0x3000) == 7 and other.program.byte_at(0x3000) == 0

  released = process.exec(first_thread, request, _ => file)
  expect process.program.byte_at(0x3000) == 0 and released.program.byte_at(0x3000) == 7
}

test "while a replacement waits, live threads write to the old program" {
  var process = old_process()
  sibling = process.spawn(first_thread, worker(2))
  new_thread = process.begin_exec(first_thread, load("/old"))
  process.write(first_thread, 0x3000, "a")
  process.write(sibling, 0x3001, "b")
  expect process.write(new_thread, 0x3000, "c") fails :no_such_thread
  process.exit_thread(sibling)

  released = try process.finish_exec()
  expect released.program.byte_at(0x3000) == 'a' and released.program.byte_at(0x3001) == 'b'
  expect process.program == load("/old")
}

test "a program that's handed in starts as it is, with its writes" {
  var process = old_process()
  process.write(first_thread, 0x3000, [7])
  released = process.exec(first_thread, Request { path: "/new", arguments: [] }, open)
  match each("new", "switch_to", "begin_exec") {
    "new" => process = Process(2, released.program)
    "switch_to" => process.switch_to(released.new_thread, released.program)
    else => {
      process.begin_exec(released.new_thread, released.program)
      expect process.finish_exec() is not none
    }
  }

  expect process.program == released.program and process.program.byte_at(0x3000) == 7
  expect process.threads.values().map(thread => thread.instruction_pointer) == [0x1000]
}

test "a thread that has gone is told that, whatever it writes" {
  var process = old_process()
  process.exit_thread(first_thread)
  before = process
  expect process.write(first_thread, each(u64(0), 0x3000), each("", "a")) fails :no_such_thread
  expect process == before
}

test "a program reports the strings that it started with" {
  request = Request { path: "/old", arguments: ["ab"], environment: ["K=V"] }
  var process = Process(1, Program.load(request, open))
  pointer = process.program.stack.pointer()
  process.write(first_thread, u64(pointer), List.filled(top - pointer, u8(0xff)))
  expect process.program.byte_at(pointer) == 0xff and process.program.byte_at(top - 1) == 0xff
  expect process.program.stack.arguments() == ["ab"]
  expect process.program.stack.environment() == ["K=V"]
}

// The model's memory is the top four pages: three that each may have a segment, and the stack.
const base = top - 4 * 4096

type Span = empty | short | whole

data Part { access: Access, stored: u8, span: Span }

// An offset that's near the start or the end of a page.
type PageNumber = Int where 0 <= it <= 4
type Nudge = Int where -12 <= it <= 12

data Write { page: PageNumber, nudge: Nudge, extra_pages: Bool, size: u8 }

fn size_of(part: Part) -> Int {
  match part.span {
    :empty => 0
    :short => 10
    :whole => 4096
  }
}

test "any writes agree with a plain array of bytes" (parts: [Part; 3], writes: List<Write>) {
  contents = List.filled_by(4096, i => u8(i % 251 + 1))
  var sections: List<Section> = [Section { address: 0x1000, access: :code, contents: "code" }]
  var bytes = List<u8?>(), is_writable = List<Bool>()
  for index, part in parts {
    (size, stored) = (size_of(part), min(size_of(part), part.stored))
    address = base + 4096 * index
    sections.push(Section {
      address,
      access: part.access,
      contents: contents[..stored],
      zeros: size - stored,
    })

    for i in 0..4096 {
      bytes.push(if i < stored { contents[i] } else if i < size { 0 } else { none })
      is_writable.push(i < size and part.access is :writable)
    }
  }

  limits = Limits { stack_bytes: 4096, argument_bytes: 0 }
  file = File(execve.link(0x1000, sections))
  var process = Process(1, Program.load(Request { path: "/a", arguments: [], limits }, _ => file))
  for address in top - 4096..top {
    bytes.push(process.program.stack.byte_at(address))
    is_writable.push(true)
  }

  for index, write in writes {
    start = write.page * 4096 + write.nudge
    size = Int(write.size) + if write.extra_pages { 4096 } else { 0 }
    written = List.filled_by(size, i => u8.wrap(index + 3 * i))
    if List.filled_by(size, i => start + i).first_where(at => { is_writable.get(at) != true })
        is some(at) {
      expect process.write(first_thread, u64(base + start), written) fails :fault(u64(base + at))
    } else {
      process.write(first_thread, u64(base + start), written)
      for i, byte in written { bytes[start + i] = byte }
    }
  }

  for at, byte in bytes { expect process.program.byte_at(base + at) == byte }
}
