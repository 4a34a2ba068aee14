// A kernel's users choose the limits, so they may be anything.

import execve { Limits, Program, Request, ThreadId, first_thread }
import ./helpers { busy_process, load, open, open_nothing }

fn outcome_with_stack(stack_bytes: Int) -> Text {
  request = Request { path: "/new", arguments: [], limits: Limits { stack_bytes } }
  _ = Program.load(request, open) catch refusal { return "{refusal.errno()}" }
  "accepted"
}

test outcome_with_stack {
  1 << 20 => "accepted"
  10_000  => "EINVAL"
}

test "unless it's given, the room for arguments is a quarter of the stack, but at most 6 MiB" {
  (limits, room) = each(
    (Limits { stack_bytes: 1 << 20 }, 262_144),
    (Limits {}, 2 << 20),
    (Limits { stack_bytes: (24 << 20) - 4096 }, (6 << 20) - 1024),
    (Limits { stack_bytes: (24 << 20) + 4096 }, 6 << 20),
    (Limits { stack_bytes: 1 << 40 }, 6 << 20),
    (Limits { stack_bytes: 1 << 40, argument_bytes: 7 << 20 }, 7 << 20),
  )

  long = "a".repeat(room - 8)
  request = Request { path: "/new", arguments: [long.bytes[1..]], limits }
  expect Program.load(request, open).stack.arguments() == request.arguments
  expect Program.load(Request { ..request, arguments: [long.bytes] }, open) fails :too_large(room)
}

test "limits that don't fit together are refused before any file is opened" {
  limits = each(
    Limits { stack_bytes: 1 << 20, argument_bytes: 2 << 20 },
    Limits { stack_bytes: 10_000, argument_bytes: 100 },
    Limits { stack_bytes: 8192, argument_bytes: 4097 },
    Limits { stack_bytes: 4096 },
  )

  var process = busy_process()
  request = Request { path: "/missing", arguments: [], limits }
  expect process.exec(first_thread, request, open_nothing) fails :bad_limits
}

test "a stack may be just a page larger than the room for arguments" {
  expect outcome(Limits { stack_bytes: 8192, argument_bytes: 4096 }) == "accepted"
}

test "a thread that has gone or lost is told that, and not about its limits" {
  var process = busy_process()
  process.begin_exec(first_thread, load("/new"))
  request = Request { path: "/new", arguments: [], limits: Limits { stack_bytes: 10_000 } }
  expect process.exec(ThreadId(9), request, open) fails :no_such_thread
  expect process.exec(ThreadId(2), request, open) fails :replacing
}

// What running /new with one argument of 1,015 bytes should give, which counts as 1,024.
fn plain_outcome(stack_bytes: Int, argument_bytes: Int) -> Text {
  if not (0 <= argument_bytes <= 1 << 47 and 0 <= stack_bytes <= 1 << 47) { return "EINVAL" }
  if stack_bytes % 4096 != 0 or stack_bytes - argument_bytes < 4096 { return "EINVAL" }
  if argument_bytes < 1024 { return "E2BIG" }
  if stack_bytes > (1 << 47) - 0x6000 { "ENOMEM" } else { "accepted" }
}

// Makes that call, and checks that a refusal changed nothing, and that bad limits opened no file.
fn outcome(limits: Limits) -> Text {
  var process = busy_process(), opens = 0
  argument = "a".repeat(1015)
  request = Request { path: "/new", arguments: [argument.bytes], limits }
  process.exec(first_thread, request, path => {
    opens += 1
    open(path)
  }) catch refusal {
    expect process == busy_process() and (opens == 0) == (refusal.errno() == "EINVAL")
    return "{refusal.errno()}"
  }

  expect process.program.stack.arguments() == request.arguments
  "accepted"
}

fn compare(stack_bytes: Int, argument_bytes: Int) {
  expect outcome(Limits { stack_bytes, argument_bytes })
    == plain_outcome(stack_bytes, argument_bytes)
  expect outcome(Limits { stack_bytes })
    == plain_outcome(stack_bytes, min(stack_bytes / 4, 6 << 20))
  expect outcome(Limits { argument_bytes }) == plain_outcome(8 << 20, argument_bytes)
}

test "any two numbers give the new program, or the right refusal" (stack: Int, arguments: Int) {
  compare(stack, arguments)
  compare(stack / 4096 * 4096, arguments)
}

test "so do the numbers at the edge of each rule" {
  var edges: List<Int> = [Int.min_value(), Int.max_value()]
  for edge in [
    -4096,
    0,
    1024,
    4096,
    8192,
    (8 << 20) - 4096,
    8 << 20,
    (1 << 47) - 0x6000,
    1 << 47,
    1 << 48,
  ] {
    edges.append([edge - 1, edge, edge + 1])
  }

  for stack in edges {
    for arguments in edges { compare(stack, arguments) }
  }
}
