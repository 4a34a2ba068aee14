// A kernel's users choose the limits, so they may be anything.

import execve { Limits, Program, Request, first_thread }
import ./helpers { busy_process, open }

fn outcome_with_stack(stack_bytes: Int) -> Text {
  request = Request { path: "/new", arguments: [], limits: Limits { stack_bytes } }
  _ = Program.load(request, open) catch refusal { return "{refusal.errno()}" }
  "accepted"
}

test outcome_with_stack {
  1 << 20 => "accepted"
  10_000  => "EINVAL"
}

// What running /new with one argument of 1,015 bytes should give, which counts as 1,024.
fn plain_outcome(stack_bytes: Int, argument_bytes: Int) -> Text {
  if not (0 <= argument_bytes <= 1 << 47 and 0 <= stack_bytes <= 1 << 47) { return "EINVAL" }
  if stack_bytes % 4096 != 0 or stack_bytes - argument_bytes < 4096 { return "EINVAL" }
  if argument_bytes < 1024 { return "E2BIG" }
  if stack_bytes > (1 << 47) - 0x6000 { "ENOMEM" } else { "accepted" }
}

// Makes that call, and checks that a refusal changed nothing, and that bad limits opened no file.
fn outcome(limits: Limits) -> Text {
  var process = busy_process(), opens = 0
  argument = "a".repeat(1015)
  request = Request { path: "/new", arguments: [argument.bytes], limits }
  process.exec(first_thread, request, path => {
    opens += 1
    open(path)
  }) catch refusal {
    expect process == busy_process() and (opens == 0) == (refusal.errno() == "EINVAL")
    return "{refusal.errno()}"
  }

  expect process.program.stack.arguments() == request.arguments
  "accepted"
}

fn compare(stack_bytes: Int, argument_bytes: Int) {
  expect outcome(Limits { stack_bytes, argument_bytes })
    == plain_outcome(stack_bytes, argument_bytes)
  expect outcome(Limits { stack_bytes }) == plain_outcome(stack_bytes, stack_bytes / 4)
  expect outcome(Limits { argument_bytes }) == plain_outcome(8 << 20, argument_bytes)
}

test "any two numbers give the new program, or the right refusal" (stack: Int, arguments: Int) {
  compare(stack, arguments)
  compare(stack / 4096 * 4096, arguments)
}

test "so do the numbers at the edge of each rule" {
  var edges: List<Int> = [Int.min_value(), Int.max_value()]
  for edge in [
    -4096,
    0,
    1024,
    4096,
    8192,
    (8 << 20) - 4096,
    8 << 20,
    (1 << 47) - 0x6000,
    1 << 47,
    1 << 48,
  ] {
    edges.append([edge - 1, edge, edge + 1])
  }

  for stack in edges {
    for arguments in edges { compare(stack, arguments) }
  }
}
