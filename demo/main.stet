// A shell with two threads makes one call that's refused, and then becomes a script's interpreter.

import execve { Descriptor, File, Process, Program, Request, Section, Stack, Thread, first_thread }

const interrupt = 2

fn executable(code: Str) -> File {
  File(execve.link(0x40_0000, [Section { address: 0x40_0000, access: :code, contents: code }]))
}

fn open(path: [u8]) -> File? {
  match try path.utf8() {
    "/bin/sh" => executable("a shell's code")
    "/bin/awk" => executable("awk's code")
    "/bin/greet" => File(copy "#!/bin/awk -f\n".bytes)
    else => none
  }
}

fn main() {
  var shell = Process(42, Program.load(Request { path: "/bin/sh", arguments: ["sh"] }, open))
  _ = shell.spawn(first_thread, Thread { instruction_pointer: 0x40_0004, stack_pointer: 0x9000 })
  shell.open_descriptor(first_thread, 1, Descriptor { file: 7 })
  shell.open_descriptor(first_thread, 3, Descriptor { file: 8, close_on_exec: true })
  shell.set_action(first_thread, interrupt, :handler(0x40_0008))
  print_process(shell)

  huge = "x".repeat(3 << 20)
  oversized = Request { path: "/bin/greet", arguments: ["greet", huge.bytes] }
  shell.exec(first_thread, oversized, open) catch refusal {
    Console.print("\n{refusal.errno()}: {refusal}")
  }

  print_process(shell)

  request = Request { path: "/bin/greet", arguments: ["greet", "world"], environment: ["LANG=C"] }
  released = shell.exec(first_thread, request, open)
  Console.print("\nreplaced, closing descriptors {released.closed.keys()}")
  print_process(shell)
  print_stack(shell.program.stack)
}

fn print_process(process: Process) {
  Console.print("process {process.id} runs {process.program.path.utf8_lossy()}")
  Console.print("  threads      {process.threads.keys()}")
  Console.print("  descriptors  {process.descriptors.numbers()}")
  if process.signals.action(interrupt) is some(action) { Console.print("  SIGINT       {action}") }
}

// Prints the words at the stack pointer, each with what it means.
fn print_stack(stack: Stack) {
  var meanings: List<Text> = ["argc"]
  for (name, strings) in [("argv", stack.arguments()), ("envp", stack.environment())] {
    for index, string in strings { meanings.push("{name}[{index}] -> {string.utf8_lossy()}") }
    meanings.push("end of {name}")
  }

  meanings.append(["AT_PAGESZ", "  its value", "AT_ENTRY", "  its value", "AT_NULL"])
  Console.print("")
  for index, meaning in meanings {
    word = stack.bytes.load_le64(index * 8)
    Console.print("{(stack.pointer() + index * 8).hex(12)}: {word.hex(12)}  {meaning}")
  }
}
