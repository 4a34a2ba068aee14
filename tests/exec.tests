// Replacing a program, by the whole call and in steps.

import execve { Limits, OpenError, Program, Request, Thread, ThreadId, first_thread }
import ./helpers { busy_process, load, old_process, open, top, worker }

test "a replacement keeps what a Unix process keeps, and drops the rest" {
  var process = busy_process()
  number = each(u8(1), 2, 3)
  caller = ThreadId(number)
  request = Request { path: "/script", arguments: ["script", "x"], environment: ["A=1"] }
  released = process.exec(caller, request, open)

  survivor = Thread {
    instruction_pointer: 0x2000,
    stack_pointer: top - 144,
    signal_stack: none,
    blocked: worker(number).blocked,
    pending: worker(number).pending,
  }

  expect released.new_thread == ThreadId(4)
  expect process.id == 77 and process.threads == Map.of_pairs([(ThreadId(4), survivor)])
  expect process.program.stack.arguments() == ["/sh", "-e", "/script", "x"]
  expect process.program.stack.environment() == ["A=1"]
  expect process.program.byte_at(0x1000) is none
  expect process.descriptors.numbers() == [0]
  expect process.signals.action(1) == :ignore and process.signals.action(2) == :default
  expect process.signals.pending == 0b10
  expect released.closed == Map.of_pairs([(3, 103)]) and released.program.path == "/init".bytes
}

// Returns the error that a call gets, having checked that it changed nothing.
fn refused(caller: Int, path: Str, argument: Str, variable: Str) -> Text {
  var process = busy_process()
  request = Request {
    path,
    arguments: ["name", argument.bytes],
    environment: [variable.bytes],
    limits: Limits { argument_bytes: 100 },
  }

  process.exec(ThreadId(caller), request, open) catch refusal {
    return if process == busy_process() { refusal.errno() } else { "changed" }
  }

  "accepted"
}

test refused {
  1, "/sh", "", ""                         => "accepted"
  9, "/sh", "", ""                         => "ESRCH"
  9, "/gone", "", ""                       => "ESRCH"
  1, "", "", ""                            => "ENOENT"
  1, "/orphan", "", ""                     => "ENOENT"
  1, "/private", "", ""                    => "EACCES"
  1, "/prose", "", ""                      => "ENOEXEC"
  1, "/loop", "", ""                       => "ELOOP"
  1, "/high", "", ""                       => "ENOMEM"
  1, "/sh", "a\0b", ""                     => "EINVAL"
  1, "/sh", "", "\0"                       => "EINVAL"
  1, "/sh", "a".repeat(35), "b".repeat(34) => "accepted"
  1, "/sh", "a".repeat(35), "b".repeat(35) => "E2BIG"
  1, "/script", "a".repeat(69), ""         => "E2BIG"
}

// Runs /to-new, whose interpreter is /new, and returns the refusal and the paths that were opened.
fn with_error_on(broken: Str, error: OpenError) -> (Text, Text) {
  var process = old_process(), opened = List<Text>()
  _ = process.spawn(first_thread, worker(2))
  before = process
  process.exec(first_thread, Request { path: "/to-new", arguments: [] }, path => {
    opened.push(path.utf8_lossy())
    if path == broken.bytes { fail error }
    open(path)
  }) catch refusal {
    expect process == before and refusal == :cannot_open(copy broken.bytes, error)
    return ("{refusal.errno()}", opened.join(" "))
  }

  ("accepted", opened.join(" "))
}

test with_error_on {
  "/new", :io                 => ("EIO", "/to-new /new")
  "/to-new", :not_a_directory => ("ENOTDIR", "/to-new")
  "/new", :name_too_long      => ("ENAMETOOLONG", "/to-new /new")
  "/to-new", :access_denied   => ("EACCES", "/to-new")
  "/new", :too_many_links     => ("ELOOP", "/to-new /new")
  "/new", :too_many_files     => ("ENFILE", "/to-new /new")
  "/new", :out_of_memory      => ("ENOMEM", "/to-new /new")
  "/new", :being_written      => ("ETXTBSY", "/to-new /new")
  "/other", :io               => ("accepted", "/to-new /new")
}

test "the old program, its descriptors and its signals stay until its last thread has exited" {
  var process = busy_process()
  expect process.finish_exec() is none and not process.must_stop(first_thread)
  process.begin_exec(ThreadId(2), load("/sh"))
  for sibling in [first_thread, ThreadId(3)] {
    expect process.must_stop(sibling) and not process.must_stop(ThreadId(2))
    expect process.finish_exec() is none and process.program.byte_at(0x1000) == 'i'
    expect process.descriptors == busy_process().descriptors
    expect process.signals == busy_process().signals
    process.exit_thread(sibling)
  }

  expect process.finish_exec() is not none and process.program.path == "/sh".bytes
  expect process.finish_exec() is none and process.winner() is none
}

test "during a replacement, nobody begins another or spawns, and the winner can't exit" {
  var process = busy_process()
  process.begin_exec(first_thread, load("/sh"))
  before = process
  caller = ThreadId(each(1, 2))
  expect process.begin_exec(caller, load("/init")) fails :replacing
  expect process.spawn(caller, worker(4)) fails :replacing
  expect process.exit_thread(first_thread) fails :replacing
  expect process == before
}

test "a program can pass on the strings from its own stack, and the next one can too" {
  var process = busy_process(), thread = first_thread
  for path in ["/sh", "/init"] {
    arguments = process.program.stack.arguments()
    program = Program.load(Request { path, arguments }, open)
    thread = process.switch_to(thread, program).new_thread
    expect process.program.stack.arguments() == ["init", "old"]
  }
}
