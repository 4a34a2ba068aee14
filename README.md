# execve
The kernel call that turns a running process into a different program, as a package for teaching
kernels. It follows any chain of `#!` headers, builds the new stack, retires sibling threads, closes
marked descriptors and resets signal handlers. You get the new process, or the old one and an error.

Add it with `stet add PATH/TO/THIS/FOLDER kernel/execve`.

```stet
import kernel/execve { File, Process, Program, Request, Section, first_thread }

// Your file system goes here.
fn open(path: [u8]) -> File? {
  match try path.utf8() {
    "/sh" => File(execve.link(0x1000, [Section { address: 0x1000, access: :code, contents: "sh" }]))
    "/hello" => File(copy "#!/sh -e\n".bytes)
    else => none
  }
}

fn main() {
  var process = Process(1, Program.load(Request { path: "/sh", arguments: ["sh"] }, open))
  process.exec(first_thread, Request { path: "/hello", arguments: ["hello", "world"] }, open)

  // This prints "/sh -e /hello world".
  Console.print(process.program.stack.arguments().map(word => word.utf8_lossy()).join(" "))
}
```

`exec` returns the old program and the descriptors that it closed, for you to release. It fails with
a `Refusal`, which has a message and an `errno()` such as `E2BIG`. A `Request` can also have an
`environment`, and `limits` in place of the default 2 MiB of arguments and 8 MiB of stack.

demo/main.stet shows a refused call, a successful one, and the stack that it built.

## The point of no return
`exec` stops siblings where they are. If your threads really run at once, take its steps yourself,
as demo/race.stet does on several cores. The first needs no lock, and none waits for a thread.

| Step | What it does | What can go wrong |
|-|-|-|
| `Program.load(request, open)` | Checks the files and the arguments, and builds the new memory | A bad file, or bad arguments |
| `process.begin_exec(thread, program)` | **Passes the point of no return** | Another thread got there first |
| `process.exit_thread(sibling)` | Retires a sibling, which calls it once it sees `must_stop` | Nothing |
| `process.finish_exec()` | Swaps the program, closes descriptors and resets handlers. It returns none until the last sibling has gone | Nothing |

Executables are in TOY, an invented format that `link` writes and src/executable.stet describes.
The stack has the System V layout, which is drawn in src/stack.stet. The package doesn't run code,
resolve paths or deliver signals.

## What's proved
- A failed `exec` or `begin_exec` leaves the process exactly as it was, with all its threads.
- Of two live threads that call `begin_exec`, the first proceeds and the second is refused, however
  the threads spawn, exit or finish the replacement in between (proved.stet).
- The stack is refused as too large whenever its strings pass the limit, and is built whenever
  they fit and have no zero byte. `begin_exec` needs a finished stack, so no thread is stopped first.
  That a whole `exec` accepts every good request is only tested.
- After `exec`, the stack has the arguments and the environment byte for byte and in order, each
  with its pointer, and no room for another copy. The one change allowed is a script's: its path in
  place of the first argument, and interpreters' words in front. When that's done, and which words
  they are, is only tested.
- `finish_exec` can't fail, panic or hang, and completes a replacement as soon as the winner is
  alone. The swap itself doesn't allocate. The program never changes while a sibling is left.
- The new program has one thread, at its entry point. It has all the unmarked descriptors and no
  others, no handlers, and the process's ignored and pending signals.
- No damaged file or loop of scripts can make `exec` panic or hang.

The proofs about `exec` are for an `open` that looks in a Map, which may hold any files.

## What's only tested
Reading `#!` lines and TOY files, which error a bad file gets, the auxiliary vector, the survivor's
signal masks, what's returned for release, and reading memory back with `arguments()`,
`environment()` and `byte_at`. The stack and interleaved calls are also compared with plain models,
and the race is simulated in many orders. That the stack is a page larger than the limit on
arguments, and is whole pages, is checked at run time when you build `Limits`.

## Speed
`stet build bench/main.stet -o tmp/bench` builds a benchmark. On one machine, a replacement took
0.2 µs with 40 short arguments, 0.1 ms with one of 2 MiB, and 0.5 ms with 233,016 empty ones.
