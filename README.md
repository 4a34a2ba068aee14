# execve
This package is the kernel call that turns a running process into a different program, written for
teaching kernels. It follows any chain of `#!` headers, builds the new stack, retires sibling
threads, closes marked descriptors and resets signal handlers. You get the new process, or the old
one and an error.

The process is simulated, so the package doesn't run code, resolve paths or deliver signals. Its
executables are in TOY, an invented format that `link` writes and src/executable.stet describes. The
new stack has the System V layout, which is drawn in src/stack.stet.

## Replacing a program
In your own project, run `stet add PATH/TO/THIS/FOLDER kernel/execve`, and put this in
src/main.stet. Then run it with `stet run`.

```stet
import kernel/execve { File, OpenError, Process, Program, Request, Section, first_thread }

// Your file system goes here. It returns none only if there's no such file.
fn open(path: [u8]) -> File? fails OpenError {
  match try path.utf8() {
    "/sh" => File(execve.link(0x1000, [
      Section { address: 0x1000, access: :code, contents: "sh" },
      Section { address: 0x3000, access: :writable, contents: "", zeros: 4096 },
    ]))
    "/hello" => File(copy "#!/sh -e\n".bytes)
    "/on-a-bad-disk" => fail :io
    else => none
  }
}

fn main() {
  var process = Process(1, Program.load(Request { path: "/sh", arguments: ["sh"] }, open))
  request = Request { path: "/hello", arguments: ["hello", "world"] }
  thread = process.exec(first_thread, request, open).new_thread

  // This prints "thread 2".
  Console.print("thread {Int(thread)}")

  // This prints "/sh -e /hello world".
  Console.print(process.program.stack.arguments().map(word => word.utf8_lossy()).join(" "))
}
```

Each script replaces the first argument with its header's words and its own path. The new program
has one thread, at its entry point, with the caller's blocked and pending signals. The process keeps
its id, its unmarked descriptors, and its ignored and pending signals.

`exec` returns the old program and the descriptors that it closed, for you to release. It also gives
`new_thread`, which is the next unused id, since the caller's id has gone with its siblings'.

`exec` can't borrow strings from the process that it changes. To pass those on, use `exec_at`, or
call its two halves: `Program.load`, and then `process.switch_to(thread, program)`.

`stet run demo/main.stet` shows a refused call, a successful one, and the stack that it built.

## Refusals and limits
A call fails with a `Refusal`, which has a message and an `errno()` such as `E2BIG`. A message is
safe to print: it shows a path's backslashes, and its bytes outside 0x20 to 0x7e, in hex, as in
`/sh\x0d`. The refusal itself holds the path's own bytes.

If `open` fails, the call is refused as `cannot_open`, with that error's `errno()` and the path that
was being opened, which may be an interpreter's. An `OpenError` is `io` (EIO), `not_a_directory`
(ENOTDIR), `name_too_long` (ENAMETOOLONG), `access_denied` (EACCES), `too_many_links` (ELOOP),
`too_many_files` (ENFILE), `out_of_memory` (ENOMEM) or `being_written` (ETXTBSY).

A `Request` can also have an `environment`, and `limits`. By default the stack is 8 MiB, and the
room for arguments is a quarter of the stack, but at most 6 MiB. Any numbers make a `Limits`. The
call gives `EINVAL`, and opens no file, unless the stack is whole pages of user memory and at least
a page larger than the room for arguments. That room is also what bounds a call's memory and time,
and `argument_bytes` has no ceiling. It's your kernel's choice, so give no more than you can hold.

`exec` puts no limit on its path, and copies it, since that path comes from your kernel. A running
program's path is limited by `exec_at`.

## Steps around the point of no return
`exec` stops siblings where they are. If your threads really run at once, take its steps yourself,
as demo/race.stet does on several cores. None waits for a thread. `Program.load` needs no lock.
`Program.load_at` reads memory that siblings may write, so hold the lock or give it a copy.

| Step | What it does | What can go wrong |
|-|-|-|
| `Program.load(request, open)` | Checks the files and the arguments, and builds the new memory | A bad file, or bad arguments |
| `process.begin_exec(thread, program)` | **Passes the point of no return**, and returns the id that the new program's thread will have | Another thread got there first |
| `process.exit_thread(sibling)` | Retires a sibling and clears its exit word. The sibling calls it once it sees `must_stop` | Nothing, unless it has gone already |
| `process.finish_exec()` | Clears the winner's exit word, swaps the program, closes descriptors and resets handlers. It returns none until the last sibling has gone | Nothing |

Call `finish_exec` after `begin_exec` and after every exit, since nothing else completes the
replacement. Until it's finished, the winner works under its old id, and the new id names no thread.
After that, a call that names any old thread gets `ESRCH`.

`process.must_stop(thread)` is true for a sibling that a replacement is waiting for, and for every
thread that has gone, however it went, even a winner's old id. One that has gone has nothing left to
do but stop, and its `exit_thread` gets `ESRCH`. It's false for an id that no thread has had.

## Descriptors and signals
When a thread asks for a change, use the call that names it. A thread that isn't live gets `ESRCH`,
so a call that you finish late can't reach the new program. A live one may ask even while a
replacement waits.

| For a thread that asks | For the kernel itself |
|-|-|
| `process.open_descriptor(thread, number, descriptor)` | `process.descriptors.put(number, descriptor)` |
| `process.close_descriptor(thread, number)` | `process.descriptors.close(number)` |
| `process.set_action(thread, signal, action)` | `process.signals.set_action(signal, action)` |

The kernel's own calls name no thread, and change whichever program is running, so keep them for
what no thread asked for, such as setting up a new process. Opening or closing returns the
descriptor that was at that number, if there was one, for you to release.

The calls that name a thread take any `Int`. After `ESRCH`, a negative descriptor gives `EBADF`, and
a signal outside 1 to 64 gives `EINVAL`. `descriptors.get`, `descriptors.close` and `signals.action`
take any `Int` too, and find nothing for a bad one. But `descriptors.put` and `signals.set_action`
panic on a bad number, so don't give them one that a program chose.

## Memory
`process.write(thread, address, bytes)` writes to the stack or to writable segments. If any byte
can't be written, it writes nothing and gives `EFAULT` with the lowest such address. Each page is
copied when it's first written, so a huge stack costs nothing until it's used.

Read memory with `process.program.byte_at(address)`, which takes any `u64` or `Int`, and gives none
if the byte can't be read. It sees the writes. A program's `stack` and `executable` don't: they stay
as it started, and so do `stack.arguments()` and `environment()`.

A thread's registers and a signal's handler may hold any `u64`, and are kept as they're given.

A `Program` carries its writes. One that you hand to `Process`, `switch_to` or `begin_exec` starts
as it is, at its entry point, and is neither refused nor wiped. That's how to restart one that you
saved, such as the one that a replacement hands back. For fresh memory, load it again.

## Exit words
A thread can name four bytes that become zero when it goes, which is how a thread library joins it.
These lines can go at the end of the example's `main`.

```stet
sibling = process.spawn(thread, execve.Thread { instruction_pointer: 0x1000, stack_pointer: 0 })
process.set_exit_word(sibling, 0x3100)
word = process.exit_word(sibling)  // Ask first, since a thread that has gone has none.
process.exit_thread(sibling)
if word is some(address) { Console.print("wake whoever waits at 0x{address.hex(1)}") }
```

Every thread starts with none. The last word named counts, and address 0 means none. Naming changes
no byte. If one can't be written, it gives `EFAULT` with the lowest such address, and the thread
keeps the word that it had. Words needn't be aligned, and may overlap or be shared.

A replacement clears the words of all the threads that it retires, even the winner's, when it's
finished. Those zeros are in the program that's handed back. Naming a word copies its pages, as a
write does, so clearing it takes no memory and can't fail.

## Replacing by address
`exec_at` takes what a real program passes: the addresses of a path, of a list of arguments and of a
list for the environment. A string ends at a zero byte. A list is 8-byte little-endian pointers that
end at a 0, and a list at address 0 is empty. Each string goes straight to the new stack.
These lines can go at the end of the example's `main` too.

```stet
process.write(thread, 0x3000, "/hello\0")
process.write(thread, 0x3008, u64(0x3000).le_bytes())
process.exec_at(thread, execve.Addresses { path: 0x3000, arguments: 0x3008 }, open)
```

Any `u64` is safe to pass. A byte that's needed and can't be read gives `EFAULT` with its address,
and a path with no zero in its first 4,096 bytes gives `ENAMETOOLONG`. NOTES.md says which refusal
comes first. The loading step alone is `Program.load_at(process.program, addresses, open)`.

## What's proved
Each function's own claims say exactly what's proved of it, and proved.stet has those that span
several calls. In short, they say the following.

- **A refused call leaves the process exactly as it was,** with all its threads.
- **Exactly one thread proceeds.** If no replacement is under way and two live threads call
  `begin_exec`, the first is accepted and the second is refused, whatever calls come between.
- **Just the good requests are accepted.** `exec` needs a live thread, no replacement under way,
  valid limits, and a path with no zero byte that leads through runnable files to a valid TOY file.
  Given those, strings that are over the limit are refused as `too_large`, and others are accepted
  unless one has a zero byte or a segment reaches the stack.
- **The new program is the one that was asked for.** It has the executable's entry point and
  segments, none of which lies under the stack. Its stack has just the strings that it's meant to
  get, byte for byte and in order, with their pointers, the page size and the real entry point.
- **A call by address loads the strings that its addresses stand for.** It's accepted just when the
  call with those strings would be, the path is short enough, and every byte that's needed can be
  read. An `EFAULT` holds the first one that can't.
- **A replacement keeps and drops what's said above,** whether it's whole or in steps. You get back
  the old program and just the marked descriptors' files. The old program stays until `finish_exec`
  finds the winner alone, and till then only its threads' writes and exit words change it.
- **Nothing fails after the point of no return.** `finish_exec` and a live sibling's `exit_thread`
  can't be refused, panic or hang. An exit takes no memory, and nor does installing the program.
- **A thread that has gone never comes back, and is always told to stop.** Once a replacement has
  finished, a call that names any old thread is refused, whatever calls come between.
- **A write, `set_thread`, or a call on a descriptor or an action changes just what it names.** A
  live thread's write is accepted just when every byte is in the stack or a writable segment, and
  otherwise its `EFAULT` holds the lowest one that isn't.
- **The call by which a thread goes clears the exit word that it last named,** and changes no byte
  outside the exit words of the threads that go. Naming one changes no byte.
- **No input can make `exec` or `exec_at` panic or hang,** whatever the limits, the files, the
  addresses or the memory are. Nor can any address, descriptor or signal make `byte_at`, a lookup or
  a call that names a thread panic.

### Where the proofs stop
- They take `open` to be a fixed table, which may hold any files and errors. They don't cover an
  `open` that has effects, or that gives two answers for one path.
- They take each call to run alone, so your lock has to see to that.
- They can't tell whether a call on `process.descriptors` or `process.signals` was really the
  kernel's own. One that you make late for an old thread changes the new program.
- They assume that memory doesn't run out. If it does, your kernel stops and there's no refusal. A
  small program can cause that if you give it a huge `argument_bytes`.
- They assume that a process doesn't use up 2^63 - 1 thread ids.

## What's only tested
- Which refusal a call gets, in what order, and what it holds, is only partly proved. For example,
  it's only tested that a failure of `open` comes back as `cannot_open`, and that a call by address
  gets the very refusal, or the very stack, that its strings would.
- Tests check each refusal's message and `errno()`, and that no path can put a control character in
  a message.
- They check that bad limits and a path that can't be read are refused before any file is opened,
  and that none is opened after `open` fails. They also try an `open` that has effects, and a file
  system that makes up endless scripts.
- They check that the room for arguments and the largest file bound a call's memory, apart from its
  path, that a call by address copies each string once, and that writes and exit words take memory
  for just the pages that they touch.
- They check that the rest of `finish_exec` and `switch_to`, around the installing, takes no memory
  after the point of no return.
- They cover the stack's padding being zeros, the default stack size, `link`, `Descriptors.numbers`,
  and that `arguments()` and `environment()` don't panic.
- The races on several cores are simulated in many orders.

Five plain models check the proved rules a second way: one of the stack, one of loading from every
file system of three files, one of writes, one of calls by address, and one of the whole process
under interleaved calls. In this folder, `stet prove` runs the proofs and `stet test` the tests.

## Speed
`stet build bench/main.stet -o tmp/bench` builds a benchmark. On one machine, a replacement took
0.2 µs with 40 short arguments, 0.1 ms with one of 2 MiB, and 0.5 ms with 233,016 empty ones.
