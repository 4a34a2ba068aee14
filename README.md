# execve
The kernel call that turns a running process into a different program, as a package for teaching
kernels. It follows any chain of `#!` headers, builds the new stack, retires sibling threads, closes
marked descriptors and resets signal handlers. You get the new process, or the old one and an error.

Add it with `stet add PATH/TO/THIS/FOLDER kernel/execve`.

```stet
import kernel/execve { File, OpenError, Process, Program, Request, Section, first_thread }

// Your file system goes here. It returns none only if there's no such file.
fn open(path: [u8]) -> File? fails OpenError {
  match try path.utf8() {
    "/sh" => File(execve.link(0x1000, [Section { address: 0x1000, access: :code, contents: "sh" }]))
    "/hello" => File(copy "#!/sh -e\n".bytes)
    "/on-a-bad-disk" => fail :io
    else => none
  }
}

fn main() {
  var process = Process(1, Program.load(Request { path: "/sh", arguments: ["sh"] }, open))
  request = Request { path: "/hello", arguments: ["hello", "world"] }
  released = process.exec(first_thread, request, open)

  // This prints "thread 2".
  Console.print("thread {Int(released.new_thread)}")

  // This prints "/sh -e /hello world".
  Console.print(process.program.stack.arguments().map(word => word.utf8_lossy()).join(" "))
}
```

`exec` returns the old program and the descriptors that it closed, for you to release. It also gives
`new_thread`, the id of the new program's thread, since the caller's id has gone with its siblings'.
It fails with a `Refusal`, which has a message and an `errno()` such as `E2BIG`. A message is safe
to print: it shows a path's backslashes, and its bytes outside 0x20 to 0x7e, in hex, as in
`/sh\x0d`. The refusal itself holds the path's own bytes.

If `open` fails, the call is refused as `cannot_open`, with that error's `errno()` and the path that
was being opened, which may be an interpreter's. An `OpenError` is `io` (EIO), `not_a_directory`
(ENOTDIR), `name_too_long` (ENAMETOOLONG), `access_denied` (EACCES), `too_many_links` (ELOOP),
`too_many_files` (ENFILE), `out_of_memory` (ENOMEM) or `being_written` (ETXTBSY).

A `Request` can also have an `environment`, and `limits`. By default the stack is 8 MiB, and the
room for arguments is a quarter of the stack, but at most 6 MiB. Any numbers make a `Limits`. The
call gives `EINVAL`, and opens no file, unless the stack is whole pages of user memory and at least
a page larger than the room for arguments. That room is also what bounds a call's memory and time,
and `argument_bytes` has no ceiling. It's your kernel's choice, so give no more than you can hold.

`exec` puts no limit on its path, and copies it, since that path comes from your kernel. A running
program's path is limited by `exec_at`.

`exec` can't borrow strings from the process that it changes. To pass those on, use `exec_at`, or
call its two halves: `Program.load`, and then `process.switch_to(thread, program)`.

demo/main.stet shows a refused call, a successful one, and the stack that it built.

## Descriptors and signals
When a thread asks for a change, use the call that names it. A thread that isn't live gets `ESRCH`,
so a call that you finish late can't reach the new program. A live one may ask even while a
replacement waits.

| For a thread that asks | For the kernel itself |
|-|-|
| `process.open_descriptor(thread, number, descriptor)` | `process.descriptors.put(number, descriptor)` |
| `process.close_descriptor(thread, number)` | `process.descriptors.close(number)` |
| `process.set_action(thread, signal, action)` | `process.signals.set_action(signal, action)` |

The kernel's own calls name no thread, and change whichever program is running, so keep them for
what no thread asked for, such as setting up a new process. Opening or closing returns the
descriptor that was at that number, if there was one, for you to release.

The calls that name a thread take any `Int`. After `ESRCH`, a negative descriptor gives `EBADF`, and
a signal outside 1 to 64 gives `EINVAL`. `descriptors.get`, `descriptors.close` and `signals.action`
take any `Int` too, and find nothing for a bad one. But `descriptors.put` and `signals.set_action`
panic on a bad number, so don't give them one that a program chose.

## Memory
`process.write(thread, address, bytes)` writes to the stack or to writable segments. If any byte
can't be written, it writes nothing and gives `EFAULT` with the lowest such address. Each page is
copied when it's first written, so a huge stack costs nothing until it's used.

Read memory with `process.program.byte_at(address)`, which takes any `u64` or `Int`, and gives none
if the byte can't be read. It sees the writes. A program's `stack` and `executable` don't: they stay
as it started, and so do `stack.arguments()` and `environment()`.

A thread's registers and a signal's handler may hold any `u64`, and are kept as they're given.

A `Program` carries its writes. One that you hand to `Process`, `switch_to` or `begin_exec` starts
as it is, at its entry point, and is neither refused nor wiped. That's how to restart one that you
saved, such as the one that a replacement hands back. For fresh memory, load it again.

## Exit words
A thread can name four bytes that become zero when it goes, which is how a thread library joins it.

```stet
process.set_exit_word(thread, 0x3000)
word = process.exit_word(thread)  // Ask first, since a thread that has gone has none.
process.exit_thread(thread)  // The word now reads 0, so wake whoever waits on it.
```

Every thread starts with none. The last word named counts, and address 0 means none. Naming changes
no byte. If one can't be written, it gives `EFAULT` with the lowest such address, and the thread
keeps the word that it had. Words needn't be aligned, and may overlap or be shared.

A replacement clears the words of all the threads that it retires, even the winner's, when it's
finished. Those zeros are in the program that's handed back. Naming a word copies its pages, as a
write does, so clearing it takes no memory and can't fail.

## Replacing by address
`exec_at` takes what a real program passes: the addresses of a path, of a list of arguments and of a
list for the environment. A string ends at a zero byte. A list is 8-byte little-endian pointers that
end at a 0, and a list at address 0 is empty. Each string goes straight to the new stack.

```stet
process.write(thread, 0x3000, "/hello\0")
process.write(thread, 0x3008, u64(0x3000).le_bytes())
released = process.exec_at(thread, Addresses { path: 0x3000, arguments: 0x3008 }, open)
```

Any `u64` is safe to pass. A byte that's needed and can't be read gives `EFAULT` with its address,
and a path with no zero in its first 4,096 bytes gives `ENAMETOOLONG`. NOTES.md says which refusal
comes first. The loading step alone is `Program.load_at(process.program, addresses, open)`.

## The point of no return
`exec` stops siblings where they are. If your threads really run at once, take its steps yourself,
as demo/race.stet does on several cores. None waits for a thread. `Program.load` needs no lock.
`Program.load_at` reads memory that siblings may write, so hold the lock or give it a copy.

| Step | What it does | What can go wrong |
|-|-|-|
| `Program.load(request, open)` | Checks the files and the arguments, and builds the new memory | A bad file, or bad arguments |
| `process.begin_exec(thread, program)` | **Passes the point of no return**, and returns the id that the new program's thread will have | Another thread got there first |
| `process.exit_thread(sibling)` | Retires a sibling and clears its exit word. The sibling calls it once it sees `must_stop` | Nothing, unless it has gone already |
| `process.finish_exec()` | Clears the winner's exit word, swaps the program, closes descriptors and resets handlers. It returns none until the last sibling has gone | Nothing |

Call `finish_exec` after `begin_exec` and after every exit, since nothing else completes the
replacement. Until it's finished, the winner works under its old id, and the new id names no thread.
After that, a call that names any old thread gets `ESRCH`.

`process.must_stop(thread)` is true for a sibling that a replacement is waiting for, and for every
thread that has gone, however it went, even a winner's old id. One that has gone has nothing left to
do but stop, and its `exit_thread` gets `ESRCH`. It's false for an id that no thread has had.

Executables are in TOY, an invented format that `link` writes and src/executable.stet describes.
The stack has the System V layout, which is drawn in src/stack.stet. The package doesn't run code,
resolve paths or deliver signals.

## What's proved
`exec` and `exec_at` always refuse a thread that isn't live, and any call while a replacement is
under way. The rules below on which requests they accept, and which refusal they give, are for all
other calls.

**Loading**
- `Program.load` succeeds just when the request is good: its limits are valid, its path leads
  through any number of scripts to a valid TOY file, they can all be opened and may be executed, no
  segment reaches the stack, and the strings fit in the limit and have no zero byte. So does `exec`.
- Any numbers make a `Limits`, with no panic. Limits that aren't valid are refused as `bad_limits`.
  Unless you give it, the room for arguments is a quarter of the stack, but at most 6 MiB.
- If the limits are valid, the path leads to a valid executable and the strings are over the limit,
  the refusal is `too_large`. `begin_exec` needs a loaded program, so no thread is stopped first.
- A path is only reported as missing if `open` returns none for it. A `cannot_open` holds a path
  that `open` fails on, and the error that it fails with.
- The program has the executable's entry point, segments and bytes. No segment lies on page zero,
  on another segment or under the stack.
- A plain executable gets exactly the arguments that were given. For each script, the first argument
  is replaced by the header's words and the script's path (src/chain_spec.stet has the rule). The
  environment is never changed.
- The stack has those strings byte for byte and in order, each with its pointer. The rest is its
  fixed words and under 16 bytes of padding. Its auxiliary vector has the page size and the real
  entry point. What `arguments()` and `environment()` return is those strings.
- No limits, damaged file, failure of `open` or loop of scripts can make `exec` panic or hang.

**Descriptors and signals**
- `open_descriptor`, `close_descriptor` and `set_action` give `ESRCH` for a thread that isn't live,
  or else `EBADF` for a negative descriptor and `EINVAL` for a signal outside 1 to 64. A call that's
  refused changes nothing, and looking up such a number finds nothing.
- Otherwise they succeed, and change just that descriptor or action. The first two return the
  descriptor that was there.
- No descriptor, signal or handler can make those calls or a lookup panic. Nor can any address in a
  thread's registers, or one that you give to `byte_at`.

**Writing**
- A write succeeds just when its thread is live and each byte is in the stack or a writable segment.
  Those bytes then read as they were written, and every other byte reads as before.
- Otherwise it changes nothing, and gives `ESRCH` for a thread that isn't live, or else `EFAULT`
  with the lowest address that can't be written. It never panics or hangs.
- It never changes the file, code, read-only data, the stack that the strings are reported from, or
  a program that's waiting to be installed. A program that's just been loaded has no writes.

**Exit words**
- Naming a word succeeds just when its thread is live, and the address is 0 or all four bytes can be
  written. It changes no byte and no other thread's word, and never panics or hangs.
- Otherwise it changes nothing, and gives `ESRCH` for a thread that isn't live, or else `EFAULT`
  with the lowest address that can't be written.
- A thread starts with no word, has the last one that it named while it lives, and then has none.
- When a thread exits, its word becomes zero. The program that a replacement hands back has zeros in
  the words of all the threads that it retired. Neither changes any other byte, and with no word the
  program is exactly as it was. No other call makes a thread go.
- Whatever calls come between naming and going, the call by which a thread goes leaves zeros in the
  word that it last named.

**By address** (src/pointers_spec.stet says which strings the addresses stand for)
- `Program.load_at` succeeds just when the path is short enough, every byte that's needed can be
  read, and the request with those strings is good. So does `exec_at`. The new program has the
  executable and the strings, as under Loading.
- An `EFAULT` holds the first byte that's needed and can't be read. If the limits are valid, the
  path leads to a valid executable and the strings before any fault are over the limit, the refusal
  is `too_large`.
- `Program.load_at` gives `path_too_long` just when the limits are valid, and the path's first 4,096
  bytes can be read and have no zero.
- No addresses or contents of memory can make `exec_at` panic or hang.

**Replacing** (what's said of `exec` holds for `exec_at` too)
- A call that's refused leaves the process exactly as it was, with all its threads.
- If no replacement is under way and two live threads call `begin_exec`, the first proceeds and the
  second is refused, whatever calls come between, even those that finish the replacement.
- `begin_exec` tells every sibling to stop, and changes nothing else.
- A thread that has gone is told to stop, however it went and whatever calls follow. An id that no
  thread has had isn't, even one that a waiting replacement has promised.
- `spawn`, `set_thread` and `exit_thread` change only their one thread, except that an exit clears
  its word. Any live thread can call `set_thread`, and any but the winner can exit, even while a
  replacement waits. A thread that has gone never comes back.
- Whatever calls follow `begin_exec`, the old program stays until a call of `finish_exec` finds the
  winner alone. Till then only its threads' writes and exit words change it. That call installs the
  winner's program, exactly as it was given.
- The new program's thread has the next unused id, whether the replacement is whole or in steps.
  That's the id that `begin_exec`, `finish_exec`, `switch_to` and `exec` give, and it names no
  thread until the replacement is finished.
- Once a replacement has finished, a call that names any thread of the old program, even the winner,
  is refused and changes nothing, whatever calls come between.
- `finish_exec` and a sibling's `exit_thread` can't fail, panic or hang. An exit takes no memory.
  Nor does the part of `finish_exec` that clears words, swaps the program, closes descriptors and
  resets handlers.
- The new program has one thread, at its entry point, with the winner's blocked and pending signals.
  It has all the unmarked descriptors and no others, no handlers, and the process's id and its
  ignored and pending signals. You get back the old program and just the marked descriptors' files.
- A replacement in steps keeps all that a whole `exec` keeps, from before `begin_exec` to after
  `finish_exec`. If your threads change descriptors or signals in between, it's their last values
  that count.

proved.stet has the claims that are about several calls.

**Where the proofs stop**
- They take `open` to be a fixed table, which may hold any files and errors. They don't cover an
  `open` that has effects, or that gives two answers for one path.
- They take each call to run alone, so your lock has to see to that.
- They can't tell whether a call on `process.descriptors` or `process.signals` was really the
  kernel's own. One that you make late for an old thread changes the new program.
- They assume that memory doesn't run out. If it does, your kernel stops and there's no refusal. A
  small program can cause that if you give it a huge `argument_bytes`.
- They assume that a process doesn't use up 2^63 - 1 thread ids.

## What's only tested
- Which refusal a call gets, and what it holds, beyond what's said above. That includes a failure of
  `open` coming back as `cannot_open`.
- That a call by address gets the very refusal that its strings would, and builds the very same
  stack, and the order of its refusals beyond what's said above.
- Each refusal's message and `errno()`, and that no path can put a control character in a message.
- That bad limits and a path that can't be read are refused before any file is opened, and that none
  is opened after `open` fails.
- An `open` that has effects, and a file system that makes up endless scripts.
- That the room for arguments and the largest file bound a call's memory, apart from its path,
  however many scripts it follows and however many strings you pass.
- That a call by address copies each string once and takes memory only for what's within the limit,
  and that writes and exit words take memory for just the pages that they touch.
- That the rest of `finish_exec` and `switch_to` doesn't allocate after the point of no return.
- That the stack's padding is zeros.
- The default stack size, `link` and `Descriptors.numbers`, and that `arguments()` and
  `environment()` never panic.
- The races on several cores, which are simulated in many orders.

Five plain models check the proved rules a second way: one of the stack, one of loading from every
file system of three files, one of writes, one of calls by address, and one of the whole process
under interleaved calls.

## Speed
`stet build bench/main.stet -o tmp/bench` builds a benchmark. On one machine, a replacement took
0.2 µs with 40 short arguments, 0.1 ms with one of 2 MiB, and 0.5 ms with 233,016 empty ones.
