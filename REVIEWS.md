# Reviews
The bug and all seven gaps below have since been fixed or settled. NOTES.md has today's rules.

## 2027-01-08, at 2d1f619 (after exit words)
**No bug found.**

### What was tried
All from a separate program that added the package with `stet add`.
- Two million random calls, against a model written apart from the code. They mixed spawns, writes,
  exit words, exits, both forms of `exec`, replacements in steps and restarts of saved programs. The
  addresses were at the edges of pages, segments, the stack and 2^64, with tight or bad limits and
  odd or broken scripts. Every errno, address or path at fault, stack and byte read agreed, and no
  refusal changed the process.
- Large input: a million threads with words, segments or descriptors, 250,000 scattered pages,
  a chain of 333,333 scripts, an endless one, a 120 MB `#!` line, and a million pointers to one long
  string. None took over 2.1 s.
- A TOY file cut at every length, switching to the process's own program, the README's first example
  and both demos. The compiler refuses to forge a `Stack`, or to edit a process's stack or threads.

### Gaps for the owner to decide
The first two were seen to do harm, and the others could surprise a kernel's author.
1. **Room for arguments that's given can crash the kernel.** With `argument_bytes: 1 << 45` and
   `stack_bytes: 1 << 46`, `exec_at` on 50,000 pointers to one string of 50,000 bytes (450 KB in all)
   took 2.4 GB. With 200,000 of each and 2 GiB to spend, the program stopped: out of memory, and no
   refusal. You chose to have no ceiling, and README.md warns of it. But rule 13 in NOTES.md promises
   a program or a refusal "whatever the limits are", and src/limits.stet says that a kernel's users
   may choose them. Should rule 13 make this exception, or the call refuse?
2. **A late change to signals or descriptors reaches the new program.** Thread 1 begins a
   replacement, and thread 2 exits and finishes it. `signals.set_action(2, :handler(0x1001))` and
   a marked `descriptors.put`, made for thread 1, are then accepted, so the new program has an old
   handler and a marked descriptor. These calls name no thread, so rule 12 doesn't cover them, and
   the kernel has to check that the thread is live. Should they name one, as `set_thread` does?
3. **`must_stop` is false for a sibling that `exec` or `switch_to` retired,** as NOTES.md says. One
   that really runs, and only polls `must_stop`, is never told to stop.
4. **SIGKILL can be ignored,** as NOTES.md says, and is still ignored in the new program.

## 2027-01-08, at e182d1c (a second look, where the first didn't)
**One bug found.** It's in the memory that a call takes, and no call gave a wrong answer.

### Bug: a script with too many arguments takes memory beyond the limit, and can crash the call
**Input.** "/sh" is a TOY file, "/s" holds `#!/sh\n`, and the limits are the defaults.
```stet
arguments = List.filled(1_000_000, "a".bytes)
tasks.isolated(limits: tasks.Limits { memory: 8 << 20 }, () => {
  _ = Program.load(Request { path: "/s", arguments }, open)
})
```
**Right answer.** E2BIG, as "/sh" gives for the same list in the same 8 MiB, and as `load_at` gives
for "/s" with a million pointers. Rule 11 in NOTES.md says that a call's memory depends on the limit
on arguments and the largest file, and README.md says that the limit bounds its memory and time.

**What it did.** It stopped, out of memory, with no refusal. `exec` does the same, even with
`argument_bytes: 100`. Whatever the limit is, it takes 16 bytes for each argument before it refuses:

| `exec`, with a limit of 100 | "/sh" | "/s" |
|-|-|-|
| 100,000 arguments, in 1 MiB | E2BIG | out of memory |
| 1 million, in 8 MiB | E2BIG | out of memory |
| 50 million (an 800 MB list), with no cap | E2BIG in 2 ms | E2BIG in 590 ms, and 800 MB more |

That's as much again as the caller's own list, so it hurts where a kernel caps a call's memory, or
has little to spare. It isn't gap 1 above, which needs a huge limit. A long environment is fine.

### What else was tried
All from a separate program that added the package with `stet add`, apart from the release.
- 20,000 random chains of scripts, through `exec` and `exec_at`, against Linux's own `execve`. They
  had blanks, quotes, CR LF, byte order marks, bytes that aren't UTF-8, loops and missing files.
  Arguments and errnos agreed, except where a file ends in blanks with no line feed. Linux doesn't
  trim those, and this does, which is fair.
- 20,000 races of eight threads on real cores, each with an exit word, a write, `load_at` and the
  steps. Each had one winner, and just the right bytes were cleared.
- Pages and descriptors at strides of powers of two, ten million threads that come and go, a million
  replacements in a row, and refusals in a process of 200 MB. None took a second.
- The README's example by address, and `stet release`. The compiler refuses a user's calls of
  internal methods, and edits to a loaded program's file or segments.

### Gaps for the owner to decide
The first review's four still stand.

5. **A refusal's message has the path's control characters as they are.** Whoever writes a script or
   picks a path can put an escape sequence or a line of their own in a kernel's `Console.print`, as
   demo/main.stet would print it: "/a\nkernel: all is well" makes two lines. And `#!/sh\r\n` gives
   what looks like "there's no file at /sh", though there is one. Should the message escape them?
6. **Some numbers that a running program chooses stop the kernel, unless it checks them first.**
   A stack pointer of -8 in a `Thread`, signal 0, a handler at -1 and `descriptors.close(-1)` all
   compile, and panic in the caller. So does `byte_at(Int(address))` for an EFAULT at 2^64 - 1. The
   types do say so, but `write`, `set_exit_word` and `exec_at` take any `u64`, and README.md doesn't
   warn that these differ. Should it?
7. **A path that comes up twice isn't always a loop.** If "/a" holds `#!/a`, and is replaced by an
   executable between the two opens, it runs, with the arguments "/a" and "/a". NOTES.md calls that
   a loop. It seems harmless, so perhaps only the note should change.
