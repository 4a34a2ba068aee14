# Reviews

## 2027-01-08, at 2d1f619 (after exit words)
**No bug found.**

### What was tried
All from a separate program that added the package with `stet add`.
- Two million random calls, against a model written apart from the code. They mixed spawns, writes,
  exit words, exits, both forms of `exec`, replacements in steps and restarts of saved programs. The
  addresses were at the edges of pages, segments, the stack and 2^64, with tight or bad limits and
  odd or broken scripts. Every errno, address or path at fault, stack and byte read agreed, and no
  refusal changed the process.
- Large input: a million threads with words, segments or descriptors, 250,000 scattered pages,
  a chain of 333,333 scripts, an endless one, a 120 MB `#!` line, and a million pointers to one long
  string. None took over 2.1 s.
- A TOY file cut at every length, switching to the process's own program, the README's first example
  and both demos. The compiler refuses to forge a `Stack`, or to edit a process's stack or threads.

### Gaps for the owner to decide
The first two were seen to do harm, and the others could surprise a kernel's author.
1. **Room for arguments that's given can crash the kernel.** With `argument_bytes: 1 << 45` and
   `stack_bytes: 1 << 46`, `exec_at` on 50,000 pointers to one string of 50,000 bytes (450 KB in all)
   took 2.4 GB. With 200,000 of each and 2 GiB to spend, the program stopped: out of memory, and no
   refusal. You chose to have no ceiling, and README.md warns of it. But rule 13 in NOTES.md promises
   a program or a refusal "whatever the limits are", and src/limits.stet says that a kernel's users
   may choose them. Should rule 13 make this exception, or the call refuse?
2. **A late change to signals or descriptors reaches the new program.** Thread 1 begins a
   replacement, and thread 2 exits and finishes it. `signals.set_action(2, :handler(0x1001))` and
   a marked `descriptors.put`, made for thread 1, are then accepted, so the new program has an old
   handler and a marked descriptor. These calls name no thread, so rule 12 doesn't cover them, and
   the kernel has to check that the thread is live. Should they name one, as `set_thread` does?
3. **`must_stop` is false for a sibling that `exec` or `switch_to` retired,** as NOTES.md says. One
   that really runs, and only polls `must_stop`, is never told to stop.
4. **SIGKILL can be ignored,** as NOTES.md says, and is still ignored in the new program.
