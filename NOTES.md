# Notes

## Open questions about the spec
- **Should the default room for arguments have a ceiling?** It's a quarter of the stack, however
  large that is, and it's the only bound on a call's memory and on a chain's length. So a user who
  chooses a huge stack lifts those too, unless the kernel sets `argument_bytes`.

## Rules that must always hold
1. If my call fails, my process is exactly as it was.
2. When several threads try to replace the program together, exactly one proceeds.
3. Arguments that fit reach the new program byte for byte and in order, each in one copy.
4. Arguments that don't fit are refused before any thread is stopped.
5. Nothing can fail after the point of no return.
6. No old thread runs in the new program, or loses its memory while it's still running.
7. The new program gets no marked descriptor and no old signal handler, and loses no other
   descriptor.
8. A replacement in steps installs the winner's program, and keeps what a whole `exec` keeps. Until
   it's finished, it touches nothing that the old threads use.
9. A good request from a live thread is accepted, unless a replacement is under way.
10. No segment lies under the stack, and AT_ENTRY is where the program starts.
11. The memory that a call takes depends on the limit on arguments and on the largest file, however
    many scripts it follows.
12. Once a replacement has finished, no call that names a thread of the old program changes
    anything.
13. Whatever the limits are, and whichever file `open` fails on, I get the new program, or a refusal
    with my process exactly as it was.

## Other rules
- The new program's thread gets the next unused id. A refused call uses up none, and no id is used
  twice. A call that needs an id after 2^63 - 1 of them panics, before the point of no return.
- The process's id, its ignored and pending signals, and the winner's blocked and pending signals
  are kept. The winner's signal stack is dropped.
- While a replacement waits for siblings, no thread can be spawned and the winner can't exit. A
  descriptor that's marked or a handler that's set in that time is still closed or reset. Any live
  thread's registers and masks can still be set, and the winner keeps the last masks that it had.
- A thread that has gone or has lost is told so by `exec`, whatever else is wrong with its request.
- Bad limits get EINVAL whatever else is wrong with the request. A negative size is bad, and so is a
  stack larger than all of user memory (2^47 bytes).
- Environment strings needn't have an `=`.
- "One copy" means that each of the caller's strings is copied once, straight to its place on the
  new stack. Equal strings don't share bytes. The words of a `#!` line are first copied out of their
  file.
- An empty list of arguments arrives empty.
- A script's path replaces the first argument, which isn't counted or checked.
- "Oversized" means over the caller's limit. The words that headers add count toward it, and a
  single string has no limit of its own.
- A chain has no limit on its length but the room for arguments.
- Oversized strings are refused as too large even if one has a zero byte, or a segment reaches the
  stack. A broken chain is reported first, unless its headers' words are already over the limit.
- A `#!` line may be any length, and ends at a line feed or the end of the file. Only spaces and
  tabs are blanks, so a carriage return is part of a word. All that follows the interpreter's path
  is one argument.
- If `open` fails, the call gets that error and the path that was being opened, and no more files
  are opened. That counts as a broken chain.
- Paths go to the caller's `open` as they're written. A chain is a loop when a path comes up twice.
- The last thread may exit. The process then refuses every call that names a thread.
- `must_stop` is false for a thread that has gone, even one that `exec` or `switch_to` retired.
- No signal is special, so SIGKILL can be ignored, and then stays ignored in the new program.
