# Notes

## Open questions about the spec
- Should the call that takes strings limit its path, as the call by address does? For now it
  doesn't, and the program or the refusal holds a copy. So a huge path takes memory that the room
  for arguments doesn't bound, and rule 11 says so.

## Rules that must always hold
1. If my call fails, my process is exactly as it was.
2. When several threads try to replace the program together, exactly one proceeds.
3. Arguments that fit reach the new program byte for byte and in order, each in one copy.
4. Arguments that don't fit are refused before any thread is stopped.
5. Nothing can fail after the point of no return.
6. No old thread runs in the new program, or loses its memory while it's still running.
7. The new program gets no marked descriptor and no old signal handler, and loses no other
   descriptor.
8. A replacement in steps installs the winner's program, and keeps what a whole `exec` keeps. Until
   it's finished, it touches nothing that the old threads use.
9. A good request from a live thread is accepted, unless a replacement is under way.
10. No segment lies under the stack, and AT_ENTRY is where the program starts.
11. The room for arguments and the largest file bound a call's memory, however many scripts it
    follows and however many arguments I pass. My path is copied besides, whatever its length.
12. Once a replacement has finished, no call that names a thread of the old program changes
    anything.
13. Whatever the limits are, and whichever file `open` fails on, I get the new program, or a refusal
    with my process exactly as it was. This rule and the next assume that I can hold as much as the
    room for arguments that I give.
14. Whatever the addresses are and whatever memory holds, a call by address answers as the call with
    those strings would, or gives EFAULT, E2BIG or ENAMETOOLONG with my process exactly as it was.
    It never crashes, hangs or takes more memory than rule 11 allows.
15. A write changes just the bytes that it names, in that one process, or nothing. It never reaches
    a file, code, read-only data or the next program, unless I hand in the written one myself.
16. Once a thread has gone, the word that it last named has been cleared.
17. A thread's going changes no other byte, and naming a word changes none.
18. A thread that has gone can change no action or descriptor, and is always told to stop.
19. No address, signal or descriptor that a running program chooses can stop my kernel.
20. No path can put a control character in a message.

## Other rules
- The new program's thread gets the next unused id. A refused call uses up none, and no id is used
  twice. A call that needs an id after 2^63 - 1 of them panics, before the point of no return.
- The process's id, its ignored and pending signals, and the winner's blocked and pending signals
  are kept. The winner's signal stack is dropped.
- While a replacement waits for siblings, no thread can be spawned and the winner can't exit. A
  descriptor that's marked or a handler that's set in that time is still closed or reset. Any live
  thread's registers and masks can still be set, and the winner keeps the last masks that it had.
- A thread that has gone or has lost is told so by `exec`, whatever else is wrong with its request.
- Bad limits get EINVAL whatever else is wrong with the request. A negative size is bad, and so is a
  stack larger than all of user memory (2^47 bytes).
- Room for arguments that isn't given is a quarter of the stack, but at most 6 MiB. Room that's
  given has no ceiling, since it's the kernel's choice.
- Environment strings needn't have an `=`.
- "One copy" means that each of the caller's strings is copied once, straight to its place on the
  new stack. Equal strings don't share bytes. The words of a `#!` line are first copied out of their
  file.
- An empty list of arguments arrives empty.
- A script's path replaces the first argument, which isn't counted or checked.
- "Oversized" means over the caller's limit. The words that headers add count toward it, and a
  single string has no limit of its own.
- A chain has no limit on its length but the room for arguments.
- Oversized strings are refused as too large even if one has a zero byte, or a segment reaches the
  stack. A broken chain is reported first, unless its headers' words are already over the limit.
- A `#!` line may be any length, and ends at a line feed or the end of the file. Only spaces and
  tabs are blanks, so a carriage return is part of a word. All that follows the interpreter's path
  is one argument.
- If `open` fails, the call gets that error and the path that was being opened, and no more files
  are opened. That counts as a broken chain.
- Paths go to the caller's `open` as they're written. A chain is a loop when the same path is found
  to be a script twice. So one that names itself runs, if it's an executable when it's reopened.
- The last thread may exit. The process then refuses every call that names a thread.
- A program that I hand in myself starts as it is, with any writes, and is neither refused nor
  wiped.
- A descriptor's number has no ceiling but an `Int`'s. Closing one that isn't open is accepted, and
  gives nothing back.
- No signal is special, so SIGKILL can be ignored, and then stays ignored in the new program.

### Writing
- A live thread can write anywhere in the stack or a writable segment, even across two that touch,
  and even while a replacement waits. One that has gone gets ESRCH first, even for an empty write.
- A write that can't be made whole gives EFAULT with the lowest address that can't be written. An
  empty one is accepted at any address.
- A segment ends at its last byte. The rest of that page can't be read or written.
- `Program.byte_at` sees the writes, even in the program that a replacement hands back. A program's
  `stack` and `executable`, and so the strings that it reports, stay as they started.
- Writes take memory for the pages that they touch, however large the stack or segment is.

### Exit words
- A live thread can name its exit word, even while a replacement waits: four bytes at any unsigned
  64-bit address, aligned or not. The last one named counts, and address 0 means none.
- A thread that has gone gets ESRCH first, even for address 0. If any of the four bytes can't be
  written, it's EFAULT with the lowest such address, and the thread keeps the word that it had.
- Every thread starts with none, and one that has gone has none. `set_thread` leaves it alone.
- The word becomes zero when its thread exits, even the last thread, or is retired by a replacement.
  A sibling that exits while a replacement waits has its word cleared then, and the winner has when
  it's finished. The zeros are in the program that's handed back, and never in the next one.
- Words may overlap or be shared, and can be written like any other memory, even once cleared.
- Naming a word takes memory for its one or two pages, as a write does, so that clearing it takes
  none (rule 5). So, as after a write of the same bytes, the program may not be `==` to what it was.

### Replacing by address
- An address is any unsigned 64-bit number. A string ends at its first zero byte. A list is 8-byte
  little-endian pointers, aligned or not, and ends at a pointer of 0. A list at address 0 is empty.
- Strings and lists may lie in any readable memory, overlap, and cross between parts that touch.
  Later writes don't change a program that's been loaded.
- A byte that's needed and can't be read gives EFAULT with its address. For a pointer, that's the
  lowest of its bytes that can't be read.
- A path with no zero in its first 4,096 bytes gives ENAMETOOLONG. The call that takes strings has
  no such limit, and nor does an interpreter's path.
- The path is copied out once, for `open` and `Program.path`. A script's goes to the stack from
  there, in place of the first argument, whose pointer is read but whose string isn't.
- When several things are wrong, the first of these decides:
  1. The thread has gone or lost (for the whole call).
  2. The limits are bad.
  3. The path can't be read, or is too long. No file has been opened so far.
  4. The chain is broken.
  5. The strings, in order: what scripts add, the arguments, and the environment. It's E2BIG as soon
     as they're over the limit, or EFAULT if a fault comes sooner. A string that a fault cuts off
     counts as the bytes before the fault, plus 9. A pointer that can't be read counts as nothing.
  6. A segment reaches the stack.
