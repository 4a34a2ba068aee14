# Notes

## Rules that must always hold
1. A call that fails leaves my process exactly as it was. Whatever the limits, the addresses and the
   memory are, and whichever file `open` fails on, I get the new program or a refusal, and never a
   crash or a hang. That assumes that I can hold as much as the room for arguments that I give.
2. A good request from a live thread is accepted, unless a replacement is under way. When several
   threads try together, exactly one proceeds.
3. Arguments that fit reach the new program byte for byte and in order, each in one copy. Those that
   don't fit are refused before any thread is stopped.
4. A call by address answers as the call with those strings would, or gives EFAULT, E2BIG or
   ENAMETOOLONG.
5. Nothing can fail after the point of no return.
6. No old thread runs in the new program, or loses its memory while it's still running. A thread
   that has gone is always told to stop, and no call that names it changes anything.
7. The new program gets no marked descriptor and no old signal handler, and loses no other
   descriptor.
8. A replacement in steps installs the winner's program, and keeps what a whole `exec` keeps. Until
   it's finished, it touches nothing that the old threads use.
9. No segment lies under the stack, and AT_ENTRY is where the program starts.
10. The room for arguments and the largest file bound a call's memory, apart from a copy of its
    path, however many scripts it follows and however many arguments I pass.
11. A write changes just the bytes that it names, in that one process, or nothing. It never reaches
    a file, code, read-only data or the next program, unless I hand in the written one myself.
12. Once a thread has gone, the exit word that it last named has been cleared. Its going changes no
    other byte, and naming an exit word changes none.
13. No address, signal or descriptor that a running program chooses can stop my kernel.
14. No path can put a control character in a message.

## Other rules

### Threads, descriptors and signals
- A refused call uses up no thread id, and no id is used twice. A call that needs an id after
  2^63 - 1 of them panics, before the point of no return.
- While a replacement waits, no thread can be spawned and the winner can't exit. Any live thread can
  still set its registers and masks, write, and name an exit word. The winner keeps the last masks
  that it had, and a descriptor that's marked or a handler that's set then is still closed or reset.
- A replacement drops the winner's signal stack.
- A thread that has gone gets ESRCH whatever else is wrong with its call, even for an empty write or
  an exit word at address 0. One that has lost is told so by `exec` in the same way.
- The last thread may exit, and its exit word is cleared like any other.
- Closing a descriptor that isn't open is accepted, and gives nothing back.
- No signal is special, so SIGKILL can be ignored, and then stays ignored in the new program.

### Arguments and limits
- Bad limits get EINVAL whatever else is wrong with the request. A negative size is bad.
- "One copy" means that each of the caller's strings is copied once, straight to its place on the
  new stack. Equal strings don't share bytes. The words of a `#!` line are first copied out of their
  file.
- An empty list of arguments arrives empty, and environment strings needn't have an `=`.
- "Oversized" means over the room for arguments. The words that headers add count toward it, and a
  single string has no limit of its own.
- Oversized strings are refused as too large even if one has a zero byte, or a segment reaches the
  stack. A broken chain is reported first, unless its headers' words are already over the limit.

### Scripts
- The first argument, which a script's path replaces, isn't counted or checked.
- A chain has no limit on its length but the room for arguments, and an interpreter's path has no
  limit of its own.
- A `#!` line may be any length, and ends at a line feed or the end of the file. Only spaces and
  tabs are blanks, so a carriage return is part of a word. All that follows the interpreter's path
  is one argument.
- A failure of `open` counts as a broken chain.
- Paths go to the caller's `open` as they're written. A chain is a loop when the same path is found
  to be a script twice. So one that names itself runs, if it's an executable when it's reopened.

### Memory and exit words
- A write may cross between writable parts that touch. An empty one is accepted at any address.
- A segment ends at its last byte. The rest of that page can't be read or written.
- `set_thread` leaves a thread's exit word alone.
- An exit word can be written like any other memory, even once it's been cleared.
- After a write or the naming of an exit word, a program may not be `==` to what it was, even if
  every byte reads the same.

### Replacing by address
- Strings and lists needn't be aligned. They may lie in any readable memory, overlap, and cross
  between parts that touch. Later writes don't change a program that's been loaded.
- For a pointer that can't be read, EFAULT names the lowest of its bytes that can't be.
- The path is copied out once, for `open` and `Program.path`. A script's goes to the stack from
  there, in place of the first argument, whose pointer is read but whose string isn't.
- When several things are wrong, the first of these decides:
  1. The thread has gone or lost (for the whole call).
  2. The limits are bad.
  3. The path can't be read, or is too long. No file has been opened so far.
  4. The chain is broken.
  5. The strings, in order: what scripts add, the arguments, and the environment. It's E2BIG as soon
     as they're over the limit, or EFAULT if a fault comes sooner. A string that a fault cuts off
     counts as the bytes before the fault, plus 9. A pointer that can't be read counts as nothing.
  6. A segment reaches the stack.
