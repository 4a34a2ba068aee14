# Notes

## Open questions about the spec
- **What is "one copy of each string"?** It's taken to mean that each argument is copied once,
  straight to its place on the new stack, and that the stack holds no other strings. Two equal
  arguments don't share bytes, since a program that wrote to one would change the other.
- **Does a script's first argument arrive?** As on Unix, it doesn't: the script's path takes its
  place, so that the interpreter can find the script. All the others arrive.
- **What is "oversized"?** The spec gives no size, so it's a limit that the caller sets. The default
  is Linux's usual 2 MiB.

## Rules that must always hold
1. If my call fails, my process is exactly as it was.
2. When several threads try to replace the program together, exactly one proceeds.
3. Arguments that fit reach the new program byte for byte and in order, each in one copy.
4. Arguments that don't fit are refused before any thread is stopped.
5. Nothing can fail after the point of no return.
6. No old thread runs in the new program, or loses its memory while it's still running.
7. The new program gets no marked descriptor and no old signal handler, and loses no other
   descriptor.
