// The simulated machine: 64-bit little-endian words, 4 KiB pages and 47 bits of user addresses.

pub const word_size = 8
pub const page_size = 4096

// The first address past user memory. The stack grows down from here.
pub const user_end = 1 << 47

// An address in user memory, or the end of it.
pub type Address = Int where 0 <= it <= user_end

// A number of bytes that user memory could hold.
pub type Length = Int where 0 <= it <= user_end
