// The simulated machine: 64-bit little-endian words, 4 KiB pages and 47 bits of user addresses.

pub const word_size = 8
pub const page_size = 4096

// The first address past user memory. The stack grows down from here.
pub const user_end = 1 << 47

// An address in user memory, or the end of it.
pub type Address = Int where 0 <= it <= user_end

// An address that a caller asks about. Both an Int and a u64 fit, so neither has to be converted.
pub type AnyAddress = i128

// A number of bytes that user memory could hold.
pub type Length = Int where 0 <= it <= user_end

const zero_page: [u8; page_size] = [0; page_size]

// Returns this many zero bytes, but at most a page of them.
pub fn some_zeros(count: Size) -> [u8] { zero_page[..min(count, page_size)] }
