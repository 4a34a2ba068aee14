import ./address { Length, page_size }

// How much room a new program gets. The stack has to be at least a page larger than the room for
// arguments, which leaves space for the few words that are stored with them.
pub data Limits {
  // For arguments and environment together. A string counts as its size plus 9, for its zero byte
  // and its pointer.
  argument_bytes: Length = 2 << 20,
  stack_bytes: Length = 8 << 20,
} where stack_bytes % page_size == 0 and argument_bytes + page_size <= stack_bytes
