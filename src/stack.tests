import ./limits { Limits }

// A plain version, which pushes one thing at a time onto a stack that grows down.
fn plain_stack(arguments: [[u8]], environment: [[u8]], entry: Int) -> List<u8> {
  var pushed = List<u8>()
  var words: List<Int> = [0, 0, entry, 9, 4096, 6]
  for strings in [environment, arguments] {
    words.push(0)
    for string in reverse strings {
      pushed.push(0)
      pushed.extend(string.reversed())
      words.push((1 << 47) - pushed.size)
    }
  }

  words.push(arguments.size)
  while (pushed.size + words.size * 8) % 16 != 0 { pushed.push(0) }
  for word in words { pushed.put_be64(u64(word)) }
  pushed.reversed()
}

test "the layout, worked by hand" {
  stack = build(["ls", "-l"], ["A=1"], 0x1000, Limits {}.check())
  expect stack.pointer() == user_end - 112 and stack.floor == user_end - (8 << 20)
  expect stack.bytes[..96].load_le64s(word => Int(word))
    == [2, user_end - 10, user_end - 7, 0, user_end - 4, 0, 6, 4096, 9, 0x1000, 0, 0]
  expect stack.bytes[96..] == "\0\0\0\0\0\0ls\0-l\0A=1\0".bytes
}

type NonZero = u8 where it != 0

test "it agrees with the plain version when the strings just fit, and refuses a byte more" (
  given: List<List<NonZero>>,
  split: u8,
  entry: Address,
) {
  owned = given.map(string => string.map(byte => u8(byte)))
  strings = owned.map(string => string[..])
  count = split % (strings.size + 1)
  (arguments, environment) = (strings[..count], strings[count..])
  needed = strings.sum(string => string.size + 9)

  stack = build(arguments, environment, entry, Limits { argument_bytes: needed }.check())
  expect stack.bytes == plain_stack(arguments, environment, entry)
  if needed > 0 {
    tight = Limits { argument_bytes: needed - 1 }.check()
    expect build(arguments, environment, entry, tight) fails :too_large(needed - 1)
  }
}

test "every amount of padding, with empty and equal strings" {
  string = "x".repeat(each(0..40))
  arguments = List.filled(each(0..4), string.bytes)
  expect build(arguments, [""], 1, Limits {}.check()).bytes == plain_stack(arguments, [""], 1)
}

test "one argument may fill the default limit" {
  long = List.filled((2 << 20) - 8, u8(0xff))
  expect build([long[1..]], [], 1, Limits {}.check()).bytes == plain_stack([long[1..]], [], 1)
  expect build([long[..]], [], 1, Limits {}.check()) fails :too_large(2_097_152)
}

test "a zero byte anywhere in a string is refused" {
  var string = List.filled(each(1..36), u8('x'))
  string[each(0..string.size)] = 0
  expect build(["a", string[..]], ["b"], 1, Limits {}.check()) fails :zero_byte
  expect build(["a"], [string[..], "b"], 1, Limits {}.check()) fails :zero_byte
}

test "the stack is zeros from its floor to its pointer" {
  stack = build(["a"], [], 1, Limits { argument_bytes: 10, stack_bytes: 8192 }.check())
  expect stack.byte_at(user_end - 8193) is none and stack.byte_at(user_end - 8192) == 0
  expect stack.byte_at(stack.pointer() - 1) == 0 and stack.byte_at(stack.pointer()) == 1
  expect stack.byte_at(user_end - 2) == 'a' and stack.byte_at(user_end) is none
}
