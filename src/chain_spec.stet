// The spec of chain.stet: which file a path's `#!` headers lead to, and which arguments that file
// gets. It's only for the claims, so it's written as plainly as it can be and is never compiled. It
// shares no code with chain.stet, which is proved to agree with it.

import ./chain { File }
import ./executable
import ./refusal { OpenError }
import ./stack

// Whether a path leads through just this many scripts to a valid executable.
pub spec fn ends_after(depth: Int, path: [u8], open: fn([u8]) -> File? fails OpenError) -> Bool {
  depth >= 0 and file_after(depth, path, open) is some(file) and executable.is_toy(file)
}

// What the file that's reached after this many scripts is given. As on Unix, each script drops the
// first argument, and puts its header's words and its own path there.
pub spec fn arguments_after(
  depth: Int,
  path: [u8],
  arguments: [[u8]],
  open: fn([u8]) -> File? fails OpenError,
) -> [[u8]] {
  decreases depth

  if depth <= 0 { return arguments }
  given = arguments_after(depth - 1, path, arguments, open)
  script_path = path_after(depth - 1, path, open) else return []
  script = contents_at(script_path, open) else return []
  words_of(script) + [script_path] + given[min(1, given.size)..]
}

// All that this many scripts put in front of the first one's path.
pub spec fn words_after(depth: Int, path: [u8], open: fn([u8]) -> File? fails OpenError) -> [[u8]] {
  decreases depth

  if depth <= 0 { return [] }
  script = file_after(depth - 1, path, open) else return []
  words_of(script) + words_after(depth - 1, path, open)
}

// How much of the limit on arguments those words use.
pub spec fn room_after(depth: Int, path: [u8], open: fn([u8]) -> File? fails OpenError) -> Int {
  stack.room_needed(words_after(depth, path, open))
}

// The path that's reached after this many scripts, if there are that many.
pub spec fn path_after(depth: Int, path: [u8], open: fn([u8]) -> File? fails OpenError) -> [u8]? {
  decreases depth

  if depth <= 0 { return path }
  script = try contents_at(try path_after(depth - 1, path, open), open)
  if is_script(script) and has_good_header(script) { interpreter_of(script) } else { none }
}

// What's in the file at that path.
pub spec fn file_after(depth: Int, path: [u8], open: fn([u8]) -> File? fails OpenError) -> [u8]? {
  contents_at(try path_after(depth, path, open), open)
}

spec fn contents_at(path: [u8], open: fn([u8]) -> File? fails OpenError) -> [u8]? {
  if path.size > 1 << 48 { return none }  // Only a proof's list can be this long.
  file = try (open(path) catch _ { none })
  if file.may_execute { file.contents.value[..] } else { none }
}

pub spec fn is_script(file: [u8]) -> Bool { file.size >= 2 and file[0] == '#' and file[1] == '!' }

pub spec fn has_good_header(file: [u8]) -> Bool {
  interpreter_of(file).size > 0 and not header_of(file).has(0)
}

pub spec fn words_of(file: [u8]) -> [[u8]] {
  if argument_of(file).size == 0 {
    [interpreter_of(file)]
  } else {
    [interpreter_of(file), argument_of(file)]
  }
}

// The header's first word.
pub spec fn interpreter_of(file: [u8]) -> [u8] {
  words = without_leading_blanks(header_of(file))
  words[..words.find_where(byte => is_blank(byte)) else words.size]
}

// The rest of the header, without the blanks around it.
pub spec fn argument_of(file: [u8]) -> [u8] {
  words = without_leading_blanks(header_of(file))
  without_trailing_blanks(without_leading_blanks(words[interpreter_of(file).size..]))
}

// What follows the `#!`, up to a line feed or the end of the file.
spec fn header_of(file: [u8]) -> [u8] {
  rest = file[min(2, file.size)..]
  rest[..rest.find_where(byte => byte == '\n') else rest.size]
}

spec fn without_leading_blanks(text: [u8]) -> [u8] {
  text[(text.find_where(byte => not is_blank(byte)) else text.size)..]
}

spec fn without_trailing_blanks(text: [u8]) -> [u8] {
  text[..(text.find_last_where(byte => not is_blank(byte)) else -1) + 1]
}

spec fn is_blank(byte: u8) -> Bool { byte == ' ' or byte == '\t' }

// The lemmas below are only for the proofs.

// Every script but the first drops its own path, and puts it straight back. So the code can gather
// the headers' words, and leave the arguments until the end.
pub proof fn words_go_in_front(
  depth: Int,
  path: [u8],
  arguments: [[u8]],
  open: fn([u8]) -> File? fails OpenError,
) {
  require depth > 0 and path_after(depth, path, open) is not none
  decreases depth
  claim arguments_after(depth, path, arguments, open)
    == words_after(depth, path, open) + [path] + arguments[min(1, arguments.size)..]
  claim words_after(depth, path, open).first() == path_after(depth, path, open)

  if depth > 1 { words_go_in_front(depth - 1, path, arguments, open) }
}

// So if `follow` finds that the headers' words are over the limit, then the arguments are too.
pub proof fn words_take_less_room(
  path: [u8],
  arguments: [[u8]],
  open: fn([u8]) -> File? fails OpenError,
) {
  claim every depth: Size {
    if ends_after(depth, path, open) {
      room_after(depth, path, open)
        <= stack.room_needed(arguments_after(depth, path, arguments, open))
    }
  } by {
    if depth > 0 { words_go_in_front(depth, path, arguments, open) }
  }
}

// A header with a zero byte ends a chain, so no word on the way has one.
pub proof fn words_have_no_zeros(depth: Int, path: [u8], open: fn([u8]) -> File? fails OpenError) {
  require path_after(depth, path, open) is not none
  decreases depth
  claim stack.has_no_zeros(words_after(depth, path, open))

  if depth > 0 { words_have_no_zeros(depth - 1, path, open) }
}

// On the way to an executable every file is a good script, and its words take up room.
proof fn passes_scripts(at: Int, depth: Int, path: [u8], open: fn([u8]) -> File? fails OpenError) {
  require 0 <= at < depth and path_after(depth, path, open) is not none
  decreases depth
  claim file_after(at, path, open) is some(file) and is_script(file) and has_good_header(file)
  claim room_after(at + 1, path, open) <= room_after(depth, path, open)

  if at < depth - 1 { passes_scripts(at, depth - 1, path, open) }
}

// A chain that comes to a path twice goes round forever.
proof fn loop_never_ends(
  first: Int,
  again: Int,
  depth: Int,
  path: [u8],
  open: fn([u8]) -> File? fails OpenError,
) {
  require 0 <= first < again <= depth
  require path_after(first, path, open) == path_after(again, path, open)
  decreases depth - again
  claim not ends_after(depth, path, open)

  if again < depth {
    loop_never_ends(first + 1, again + 1, depth, path, open)
  } else if ends_after(depth, path, open) {
    passes_scripts(first, depth, path, open)
  }
}

// Those two facts, in the form that `follow` needs once it has passed this many scripts.
pub proof fn what_lies_ahead(at: Int, path: [u8], open: fn([u8]) -> File? fails OpenError) {
  require at >= 0
  claim every depth: Size {
    if depth > at and ends_after(depth, path, open) {
      file_after(at, path, open) is some(file)
        and is_script(file)
        and has_good_header(file)
        and room_after(at + 1, path, open) <= room_after(depth, path, open)
    }
  } by {
    passes_scripts(at, depth, path, open)
  }

  claim every depth: Size {
    every earlier in 0..at {
      if depth >= at and path_after(earlier, path, open) == path_after(at, path, open) {
        not ends_after(depth, path, open)
      }
    }
  } by {
    loop_never_ends(earlier, at, depth, path, open)
  }
}
