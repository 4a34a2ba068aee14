// What a script means, written as plainly as it can be, for the claims. None of this is compiled,
// and it shares no code with chain.stet, which is proved to agree with it.

pub spec fn is_script(file: [u8]) -> Bool { file.size >= 2 and file[0] == '#' and file[1] == '!' }

pub spec fn has_good_header(file: [u8]) -> Bool {
  interpreter_of(file).size > 0 and not header_of(file).has(0)
}

// The header's first word.
pub spec fn interpreter_of(file: [u8]) -> [u8] {
  words = without_leading_blanks(header_of(file))
  words[..words.find_where(byte => is_blank(byte)) else words.size]
}

// The rest of the header, without the blanks around it.
pub spec fn argument_of(file: [u8]) -> [u8] {
  words = without_leading_blanks(header_of(file))
  without_trailing_blanks(without_leading_blanks(words[interpreter_of(file).size..]))
}

// What follows the `#!`, up to a line feed or the end of the file.
spec fn header_of(file: [u8]) -> [u8] {
  rest = file[min(2, file.size)..]
  rest[..rest.find_where(byte => byte == '\n') else rest.size]
}

spec fn without_leading_blanks(text: [u8]) -> [u8] {
  text[(text.find_where(byte => not is_blank(byte)) else text.size)..]
}

spec fn without_trailing_blanks(text: [u8]) -> [u8] {
  text[..(text.find_last_where(byte => not is_blank(byte)) else -1) + 1]
}

spec fn is_blank(byte: u8) -> Bool { byte == ' ' or byte == '\t' }
