fn described(refusal: Refusal) -> Text { "{refusal.errno()}: {refusal}" }

test described {
  :too_large(100)               => "E2BIG: the arguments and environment need more than 100 bytes"
  :fault(0x4000)                => "EFAULT: 0x4000 is a bad address"
  :fault(0xffff_ffff_ffff_ffff) => "EFAULT: 0xffffffffffffffff is a bad address"
  :zero_byte                    => "EINVAL: a string has a zero byte, which would cut it short"
  :path_too_long                => "ENAMETOOLONG: the path has no zero in its first 4,096 bytes"
  :no_room_for_stack            => "ENOMEM: the executable has a segment where the stack goes"
  :bad_descriptor               => "EBADF: a descriptor's number can't be negative"
  :bad_signal                   => "EINVAL: a signal's number must be from 1 to 64"
  :no_such_thread               => "ESRCH: the thread isn't in this process, or has been retired"
  :replacing                    => "EAGAIN: a thread is already replacing the program"
}

test "bad limits are blamed on the limits" {
  expect described(:bad_limits).starts_with("EINVAL: the limits are invalid: ")
}

test "a refusal that's about a file names its path" {
  expect described(:not_found(copy "/gone".bytes)) == "ENOENT: there's no file at /gone"
  expect described(:cannot_open(copy "/new".bytes, :io))
    == "EIO: /new can't be opened: there was an input or output error"
  expect described(:not_permitted(copy "/private".bytes))
    == "EACCES: /private isn't marked as executable"
  expect described(:bad_format(copy "/prose".bytes, :unknown_format))
    == "ENOEXEC: /prose can't be run: it's neither a TOY executable nor a script"
  for path in ["/self", "/ping"] {
    expect described(:interpreter_loop(copy path.bytes))
      == "ELOOP: the interpreters of {path} lead back to it"
  }
}

test "a path can't hide a carriage return, or forge a line or an escape sequence" {
  expect described(:not_found(copy "/new\r".bytes)) == `ENOENT: there's no file at /new\x0d`
  expect described(:not_found(concat(["/a b\n\\", [u8(0xff)]])))
    == `ENOENT: there's no file at /a b\x0a\x5c\xff`
  expect described(:cannot_open(concat(["/", [u8(0x1b)], "c"]), :io))
    == `EIO: /\x1bc can't be opened: there was an input or output error`
}

// This draws from every case, so it also covers one that's added later.
test "every message is printable ASCII" (refusal: Refusal) {
  expect "{refusal}".bytes.all(byte => 0x20 <= byte <= 0x7e)
}

fn messages_about(path: [u8]) -> List<Text> {
  refusals: List<Refusal> = [
    :not_found(path),
    :cannot_open(path, :io),
    :not_permitted(path),
    :bad_format(path, :truncated),
    :interpreter_loop(path),
  ]

  refusals.map(refusal => "{refusal}")
}

test "every message shows each byte of a path as itself, or else in hex" {
  byte = u8(each(0..256))
  is_plain = byte is ' '..='[' | ']'..='~'
  digits = "0123456789abcdef".bytes
  shown = if is_plain {
    "{Char(byte)}"
  } else {
    `\x` + "{Char(digits[byte / 16])}{Char(digits[byte % 16])}"
  }

  expect messages_about([byte, '/', byte])
    == messages_about("PATH").map(message => message.replace("PATH", "{shown}/{shown}"))
}

test "a character that takes several bytes is shown as those bytes" {
  expect "{Refusal.not_found(copy "/é".bytes)}" == `there's no file at /\xc3\xa9`
}
