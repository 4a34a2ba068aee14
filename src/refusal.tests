fn described(refusal: Refusal) -> Text { "{refusal.errno()}: {refusal}" }

// chain.tests has the refusals for a bad or missing file.
test described {
  :too_large(100)               => "E2BIG: the arguments and environment need more than 100 bytes"
  :fault(0x4000)                => "EFAULT: 0x4000 is a bad address"
  :fault(0xffff_ffff_ffff_ffff) => "EFAULT: 0xffffffffffffffff is a bad address"
  :path_too_long                => "ENAMETOOLONG: the path has no zero in its first 4,096 bytes"
  :no_room_for_stack            => "ENOMEM: the executable has a segment where the stack goes"
  :bad_descriptor               => "EBADF: a descriptor's number can't be negative"
  :bad_signal                   => "EINVAL: a signal's number must be from 1 to 64"
  :no_such_thread               => "ESRCH: the thread isn't in this process, or has been retired"
  :replacing                    => "EAGAIN: a thread is already replacing the program"
}

test "bad limits are blamed on the limits" {
  expect described(:bad_limits).starts_with("EINVAL: the limits are invalid: ")
}

test "an error from `open` names the path" {
  expect described(:cannot_open(copy "/new".bytes, :io))
    == "EIO: /new can't be opened: there was an input or output error"
}
