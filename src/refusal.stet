// Why a call was refused. Whatever the reason, the process is as it was before the call.
pub type Refusal =
  | too_large(Size)  // This holds the limit on arguments that was passed.
  | zero_byte

// Returns the name of the error that a Unix kernel would give.
pub fn Refusal.errno(self) -> Str {
  match self {
    :too_large(_) => "E2BIG"
    :zero_byte => "EINVAL"
  }
}

pub Refusal is Shown {
  fn text(self) -> Text {
    match self {
      :too_large(limit) => "the arguments and environment need more than {limit} bytes"
      :zero_byte => "a string has a zero byte, which would cut it short"
    }
  }
}
