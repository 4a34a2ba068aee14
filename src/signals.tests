test "any signal's handler is reset, while ignored and pending signals stay so" {
  handled = each(1..65)
  var signals = Signals()
  signals.pending = 0b101
  for signal in 1..=64 {
    signals.set_action(signal, if signal == handled { :handler(0x1000) } else { :ignore })
  }

  signals.reset_handlers()
  expect signals.pending == 0b101
  for signal in 1..=64 {
    expect signals.action(signal) == if signal == handled { Action.default } else { :ignore }
  }
}
