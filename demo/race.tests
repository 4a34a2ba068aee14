test "in any order, exactly one thread wins, and its replacement is finished once" {
  siblings = each(1, 2, 3)
  simulate(only: [], () => {
    outcomes = race(siblings)
    expect outcomes.filter_map(outcome => outcome.promised) == [ThreadId(siblings + 2)]
    expect outcomes.filter_map(outcome => outcome.started) == [ThreadId(siblings + 2)]
  })
}
