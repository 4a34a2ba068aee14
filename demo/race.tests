test "in any order, exactly one thread wins, and its replacement is finished once" {
  siblings = each(1, 2, 3)
  simulate(only: [], () => {
    outcomes = race(siblings)
    expect outcomes.count(outcome => outcome.has_won) == 1
    expect outcomes.count(outcome => outcome.has_finished) == 1
  })
}
