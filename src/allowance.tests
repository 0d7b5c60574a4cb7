test "the next use is allowed exactly when it's said to be" (hours: List<u16>) {
  var allowance = Allowance.new()
  for hour in hours {
    now = Moment.epoch() + 1h * Int(hour)  // These are in any order, as if the clock were reset.
    next = allowance.next_at(2, now)
    expect allowance.spend(2, now) == (next is none)
    if next is some(at) {
      expect allowance.left(2, at - 1ms) == 0 and allowance.left(2, at) > 0
    }
  }
}
