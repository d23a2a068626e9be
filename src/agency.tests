// Days left would go up if an agency's clocks were ever set back over midnight.
test "no time zone goes back to the day before" {
  // 2027, 2040
  (from, until) = (Moment.from_seconds(1_798_761_600), Moment.from_seconds(2_208_988_800))
  for name in tzdata.names() {
    rules = zone_named(name)
    var at = from
    while rules.next_change(at) is some(change) and change < until {
      expect rules.to_local(change - 1ms).date <= rules.to_local(change).date
      at = change
    }
  }
}
