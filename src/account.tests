type Change = charge(i16) | award(u8) | limit_savings
type Weight = Int where 1 <= it <= 300

test "it agrees with a plain balance" (weight: Weight, most_saved: u16, changes: List<Change>) {
  var account = Account.new(weight, most_saved), awards = 0, balance = 0, charged = 0
  for change in changes {
    match change {
      :charge(credits) => {
        account.charge(credits)
        balance -= credits
        charged += credits
      }
      :award(count) => {
        awards += count
        balance += weight * count
      }
      :limit_savings => {
        account.limit_savings(awards)
        balance = min(balance, Int(most_saved).round_up(weight))
      }
    }

    expect (awards - account.awards_used) * weight - account.remainder == balance
    expect account.charged == charged
  }
}
