type Change = charge(i8) | award(u16) | limit_savings

test "it agrees with a plain balance" (weight: Count, most_saved: u8, changes: List<Change>) {
  var account = Account.new(weight, most_saved), awards = 0, balance = 0, charged = 0
  for change in changes {
    match change {
      :charge(microseconds) => {
        account.charge(microseconds)
        balance -= 65_536 * Int(microseconds)
        charged += microseconds
      }
      :award(count) => {
        awards += count
        balance += weight * count
      }
      :limit_savings => {
        account.limit_savings(awards)
        balance = min(balance, 65_536 * Int(most_saved))
      }
    }

    expect (awards - account.awards_used) * weight - account.remainder == balance
    expect account.charged == charged
  }
}
