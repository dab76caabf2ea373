// A guest's credits. A microsecond on a core has a fixed price, and each award that the host makes
// gives every guest as many credits as its weight.
//
// An account doesn't store its balance, but how many awards it has used up. So the host makes any
// number of awards to all guests by raising one counter, and that doesn't change their order.
import ./units { Count }

// In credits. No award buys more than a microsecond, so the one that gives a waiting guest credit
// buys it just one turn, however heavy it is.
pub const microsecond_price = units.max_count

// A number of awards. Even at a credit each, 2^73 would pay for every turn of the longest run.
pub type Awards = i128 where -(1 << 76) <= it <= 1 << 76

pub type Account {
  pub readonly weight: Count,
  pub readonly savings_limit: i128,  // in credits
  pub readonly awards_used: Awards = 0,
  remainder: Size = 0,            // The credits that have been spent out of the next award.
  pub readonly charged: Int = 0,  // The microseconds that have been paid for, less refunds.
} where remainder < weight

// The guest may save up for this many microseconds.
pub fn Account.new(weight: Count, most_saved: Int) -> Account {
  claim result.weight == weight and result.charged == 0 and result.credits_gone() == 0
  claim result.savings_limit == most_saved * microsecond_price

  Account { weight, savings_limit: i128(most_saved) * microsecond_price }
}

// A negative charge is a refund.
pub fn Account.charge(edit self, microseconds: Int) {
  claim @charged == old @charged + microseconds
  claim @credits_gone() == (old self).credits_gone() + microseconds * microsecond_price

  spent = @remainder + microseconds * microsecond_price
  awards = spent.floor_div(@weight)
  @awards_used += awards
  @remainder = spent - awards * @weight
  @charged += microseconds
}

// The credits that have been spent or given up.
pub spec fn Account.credits_gone(self) -> Int { @awards_used * @weight + @remainder }

pub spec fn Account.balance(self, awards: Int) -> Int { awards * @weight - @credits_gone() }

// Gives up what's over the limit, given how many awards there have been. Returns whether any was.
pub fn Account.limit_savings(edit self, awards: Awards) -> ignorable Bool {
  claim @balance(awards) == min((old self).balance(awards), @savings_limit)
  claim result == not identical(self, old self)

  if (awards - @awards_used) * @weight - @remainder <= @savings_limit { return false }
  awards_kept = (@savings_limit + @weight - 1).floor_div(@weight)  // The last may be only a part.
  @awards_used = awards - awards_kept
  @remainder = Int(awards_kept * @weight - @savings_limit)
  true
}
