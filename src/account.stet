// A guest's credits. One credit buys one microsecond on a core, and each award that the host makes
// gives every guest as many credits as its weight.
//
// An account doesn't store its balance, but how many awards it has used up. So the host makes any
// number of awards to all guests by raising one counter, and that doesn't change their order.
import ./units { Count }

pub type Account {
  weight: Count,
  savings_limit: Size,  // in awards
  pub readonly awards_used: Int = 0,
  remainder: Size = 0,            // The credits that have been spent out of the next award.
  pub readonly charged: Int = 0,  // All that has been paid for turns, less refunds.
} where remainder < weight

// The guest may save this many credits, rounded up to a whole award.
pub fn Account.new(weight: Count, most_saved: Size) -> Account {
  Account { weight, savings_limit: most_saved.ceil_div(weight) }
}

// A negative charge is a refund.
pub fn Account.charge(edit self, credits: Int) {
  spent = @remainder + credits
  @awards_used += spent.floor_div(@weight)
  @remainder = spent.floor_mod(@weight)
  @charged += credits
}

// Gives up what's over the limit, given how many awards there have been.
pub fn Account.limit_savings(edit self, awards: Int) {
  if awards - @awards_used > @savings_limit {
    @awards_used = awards - @savings_limit
    @remainder = 0
  }
}
