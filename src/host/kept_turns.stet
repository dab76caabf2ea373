// A guest keeps the rest of a turn that a boost interrupts, and resumes it when a core is free.
part of host

fn Customer.keeper_rank(self) -> Rank? {
  if @kept == 0 { none } else { (-@account.weight, 0) }
}

// The processor on this core waits, and its guest keeps the rest of the turn.
pub fn Host.interrupt(edit self, core: Size, now: Size) {
  proved require @is_next_to_interrupt(core, now) and end_by(@turns, now + @slice)
  require now < @turn_on(core).ends
  claim @turns == (old @turns).with_item_at(core, none)
  claim (old @turns)[core] is some(turn) and @has_lined_up(old self, turn.guest, 1)
  claim (old @turns)[core] is some(turn) and @is_within_limit(turn.guest)
  claim (old @turns)[core] is some(turn) and @has_billed(old self, turn.guest, turn.ends, now)
  claim (old @turns)[core] is some(turn) and @has_kept(old self, turn.guest, turn.ends - now)
  claim every guest: Int {
    if (old self).deserves_boost(guest) { @deserves_boost(guest) }
  }

  claim @keeps_leads_at(old self, now)

  turn = @free(core)
  edit customer = @customers[turn.guest]
  customer.kept = turn.ends - now
  @keepers.set(turn.guest, customer.keeper_rank())
  @wake(turn.guest)

  prove @keeps_earnings(old self)
  prove every heavy: Int, light: Int {
    if (old self).is_ahead(heavy, light, now) { @is_ahead(heavy, light, now) }
  } by {
    interruption_keeps_lead(old self, self, core, now, heavy, light)
  }
}

// Resumes a kept turn and returns its core, if there's such a turn and a core is free.
pub inline fn Host.resume_turn(edit self, now: Size) -> Size? {
  claim (result is not none) == (old self).could_resume()
  claim if result is none { identical(self, old self) }
  claim if result is some(core) { @has_resumed(old self, core, now) }
  claim if result is some(core) and @turns[core] is some(turn) {
    @has_billed(old self, turn.guest, now, turn.ends)
  }

  claim @keeps_leads_at(old self, now)

  (guest, _) = try @keepers.least()
  core = try @free_cores.choose_next()
  @seat(core, Turn { guest, began: now, ends: now + @customers[guest].kept })
  edit customer = @customers[guest]
  customer.waiting -= 1
  customer.kept = 0
  @keepers.set(guest, none)
  @rankings.update(guest, customer, @awards)

  prove @keeps_earnings(old self)
  prove @has_resumed(old self, core, now)
  prove every heavy: Int, light: Int {
    if (old self).is_ahead(heavy, light, now) { @is_ahead(heavy, light, now) }
  } by {
    resumption_keeps_lead(old self, self, core, now, heavy, light)
  }

  core
}

// The rest of this file has the terms that the claims use.

pub spec fn Host.kept(self, guest: Int) -> Int { @customers.get(guest)?.kept else 0 }

// This guest now keeps this much of a turn, and the others what they did. Nobody has been charged
// or refunded.
spec fn Host.has_kept(self, before: Host, guest: Int, left: Int) -> Bool {
  every other: Int {
    @charged(other) == before.charged(other)
      and @kept(other) == if other == guest { left } else { before.kept(other) }
  }
}

pub spec fn Host.could_resume(self) -> Bool {
  (any turn in @turns { turn is none }) and any guest in 0..@guests() { @kept(guest) > 0 }
}

// This core was free, and has all that was kept by the heaviest guest, or the first of those.
spec fn Host.has_resumed(self, before: Host, core: Int, now: Int) -> Bool {
  before.turns.get(core) is some(none)
    and @turns.get(core) is some(some(turn))
    and @turns == before.turns.with_item_at(core, turn)
    and not turn.is_boosted
    and turn.began == now
    and turn.ends == now + before.kept(turn.guest)
    and now < turn.ends <= now + @slice
    and @has_kept(before, turn.guest, 0)
    and @has_lined_up(before, turn.guest, -1)
    and every other in 0..before.guests() {
      if before.kept(other) > 0 {
        (-before.weight(turn.guest), Int(turn.guest)) <= (-before.weight(other), other)
      }
    }
}
