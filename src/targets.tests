type Few = Int where 0 <= it <= 2
type Change = turn(guest: Few, core: Few, ends: Few, is_target: Bool) | exempt(Few, Bool)

test "it agrees with a scan of the turns" (changes: List<Change>) {
  weights: List<Count> = [65_536, 1, 65_536]
  var targets = Targets.new(weights), running = List<Target>(), exempt = [false, false, false]
  for change in changes {
    match change {
      :turn(guest, core, ends, is_target) => {
        turn = Target { guest, core, ends: ends << 55 }
        targets.set_turn(guest, core, turn.ends, is_target)
        running.retain(other => other != turn)
        if is_target { running.push(turn) }
      }
      :exempt(guest, is_exempt) => {
        targets.set_exempt(guest, is_exempt)
        exempt[guest] = is_exempt
      }
    }

    exposed = running.filter(turn => not exempt[turn.guest])
    expect targets.first()
      == exposed.min_by(turn => (weights[turn.guest], -turn.ends, turn.core, turn.guest))
  }
}
