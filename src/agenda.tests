type Member = Int where 0 <= it < 9
type Change = join | set(u8) | leave

test "it agrees with a scan of its members" (changes: List<(Member, Change)>) {
  var agenda = Agenda.new(9), members = Map<Int, Due>()
  for (member, change) in changes {
    if not members.has(member) {
      agenda.add(member)
      members[member] = no_event
    }

    match change {
      :join => {}
      :set(due) => {
        agenda.set(member, due)
        members[member] = due
      }
      :leave => {
        agenda.remove(member)
        _ = members.swap_remove(member)
      }
    }

    first = agenda.first()
    expect first.due == (members.values().min() else no_event)
    expect first.due == no_event or members.get(first.member) == first.due
  }
}
