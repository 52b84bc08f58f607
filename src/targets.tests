// In the order that they're listed.
pub fn ids_of(targets: Targets) -> List<TargetId> {
  List.filled_by(targets.count(), rank => targets.id_at(rank)).sorted()
}

test "targets come back as they were added" (drawn: List<(Text, Shot, Ticks, Ticks, Bool, Bool)>) {
  var targets = List<Target>()
  for (name, shot, one, other, repeats, is_must) in drawn {
    if one == other { continue }
    (opens, closes) = (min(one, other), max(one, other))
    period: Ticks? = if repeats { closes } else { none }
    targets.push(Target { name, shot, opens, closes, period, is_must })
  }

  packed = Targets.of(targets)
  expect ids_of(packed).map(id => packed.get(id)) == targets
  for id in ids_of(packed) { expect packed.name(id) == packed.get(id).name }
  expect packed.widest_name
    == (targets.map(target => target.name.utf8_lossy().char_count()).max() else 0)
}

test "a number of any size comes back" {
  number = (1 << each(0..56)) - each(0, 1)
  var bytes = [u8(0xff); word_size], end: Size = 0, at: Size = 0
  put_number(edit bytes, edit end, number)
  bytes[end..].fill(0xff)
  expect read_number(bytes, edit at) == number and at == end
}
