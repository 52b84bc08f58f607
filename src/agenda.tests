import random
import ./fixtures { degrees, mission_with }
import ./satellite { Shot }
import ./targets { Builder, ids_of }

// The plain version keeps every target's next window in one list, and searches it.
type PlainAgenda { windows: List<Window> = [] }

fn PlainAgenda.add(edit self, mission: Mission, id: TargetId, opens: Int) {
  if opens >= mission.length { return }
  target = mission.targets.get(id)
  closes = min(opens + target.closes - target.opens, mission.length)
  @windows.push(Window { target: id, shot: target.shot, opens, closes, is_must: target.is_must })
}

fn random_targets(edit rng: random.Rng) -> Builder {
  var builder = Builder.new()
  must_quarters = rng.below(5)
  for _ in 0..rng.below(30) {
    opens = 500 * rng.below(40)  // Round times make ties.
    span = 500 + 500 * rng.below(8)
    shot = Shot { bearing: degrees(rng.below(360)), tolerance: 1, exposure: 1 }
    period: Ticks? = if rng.below(2) == 0 { span + 500 * rng.below(8) } else { none }
    is_must = rng.below(4) < must_quarters
    builder.add(Target { name: "t", shot, opens, closes: opens + span, period, is_must })
  }

  builder
}

test "windows come in the plain version's order, even if the sort lost bits" (seed: u32) {
  var rng = random.new(seed), plain = PlainAgenda {}, now = 0
  mission = mission_with(18_000, random_targets(edit rng).finish(each(63, 12)))
  for id in ids_of(mission.targets) { plain.add(mission, id, mission.targets.get(id).opens) }

  var agenda = Agenda(mission)
  while not plain.windows.is_empty() {
    due = plain.windows.filter(window => window.opens - lead <= now)
    upcoming = plain.windows.filter(window => window.opens - lead > now)
    urgent = agenda.most_urgent(mission, now)
    expect urgent == due.min_by(window => (not window.is_must, window.closes, window.target))
    expect agenda.next_window(mission) == upcoming.min_by(window => (window.opens, window.target))
    expect agenda.next_window(mission, only_musts: true)
      == upcoming.filter(window => window.is_must).min_by(window => (window.opens, window.target))
    expect agenda.first_deadline()?.last_start
      == upcoming.filter(window => window.is_must).map(window => window.closes - 1).min()

    now += rng.below(2) * 500
    window = urgent else continue
    agenda.finish_most_urgent(mission)
    plain.windows.retain(other => other != window)
    if mission.targets.get(window.target).period is some(period) {
      plain.add(mission, window.target, window.opens + period)
    }
  }

  expect agenda.most_urgent(mission, mission.length) is none
}
