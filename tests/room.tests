// Checks that thinning spares each team that's within its part of the room. It goes by what a
// daemon can see, and knows nothing of how a reading is chosen.

import random
import ../core/items { Id, Item, Reading }
import ../core/shares { Team }
import ../outbox { Capacity, Outbox, max_bytes }

// A waiting item.
data Held { team: Int, size: Int, is_thinnable: Bool }

fn is_within_part(team: Int, teams: [Team], capacity: Capacity, held: [Held]) -> Bool {
  own = held.filter(each => each.is_thinnable and each.team == team)
  fixed = held.filter(each => not each.is_thinnable)
  (part, whole) = (i128(teams[team].allowance), teams.sum(each => i128(each.allowance)))
  own.sum(each => each.size) * whole <= (capacity.bytes - fixed.sum(each => each.size)) * part
    and own.size * whole <= (capacity.items - fixed.size) * part
}

// The later a team is, the more series it has.
fn random_item(edit rng: random.Rng, team_count: Int, capacity: Capacity, now: Int) -> Item {
  team = rng.below(team_count)
  reading = Reading { series: rng.below(1 + 10 * team), taken_at: now }
  Item {
    team,
    size: 1 + rng.below(capacity.bytes.ceil_div(1 << rng.below(8))),
    deadline: now + rng.below(100),
    is_urgent: rng.below(20) == 0,
    is_essential: rng.below(20) == 0,
    reading: if rng.below(20) > 0 { reading } else { none },
  }
}

type Amount = Int where 1 <= it <= max_bytes
type Allowances = List<Amount> where 2 <= it.size <= 6
type Slots = Int where 1 <= it <= 40

test "no team loses a reading while it's within its allowance's part of the room" (
  seed: u64,
  allowances: Allowances,
  bytes: Amount,
  slots: Slots,
) {
  teams = allowances.map(allowance => Team { allowance, carry_limit: 0 })
  capacity = Capacity { bytes, items: slots }
  var rng = random.new(seed), box = Outbox.new(capacity, teams), held = Map<Id, Held>()
  for now in 0..150 {
    if rng.below(30) == 0 { box = Outbox.restore(box.save()) }

    item = random_item(edit rng, teams.size, capacity, now)
    is_thinnable = item.reading is not none and not item.is_urgent and not item.is_essential
    id = box.add(item, now) catch :full { 0 }
    if id > 0 {
      held[id] = Held { team: item.team, size: item.size, is_thinnable }
    }

    departures = box.collect()
    for gone in departures.filter(each => each.fate == :expired) { held.swap_remove(gone.id) }
    for gone in departures.filter(each => each.fate == :thinned) {
      expect not is_within_part(gone.item.team, teams, capacity, held.values())
    }

    for gone in departures { held.swap_remove(gone.id) }

    // An item that's started can't be thinned.
    if rng.below(20) == 0 and edit held.get(id) is some(latest) and latest.size > 1 {
      _ = box.confirm(id, 0, 1)
      latest.is_thinnable = false
    }
  }
}
