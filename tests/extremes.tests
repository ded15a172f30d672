// Calls the outbox with numbers from the ends of their ranges, which the model is too slow for.

import random
import ../core/forecast { Window }
import ../core/items { Item, Reading }
import ../core/shares { Team }
import ../outbox { Capacity, Outbox, max_bytes }
import ./helpers { fates }

const amounts = [1, 2, 3, max_bytes / 3, max_bytes - 1, max_bytes]
const others = [Int.min_value(), -1, 0, 0, max_bytes + 1, Int.max_value()]

fn pick(edit rng: random.Rng, numbers: [Int]) -> Int { numbers[rng.below(numbers.size)] }

// Mostly a valid amount, and sometimes not.
fn any_number(edit rng: random.Rng) -> Int {
  if rng.below(4) > 0 { pick(edit rng, amounts) } else { pick(edit rng, others) }
}

fn any_time(edit rng: random.Rng) -> Int {
  if rng.below(4) > 0 { Int.min_value() } else { any_number(edit rng) }
}

fn any_item(edit rng: random.Rng, latest: Int) -> Item {
  Item {
    team: rng.below(5) - 1,
    size: any_number(edit rng),
    deadline: any_number(edit rng),
    is_urgent: rng.below(4) == 0,
    is_essential: rng.below(4) == 0,
    reading: Reading { series: pick(edit rng, others), taken_at: pick(edit rng, others) },
    replaces: if rng.below(4) == 0 { latest - rng.below(4) } else { none },
    is_patient: rng.below(2) == 0,
  }
}

fn any_windows(edit rng: random.Rng) -> List<Window> {
  List.filled_by(rng.below(4), _ => Window {
    time: any_number(edit rng),
    bytes: any_number(edit rng),
  })
}

// Makes one call, and returns its answer as text.
fn call(edit box: Outbox, seed: u64) -> Text {
  var rng = random.new(seed)
  latest = box.totals().accepted
  id = if rng.below(8) > 0 { latest - rng.below(4) } else { any_number(edit rng) }
  offset = if rng.below(2) > 0 { 0 } else { any_number(edit rng) }
  match rng.below(10) {
    0 | 1 => "{box.plan(any_number(edit rng), any_time(edit rng))}"
    2 | 3 => "{box.confirm(id, offset, any_number(edit rng))} {box.unconfirmed_bytes(id) else 0}"
    4 => "{fates(edit box)}"
    5 | 6 => "{box.plan_ahead(any_number(edit rng), any_time(edit rng), any_windows(edit rng))}"
    else => "{box.add(any_item(edit rng, latest), any_time(edit rng))}"
  } catch problem {
    "{problem}"
  }
}

test "no call aborts, and restarting before each one changes no answer" (seed: u64) {
  var rng = random.new(seed)
  teams = List.filled_by(3, _ => {
    Team { allowance: pick(edit rng, amounts), carry_limit: pick(edit rng, amounts) }
  })

  var steady = Outbox.new(Capacity { bytes: max_bytes, items: pick(edit rng, amounts) }, teams)
  var restarted = copy steady
  for _ in 0..150 {
    restarted = Outbox.restore(restarted.save())
    call_seed = u64(rng.below(1 << 60))
    expect call(edit restarted, call_seed) == call(edit steady, call_seed)
    expect restarted.totals() == steady.totals()
    for team in 0..3 { expect restarted.carry(team) == steady.carry(team) }
  }
}
