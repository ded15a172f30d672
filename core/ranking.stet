// Keeps track of which team takes the most room for its allowance, in a time that barely grows with
// the number of teams. Ratios are compared by multiplying, so nothing is rounded.

// How much room a team takes, in bytes or in items.
pub data Load { team: Int, amount: Int, allowance: Int } where allowance >= 1

// Whether this takes more for its allowance than the other, or as much and its team is no lower.
spec fn Load.outweighs(self, other: Load) -> Bool {
  @amount * other.allowance > other.amount * @allowance
    or (@amount * other.allowance == other.amount * @allowance and @team >= other.team)
}

fn heavier(a: Load, b: Load) -> Load {
  claim result == if a.outweighs(b) { a } else { b }

  (a_weight, b_weight) = (i128(a.amount) * b.allowance, i128(b.amount) * a.allowance)
  if (a_weight, a.team) >= (b_weight, b.team) { a } else { b }
}

// A tournament. The second half of `loads` has each team's own, in order. In the first half, the
// one at `at` is the heavier of those at `2 * at` and `2 * at + 1`, so the heaviest of all is at 1.
// The one at 0 isn't used.
pub type Ranking { loads: List<Load> }
  claim @loads.size % 2 == 0
  claim every team in 0..@loads.size / 2 { @loads[@loads.size / 2 + team].team == team }
  claim every at in 1..@loads.size / 2 { is_decided(@loads, at) }

spec fn is_decided(loads: [Load], at: Int) -> Bool {
  loads[at]
    == if loads[2 * at].outweighs(loads[2 * at + 1]) { loads[2 * at] } else { loads[2 * at + 1] }
}

// Each team's load, in order.
pub spec fn Ranking.teams(self) -> [Load] { @loads[@loads.size / 2..] }

// A ranking of teams that take no room yet.
pub fn Ranking.new(allowances: [Int]) -> Ranking {
  claim result.teams().size == allowances.size
  claim every team, load in result.teams() {
    load.amount == 0 and load.allowance == allowances[team]
  }

  own = List.filled_by(allowances.size, team => Load {
    team,
    amount: 0,
    allowance: allowances[team],
  })

  var loads = own + own
  for at in reverse 1..own.size {
    invariant loads.size == 2 * own.size and loads[own.size..] == own

    loads[at] = heavier(loads[2 * at], loads[2 * at + 1])
  }

  Ranking { loads }
}

// Adds to the room that a team takes, or takes from it if `change` is negative.
pub fn Ranking.add(edit self, team: Int, change: Int) {
  require 0 <= team < @loads.size / 2
  claim @teams().size == (old self).teams().size
  claim @teams().sum(load => load.amount) == (old self).teams().sum(load => load.amount) + change
  claim every other, load in (old self).teams() {
    @teams()[other]
      == if other == team { Load { ..load, amount: load.amount + change } } else { load }
  }

  var at = @loads.size / 2 + team
  @loads[at].amount += change
  while at > 1 {
    invariant every other in 1..@loads.size / 2 { other == at / 2 or is_decided(@loads, other) }

    at /= 2
    @loads[at] = heavier(@loads[2 * at], @loads[2 * at + 1])
  }
}

// Returns the team that takes the most room for its allowance.
pub fn Ranking.heaviest(self) -> Int {
  require not @loads.is_empty()
  claim 0 <= result < @teams().size
  claim every load in @teams() { @teams()[result].outweighs(load) }
  claim @teams()[result].amount * @teams().sum(load => load.allowance)
    >= @teams().sum(load => load.amount) * @teams()[result].allowance

  proof winner_is_a_team(self, 1)
  prove every at in 1..@loads.size { @loads[1].outweighs(@loads[at]) } by {
    winner_outweighs(self, at)
  }

  proof is_above_average(@loads[1], @teams())
  @loads[1].team
}

proof fn winner_is_a_team(ranking: Ranking, at: Int) {
  require 1 <= at < ranking.loads.size
  decreases ranking.loads.size - at
  claim ranking.teams().get(ranking.loads[at].team) == ranking.loads[at]

  if at < ranking.loads.size / 2 {
    winner_is_a_team(ranking, 2 * at)
    winner_is_a_team(ranking, 2 * at + 1)
  }
}

proof fn winner_outweighs(ranking: Ranking, at: Int) {
  require 1 <= at < ranking.loads.size
  claim ranking.loads[1].outweighs(ranking.loads[at])

  if at > 1 { winner_outweighs(ranking, at / 2) }
}

proof fn is_above_average(top: Load, loads: [Load]) {
  require every load in loads { top.outweighs(load) }
  claim top.amount * loads.sum(load => load.allowance)
    >= loads.sum(load => load.amount) * top.allowance

  if loads.size > 0 { is_above_average(top, loads[..loads.size - 1]) }
}
