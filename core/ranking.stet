// Keeps track of which team takes the most room for its allowance, in a time that barely grows with
// the number of teams. Ratios are compared by multiplying, so nothing is rounded.

// How much room a team takes, in bytes or in items.
data Load { team: Int, amount: Int, allowance: Int }

// The higher team is heavier on a tie.
fn heavier(a: Load, b: Load) -> Load {
  if (i128(a.amount) * b.allowance, a.team) > (i128(b.amount) * a.allowance, b.team) {
    a
  } else {
    b
  }
}

// A tournament. The second half of `loads` has each team's own, in order. In the first half, the
// one at `at` is the heavier of those at `2 * at` and `2 * at + 1`, so the heaviest of all is at 1.
// The one at 0 isn't used.
pub type Ranking { loads: List<Load> }

// A ranking of teams that take no room yet.
pub fn Ranking.new(allowances: [Int]) -> Ranking {
  own = List.filled_by(allowances.size, team => Load {
    team,
    amount: 0,
    allowance: allowances[team],
  })

  var loads = own + own
  for at in reverse 1..own.size { loads[at] = heavier(loads[2 * at], loads[2 * at + 1]) }
  Ranking { loads }
}

// Adds to the room that a team takes, or takes from it if `change` is negative.
pub fn Ranking.add(edit self, team: Int, change: Int) {
  var at = @loads.size / 2 + team
  @loads[at].amount += change
  while at > 1 {
    at /= 2
    @loads[at] = heavier(@loads[2 * at], @loads[2 * at + 1])
  }
}

// Returns the team that takes the most room for its allowance. There has to be a team.
pub fn Ranking.heaviest(self) -> Int { @loads[1].team }
