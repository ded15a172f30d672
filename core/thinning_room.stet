// The terms for the thinner's claims that it's fair among teams.

part of thinning

// How much of what's short an item of this size takes.
pub spec fn Shortage.room_for(self, size: Int) -> Int {
  if self == :bytes { size } else { 1 }
}

// The same for a candidate, counting only one team's.
pub spec fn Candidate.room(self, team: Int, shortage: Shortage) -> Int {
  if @series.0 == team { shortage.room_for(@size) } else { 0 }
}

pub spec fn Thinner.allowances(self) -> [Int] {
  @teams_by_bytes.teams().map(load => load.allowance)
}

pub spec fn Thinner.total(self, shortage: Shortage) -> Int {
  if shortage == :bytes { @bytes } else { @count }
}

// How much room a team's candidates take.
pub spec fn Thinner.taken(self, team: Int, shortage: Shortage) -> Int {
  ranking = if shortage == :bytes { @teams_by_bytes } else { @teams_by_count }
  ranking.teams().get(team)?.amount else 0
}

// Whether this counts what the other does, and these candidates too.
pub spec fn Thinner.exceeds(self, other: Thinner, extra: [Candidate]) -> Bool {
  @allowances() == other.allowances()
    and @bytes == other.bytes + extra.sum(candidate => candidate.size)
    and @count == other.count + extra.size
    and every team: Int {
      every shortage: Shortage {
        @taken(team, shortage)
          == other.taken(team, shortage) + extra.sum(candidate => candidate.room(team, shortage))
      }
    }
}

// Whether `taken` is more than the team's allowance's part of `room`.
pub spec fn is_over_part(taken: Int, room: Int, team: Int, allowances: [Int]) -> Bool {
  0 <= team < allowances.size and taken * allowances.sum() > room * allowances[team]
}

// Whether the team has more than its part of the room that's left once this much is shed.
pub spec fn Thinner.may_lose(self, team: Int, bytes: Int, count: Int) -> Bool {
  is_over_part(@taken(team, :bytes), @bytes - bytes, team, @allowances())
    or is_over_part(@taken(team, :items), @count - count, team, @allowances())
}

// Whether the team takes at least as much for its allowance as all of the teams do for theirs.
spec fn Thinner.is_heavy(self, team: Int, shortage: Shortage) -> Bool {
  0 <= team < @allowances().size
    and @taken(team, shortage) * @allowances().sum() >= @total(shortage) * @allowances()[team]
}

proof fn heavy_is_over_part(
  before: Thinner,
  now: Thinner,
  gone: [Candidate],
  team: Int,
  shortage: Shortage,
  needed: Int,
) {
  require before.exceeds(now, gone), now.is_heavy(team, shortage)
  require now.total(shortage) > before.total(shortage) - needed
  claim is_over_part(
    before.taken(team, shortage),
    before.total(shortage) - needed,
    team,
    before.allowances(),
  )

  prove gone.sum(candidate => candidate.room(team, shortage)) >= 0
  prove before.taken(team, shortage) >= now.taken(team, shortage)
  prove now.allowances().sum() >= 0
}
