// Chooses which reading to drop when space runs short. It comes from the team that takes the most
// room for its allowance, and from that team's largest series, and it's the one whose loss leaves
// the shortest gap there. So a series loses resolution all along its length, and no stretch of it
// disappears.

part thinning_room

import sorted { SortedSet }
import ./items { Id, Time }
import ./ranking { Ranking }

// A team, and that team's number for a series.
pub type SeriesKey = (Int, Int)

// A reading that may be thinned.
pub data Candidate { id: Id, series: SeriesKey, taken_at: Time, size: Size }

// What the outbox has too little room for.
pub type Shortage = bytes | items

// This can be more than a Size, since a new reading is added before any is dropped.
pub type Total = Int where it >= 0

pub type Thinner {
  // The totals of all the candidates.
  pub readonly bytes: Total = 0,
  pub readonly count: Size = 0,
  series: Map<SeriesKey, Series> = Map(),
  teams_by_bytes: Ranking,
  teams_by_count: Ranking,
  // For each team, the room that each of its series takes and that series' number, largest last.
  series_by_bytes: List<SortedSet<(Int, Int)>>,
  series_by_count: List<SortedSet<(Int, Int)>>,
}
  claim @bytes == @teams_by_bytes.teams().sum(load => load.amount)
  claim @count == @teams_by_count.teams().sum(load => load.amount)
  claim @teams_by_count.teams().map(load => load.allowance) == @allowances()

// Takes each team's allowance, in order.
pub fn Thinner.new(allowances: [Int]) -> Thinner {
  claim result.allowances() == allowances and result.bytes == 0 and result.count == 0
  claim every team: Int {
    every shortage: Shortage { result.taken(team, shortage) == 0 }
  }

  Thinner {
    teams_by_bytes: Ranking.new(allowances),
    teams_by_count: Ranking.new(allowances),
    series_by_bytes: allowances.map(_ => SortedSet.new()),
    series_by_count: allowances.map(_ => SortedSet.new()),
  }
}

pub fn Thinner.add(edit self, candidate: Candidate) {
  claim @exceeds(old self, [candidate])

  key = candidate.series
  @unrank(key)
  @series.get_or_insert_by(key, () => Series {}).add(candidate)
  @rank(key)
  @teams_by_bytes.add(key.0, candidate.size)
  @teams_by_count.add(key.0, 1)
  @bytes += candidate.size
  @count += 1
}

// Removes a candidate that was added.
pub fn Thinner.remove(edit self, candidate: Candidate) {
  claim (old self).exceeds(self, [candidate])

  key = candidate.series
  @unrank(key)
  @series[key].remove(candidate)
  if @series[key].points.is_empty() { @series.swap_remove(key) } else { @rank(key) }
  @teams_by_bytes.add(key.0, -candidate.size)
  @teams_by_count.add(key.0, -1)
  @bytes -= candidate.size
  @count -= 1
}

// Removes and returns readings that add up to at least `bytes`, and number at least `count`. There
// have to be that many. None is returned that the others make unnecessary.
pub fn Thinner.shed(edit self, bytes: Int, count: Int) -> List<Candidate> {
  claim result.sum(candidate => candidate.size) >= bytes and result.size >= count
  claim result.size == count
    or every candidate in result { result.sum(other => other.size) - candidate.size < bytes }
  claim (old self).exceeds(self, result)
  claim every candidate in result { (old self).may_lose(candidate.series.0, bytes, count) }

  var chosen = List<Candidate>(), freed = 0
  while freed < bytes or chosen.size < count {
    invariant freed == chosen.sum(candidate => candidate.size)
    invariant (old self).exceeds(self, chosen)
    invariant every candidate in chosen { (old self).may_lose(candidate.series.0, bytes, count) }

    shortage: Shortage = if freed < bytes { :bytes } else { :items }
    next = @choose(shortage) else panic("too few readings")
    spec needed = if freed < bytes { bytes } else { count }
    proof heavy_is_over_part(old self, self, chosen, next.series.0, shortage, needed)
    @remove(next)
    chosen.push(next)
    freed += next.size
  }

  // A large reading can free enough to spare smaller ones that were chosen before it.
  var dropped = List<Candidate>()
  for at, candidate in reverse chosen {
    invariant freed == chosen[..at].sum(other => other.size) + dropped.sum(other => other.size)
    invariant freed >= bytes and at + dropped.size >= count
    invariant at + dropped.size == count or every other in dropped { freed - other.size < bytes }
    invariant (old self).exceeds(self, dropped + chosen[..at])
    invariant every other in dropped { (old self).may_lose(other.series.0, bytes, count) }

    prove every team: Int {
      every shortage: Shortage {
        (dropped + chosen[..at + 1]).sum(other => other.room(team, shortage))
          == dropped.sum(other => other.room(team, shortage))
            + chosen[..at].sum(other => other.room(team, shortage))
            + candidate.room(team, shortage)
      }
    }

    if freed - candidate.size >= bytes and at + dropped.size >= count {
      @add(candidate)
      freed -= candidate.size
    } else {
      dropped.push(candidate)
    }
  }

  dropped.reverse()
  dropped
}

// Returns the reading to drop next, or none if there are no candidates.
fn Thinner.choose(self, shortage: Shortage) -> Candidate? {
  claim if result is some(next) { @is_heavy(next.series.0, shortage) }

  team = if shortage == :bytes { @teams_by_bytes.heaviest() } else { @teams_by_count.heaviest() }
  (_, number) = match shortage {
    :bytes => try @series_by_bytes[team].last()
    :items => try @series_by_count[team].last()
  }

  key = (team, number)
  (taken_at, id, size) = try @series[key].least_missed()
  Candidate { id, series: key, taken_at, size }
}

fn Thinner.rank(edit self, key: SeriesKey) {
  series = @series[key]
  _ = @series_by_bytes[key.0].add((series.bytes, key.1))
  _ = @series_by_count[key.0].add((series.points.size(), key.1))
}

fn Thinner.unrank(edit self, key: SeriesKey) {
  series = @series.get(key) else return
  _ = @series_by_bytes[key.0].remove((series.bytes, key.1))
  _ = @series_by_count[key.0].remove((series.points.size(), key.1))
}

// A reading within its series. Points are ordered by time and then id, and the size just comes
// along.
type Point = (Time, Id, Int)

fn Candidate.point(self) -> Point { (@taken_at, @id, @size) }

// The time between two readings, which can be too long for an Int.
type Gap = i128

type Series {
  bytes: Int = 0,
  points: SortedSet<Point> = SortedSet.new(),
  // Each point but the first and the last, by the gap that its loss would leave.
  losses: SortedSet<(Gap, Point)> = SortedSet.new(),
}

// Of equal losses the oldest goes. The two ends stay until nothing is between them, and the newest
// reading stays longest.
fn Series.least_missed(self) -> Point? {
  if @losses.first() is some((_, point)) { point } else { try @points.first() }
}

fn Series.add(edit self, candidate: Candidate) {
  point = candidate.point()
  around = @around(point)
  for loss in around.losses_without() { _ = @losses.remove(loss) }
  for loss in around.losses_with(point) { _ = @losses.add(loss) }
  _ = @points.add(point)
  @bytes += candidate.size
}

fn Series.remove(edit self, candidate: Candidate) {
  point = candidate.point()
  around = @around(point)
  for loss in around.losses_with(point) { _ = @losses.remove(loss) }
  for loss in around.losses_without() { _ = @losses.add(loss) }
  _ = @points.remove(point)
  @bytes -= candidate.size
}

// Up to two points on each side of a point, in order. Adding or removing it changes no loss but
// those that can be worked out from these.
type Neighbors { before: List<Point>, after: List<Point> }

fn Series.around(self, point: Point) -> Neighbors {
  Neighbors {
    before: first_two(@points.iter().less_than(point).descending()).reversed(),
    after: first_two(@points.iter().greater_than(point)),
  }
}

fn first_two(points: sorted.Members<Point>) -> List<Point> {
  var found = List<Point>()
  for point in copy points {
    found.push(point)
    if found.size == 2 { break }
  }

  found
}

fn Neighbors.losses_with(self, point: Point) -> List<(Gap, Point)> {
  inner_losses(@before + [point] + @after)
}

fn Neighbors.losses_without(self) -> List<(Gap, Point)> { inner_losses(@before + @after) }

fn inner_losses(points: [Point]) -> List<(Gap, Point)> {
  var losses = List<(Gap, Point)>()
  for i in 1..points.size - 1 {
    losses.push((i128(points[i + 1].0) - points[i - 1].0, points[i]))
  }

  losses
}
