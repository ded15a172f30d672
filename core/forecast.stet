// Estimates how many routine bytes each team will get through before a deadline.

import ./items { Time }

// A chance to send that comes after the batch that's being planned.
pub data Window {
  time: Time,
  // The routine bytes that are likely to arrive in it, of all the teams together.
  bytes: Int,
}

pub type Forecast {
  pub readonly windows: [Window],
  // The bytes of the first `i` windows, so that an item costs a search and not a pass over them.
  totals: List<Int>,
  // Each team's routine bytes in this batch, and their sum.
  pub readonly granted: [Int],
  all_granted: Int,
}

// The windows have to be in order of time.
pub fn Forecast.new(windows: [Window], granted: [Int]) -> Forecast {
  claim result.windows == windows and result.granted == granted

  var totals: List<Int> = [0]
  for i, window in windows { totals.push(totals[i] + window.bytes) }
  Forecast { windows, totals, granted, all_granted: granted.sum() }
}

// Returns the team's routine bytes in this batch, plus the same fraction of the windows up to the
// deadline. Returns none if there's nothing to judge by, because the windows end before the
// deadline, or the team has no routine bytes in this batch.
pub fn Forecast.reach(self, team: Int, deadline: Time) -> Int? {
  claim (result is not none)
    == (@windows.last() is some(final) and deadline <= final.time and @granted[team] != 0)

  last = try @windows.last()
  granted = @granted[team]
  if deadline > last.time or granted == 0 { return none }

  to_come = @totals[@windows.partition_point(window => window.time <= deadline)]
  granted + Int(i128(to_come) * granted / @all_granted)
}

// Whether the team has routine bytes in this batch.
pub spec fn Forecast.has_bytes(self, team: Int) -> Bool {
  0 <= team < @granted.size and @granted[team] != 0
}
