// Remembers which bytes of an item the shore hasn't confirmed yet. Packets are lost and reordered,
// so those can be any number of separate runs.

import bytes { Bytes }

// The bytes from `start` up to, but not including, `end`.
pub data Span { start: Size, end: Size } where start < end

pub spec fn Span.has(self, byte: Int) -> Bool { @start <= byte < @end }

pub fn Span.size(self) -> Size { @end - @start }

pub type Spans { pub readonly runs: List<Span> }
  claim every i in 1..@runs.size { @runs[i - 1].end < @runs[i].start }

pub Spans is Bytes

pub fn Spans.empty() -> Spans { Spans { runs: [] } }

// Every byte of an item of this size.
pub fn Spans.whole(size: Size) -> Spans {
  require size >= 1
  claim every byte: Int { result.has(byte) == (0 <= byte < size) }

  Spans { runs: [Span { start: 0, end: size }] }
}

pub spec fn Spans.has(self, byte: Int) -> Bool { covers(@runs, byte) }

spec fn covers(runs: [Span], byte: Int) -> Bool { runs.any(run => run.has(byte)) }

pub fn Spans.is_empty(self) -> Bool { @runs.is_empty() }

pub spec fn bytes_in(runs: [Span]) -> Int { runs.sum(run => run.end - run.start) }

pub fn Spans.byte_count(self) -> Int { @runs.sum(run => run.size()) }

// Whether these are all the bytes of an item of this size.
pub fn Spans.is_whole(self, size: Int) -> Bool {
  // The claims about thinning rely on this, to mean that nothing is confirmed.
  claim if size >= 1 {
    result == ((every byte in 0..size { @has(byte) }) and not @has(size))
  }

  @runs.first() is some(run) and run.start == 0 and run.end == size
}

// Whether these could be what's left to confirm of an item of this size.
pub fn Spans.is_remainder_of(self, size: Int) -> Bool {
  @runs.last() is some(last) and last.end <= size
}

// Adds a run that comes after all the others, with a gap.
pub fn Spans.push(edit self, run: Span) {
  require @runs.is_empty() or @runs[@runs.size - 1].end < run.start
  claim every byte: Int { @has(byte) == ((old self).has(byte) or run.has(byte)) }

  @runs.push(run)
}

// Removes the bytes that are in `cut`, and returns how many there were.
pub fn Spans.remove(edit self, cut: Span) -> Int {
  claim every byte: Int { @has(byte) == ((old self).has(byte) and not cut.has(byte)) }
  claim result == bytes_in(old @runs) - bytes_in(@runs)

  proof runs_ascend(@runs)

  // The cut touches the runs from `from` up to `to`, and only the outer two can stick out of it.
  from = @runs.partition_point(run => run.end <= cut.start)
  to = @runs.partition_point(run => run.start < cut.end)
  if from >= to { return 0 }

  removed = @runs[from..to].sum(run => min(run.end, cut.end) - max(run.start, cut.start))
  (start, end) = (@runs[from].start, @runs[to - 1].end)
  spec (left, touched, right) = (@runs[..from], @runs[from..to], @runs[to..])
  prove every byte: Int {
    covers(@runs, byte) == (covers(left, byte) or covers(touched, byte) or covers(right, byte))
  }

  prove every byte: Int {
    if cut.has(byte) { not covers(left, byte) and not covers(right, byte) }
  }

  prove every byte: Int {
    if not cut.has(byte) { covers(touched, byte) == (start <= byte < end) }
  }

  proof only_ends_stick_out(touched, cut)
  prove removed == bytes_in(touched) - max(cut.start - start, 0) - max(end - cut.end, 0)
  prove bytes_in(@runs) == bytes_in(left) + bytes_in(touched) + bytes_in(right)

  @runs.remove_range(from, to)
  prove bytes_in(@runs) == bytes_in(left) + bytes_in(right)
  prove every byte: Int {
    covers(@runs, byte) == (covers(left, byte) or covers(right, byte))
  }

  if end > cut.end { @runs.insert(from, Span { start: cut.end, end }) }
  if start < cut.start { @runs.insert(from, Span { start, end: cut.start }) }
  removed
}

proof fn only_ends_stick_out(runs: [Span], cut: Span) {
  require runs.size >= 1, every i in 1..runs.size { runs[i - 1].end < runs[i].start }
  require every run in runs { run.end > cut.start and run.start < cut.end }
  claim runs.sum(run => min(run.end, cut.end) - max(run.start, cut.start))
    == bytes_in(runs)
      - max(cut.start - runs[0].start, 0)
      - max(runs[runs.size - 1].end - cut.end, 0)

  if runs.size > 1 { only_ends_stick_out(runs[..runs.size - 1], cut) }
}

proof fn runs_ascend(runs: [Span]) {
  require every i in 1..runs.size { runs[i - 1].end < runs[i].start }
  claim every j in 0..runs.size {
    every i in 0..j { runs[i].end < runs[j].start }
  }
}
