// Remembers which bytes of an item the shore hasn't confirmed yet. Packets are lost and reordered,
// so those can be any number of separate runs.

import bytes { Bytes }

// The bytes from `start` up to, but not including, `end`.
pub data Span { start: Size, end: Size } where start < end

pub spec fn Span.has(self, byte: Int) -> Bool { @start <= byte < @end }

pub fn Span.size(self) -> Size { @end - @start }

pub type Spans { pub readonly runs: List<Span> }
  claim every i in 1..@runs.size { @runs[i - 1].end < @runs[i].start }

pub Spans is Bytes

// Every byte of an item of this size.
pub fn Spans.whole(size: Size) -> Spans {
  require size >= 1
  claim every byte: Int { result.has(byte) == (0 <= byte < size) }

  Spans { runs: [Span { start: 0, end: size }] }
}

pub spec fn Spans.has(self, byte: Int) -> Bool { covers(@runs, byte) }

spec fn covers(runs: [Span], byte: Int) -> Bool { runs.any(run => run.has(byte)) }

pub fn Spans.is_empty(self) -> Bool { @runs.is_empty() }

pub fn Spans.byte_count(self) -> Int { @runs.sum(run => run.size()) }

// Whether these are all the bytes of an item of this size.
pub fn Spans.is_whole(self, size: Int) -> Bool {
  @runs.first() is some(run) and run.start == 0 and run.end == size
}

// Whether these could be what's left to confirm of an item of this size.
pub fn Spans.is_remainder_of(self, size: Int) -> Bool {
  @runs.last() is some(last) and last.end <= size
}

// Removes the bytes that are in `cut`, and returns how many there were.
pub fn Spans.remove(edit self, cut: Span) -> Int {
  claim every byte: Int { @has(byte) == ((old self).has(byte) and not cut.has(byte)) }

  proof runs_ascend(@runs)

  // The cut touches the runs from `from` up to `to`, and only the outer two can stick out of it.
  from = @runs.partition_point(run => run.end <= cut.start)
  to = @runs.partition_point(run => run.start < cut.end)
  if from >= to { return 0 }

  removed = @runs[from..to].sum(run => min(run.end, cut.end) - max(run.start, cut.start))
  (start, end) = (@runs[from].start, @runs[to - 1].end)
  spec (left, touched, right) = (@runs[..from], @runs[from..to], @runs[to..])
  prove every byte: Int {
    covers(@runs, byte) == (covers(left, byte) or covers(touched, byte) or covers(right, byte))
  }

  prove every byte: Int {
    if cut.has(byte) { not covers(left, byte) and not covers(right, byte) }
  }

  prove every byte: Int {
    if not cut.has(byte) { covers(touched, byte) == (start <= byte < end) }
  }

  @runs.remove_range(from, to)
  prove every byte: Int {
    covers(@runs, byte) == (covers(left, byte) or covers(right, byte))
  }

  if end > cut.end { @runs.insert(from, Span { start: cut.end, end }) }
  if start < cut.start { @runs.insert(from, Span { start, end: cut.start }) }
  removed
}

proof fn runs_ascend(runs: [Span]) {
  require every i in 1..runs.size { runs[i - 1].end < runs[i].start }
  claim every j in 0..runs.size {
    every i in 0..j { runs[i].end < runs[j].start }
  }
}
