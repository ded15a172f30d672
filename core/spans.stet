// Remembers which bytes of an item the shore hasn't confirmed yet. Packets are lost and reordered,
// so those can be any number of separate runs.

import bytes { Bytes }

// The bytes from `start` up to, but not including, `end`.
pub data Span { start: Size, end: Size } where start < end

pub spec fn Span.has(self, byte: Int) -> Bool { @start <= byte < @end }

pub fn Span.size(self) -> Size { @end - @start }

pub type Spans { pub readonly runs: List<Span> }

pub Spans is Bytes

// Every byte of an item of this size.
pub fn Spans.whole(size: Size) -> Spans {
  require size >= 1
  claim every byte: Int { result.has(byte) == (0 <= byte < size) }

  Spans { runs: [Span { start: 0, end: size }] }
}

pub spec fn Spans.has(self, byte: Int) -> Bool { @runs.any(run => run.has(byte)) }

pub fn Spans.is_empty(self) -> Bool { @runs.is_empty() }

pub fn Spans.byte_count(self) -> Int { @runs.sum(run => run.size()) }

// Whether these could be what's left to confirm of an item of this size.
pub fn Spans.is_remainder_of(self, size: Int) -> Bool {
  @runs.last() is some(last)
    and last.end <= size
    and every i in 1..@runs.size { @runs[i - 1].end < @runs[i].start }
}

// Returns the bytes that aren't in `cut`, still in ascending order.
pub fn Spans.without(self, cut: Span) -> Spans {
  claim every byte: Int { result.has(byte) == (@has(byte) and not cut.has(byte)) }

  var runs = List<Span>()
  for at, run in @runs {
    invariant every byte: Int {
      runs.any(kept => kept.has(byte))
        == (@runs[..at].any(seen => seen.has(byte)) and not cut.has(byte))
    }

    if run.start < cut.start { runs.push(Span { ..run, end: min(run.end, cut.start) }) }
    if run.end > cut.end { runs.push(Span { ..run, start: max(run.start, cut.end) }) }
  }

  Spans { runs }
}
