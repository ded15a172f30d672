type Offset = Int where 0 <= it < 20

test "a cut in the middle leaves both ends" {
  var left = Spans.whole(10)
  expect left.remove(Span { start: 3, end: 7 }) == 4
  expect left.runs == [Span { start: 0, end: 3 }, Span { start: 7, end: 10 }]
  expect left.byte_count() == 6
}

test "the runs list each byte that's left once, in order" (cuts: List<(Offset, Offset)>) {
  var spans = Spans.whole(20), left = List.filled_by(20, byte => byte)
  for (a, b) in cuts {
    cut = Span { start: min(a, b), end: max(a, b) + 1 }
    expect spans.remove(cut) == left.count(byte => cut.start <= byte < cut.end)
    left.retain(byte => byte < cut.start or byte >= cut.end)
    expect spans.runs.flat_map(run => List.filled_by(run.size(), i => run.start + i)) == left
    expect spans.byte_count() == left.size and spans.is_empty() == left.is_empty()
    expect spans.is_whole(20) == (left.size == 20)
  }
}
