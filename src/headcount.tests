fn usual_of(counts: List<Size>) -> Size { usual_count(counts) }

test usual_of {
  [4]                => 4
  [2, 2, 1, 2, 2, 2] => 2
  [1, 1, 5, 5, 1, 1] => 1
  [1, 2, 2, 3, 1, 1] => 2
}

// The service has three helpers, of which it keeps replacing one, and a chore adds two more.
fn corrected_helpers(seen: Size, departed: Size) -> Size {
  counts = [3, 3, 2, 3, 5, 3].map(helpers => Counts { helpers })
  idle = Headcount.of(counts, lasting: Counts { helpers: 2 })
  idle.corrected(Counts { helpers: seen }, Counts { helpers: departed }).helpers
}

test corrected_helpers {
  3, 1 => 3
  2, 0 => 3
  0, 0 => 1
  5, 3 => 3
  5, 0 => 5
  9, 9 => 7
}
