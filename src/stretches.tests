// Each dot is a clear slot.
fn rows(picture: Str, present: Int) -> List<(Int, Int, Int)> {
  nearest_first(picture.bytes.map(byte => byte == '.'), present)
    .map(stretch => (stretch.first, stretch.last, stretch.nearest))
}

test rows {
  "xxx", 1       => []
  "...", 1       => [(0, 2, 1)]
  "..xxx..", 3   => [(0, 1, 1), (5, 6, 5)]
  "..xxx..", 4   => [(5, 6, 5), (0, 1, 1)]
  ".xxx.x..x", 8 => [(6, 7, 7), (4, 4, 4), (0, 0, 0)]
}
