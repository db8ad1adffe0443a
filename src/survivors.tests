test "ranks agree with a plain list" (gaps: List<(u8, u16)>, tail: u16) {
  var rejected = BitSet.new(), kept = List<Int>(), size = 0
  for (kept_run, rejected_run) in gaps.first_items(6) {
    for position in size..size + kept_run { kept.push(position) }
    size += kept_run
    _ = rejected.add_range(size, size + rejected_run % 600)
    size += rejected_run % 600
  }

  for position in size..size + tail % 600 { kept.push(position) }
  survivors = Survivors.new(size + tail % 600, rejected)
  expect List.filled_by(survivors.count, rank => survivors.position(rank)) == kept
}

test "a huge range with few rejections costs nothing" {
  survivors = Survivors.new(Int.max_value(), BitSet.of([3]))
  expect survivors.count == Int.max_value() - 1
  expect survivors.position(survivors.count - 1) == Int.max_value() - 1
}
