import ./exercise_file

test "the result doesn't depend on how the work is shared" {
  exercise = exercise_file.read(
    "wording: \{a} \{b} \{c}\nblank a: 1..7\nblank b: -3..-1, 1..8\nblank c: 0..12\nanswer: a / (b + c)\nmistake: a - c\nrequire: whole(6 * answer)"
  )
  groups = split.split(exercise, :link_blanks)
  whole = survey(exercise, groups[0])
  shared = survey(exercise, groups[0], Sharing {
    words_per_piece: each(1, 3),
    pieces_per_round: each(1, 4),
  })

  expect whole.usable.size == 1001 and 0 < whole.usable.count < 1001
  expect shared.by_rule == whole.by_rule and shared.failing_lets == whole.failing_lets
  expect shared.usable.rejected.list() == whole.usable.rejected.list()
}
