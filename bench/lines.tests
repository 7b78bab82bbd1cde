test "the formulas give the figures that are known for four lines" {
  lines = Lines { count: 4, event_count: 400_000 }
  expect lines.fewest(spacing: 201, held_count: 520) == 3360
  expect lines.fewest(spacing: 363, held_count: 1100) == 7134
  expect lines.gap(104_319) == Gap { least: 260_775, greatest: 521_595 }
  expect lines.gap(398_937) == Gap { least: 997_335, greatest: 1_994_685 }
}
