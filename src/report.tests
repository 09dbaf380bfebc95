test "selecting cases is filtering them, across any number of parts" (seed: u16) {
  var cases = blank_cases<1>(each(0, 1, part_size, Int(seed) % (3 * part_size)))
  for at, edit case in cases {
    case.point = [Amount.units(at)]
    case.is_needless_stop = (at * at + seed) % 1500 < seed % 1600
  }

  report = Report { cases, grid_size: 0, boundaries: [] }
  expect report.needless_stops() == report.cases.filter(case => case.is_needless_stop)
}
