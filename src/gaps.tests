test "a gap is bridged by time, and nothing is made up beyond a stage's readings" {
  run = log.parse("t,a,b\n1:00:00,9,\n1:00:01,,20\n1:00:02,7,\n1:00:05,3,12\n1:00:06,,11")
  expect bridged(run, 0, 1).map(row => (row.elapsed, row.kelvin[0], row.kelvin[1]))
    == [(1, 8.0, 20.0), (2, 7.0, 18.0), (5, 3.0, 12.0)]
  expect bridged(run, 1, 1).map(row => row.kelvin[0]) == [20.0, 18.0, 12.0, 11.0]
}

test "a gap may take no time" {
  run = log.parse("t,a\n0:00:00,9\n0:00:00,\n0:00:00,7")
  expect bridged(run, 0, 0).map(row => row.kelvin[0]) == [9.0, 9.0, 7.0]
}
