import ./parser

test "a gap is bridged by time, and nothing is made up beyond a stage's readings" {
  run = parser.parse("t,a,b\n1:00:00,9,\n1:00:01,,20\n1:00:02,7,\n1:00:05,3,12\n1:00:06,,11")
  expect bridged(run, 0, 1).map(row => (row.elapsed, row.kelvin[0], row.kelvin[1]))
    == [(1, 8.0, 20.0), (2, 7.0, 18.0), (5, 3.0, 12.0)]
  expect bridged(run, 1, 1).map(row => row.kelvin[0]) == [20.0, 18.0, 12.0, 11.0]
}

test "a gap may take no time" {
  run = parser.parse("t,a\n0:00:00,9\n0:00:00,\n0:00:00,7")
  expect bridged(run, 0, 0).map(row => row.kelvin[0]) == [9.0, 9.0, 7.0]
}

test "a fall may be hidden at a log's start, in its middle or at its end" {
  run = parser.parse("""
    t,plate,start,middle,end,short gaps
    0:00:00,300,,300,300,
    1:00:00,200,260,,260,280
    2:00:00,100,110,260,110,110
    3:00:00,5,9,9,40,30
    4:00:00,3,3,3,,
    """)
  expect stages_with_hidden_falls(run) == [1, 2, 3]
}

test "a stage is read late if it's missing until it's below half of the plate's start" {
  run = parser.parse("t,plate,late,soon,precooled\n0:00:00,300,,,80\n1:00:00,100,149,150,70")
  expect stages_read_late(run) == [1]
}
