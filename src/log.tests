import ./parser { parse }

test "the fit begins at the first row at or after a time" {
  log = parse("t,a\n0:01:00,9\n0:02:00,8\n0:02:00,7\n0:03:00,6\n")
  (from, skipped) = each((0, 0), (60, 0), (61, 1), (120, 1), (180, 3), (181, 4))
  expect log.starting_at(Seconds(from)).rows == log.rows[skipped..]
}

test "the fit begins at a real plate reading" {
  log = parse("t,a,b\n0:01:00,0,9\n0:02:00,8,\n0:03:00,,7\n0:03:00,6,6\n0:04:00,,5\n")
  (from, skipped) = each((0, 1), (120, 1), (121, 3), (180, 3), (181, 5))
  expect log.starting_at(Seconds(from)).rows == log.rows[skipped..]
}

test "the fit ends at the last row at or before a time, whatever that row lacks" {
  log = parse("t,a\n0:01:00,9\n0:02:00,8\n0:02:00,\n0:03:00,6\n")
  (until, kept) = each((59, 0), (60, 1), (119, 1), (120, 3), (179, 3), (180, 4), (181, 4))
  split = log.split_after(Seconds(until))
  expect split.fitted.rows == log.rows[..kept]
  expect split.later.rows == log.rows[kept..]
}

test "a name can't control the terminal" {
  expect parse("t,\"a\u{1b}[2J\nb\"").name(0).bytes.all(byte => byte >= ' ')
}
