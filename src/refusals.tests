// What the command refuses: a log with exit code 1, and an option with 2.
import server/scenarios { run_command }
import ./command { refusal, run_file, with_tool }
import ./fit { Problem, to_log }
import ./fridges { exact_log, hour, log_text, small_fridge }
import ./parser

test "a bad log is refused, and nothing is printed" with scenarios {
  with_tool(() => {
    expect run_command("", input: "t,a\n0:02:00,9\n0:01:00,8\n")
      == refusal(1, "line 3: the time goes backwards, from 0:02:00 to 0:01:00")
    expect run_command("-", input: "t,a\n0:02:00,9\n")
      == refusal(1, "a fit needs rows at six or more different times")
    expect run_command("", input: run_file("already-stalled.csv") + "0:00:00,45,46,47\n")
      == refusal(1, "line 51: the time goes backwards, from 24:00:00 to 0:00:00")
    expect run_command("", input: "t,a\n0:00:00,45\n1:00:00,45\n")
      == refusal(1, "a fit needs rows at six or more different times")
    expect run_command("missing.csv") == refusal(2, "\"missing.csv\": no such file or folder")
  })
}

// ## Bad lines

test "a timestamp with 60 minutes is refused with its line" with scenarios {
  with_tool(() => {
    expect run_command("", input: run_file("sixty-minutes.csv")) == refusal(
      1,
      "line 15: the time 0:60:00 isn't hours:minutes:seconds, with minutes and seconds under 60",
    )
  })
}

test "a log with nine stages is refused" with scenarios {
  with_tool(() => {
    expect run_command("", input: run_file("nine-stages.csv"))
      == refusal(1, "line 1: there are more than 8 stages")
  })
}

test "a cell with only spaces before its quote is refused" with scenarios {
  with_tool(() => {
    expect run_command("--stages plate,still,mixing", input: run_file("space-before-quote.csv"))
      == refusal(1, "line 6: an unquoted cell contains a quote")
  })
}

test "two ditto marks can't hide the rows between them" with scenarios {
  with_tool(() => {
    expect run_command("--stages plate,still,mixing", input: run_file("ditto-marks.csv"))
      == refusal(1, "line 21: a quote isn't closed before the row on line 22")
  })
}

test "a backwards row is named even if a quoted cell takes in a later row" with scenarios {
  input = run_file("backwards-before-ditto.csv")
  with_tool(() => {
    expect run_command("--stages plate,still,mixing", input: input)
      == refusal(1, "line 10: the time goes backwards, from 0:40:00 to 0:35:00")
  })
}

test "a backwards row is refused even before the fit begins" with scenarios {
  with_tool(() => {
    expect run_command("--from 2:00:00", input: run_file("backwards-before-from.csv"))
      == refusal(1, "line 4: the time goes backwards, from 0:30:00 to 0:29:59")
  })
}

test "rows after --until are still checked for bad lines" with scenarios {
  with_tool(() => {
    expect run_command("--until 36:00:00", input: run_file("backwards-after-until.csv"))
      == refusal(1, "line 77: the time goes backwards, from 38:00:00 to 37:59:59")
    expect run_command("--until 1:00:00", input: "t,a\n2:00:00,-1\n")
      == refusal(1, "line 2: the temperature -1 isn't a number of kelvin above 0")
  })
}

// ## Logs with nothing to fit

test "a log with nothing to fit is refused" {
  expect to_log(parser.parse("time,plate"), 4000.0) fails Problem.too_short
  expect to_log(exact_log(small_fridge(), 4 * 300), 4000.0) fails Problem.too_short
  expect to_log(
    parser.parse("t,a\n" + "0:00:00,9\n0:00:00,8\n".repeat(9)),
    4000.0,
  ) fails Problem.too_short
  expect to_log(
    parser.parse(log_text(small_fridge(), hour, (_, _) => 295.0)),
    4000.0,
  ) fails Problem.no_cooling
}

test "a stage needs real readings at six different times" with scenarios {
  // This plate hasn't cooled, and the second stage has six readings at five times.
  flat = "0:0:0,9,9,\n0:1:0,9,9,\n0:1:0,9,9,\n0:2:0,9,9,\n0:3:0,9,9,\n0:4:0,9,9,\n"
  with_tool(() => {
    expect run_command("", input: run_file("too-few-readings.csv"))
      == refusal(1, "too few readings for mixing")
    expect run_command("", input: "t,a,cold plate,\n{flat}0:5:0,9,,")
      == refusal(1, "too few readings for cold plate")
    expect run_command("", input: "t,a,b,\n{flat}0:5:0,9,9,")
      == refusal(1, "too few readings for stage 3")
    expect run_command("", input: "t,a,b,c\n{flat}0:5:0,,,") == refusal(1, "too few readings for a")
    expect run_command("", input: "t,a,b,c\n{flat}")
      == refusal(1, "a fit needs rows at six or more different times")
    expect run_command("--stages c,a", input: "t,a,b,c\n{flat}0:5:0,9,9,")
      == refusal(1, "a fit needs rows at six or more different times")
  })
}

test "a log whose plate hasn't cooled is refused" with scenarios {
  input = run_file(each("stall-290.csv", "already-stalled.csv"))
  with_tool(() => {
    expect run_command("", input: input) == refusal(
      1,
      "the plate's average over the last fifth of the log's time isn't more than 2% below its first reading, so there's no cooldown to fit",
    )
  })
}

test "missing readings don't make a plate count as cooled" {
  text = log_text(small_fridge(), 8 * hour, (stage, kelvin) => {
    if stage > 0 { kelvin } else if kelvin > 100.0 { 295.0 } else { 0.0 }
  })

  expect to_log(parser.parse(text), 4000.0) fails Problem.no_cooling
}

test "too few rows, too few readings and no cooldown go by the rows up to --until" with scenarios {
  with_tool(() => {
    for options in ["--until 0:24:59", "--from 1:00:00 --until 01:0:0"] {
      expect run_command("{options} run.csv")
        == refusal(1, "a fit needs rows at six or more different times")
    }

    expect run_command("--until 1:00:00", input: "t,a\n2:00:00,9\n")
      == refusal(1, "a fit needs rows at six or more different times")
    expect run_command("--until 10:00:00", input: run_file("readings-after-until.csv"))
      == refusal(1, "too few readings for mixing")

    cools_later = run_file("already-stalled.csv") + "99:00:00,3,3,3\n"
    expect run_command("--until 24:00:00", input: cools_later).stderr
      .ends_with("no cooldown to fit\n")
  })
}

test "numbers that overflow are refused" {
  huge = log_text(small_fridge(), hour, (_, kelvin) => kelvin * 1e300)
  expect to_log(parser.parse(huge), 4000.0) fails Problem.out_of_range
  expect to_log(exact_log(small_fridge(), hour), 1e308) fails Problem.out_of_range
}

// ## Bad options

test "the plate's capacity is a positive number" with scenarios {
  with_tool(() => {
    expect run_command("run.csv --plate-capacity {each("0", "-5", "nan", "inf")}").exit_code == 2
  })
}

test "--stages takes up to 8 different names, and no empty one" with scenarios {
  with_tool(() => {
    for names in ["", " ", "plate,", "plate, ,still", "plate,still, plate", "a,b,c,d,e,f,g,h,i"] {
      expect run_command("--stages '{names}' run.csv").exit_code == 2
    }

    expect run_command("--stages a,b,c,d,e,f,g,h", input: "t,i,h,g,f,e,d,c,b,a\n")
      == refusal(1, "a fit needs rows at six or more different times")
  })
}

test "--from takes a timestamp" with scenarios {
  with_tool(() => {
    for time in ["", "2", "2:00", "2:60:00", "2:00:60", "-1:00:00", "1000000000:00:00"] {
      expect run_command("--from '{time}' run.csv").exit_code == 2
    }
  })
}

test "--until takes a timestamp that isn't before --from's" with scenarios {
  options = each(
    "--until 12:60:00",
    "--until 12:00",
    "--until ''",
    "--until 1000000000:00:00",
    "--from 10:00:00 --until 9:59:59",
  )
  with_tool(() => {
    refused = run_command("{options} run.csv")
    expect refused.exit_code == 2 and refused.stdout.is_empty()
    expect refused.stderr.lines()[0].contains("--until")
  })
}
