// Where the fit begins and ends, and what the other rows still count for.
import random
import server/scenarios { run_command }
import ./command { expect_report, refusal, with_tool }
import ./fridges { exact_text, hour, noisy_text, small_fridge }
import ./main

// ## --from

test "--from leaves out a logger's idle hours, and times stay on its clock" with scenarios {
  expect_report("logger-columns", "--stages '4K plate, still,mixing' --from 2:45:00")
}

test "rows before --from are checked, and then count for nothing" with scenarios {
  with_tool(() => {
    expect run_command("--from 1:00:00", input: "t,a\n0:00:00,-1\n")
      == refusal(1, "line 2: the temperature -1 isn't a number of kelvin above 0")
    expect run_command("--from {each("7:35:01", "9:00:00")} run.csv")
      == refusal(1, "a fit needs rows at six or more different times")
    expect run_command("--from 7:35:00 run.csv").stderr.ends_with("no cooldown to fit\n")
  })
}

test "a fit that begins with the plate at 80 K or below gets a caution" with scenarios {
  expect_report("quoted-notes", "--stages plate,still,mixing --from 1:25:00")
}

// ## --until

test "--until leaves out the rows after condensing" with scenarios {
  expect_report("condensed", "--until 36:00:00")
}

test "the rows and missing readings are counted from --from to --until" with scenarios {
  expect_report(
    "condensed-logger",
    "--stages '4K plate,still,mixing' --missing OVL --from 3:00:00 --until 39:29:59",
  )
}

test "--until at or after the last row changes nothing" with scenarios {
  expect_report("first-18-hours", each("", "--until 18:00:00", "--until 100:00:00"))
}

test "whatever follows --until, the fit is that of the log cut by hand" (seed: u8) with scenarios {
  set_time_limit(120s)
  var rng = random.new(seed)
  hours = rng.between(3, 6)
  cut = noisy_text(small_fridge(), hours * hour, 0.002, edit rng)
  later = List.filled_by(rng.between(1, 9), i => {
    cells = List.filled_by(3, _ => ["", "0.012", "3", "4", "300", "1e300"][rng.below(6)])
    "{hours + i}:00:01,{cells.join(",")}\n"
  })

  scenarios.run(main.main, autostart: false, () => {
    by_option = run_command("--until {hours}:00:00", input: cut + later.join(""))
    by_hand = run_command("", input: cut)
    expect by_option.exit_code == 0
    expect by_option.stdout.cut_text("Last reading").0 == by_hand.stdout.cut_text("Last reading").0
  })
}

// ## The rows after --until

test "a forecast from --until isn't said to be after a file that goes on" with scenarios {
  expect_report("condensed-after-gap", "--until 20:00:00")
}

test "a warm plate after --until holds the time back, and is pointed out" with scenarios {
  input = exact_text(small_fridge(), 5 * hour) + "6:00:00,4,0.85,0.012\n"
  with_tool(() => {
    cold_again = run_command("--until 5:00:00", input: input + "7:00:00,3.2,0.85,0.012\n")
    expect cold_again.stdout.lines().last_items(2)
      == ["Last reading that's too warm: plate, at 6:00:00.", "Condensing may start at 6:00:20."]
    expect run_command("--until 5:00:00", input: input).stdout.lines().last_items(2) == [
      "Last reading that's too warm: plate, at 6:00:00.",
      "No condensing time: the fit is cold enough by the log's last row, but that row isn't.",
    ]
  })
}

test "a warm mixing chamber after --until holds the time back, or leaves none" with scenarios {
  expect_report(each("mixing-cold-late", "mixing-ends-warm"), "--until 2:00:00")
}
