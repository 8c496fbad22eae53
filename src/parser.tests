import random

fn complaint(text: Str, layout: Layout = Layout {}) -> Text {
  _ = parse(text, layout) catch e { return "{e}" }
  "accepted"
}

test "a log is read" {
  log = parse("time,plate,mixing chamber\n0:00:00,295,296.5\n25:01:00,3.5,1e-2\n")
  expect log.names == ["plate", "mixing chamber"]
  expect log.rows
    == [Row { time: 0, kelvin: [295.0, 296.5] }, Row { time: 90_060, kelvin: [3.5, 0.01] }]
}

test "a spreadsheet's export is read" {
  log = parse("\u{feff}\"time\",\"plate, 4 K\"\r\n\r\n 0:01:00 , 295 ")
  expect log.names == ["plate, 4 K"]
  expect log.rows == [Row { time: 60, kelvin: [295.0] }]
}

test "a backwards row is named by its line, counting blank lines" {
  expect complaint("t,a\n23:59:00,9\n\n00:00:00,8\n")
    == "line 4: the time goes backwards, from 23:59:00 to 0:00:00"
}

test "a time may repeat" { expect parse("t,a\n0:01:00,9\n0:01:00,8\n").rows.size == 2 }

test "the first backwards row is the one that's named" (rows: List<(u8, Bool)>) {
  var text = "time,plate\n", line = 1, latest = 0, first_bad: Int? = none
  for (hours, follows_blank) in rows {
    if follows_blank {
      text += "\n"
      line += 1
    }

    text += "{hours}:00:00,5\n"
    line += 1
    if hours < latest and first_bad is none { first_bad = line }
    latest = hours
  }

  if first_bad is some(bad) {
    expect complaint(text).starts_with("line {bad}: the time goes backwards")
  } else {
    expect parse(text).rows.map(row => row.time / 3600) == rows.map(row => Int(row.0))
  }
}

test "one second backwards is named by its line, however the lines before it end" {
  newline = each("\n", "\r\n")
  (header, header_lines) =
    each(("t,a", 1), ("\u{feff}t,a", 1), ("\n\nt,a", 3), ("t,\"4 K\nplate\"", 2))
  (first, first_lines) = each(("0:01:00,9", 1), ("0:01:00,\"9\n\"", 2), ("\n0:01:00,9\n", 3))
  text = "{header}\n{first}\n0:00:59,8\nnot a row".replace("\n", newline)
  expect complaint(text)
    == "line {header_lines + first_lines + 1}: the time goes backwards, from 0:01:00 to 0:00:59"
}

test "a bad header is refused" {
  expect parse(each("", "\n", "0:00:00,295\n")) fails BadLine { line: 1, problem: :no_header }
  expect parse("time\tplate\n") fails BadLine { line: 1, problem: :no_stages }
  expect parse("t,a,b,c,d,e,f,g,h").names.size == 8
  expect complaint("t,a,b,c,d,e,f,g,h,i") == "line 1: there are more than 8 stages"
}

test "a bad row is refused" {
  expect complaint("t,a,b\n0:00:00,1\n") == "line 2: expected 2 temperatures, but found 1"
  expect complaint("t,a,b\n0:00:00,1,2,3\n") == "line 2: expected 2 temperatures, but found 3"
  expect complaint("t,a\n0:60:00,1\n")
    == "line 2: the time 0:60:00 isn't hours:minutes:seconds, with minutes and seconds under 60"
  expect parse("t,a\n0:00:00,\"1\n") fails BadLine { line: 2, problem: :not_csv(:unclosed_quote) }
}

test "a temperature is a finite number above 0" {
  cell = each("0K", "0e", ".", "-3", "nan", "inf", "1e999", "1e-999", "4K")
  expect parse("t,a\n0:00:00,{cell}\n") fails BadLine { line: 2, problem: :bad_temperature(_) }
}

test "damaged text is read or refused, and never panics" (position: u16, byte: u8) {
  var bytes = copy "time,\"a\",b\r\n0:00:00,295,2.9e2\n\n1:01:00,280,290\n".bytes
  bytes[Int(position) % bytes.size] = byte
  _ = complaint(bytes.utf8_lossy())
  _ = complaint(bytes.utf8_lossy(), named(["b", "a"]))
}

fn named(take stages: List<Text>) -> Layout { Layout { stages } }

test "named stages are read in the order given, whatever the other columns hold" {
  log = parse(
    "t,x,x,,mixing,Plate,a,b,c, plate ,note\n0:01:00,on,-3,,7,8,nan,0,\"1,2\",9,ok\n",
    named(["plate", "mixing"]),
  )
  expect log.names == ["plate", "mixing"]
  expect log.rows == [Row { time: 60, kelvin: [9.0, 7.0] }]
}

test "a named stage needs exactly one column after the time" {
  expect complaint(each("t,a,B", "t,a,bb", "b,a", "t;a;b"), named(["b", "a"]))
    == "line 1: no column after the time is named b"
  expect complaint("\nt,b,a, b", named(["a", "b"])) == "line 2: more than one column is named b"
  expect parse("0:00:00,295\n", named(["295"])) fails BadLine { line: 1, problem: :no_header }
}

test "with named stages, a bad row is still refused" {
  layout = named(["b"])
  expect complaint("t,a,b,c\n0:00:00,1\n", layout) == "line 2: expected 4 cells, but found 2"
  expect complaint("t,a,b,c\n0:00:00,1,2\n", layout) == "line 2: expected 4 cells, but found 3"
  expect complaint("t,a,b,c\n0:00:00,1,2,3,\n", layout) == "line 2: expected 4 cells, but found 5"
  expect complaint("t,a,b\n0:00:00,x,y\n", layout)
    == "line 2: the temperature y isn't a number of kelvin above 0"
  expect complaint("t,a,b\n0:00:01,x,2\n0:00:00,x,2\n", layout)
    == "line 3: the time goes backwards, from 0:00:01 to 0:00:00"
}

test "a blank or a number equal to 0 is a missing reading" {
  cell = each("", " ", "\"\"", "0", " 0.000 ", "-0", ".0", "+0.000E+00", "0e12")
  expect parse("t,a,b\n0:00:00,{cell},9\n").rows == [Row { time: 0, kelvin: [none, 9.0] }]
}

test "a logger's marker is matched as text, once trimmed" {
  layout = Layout { markers: ["9999", " OVL ", "3"] }
  expect parse("t,a,b,c,d,e,f\n0:00:00, 9999 ,9999.0,OVL,3,0,\n", layout).rows[0].kelvin
    == [none, 9999.0, none, none, none, none]
  expect parse("t,a\n0:00:00,{each("ovl", "OVL2")}\n", layout) fails BadLine {
    line: 2,
    problem: :bad_temperature(_),
  }

  expect parse("t,a\nOVL,9\n", layout) fails BadLine { line: 2, problem: :bad_timestamp(_) }
}

type Note = blank | inches | comma | two_lines | ditto | opened | closed

table written(note: Note) -> Str {
  :blank     => ""
  :inches    => `6" flange`
  :comma     => `"valve 2, ""B"""`
  :two_lines => "\"1:00:00, topped up\n2:00:00\nthe trap, again\""
  :ditto     => `"`
  :opened    => `"as before`
  :closed    => `6"`
}

// The header has notes too. A row's time is its place in the log.
test "whatever the notes hold, every row is read, or the first that runs on is named" (
  notes: List<(Note, Note)>,
  is_crlf: Bool,
  is_padded: Bool,
) {
  var text = "", runs_on: Size? = none
  for i, (left, right) in notes + [(:blank, :blank)] {
    opens = [left, right].map(note => note is :ditto | :opened)
    if runs_on is none and opens.has(true) { runs_on = text.count("\n") + 1 }

    // A quote that opens the left note would be closed in its own row by one in the right.
    own = "{written(left)},{if opens[0] { "" } else { written(right) }}"
    text += if i == 0 {
      "t,a,{own}\n"
    } else if is_padded {
      " {i}:0:0 ,9,{own}\n"
    } else {
      "{i}:00:00,9,{own}\n"
    }
  }

  if is_crlf { text = text.replace("\n", "\r\n") }
  if runs_on is some(first) {
    expect parse(text, named(["a"])) fails BadLine { line, .. } and line == first
  } else {
    expect parse(text, named(["a"])).rows.map(row => row.time / 3600)
      == List.filled_by(notes.size, i => i + 1)
  }
}

test "wherever quotes fall in the notes, a log that's accepted has all of its rows" (seed: u16) {
  var rng = random.new(seed)
  rows = List.filled_by(rng.between(1, 5), i => {
    note = List.filled_by(rng.below(3), _ => ["\"", "\"", "\"", "x", " ", ",", "\n"][rng.below(7)])
    "{i}:00:00,9,{note.join("")}\n"
  })

  log = parse("t,a,note\n" + rows.join(""), named(["a"])) catch BadLine(_) { return }
  expect log.rows.size == rows.size
}

test "a quote that runs on is named by its row's first line, after any earlier fault" {
  layout = named(["a"])
  expect complaint("t,a,b,c\n\n0:0:0,9,\"x\ny\",\"\nz\n0:1:0,9,,\n", layout)
    == "line 3: a quote isn't closed before the row on line 6"
  expect complaint("t,a,b\n0:1:0,9,\n0:0:0,9,\n0:2:0,9,\"\n0:3:0,9,\"\n", layout)
    == "line 3: the time goes backwards, from 0:01:00 to 0:00:00"
  expect complaint("t,a,b\n0:0:0,9, \"\n0:1:0,9,\n", layout)
    == "line 2: an unquoted cell contains a quote"
}

test "a cell that takes in a row is the fault, however it ends, unless its record had one before" {
  ending = each("", "\"\n", "\"x\n", "\"\rx\n", "\", \"\n", "\",\"\n")
  expect complaint("t,a,b\n0:1:0,9,\n0:0:0,-1,\"\n0:2:0,9,{ending}", named(["a"]))
    == "line 3: a quote isn't closed before the row on line 4"
  expect parse("t,a,b\n0:0:0,\"9\n\"x,\"\n0:2:0,9,{ending}", named(["a"])) fails BadLine {
    line: 3,
    problem: :not_csv(:text_after_quote),
  }
}

test "a quote is plain text in a name or a stage's cell too" {
  expect parse("t,6\" plate\n0:0:0,9\n").names == ["6\" plate"]
  expect parse("t,a\n0:0:0,9\"\n") fails BadLine { line: 2, problem: :bad_temperature(_) }
  expect parse("t,a\n0:0:0,\"9\n0:1:0,8\"\n") fails BadLine { line: 2, problem: :row_in_cell(3) }
}
