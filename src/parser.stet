// Reads a cooldown log: CSV with a header, then rows of a timestamp and each stage's temperature.
import csv
import ./log { Log, Row, max_stages }
import ./timestamp { Seconds }

type StageNames = List<Text> where 1 <= it.size <= max_stages

// How a logger writes its file.
pub data Layout {
  stages: StageNames? = none,  // from the plate down, or else every column after the time
  markers: List<Text> = [],    // what it writes for a missing reading, besides a blank or 0
}

// Where a row has its stages' cells.
type Columns = after_time | picked(places: List<Size>, row_size: Size)

pub data BadLine { line: Size, problem: Problem }

pub type Problem =
  | not_csv(csv.ErrorKind)
  | row_in_cell(line: Size)
  | no_header
  | no_stages
  | too_many_stages
  | no_column(name: Text)
  | repeated_column(name: Text)
  | wrong_temperature_count(expected: Size, found: Size)  // when every later column is a stage
  | wrong_cell_count(expected: Size, found: Size)  // when stages are named, so all cells count
  | bad_timestamp(Text)
  | bad_temperature(Text)
  | backwards(previous: Seconds, time: Seconds)

pub BadLine is Shown {
  fn text(self) -> LogLine { "line {@line}: {describe(@problem)}" }
}

fn describe(problem: Problem) -> LogLine {
  match problem {
    :not_csv(kind) => "{kind.message()}"
    :row_in_cell(line) => "a quote isn't closed before the row on line {line}"
    :no_header => "expected a header that names the columns, such as time,plate,still,mixing"
    :no_stages => "expected a time column and then a column for each stage, with commas between"
    :too_many_stages => "there are more than {max_stages} stages"
    :no_column(name) => "no column after the time is named {name}"
    :repeated_column(name) => "more than one column is named {name}"
    :wrong_temperature_count(expected, found) =>
      "expected {expected} temperatures, but found {found}"
    :wrong_cell_count(expected, found) => "expected {expected} cells, but found {found}"
    :bad_timestamp(cell) =>
      "the time {cell} isn't hours:minutes:seconds, with minutes and seconds under 60"
    :bad_temperature(cell) => "the temperature {cell} isn't a number of kelvin above 0"
    :backwards(previous, time) =>
      "the time goes backwards, from {timestamp.format(previous)} to {timestamp.format(time)}"
  }
}

// The CSV reader once it's at the text's record number `index`. The header is number 0.
spec fn record(text: Str, index: Int) -> csv.Reader? {
  advanced(try if index <= 0 { opened(text) } else { record(text, index - 1) })
}

// These two let a spec function run the reader.
fn opened(text: Str) -> csv.Reader? { csv.reader(text, ',') }

fn advanced(reader: csv.Reader) -> csv.Reader? {
  var next = copy reader
  has_row = next.next() catch csv.ParseError(_) { return none }
  if has_row { next } else { none }
}

// The seconds that a record's first cell stands for.
spec fn time_of(text: Str, index: Int) -> Int? {
  cells = (try record(text, index)).row
  timestamp.meaning((try cells.first()).trim())
}

spec fn names_once(header: [Text], name: Str) -> Bool {
  (any i in 1..header.size { header[i].trim() == name }) and every i in 1..header.size {
    every j in 1..i { not (header[i].trim() == name and header[j].trim() == name) }
  }
}

spec fn has_stages(header: [Text], layout: Layout) -> Bool {
  names = layout.stages else return 2 <= header.size <= 1 + max_stages
  every name in names { names_once(header, name) }
}

spec fn is_stage(heading: Str, layout: Layout) -> Bool {
  names = layout.stages else return true
  any name in names { heading.trim() == name }
}

// The record starts before any whose quoted cell takes in a row.
spec fn is_before_run_on(text: Str, index: Int) -> Bool {
  run_on = first_run_on(text) else return true
  record(text, index) is some(reader) and reader.line < run_on.start_line
}

spec fn has_header(text: Str, layout: Layout) -> Bool {
  record(text, 0) is some(header)
    and is_before_run_on(text, 0)
    and has_stages(header.row, layout)
    and time_of(text, 0) is none
}

spec fn is_reading(cell: Str, markers: [Text]) -> Bool {
  is_missing(cell, markers) or parse_kelvin(cell) is not none
}

spec fn is_well_formed(text: Str, layout: Layout, index: Int) -> Bool {
  record(text, 0) is some(header)
    and record(text, index) is some(reader)
    and is_before_run_on(text, index)
    and reader.row.size == header.row.size
    and time_of(text, index) is not none
    and every i in 1..reader.row.size {
      if is_stage(header.row[i], layout) { is_reading(reader.row[i], layout.markers) }
    }
}

spec fn goes_back(text: Str, index: Int) -> Bool {
  index >= 2
    and time_of(text, index - 1) is some(previous)
    and time_of(text, index) is some(time)
    and time < previous
}

// The record goes backwards, and nothing else is wrong with it or with any before it.
spec fn is_first_fault(text: Str, layout: Layout, index: Int) -> Bool {
  goes_back(text, index)
    and has_header(text, layout)
    and (every i in 1..=index { is_well_formed(text, layout, i) })
    and every i in 1..index { not goes_back(text, i) }
}

spec fn starts_on(text: Str, index: Int, line: Int) -> Bool {
  record(text, index) is some(reader) and reader.line == line
}

pub fn parse(given: Str, layout: Layout = Layout {}) -> Log {
  spec text = strict_csv(given)  // The claims are about the records of this, on the same lines.

  // An accepted log has a row for every record after the header, at exactly that record's time.
  claim if succeeds {
    record(text, result.rows.size + 1) is none
      and every i, row in result.rows { time_of(text, i + 1) is some(time) and time == row.time }
  }

  // A log with a row inside a quoted cell isn't accepted.
  claim if first_run_on(text) is not none { fails }

  // A backwards row that's the first fault is refused with its own line, even if a cell takes in a
  // later row. No other row is refused for going backwards.
  claim every index: Size {
    if is_first_fault(text, layout, index) {
      fails BadLine { line, problem: :backwards(_, _) } and starts_on(text, index, line)
    }
  }

  claim if fails BadLine { line, problem: :backwards(_, _) } {
    any index: Size { goes_back(text, index) and starts_on(text, index, line) }
  }

  strict = strict_csv(given)
  run_on = first_run_on(strict)
  var reader = csv.reader(strict, ',')
  if not next_row(edit reader, run_on) { fail BadLine { line: 1, problem: :no_header } }

  spec header = reader.row
  columns = find_columns(reader.row, layout, reader.line)
  names = stage_cells(reader.row, columns, reader.line).map(cell => "{cell.trim()}")
  var log = Log.new(names)
  while next_row(edit reader, run_on) {
    invariant log.names.size == stage_count(columns, header)
    invariant record(text, log.rows.size) is some(current) and identical(current, reader)
    invariant every i, kept in log.rows { time_of(text, i + 1) is some(time) and time == kept.time }
    invariant every index: Size {
      if is_first_fault(text, layout, index) {
        index > log.rows.size and is_well_formed(text, layout, log.rows.size + 1)
      }
    }

    spec next = log.rows.size + 1
    prove record(text, next) is some(current) and identical(current, reader)
    prove starts_on(text, next, reader.line)
    prove if is_well_formed(text, layout, next) {
      reader.row.size == header.size and has_readings(reader.row, columns, layout.markers)
    }

    row = parse_row(reader.row, columns, layout.markers, reader.line)
    prove goes_back(text, next) == (log.rows.last() is some(previous) and row.time < previous.time)
    prove every index: Size {
      if is_first_fault(text, layout, index) and goes_back(text, next) { index == next }
    }

    add_row(edit log, row, reader.line)
  }

  log
}

// Quotes each cell that has a quote after other text, as in 6" flange. No line moves.
fn strict_csv(text: Str) -> Text { csv.repair(text, ',', csv.Leniency { quotes: :allow_bare }) }

// A record with a quoted cell that runs on into a line which begins as a row does.
data RunOn { start_line: Size, row_line: Size }

// In strict CSV, a line is inside a cell just when an odd number of quotes come before it.
fn first_run_on(strict: Str) -> RunOn? {
  var number = 0, start_line = 0, quotes = 0
  for line in strict.split('\n') {
    number += 1
    if quotes % 2 == 0 {
      start_line = number
    } else if line.cut(',') is (time, some(_)) and timestamp.parse(time.trim()) is not none {
      return RunOn { start_line, row_line: number }
    }

    quotes += line.count("\"")
  }

  none
}

fn RunOn.refusal(self) -> BadLine {
  BadLine { line: @start_line, problem: :row_in_cell(@row_line) }
}

// Refuses the record that runs on when the reader comes to it, so any earlier fault is named first.
fn next_row(edit reader: csv.Reader, run_on: RunOn?) -> Bool {
  has_row = reader.next() catch e {
    // Once a cell has taken in a row, that's the fault, however the cell ends.
    if run_on is some(cell) and (e.kind is :unclosed_quote or e.line >= cell.row_line) {
      fail cell.refusal()
    }

    fail BadLine { line: e.line, problem: :not_csv(e.kind) }
  }

  if run_on is some(cell) and not (has_row and reader.line < cell.start_line) {
    fail cell.refusal()
  }

  has_row
}

// The columns are those that the layout names, in its order.
spec fn follows_layout(columns: Columns, header: [Text], layout: Layout) -> Bool {
  names = layout.stages else return columns is :after_time and 2 <= header.size <= 1 + max_stages
  columns is :picked(places, row_size)
    and row_size == header.size
    and places.size == names.size
    and every i, place in places {
      1 <= place < header.size and header[place].trim() == names[i]
    }
}

fn find_columns(header: [Text], layout: Layout, line: Size) -> Columns {
  claim if succeeds { follows_layout(result, header, layout) }
  claim if has_stages(header, layout) and timestamp.meaning(header[0].trim()) is none { succeeds }
  claim never fails BadLine { problem: :backwards(_, _), .. }

  if header.size < 2 and layout.stages is none { fail BadLine { line, problem: :no_stages } }
  if timestamp.parse(header[0].trim()) is not none { fail BadLine { line, problem: :no_header } }
  if layout.stages is some(names) {
    return :picked(names.map(name => find_column(header, name, line)), header.size)
  }

  if header.size > 1 + max_stages { fail BadLine { line, problem: :too_many_stages } }
  :after_time
}

fn find_column(header: [Text], name: Str, line: Size) -> Size {
  claim succeeds == names_once(header, name)
  claim if succeeds { 1 <= result < header.size and header[result].trim() == name }

  var found: Size? = none
  for i in 1..header.size {
    if header[i].trim() != name { continue }
    if found is not none { fail BadLine { line, problem: :repeated_column(name) } }
    found = i
  }

  found else fail BadLine { line, problem: :no_column(name) }
}

fn stage_cells(cells: [Text], columns: Columns, line: Size) -> List<Text> {
  :picked(places, row_size) = columns else return copy cells[1..]
  if cells.size != row_size {
    fail BadLine { line, problem: :wrong_cell_count(row_size, cells.size) }
  }

  places.map(place => cells[place])
}

spec fn stage_count(columns: Columns, cells: [Text]) -> Int {
  if columns is :picked(places, _) { places.size } else { cells.size - 1 }
}

spec fn has_readings(cells: [Text], columns: Columns, markers: [Text]) -> Bool {
  if columns is :picked(places, row_size) {
    cells.size == row_size
      and every place in places { place < cells.size and is_reading(cells[place], markers) }
  } else {
    every i in 1..cells.size { is_reading(cells[i], markers) }
  }
}

fn parse_row(cells: [Text], columns: Columns, markers: [Text], line: Size) -> Row {
  claim if succeeds { result.kelvin.size == stage_count(columns, cells) }
  claim if succeeds {
    timestamp.meaning(cells[0].trim()) is some(meant) and meant == result.time
  }

  claim if has_readings(cells, columns, markers)
      and timestamp.meaning(cells[0].trim()) is not none {
    succeeds
  }

  claim never fails BadLine { problem: :backwards(_, _), .. }

  time = timestamp.parse(cells[0].trim())
    else fail BadLine { line, problem: :bad_timestamp(cells[0]) }
  kelvin = stage_cells(cells, columns, line).map(cell => parse_reading(cell, markers, line))
  Row { time, kelvin }
}

fn parse_reading(cell: Str, markers: [Text], line: Size) -> F64? {
  if is_missing(cell, markers) { return none }
  parse_kelvin(cell) else fail BadLine { line, problem: :bad_temperature(cell) }
}

fn is_missing(cell: Str, markers: [Text]) -> Bool {
  trimmed = cell.trim()
  trimmed.is_empty() or is_zero(trimmed) or markers.any(marker => marker.trim() == trimmed)
}

const nonzero_digits = ascii_set("123456789")

// A number such as 1e-999 only rounds to 0.
fn is_zero(number: Str) -> Bool {
  number.to_float() == 0.0 and number.lower_ascii().cut('e').0.find_in(nonzero_digits) is none
}

fn parse_kelvin(cell: Str) -> F64? {
  kelvin = try cell.trim().to_float()
  if kelvin > 0.0 { kelvin } else { none }
}

fn add_row(edit log: Log, take row: Row, line: Size) {
  spec is_complete = (old row).kelvin.size == (old log).names.size
  spec is_earlier = (old log).rows.any(earlier => earlier.time > (old row).time)
  claim fails == (is_earlier or not is_complete)
  claim if is_complete and is_earlier {
    fails BadLine { line: named, problem: :backwards(_, _) } and named == line
  }

  claim if fails BadLine { line: named, problem: :backwards(_, _) } { is_earlier and named == line }
  claim if succeeds { identical(log.rows, (old log).rows + [old row]) }

  if row.kelvin.size != log.names.size {
    fail BadLine { line, problem: :wrong_temperature_count(log.names.size, row.kelvin.size) }
  }

  if log.rows.last() is some(previous) and row.time < previous.time {
    fail BadLine { line, problem: :backwards(previous.time, row.time) }
  }

  log.add(row)
}
