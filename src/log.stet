// A cooldown log: CSV with a header, then rows of a timestamp and each stage's temperature.
import csv
import ./timestamp { Seconds }

// The simulation keeps the stages' temperatures in a vector of this size.
pub const max_stages = 8

// The temperature of every stage at one time, from the plate down.
pub data Row { time: Seconds, kelvin: List<F64> }

pub type Log { pub readonly names: List<Text>, pub readonly rows: List<Row> }
  claim 1 <= @names.size <= max_stages
  claim every row in @rows { row.kelvin.size == @names.size }
  claim every i in 1..@rows.size { @rows[i - 1].time <= @rows[i].time }

pub data BadLine { line: Size, problem: Problem }

pub type Problem =
  | not_csv(csv.ErrorKind)
  | no_header
  | no_stages
  | too_many_stages
  | wrong_count(expected: Size, found: Size)
  | bad_timestamp(Text)
  | bad_temperature(Text)
  | backwards(previous: Seconds, time: Seconds)

pub BadLine is Shown {
  fn text(self) -> LogLine { "line {@line}: {describe(@problem)}" }
}

fn describe(problem: Problem) -> LogLine {
  match problem {
    :not_csv(kind) => "{kind.message()}"
    :no_header => "expected a header that names the columns, such as time,plate,still,mixing"
    :no_stages => "expected a time column and then a column for each stage, with commas between"
    :too_many_stages => "there are more than {max_stages} stages"
    :wrong_count(expected, found) => "expected {expected} temperatures, but found {found}"
    :bad_timestamp(cell) =>
      "the time {cell} isn't hours:minutes:seconds, with minutes and seconds under 60"
    :bad_temperature(cell) => "the temperature {cell} isn't a number of kelvin above 0"
    :backwards(previous, time) =>
      "the time goes backwards, from {timestamp.format(previous)} to {timestamp.format(time)}"
  }
}

pub fn parse(text: Str) -> Log {
  var reader = csv.reader(text, ',')
  if not next_row(edit reader) { fail BadLine { line: 1, problem: :no_header } }

  var log = from_header(reader.row, reader.line)
  while next_row(edit reader) { log.add(parse_row(reader.row, reader.line), reader.line) }

  log
}

fn next_row(edit reader: csv.Reader) -> Bool {
  reader.next() catch e { fail BadLine { line: e.line, problem: :not_csv(e.kind) } }
}

fn from_header(cells: [Text], line: Size) -> Log {
  if cells.size < 2 { fail BadLine { line, problem: :no_stages } }
  if timestamp.parse(cells[0].trim()) is not none { fail BadLine { line, problem: :no_header } }
  if cells.size > 1 + max_stages { fail BadLine { line, problem: :too_many_stages } }

  Log { names: cells[1..].map(cell => "{cell.trim()}"), rows: [] }
}

fn parse_row(cells: [Text], line: Size) -> Row {
  time = timestamp.parse(cells[0].trim())
    else fail BadLine { line, problem: :bad_timestamp(cells[0]) }
  kelvin = cells[1..].map(cell => {
    parse_kelvin(cell) else fail BadLine { line, problem: :bad_temperature(cell) }
  })

  Row { time, kelvin }
}

fn parse_kelvin(cell: Str) -> F64? {
  kelvin = try cell.trim().to_float()
  if kelvin > 0.0 { kelvin } else { none }
}

fn Log.add(edit self, take row: Row, line: Size) {
  spec is_complete = (old row).kelvin.size == (old @names).size
  spec goes_back = (old @rows).any(earlier => earlier.time > (old row).time)
  claim fails == (goes_back or not is_complete)
  claim if is_complete and goes_back {
    fails BadLine { line: named, problem: :backwards(_, _) } and named == line
  }

  claim if succeeds { identical(@rows, old @rows + [old row]) }

  if row.kelvin.size != @names.size {
    fail BadLine { line, problem: :wrong_count(@names.size, row.kelvin.size) }
  }

  if @rows.last() is some(previous) and row.time < previous.time {
    fail BadLine { line, problem: :backwards(previous.time, row.time) }
  }

  @rows.push(row)
}
