// A cooldown log: CSV with a header, then rows of a timestamp and each stage's temperature.
import csv
import ./timestamp { Seconds }

// The simulation keeps the stages' temperatures in a vector of this size.
pub const max_stages = 8

// The temperature of every stage at one time, from the plate down.
pub data Row { time: Seconds, kelvin: List<F64> }

pub type Log { pub readonly names: List<Text>, pub readonly rows: List<Row> }
  claim 1 <= @names.size <= max_stages
  claim every row in @rows { row.kelvin.size == @names.size }
  claim every i in 1..@rows.size { @rows[i - 1].time <= @rows[i].time }

pub data BadLine { line: Size, problem: Problem }

pub type Problem =
  | not_csv(csv.ErrorKind)
  | no_header
  | no_stages
  | too_many_stages
  | wrong_count(expected: Size, found: Size)
  | bad_timestamp(Text)
  | bad_temperature(Text)
  | backwards(previous: Seconds, time: Seconds)

pub BadLine is Shown {
  fn text(self) -> LogLine { "line {@line}: {describe(@problem)}" }
}

fn describe(problem: Problem) -> LogLine {
  match problem {
    :not_csv(kind) => "{kind.message()}"
    :no_header => "expected a header that names the columns, such as time,plate,still,mixing"
    :no_stages => "expected a time column and then a column for each stage, with commas between"
    :too_many_stages => "there are more than {max_stages} stages"
    :wrong_count(expected, found) => "expected {expected} temperatures, but found {found}"
    :bad_timestamp(cell) =>
      "the time {cell} isn't hours:minutes:seconds, with minutes and seconds under 60"
    :bad_temperature(cell) => "the temperature {cell} isn't a number of kelvin above 0"
    :backwards(previous, time) =>
      "the time goes backwards, from {timestamp.format(previous)} to {timestamp.format(time)}"
  }
}

// The CSV reader once it's at the text's record number `index`. The header is number 0.
spec fn record(text: Str, index: Int) -> csv.Reader? {
  advanced(try if index <= 0 { opened(text) } else { record(text, index - 1) })
}

// These two let a spec function run the reader.
fn opened(text: Str) -> csv.Reader? { csv.reader(text, ',') }

fn advanced(reader: csv.Reader) -> csv.Reader? {
  var next = copy reader
  has_row = next_row(edit next) catch BadLine(_) { return none }
  if has_row { next } else { none }
}

// The seconds that a record's first cell stands for.
spec fn time_of(text: Str, index: Int) -> Int? {
  cells = (try record(text, index)).row
  timestamp.meaning((try cells.first()).trim())
}

spec fn has_header(text: Str) -> Bool {
  record(text, 0) is some(header)
    and 2 <= header.row.size <= 1 + max_stages
    and time_of(text, 0) is none
}

spec fn is_well_formed(text: Str, index: Int) -> Bool {
  record(text, 0) is some(header)
    and record(text, index) is some(reader)
    and reader.row.size == header.row.size
    and time_of(text, index) is not none
    and every i in 1..reader.row.size { parse_kelvin(reader.row[i]) is not none }
}

spec fn goes_back(text: Str, index: Int) -> Bool {
  index >= 2
    and time_of(text, index - 1) is some(previous)
    and time_of(text, index) is some(time)
    and time < previous
}

// The record goes backwards, and nothing else is wrong with it or with any before it.
spec fn is_first_fault(text: Str, index: Int) -> Bool {
  goes_back(text, index)
    and has_header(text)
    and (every i in 1..=index { is_well_formed(text, i) })
    and every i in 1..index { not goes_back(text, i) }
}

spec fn starts_on(text: Str, index: Int, line: Int) -> Bool {
  record(text, index) is some(reader) and reader.line == line
}

pub fn parse(text: Str) -> Log {
  // An accepted log has a row for every record after the header, at exactly that record's time.
  claim if succeeds {
    record(text, result.rows.size + 1) is none
      and every i, row in result.rows { time_of(text, i + 1) is some(time) and time == row.time }
  }

  // A row that goes backwards is refused with its own line, and no other row is refused for that.
  claim every index: Size {
    if is_first_fault(text, index) {
      fails BadLine { line, problem: :backwards(_, _) } and starts_on(text, index, line)
    }
  }

  claim if fails BadLine { line, problem: :backwards(_, _) } {
    any index: Size { goes_back(text, index) and starts_on(text, index, line) }
  }

  var reader = csv.reader(text, ',')
  if not next_row(edit reader) { fail BadLine { line: 1, problem: :no_header } }

  var log = from_header(reader.row, reader.line)
  while next_row(edit reader) {
    invariant record(text, log.rows.size) is some(current) and identical(current, reader)
    invariant every i, kept in log.rows { time_of(text, i + 1) is some(time) and time == kept.time }
    invariant every index: Size {
      if is_first_fault(text, index) {
        index > log.rows.size and is_well_formed(text, log.rows.size + 1)
      }
    }

    spec next = log.rows.size + 1
    prove starts_on(text, next, reader.line)
    row = parse_row(reader.row, reader.line)
    prove time_of(text, next) is some(time) and time == row.time
    prove goes_back(text, next) == (log.rows.last() is some(previous) and row.time < previous.time)
    prove every index: Size {
      if is_first_fault(text, index) and goes_back(text, next) { index == next }
    }

    log.add(row, reader.line)
  }

  log
}

fn next_row(edit reader: csv.Reader) -> Bool {
  reader.next() catch e { fail BadLine { line: e.line, problem: :not_csv(e.kind) } }
}

fn from_header(cells: [Text], line: Size) -> Log {
  if cells.size < 2 { fail BadLine { line, problem: :no_stages } }
  if timestamp.parse(cells[0].trim()) is not none { fail BadLine { line, problem: :no_header } }
  if cells.size > 1 + max_stages { fail BadLine { line, problem: :too_many_stages } }

  Log { names: cells[1..].map(cell => "{cell.trim()}"), rows: [] }
}

fn parse_row(cells: [Text], line: Size) -> Row {
  time = timestamp.parse(cells[0].trim())
    else fail BadLine { line, problem: :bad_timestamp(cells[0]) }
  kelvin = cells[1..].map(cell => {
    parse_kelvin(cell) else fail BadLine { line, problem: :bad_temperature(cell) }
  })

  Row { time, kelvin }
}

fn parse_kelvin(cell: Str) -> F64? {
  kelvin = try cell.trim().to_float()
  if kelvin > 0.0 { kelvin } else { none }
}

fn Log.add(edit self, take row: Row, line: Size) {
  spec is_complete = (old row).kelvin.size == (old @names).size
  spec is_earlier = (old @rows).any(earlier => earlier.time > (old row).time)
  claim fails == (is_earlier or not is_complete)
  claim if is_complete and is_earlier {
    fails BadLine { line: named, problem: :backwards(_, _) } and named == line
  }

  claim if succeeds { identical(@rows, old @rows + [old row]) }

  if row.kelvin.size != @names.size {
    fail BadLine { line, problem: :wrong_count(@names.size, row.kelvin.size) }
  }

  if @rows.last() is some(previous) and row.time < previous.time {
    fail BadLine { line, problem: :backwards(previous.time, row.time) }
  }

  @rows.push(row)
}
