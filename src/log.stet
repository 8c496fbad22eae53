// A cooldown log: the stages' names, and rows of their temperatures in order of time.
import printf
import ./timestamp { Seconds }

// The simulation keeps the stages' temperatures in a vector of this size.
pub const max_stages = 8

// The temperature of every stage at one time, from the plate down. A missing reading is none.
pub data Row { time: Seconds, kelvin: List<F64?> }

// A real reading of one stage.
pub data Reading { time: Seconds, kelvin: F64 }

pub type Log { pub readonly names: List<Text>, pub readonly rows: List<Row> }
  claim 1 <= @names.size <= max_stages
  claim every row in @rows { row.kelvin.size == @names.size }
  claim every i in 1..@rows.size { @rows[i - 1].time <= @rows[i].time }

pub fn Log.new(take names: List<Text>) -> Log {
  proved require 1 <= names.size <= max_stages

  Log { names, rows: [] }
}

pub fn Log.add(edit self, take row: Row) {
  proved require row.kelvin.size == @names.size
  proved require if @rows.last() is some(previous) { previous.time <= row.time }

  @rows.push(row)
}

// Returns the log from the row where the fit begins. It has no rows if there's no such row.
pub fn Log.starting_at(self, from: Seconds) -> Log {
  spec skipped = @rows.size - result.rows.size
  claim result.names == @names and skipped >= 0 and identical(result.rows, @rows[skipped..])
  claim every row in @rows[..skipped] { row.time < from or row.kelvin[0] is none }
  claim if result.rows.first() is some(row) { row.time >= from and row.kelvin[0] is not none }

  first = @rows.find_where(row => row.time >= from and row.kelvin[0] is not none) else @rows.size
  Log { names: @names, rows: copy @rows[first..] }
}

// Returns how many seconds after the first row each row is.
pub fn Log.elapsed_times(self) -> List<Size> { @rows.map(row => Size(row.time - @rows[0].time)) }

pub fn Log.readings(self, stage: Size) -> List<Reading> { readings_in(@rows, stage) }

pub fn readings_in(rows: [Row], stage: Size) -> List<Reading> {
  rows.filter_map(row => row.kelvin[stage].map(kelvin => Reading { time: row.time, kelvin }))
}

pub fn Log.first_kelvin(self, stage: Size) -> F64 {
  @rows.first_where(row => row.kelvin[stage] is not none)?.kelvin[stage]
    else panic("the stage has no real reading")
}

pub fn Log.last_kelvin(self, stage: Size) -> F64 {
  @rows.last_where(row => row.kelvin[stage] is not none)?.kelvin[stage]
    else panic("the stage has no real reading")
}

// Returns a stage's name for printing. The header's may be blank or hold a terminal's control
// codes.
pub fn Log.name(self, stage: Size) -> Text {
  given = @names[stage]
  if given.is_empty() { "stage {stage + 1}" } else { printf.replace_control_chars(given) }
}

// A log's fitted rows, and the rest of the file's. The fit is given only the first, and whatever
// decides or words the condensing time takes both, so that no caller can forget the later rows.
pub type SplitLog { pub readonly fitted: Log, pub readonly later: Log }
  claim @later.names == @fitted.names

// The fitted rows end with the last one at or before `until`.
pub fn Log.split_after(self, until: Seconds) -> SplitLog {
  claim result.fitted.names == @names and identical(result.fitted.rows + result.later.rows, @rows)
  claim every row in result.fitted.rows { row.time <= until }
  claim every row in result.later.rows { row.time > until }

  end = @rows.find_where(row => row.time > until) else @rows.size
  SplitLog {
    fitted: Log { names: @names, rows: copy @rows[..end] },
    later: Log { names: @names, rows: copy @rows[end..] },
  }
}

// The time of the file's last row.
pub fn SplitLog.end(self) -> Seconds {
  @later.rows.last()?.time else @fitted.rows[@fitted.rows.size - 1].time
}
