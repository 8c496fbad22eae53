// Reads the table in a printed report, for the tests of several modules.
import ./chain { Stage }

// Returns each stage's cell under a heading. A stage's name may hold spaces, so this counts from
// the right.
pub fn column(report: Str, heading: Str) -> List<Text> {
  lines = (report.split_text("\n\n").get(1) else panic("no table")).lines()
  from_right = lines[0].words().list().reversed().find(heading) else panic("no such heading")
  lines[2..].map(line => "{line.words().list().reversed()[from_right]}")
}

pub fn is_bracketed(cell: Str) -> Bool { cell.starts_with("(") and cell.ends_with(")") }

const markings = ascii_set("~()")

pub fn number_in(cell: Str) -> F64 {
  cell.trim_chars(markings).to_float() else panic("not a number")
}

pub fn printed_stages(report: Str) -> List<Stage<F64>> {
  List.filled_by(column(report, "capacity").size, i => {
    Stage {
      capacity: number_in(column(report, "capacity")[i]),
      knee: number_in(column(report, "knee")[i]),
      conductance: number_in(column(report, "conductance")[i]),
      floor: number_in(column(report, "floor")[i]),
      start: number_in(column(report, "start")[i]),
    }
  })
}
