// A helper for tests that compare a whole table. The tables are in tables/, each below its command
// line, so that a test need only show the rows and notes that its title is about.
import ../main { rows }

const files = embed "tables/"

// A slot's line of the table, and the notes below it.
data Row { line: Text, notes: List<Text> = [] }

pub type Run { rows: List<Row> = [], pub readonly closing_count: Text? = none }

// Runs a command, and expects it to print just the table that's recorded for it.
pub fn recorded_run(arguments: Str) -> Run {
  printed = rows(arguments)
  expect printed == recorded_table(arguments)

  var run = Run {}
  for line in printed.lines() {
    if line.strip_prefix("      * ") is some(note) {
      run.rows[run.rows.size - 1].notes.push(note)
    } else if line.strip_prefix("Timed orders: ") is some(count) {
      run.closing_count = count
    } else if not line.is_empty() {
      run.rows.push(Row { line })
    }
  }

  run
}

pub fn Run.row(self, slot: Int) -> Str { @rows[slot].line }

pub fn Run.frame(self, slot: Int) -> Text { @row(slot).words().list()[2] }

pub fn Run.notes(self, slot: Int) -> List<Text> { @rows[slot].notes }

fn recorded_table(arguments: Str) -> Text? {
  for (_, contents) in files {
    for entry in contents.utf8_lossy().split_text("$ bus") {
      (command, lines) = entry.cut('\n')
      if command.trim() == arguments and lines is some(text) { return text.trim_end() }
    }
  }

  none
}
