// Helpers that run the real main on a simulated machine. The tests that use them are in command/,
// in a file for each subject.
import server/scenarios { CommandResult, run_command, start_command }

pub fn with_tool(scene: fn()) { scenarios.run(main, autostart: false, scene) }

// Runs a command that should succeed, and returns what it prints below the column titles.
pub fn rows(arguments: Str) -> Text {
  outcome = run_command(arguments)
  expect outcome.exit_code == 0 and outcome.stderr == ""
  outcome.stdout.lines()[4..].join("\n")
}

// Runs a command that should be refused, and returns the first line of its message.
pub fn complaint(arguments: Str) -> Text {
  outcome = run_command(arguments)
  expect outcome.exit_code == 2 and outcome.stdout == ""
  outcome.stderr.lines()[0]
}

// Returns just the notes between the rows.
pub fn notes(arguments: Str) -> List<Text> {
  rows(arguments).lines().filter_map(line => line.strip_prefix("      * ").map(text => "{text}"))
}

// Returns the options that schedule the faults which a table's notes tell of.
pub fn noted_faults(table_text: Str) -> Text {
  var options = "", slot = ""
  for line in table_text.lines() {
    match line.words().list() {
      ["*", name, "misses", ..] => options += " --miss {name}@{slot}"
      ["*", name, "is", ..] => options += " --reset {name}@{slot}"
      ["*", ..] => {}
      words => slot = words[0]
    }
  }

  options
}

// Returns the panel's frames.
pub fn panel_frames(arguments: Str) -> Text {
  var frames = List<Text>()
  for line in rows(arguments).lines() {
    if line.words().list() is [slot, "panel", frame, ..] and slot != "*" { frames.push(frame) }
  }

  frames.join(" ")
}
