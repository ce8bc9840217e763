// These tests run the real main on a simulated machine.
import server/scenarios { CommandResult, run_command, start_command }

fn with_tool(scene: fn()) { scenarios.run(main, autostart: false, scene) }

// Runs a command that should succeed, and returns what it prints below the column titles.
fn rows(arguments: Str) -> Text {
  outcome = run_command(arguments)
  expect outcome.exit_code == 0 and outcome.stderr == ""
  outcome.stdout.lines()[4..].join("\n")
}

// Runs a command that should be refused, and returns the first line of its message.
fn complaint(arguments: Str) -> Text {
  outcome = run_command(arguments)
  expect outcome.exit_code == 2 and outcome.stdout == ""
  outcome.stderr.lines()[0]
}

test "a healthy machine offers every drink" with scenarios {
  expected = """
    Each board shows its list, agreeing:disagreeing frames and drinks after the slot.
    Lists: B boiler, P pump, G grinder, N panel. Drinks: e espresso, t tea, m milk, w water.

    slot  owner    frame  boiler          pump            grinder         panel
       0  boiler   BPGN   BPGN 1:0 etmw   BPGN 4:0 etmw   BPGN 3:0 etmw   BPGN 2:0 etmw
       1  pump     BPGN   BPGN 2:0 etmw   BPGN 1:0 etmw   BPGN 4:0 etmw   BPGN 3:0 etmw

    """
  with_tool(() => {
    expect run_command("--slots 2") == CommandResult { stdout: expected }
    expect rows("").lines().size == 20
  })
}

test "a cold machine offers nothing until the panel has joined" with scenarios {
  expected = """
       0  boiler   none   ---- 1:0 quiet  restarting      restarting      restarting
       1  pump     none   ---- 1:0 quiet  ---- 1:0 quiet  restarting      restarting
       2  grinder  none   ---- 1:0 quiet  ---- 1:0 quiet  ---- 1:0 quiet  restarting
       3  panel    none   ---- 1:0 quiet  ---- 1:0 quiet  ---- 1:0 quiet  ---- 1:0 quiet
       4  boiler   B---   B--- 1:0 ----   B--- 2:0 quiet  B--- 2:0 quiet  B--- 2:0 quiet
       5  pump     BP--   BP-- 2:0 ----   BP-- 1:0 ----   BP-- 3:0 quiet  BP-- 3:0 quiet
       6  grinder  BPG-   BPG- 3:0 ----   BPG- 2:0 ----   BPG- 1:0 ----   BPG- 4:0 quiet
       7  panel    BPGN   BPGN 4:0 etmw   BPGN 3:0 etmw   BPGN 2:0 etmw   BPGN 1:0 etmw
    """
  with_tool(() => { expect rows("--cold -n 8") == expected })
}

test "a run needs at least one slot" with scenarios {
  with_tool(() => {
    expect complaint("--slots 0") == "bus: --slots: must be at least 1 (see --help)"
  })
}

test "a reader that goes away ends the tool with 141" with scenarios {
  with_tool(() => {
    process = start_command("--slots 100000")
    process.close_output()
    expect process.wait_for_exit(1m) == 141
  })
}
