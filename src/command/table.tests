// How the command lays out its table and writes it.
import server/scenarios { CommandResult, run_command, start_command }
import ../main { rows, with_tool }
import ./recorded { recorded_run }

test "a healthy machine offers every drink" with scenarios {
  expected = """
    Each board shows its list, agreeing:disagreeing frames and drinks after the slot.
    Lists: B boiler, P pump, G grinder, N panel. Drinks: e espresso, t tea, m milk, w water.

    slot  owner    frame  boiler          pump            grinder         panel
       0  boiler   BPGN   BPGN 1:0 etmw   BPGN 4:0 etmw   BPGN 3:0 etmw   BPGN 2:0 etmw
       1  pump     BPGN   BPGN 2:0 etmw   BPGN 1:0 etmw   BPGN 4:0 etmw   BPGN 3:0 etmw

    """
  with_tool(() => {
    expect run_command("--slots 2") == CommandResult { stdout: expected }
    expect rows("").lines().size == 20
  })
}

test "with no options, the table has 20 calm slots and no closing count" with scenarios {
  with_tool(() => {
    run = recorded_run("")
    expect run.row(19)
      == "  19  panel    BPGN   BPGN 4:0 etmw   BPGN 3:0 etmw   BPGN 2:0 etmw   BPGN 1:0 etmw"
    expect run.closing_count is none
  })
}

test "slot 10000 lines up with the titles and the rows above it" with scenarios {
  with_tool(() => {
    lines = run_command("--slots 10001").stdout.lines()
    expect lines[3].starts_with(" slot  owner    frame  boiler")
    expect lines[4].starts_with("    0  boiler   BPGN   BPGN")
    expect lines[10_004].starts_with("10000  boiler   BPGN   BPGN")
  })
}

test "a timed drink shows in the frame, and as a capital from the row after its order"
    with scenarios {
  expected = """
       2  grinder  BPGN   BPGN 3:0 etmw   BPGN 2:0 etmw   BPGN 1:0 etmw   BPGN 4:0 etmw
          * panel starts milk
       3  panel    BPGN+m BPGN 4:0 etMw   BPGN 3:0 etmw   BPGN 2:0 etmw   BPGN 1:0 etMw
          * boiler begins milk
    """
  with_tool(() => { expect rows("-n 4 --order milk@2+1").contains(expected) })
}

test "a reader that goes away ends the tool with 141" with scenarios {
  with_tool(() => {
    process = start_command("--slots 100000")
    process.close_output()
    expect process.wait_for_exit(1m) == 141
  })
}
