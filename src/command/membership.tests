// How boards go quiet, listen and rejoin.
import server/scenarios
import ../main { notes, rows, with_tool }
import ./recorded { recorded_run }

test "a cold machine offers nothing until the panel has joined" with scenarios {
  with_tool(() => {
    run = recorded_run("--cold -n 8")
    expect run.row(6)
      == "   6  grinder  BPG-   BPG- 3:0 ----   BPG- 2:0 ----   BPG- 1:0 ----   BPG- 4:0 quiet"
    expect run.row(7)
      == "   7  panel    BPGN   BPGN 4:0 etmw   BPGN 3:0 etmw   BPGN 2:0 etmw   BPGN 1:0 etmw"
    expect run.notes(7) == ["panel joins: 4 agreeing, 0 disagreeing"]
  })
}

test "a board that misses a frame goes quiet, listens and rejoins" with scenarios {
  with_tool(() => {
    run = recorded_run("--miss grinder@3 -n 11")
    expect run.notes(3) == ["grinder misses the frame"]
    expect run.notes(6) == ["grinder goes quiet: 1 agreeing, 2 disagreeing"]
    expect run.notes(10) == ["grinder joins: 4 agreeing, 0 disagreeing"]
  })
}

test "if everyone misses a frame, it's the sender that goes quiet" with scenarios {
  with_tool(() => {
    run = recorded_run("--slots 13 --miss all@4")
    expect run.notes(8) == ["boiler goes quiet: 1 agreeing, 3 disagreeing"]
    expect run.notes(12) == ["boiler joins: 4 agreeing, 0 disagreeing"]
  })
}

test "if two boards miss a frame, the other two go quiet, and rejoin a round later" with scenarios {
  with_tool(() => {
    run = recorded_run("--slots 13 --miss pump,grinder@4")
    expect run.notes(7) == ["panel goes quiet: 2 agreeing, 2 disagreeing"]
    expect run.notes(8) == ["boiler goes quiet: 1 agreeing, 2 disagreeing"]
    expect run.notes(11) == ["panel joins: 3 agreeing, 0 disagreeing"]
    expect run.notes(12) == ["boiler joins: 4 agreeing, 0 disagreeing"]
  })
}

test "a board can't miss its own frame, or an empty slot" with scenarios {
  with_tool(() => {
    expect rows("--miss pump@1") == rows("")
    expect rows("--cold --miss all@0-3") == rows("--cold")
  })
}

test "a board that's held in reset stays off the lists until it has listened" with scenarios {
  with_tool(() => {
    waits = "pump is down for its slot, and waits another round"
    expect notes("--reset pump@0-9")
      == ["pump is reset", waits, waits, waits, "pump joins: 4 agreeing, 0 disagreeing"]

    expect rows("--reset pump@0-999").lines().last()
      == "  19  panel    B-GN   B-GN 3:0 --m-   restarting      B-GN 2:0 --m-   B-GN 1:0 --m-"
  })
}

test "a reset that costs a restarting board its slot is noted" with scenarios {
  with_tool(() => {
    expect notes("--reset pump@2 --reset pump@5") == [
      "pump is reset",
      "pump is down for its slot, and waits another round",
      "pump joins: 4 agreeing, 0 disagreeing",
    ]
  })
}

test "a listener that misses a frame stays quiet for another round" with scenarios {
  with_tool(() => {
    expect notes("--reset boiler@3 --miss boiler@5") == [
      "boiler is reset",
      "boiler misses the frame",
      "boiler stays quiet: 1 agreeing, 2 disagreeing",
      "boiler joins: 4 agreeing, 0 disagreeing",
    ]
  })
}

test "a deaf board doesn't keep a reset board from rejoining" with scenarios {
  with_tool(() => {
    all_notes = notes("-n 40 --miss boiler@0-39 --reset panel@5 --order water@39")
    expect all_notes.filter(text => text.starts_with("panel"))
      == ["panel is reset", "panel joins: 3 agreeing, 1 disagreeing", "panel starts water"]
  })
}

test "a listener leaves a deaf board for the pair that it hears next" with scenarios {
  with_tool(() => {
    run = recorded_run(
      "--slots 13 --miss boiler@0-12 --reset panel@5 --order water@12 --order tea@12"
    )
    expect run.row(8)
      == "   8  boiler   B---   B--- 1:0 ----   -PG- 2:1 ----   -PG- 1:1 ----   B--- 2:0 quiet"
    expect run.row(9)
      == "   9  pump     -PG-   B--- 1:0 ----   -PG- 1:0 ----   -PG- 2:1 ----   -PG- 2:1 quiet"
    expect run.notes(11) == ["boiler misses the frame", "panel joins: 3 agreeing, 1 disagreeing"]
  })
}
