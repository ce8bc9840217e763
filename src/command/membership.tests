// How boards go quiet, listen and rejoin.
import server/scenarios
import ../main { notes, rows, with_tool }

test "a cold machine offers nothing until the panel has joined" with scenarios {
  expected = """
       0  boiler   none   ---- 1:0 quiet  restarting      restarting      restarting
       1  pump     none   ---- 1:0 quiet  ---- 1:0 quiet  restarting      restarting
       2  grinder  none   ---- 1:0 quiet  ---- 1:0 quiet  ---- 1:0 quiet  restarting
       3  panel    none   ---- 1:0 quiet  ---- 1:0 quiet  ---- 1:0 quiet  ---- 1:0 quiet
       4  boiler   B---   B--- 1:0 ----   B--- 2:0 quiet  B--- 2:0 quiet  B--- 2:0 quiet
          * boiler joins: 1 agreeing, 0 disagreeing
       5  pump     BP--   BP-- 2:0 ----   BP-- 1:0 ----   BP-- 3:0 quiet  BP-- 3:0 quiet
          * pump joins: 2 agreeing, 0 disagreeing
       6  grinder  BPG-   BPG- 3:0 ----   BPG- 2:0 ----   BPG- 1:0 ----   BPG- 4:0 quiet
          * grinder joins: 3 agreeing, 0 disagreeing
       7  panel    BPGN   BPGN 4:0 etmw   BPGN 3:0 etmw   BPGN 2:0 etmw   BPGN 1:0 etmw
          * panel joins: 4 agreeing, 0 disagreeing
    """
  with_tool(() => { expect rows("--cold -n 8") == expected })
}

test "a board that misses a frame goes quiet, listens and rejoins" with scenarios {
  expected = """
       0  boiler   BPGN   BPGN 1:0 etmw   BPGN 4:0 etmw   BPGN 3:0 etmw   BPGN 2:0 etmw
       1  pump     BPGN   BPGN 2:0 etmw   BPGN 1:0 etmw   BPGN 4:0 etmw   BPGN 3:0 etmw
       2  grinder  BPGN   BPGN 3:0 etmw   BPGN 2:0 etmw   BPGN 1:0 etmw   BPGN 4:0 etmw
       3  panel    BPGN   BPGN 4:0 etmw   BPGN 3:0 etmw   BPG- 1:0 ----   BPGN 1:0 etmw
          * grinder misses the frame
       4  boiler   BPGN   BPGN 1:0 etmw   BPGN 4:0 etmw   -PG- 1:1 ----   BPGN 2:0 etmw
       5  pump     BPGN   BPGN 2:0 etmw   BPGN 1:0 etmw   --G- 1:2 ----   BPGN 3:0 etmw
       6  grinder  none   BP-N 2:0 -tmw   BP-N 1:0 -tmw   ---- 1:0 quiet  BP-N 3:0 -tmw
          * grinder goes quiet: 1 agreeing, 2 disagreeing
       7  panel    BP-N   BP-N 3:0 -tmw   BP-N 2:0 -tmw   BP-N 2:0 quiet  BP-N 1:0 -tmw
       8  boiler   BP-N   BP-N 1:0 -tmw   BP-N 3:0 -tmw   BP-N 3:0 quiet  BP-N 2:0 -tmw
       9  pump     BP-N   BP-N 2:0 -tmw   BP-N 1:0 -tmw   BP-N 4:0 quiet  BP-N 3:0 -tmw
      10  grinder  BPGN   BPGN 3:0 etmw   BPGN 2:0 etmw   BPGN 1:0 etmw   BPGN 4:0 etmw
          * grinder joins: 4 agreeing, 0 disagreeing
    """
  with_tool(() => { expect rows("--miss grinder@3 -n 11") == expected })
}

test "a board can't miss its own frame, or an empty slot" with scenarios {
  with_tool(() => {
    expect rows("--miss pump@1") == rows("")
    expect rows("--cold --miss all@0-3") == rows("--cold")
  })
}

test "a board that's held in reset stays off the lists until it has listened" with scenarios {
  with_tool(() => {
    waits = "pump is down for its slot, and waits another round"
    expect notes("--reset pump@0-9")
      == ["pump is reset", waits, waits, waits, "pump joins: 4 agreeing, 0 disagreeing"]

    expect rows("--reset pump@0-999").lines().last()
      == "  19  panel    B-GN   B-GN 3:0 --m-   restarting      B-GN 2:0 --m-   B-GN 1:0 --m-"
  })
}

test "a reset that costs a restarting board its slot is noted" with scenarios {
  with_tool(() => {
    expect notes("--reset pump@2 --reset pump@5") == [
      "pump is reset",
      "pump is down for its slot, and waits another round",
      "pump joins: 4 agreeing, 0 disagreeing",
    ]
  })
}

test "a listener that misses a frame stays quiet for another round" with scenarios {
  with_tool(() => {
    expect notes("--reset boiler@3 --miss boiler@5") == [
      "boiler is reset",
      "boiler misses the frame",
      "boiler stays quiet: 1 agreeing, 2 disagreeing",
      "boiler joins: 4 agreeing, 0 disagreeing",
    ]
  })
}

test "a deaf board doesn't keep a reset board from rejoining" with scenarios {
  with_tool(() => {
    all_notes = notes("-n 40 --miss boiler@0-39 --reset panel@5 --order water@39")
    expect all_notes.filter(text => text.starts_with("panel"))
      == ["panel is reset", "panel joins: 3 agreeing, 1 disagreeing", "panel starts water"]
  })
}
