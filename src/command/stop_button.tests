// What a press of the stop button does.
import server/scenarios
import ../main { rows, with_tool }
import ./recorded { recorded_run }

test "the button stops a tea, and the next order is served" with scenarios {
  with_tool(() => {
    run = recorded_run("--slots 23 --order tea@2+5 --order milk@13+1 --stop 8")
    expect run.notes(8) == ["panel stops tea: stop button"]
    expect run.notes(11) == ["boiler ends tea", "pump ends tea"]
    expect run.notes(13) == ["panel starts milk"]
    expect run.notes(22) == ["panel serves milk"]
  })
}

test "a press in the panel's own slot is in that slot's frame, and a second adds nothing"
    with scenarios {
  with_tool(() => {
    run = recorded_run("--slots 12 --order espresso@2+3 --stop 7 --stop 7")
    expect run.frame(7) == "BPGN"
    expect run.notes(7) == [
      "boiler ends espresso",
      "pump ends espresso",
      "grinder ends espresso",
      "panel stops espresso: stop button",
    ]
    expect run.closing_count == "0 served, 1 stopped, 0 refused, 0 unfinished"
  })
}

test "nobody begins a drink that's stopped before a frame names it" with scenarios {
  with_tool(() => {
    run = recorded_run("--slots 9 --order water@4+2 --stop 6")
    expect run.notes(6) == ["panel stops water: stop button"]
    expect run.frame(7) == "BPGN"
    expect run.notes(7).is_empty()
  })
}

test "the button stops a drink in the slot that would have served it" with scenarios {
  with_tool(() => {
    run = recorded_run("--slots 12 --order milk@2+1 --stop 10")
    expect run.notes(7) == ["boiler ends milk"]
    expect run.notes(10) == ["panel stops milk: stop button"]
  })
}

test "a missing board comes before the button as the reason for a stop" with scenarios {
  with_tool(() => {
    run = recorded_run("--slots 9 --reset pump@4 --order tea@2+3 --stop 5")
    expect run.notes(5) == ["boiler stops tea: missing pump", "panel stops tea: missing pump"]
  })
}

test "a board that misses the frame after a press stops for want of the panel" with scenarios {
  with_tool(() => {
    run = recorded_run("--slots 12 --miss boiler@7 --order tea@2+3 --stop 4")
    expect run.notes(4) == ["panel stops tea: stop button"]
    expect run.notes(7)
      == ["boiler misses the frame", "boiler stops tea: missing panel", "pump ends tea"]
  })
}

test "a press with no drink does nothing, even to an order in its slot" with scenarios {
  with_tool(() => {
    run = recorded_run("--slots 12 --order water@2+1 --stop 0 --stop 2 --stop 11")
    expect run.notes(0).is_empty()
    expect run.notes(2) == ["panel starts water"]
    expect run.notes(10) == ["panel serves water"]
    expect run.notes(11).is_empty()
  })
}

test "presses change nothing in a run without a timed order" with scenarios {
  with_tool(() => {
    expect rows("--order tea@2 --stop 2 --stop 3") == rows("--order tea@2")
  })
}
