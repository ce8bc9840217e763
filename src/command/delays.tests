// When a timed order waits a round, so that a frame can end the drink that the button stopped.
import server/scenarios
import ../main { notes, panel_frames, with_tool }
import ./recorded { recorded_run }

test "an order right after the button waits for the frame that ends the stopped drink"
    with scenarios {
  with_tool(() => {
    arguments = "-n 23 --order tea@2+5 --stop 8 --order tea@{each(8, 9, 10)}+1"
    expect panel_frames(arguments) == "BPGN+t BPGN+t BPGN BPGN+t BPGN"
    expect notes(arguments)[3..] == [
      "panel stops tea: stop button",
      "panel starts tea",
      "boiler ends tea",
      "pump ends tea",
      "panel delays tea: ending tea first",
      "boiler begins tea",
      "pump begins tea",
      "boiler ends tea",
      "pump ends tea",
      "panel serves tea",
    ]
  })
}

test "that frame is still sent if the button or a fault stops the order that was waiting for it"
    with scenarios {
  with_tool(() => {
    orders = "-n 16 --order tea@2+5 --stop 4 --order espresso@4+1 --order milk@6+1"
    expect panel_frames("{orders} --stop 5") == "BPGN+t BPGN BPGN+m BPGN"
    expect panel_frames("{orders} --reset grinder@5-15") == "BPGN+t BP-N BP-N+m BP-N"
  })
}

test "an order after the button doesn't wait if no board needs that frame" with scenarios {
  with_tool(() => {
    // The tea was never named, has just been ended, was already over, or has lost its pump.
    expect panel_frames("-n 8 --order tea@0+5 --stop 1 --order milk@1+1") == "BPGN+m BPGN"
    expect panel_frames("-n 12 --order tea@0+5 --stop 7 --order milk@7+1") == "BPGN+t BPGN BPGN+m"
    expect panel_frames("-n 12 --order tea@0+1 --stop 8 --order milk@8+1") == "BPGN+t BPGN BPGN+m"
    expect panel_frames("-n 8 --order tea@0+5 --stop 4 --order milk@4+1 --reset pump@5")
      == "BPGN+t B-GN+m"
  })
}

test "the panel says why a drink waits, after the other boards' notes and before its answers"
    with scenarios {
  orders = "--order tea@2+5 --order milk@8+1 --order water@11"
  with_tool(() => {
    run = recorded_run("--slots 23 {orders} --stop 8")
    expect run.notes(11) == [
      "boiler ends tea",
      "pump ends tea",
      "panel delays milk: ending tea first",
      "panel refuses water: busy with milk",
    ]
    expect run.frame(11) == "BPGN"
    expect run.frame(15) == "BPGN+m"
  })
}

test "a wait is noted for drinks of one kind, and not for one that's stopped in that slot"
    with scenarios {
  orders = "--order tea@2+5 --order tea@4+2 --order milk@12+1"
  with_tool(() => {
    run = recorded_run("--slots 16 {orders} --stop 4 --stop 12 --stop 15")
    expect run.notes(7)
      == ["boiler ends tea", "pump ends tea", "panel delays tea: ending tea first"]
    expect run.notes(15) == ["boiler ends tea", "pump ends tea", "panel stops milk: stop button"]
  })
}

test "no wait is noted if the old drink has lost a board" with scenarios {
  with_tool(() => {
    run = recorded_run("--slots 8 --reset pump@5 --order tea@2+5 --order milk@4+1 --stop 4")
    expect run.frame(7) == "B-GN+m"
    expect run.notes(7) == ["boiler begins milk"]
  })
}
