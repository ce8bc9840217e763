// How a timed drink is served, and how a fault stops it.
import server/scenarios
import ../main { notes, rows, with_tool }
import ./recorded { recorded_run }

test "a tea is begun, ended and served" with scenarios {
  with_tool(() => {
    run = recorded_run("--slots 12 --order tea@2+1")
    expect run.notes(3) == ["boiler begins tea", "pump begins tea"]
    expect run.notes(7) == ["boiler ends tea", "pump ends tea"]
    expect run.notes(10) == ["panel serves tea"]
  })
}

test "a drink outlasts the loss of a board that it doesn't need" with scenarios {
  orders = "--order water@0+2 --order milk@3 --order espresso@7+1 --order milk@14+1"
  with_tool(() => {
    run = recorded_run("--slots 16 --miss grinder@4 {orders}")
    expect run.notes(10) == ["grinder goes quiet: 1 agreeing, 3 disagreeing"]
    expect run.notes(11) == ["pump ends water"]
    expect run.notes(14)
      == ["grinder joins: 4 agreeing, 0 disagreeing", "panel serves water", "panel starts milk"]
  })
}

test "a drink that outlasts the run is unfinished, however long it is" with scenarios {
  with_tool(() => {
    expect rows("--order tea@{each(0, 19)}+9223372036854775807").lines().last()
      == "Timed orders: 0 served, 0 stopped, 0 refused, 1 unfinished"
  })
}

test "a reset stops an espresso, and the panel takes a tea in that slot" with scenarios {
  with_tool(() => {
    run = recorded_run("--slots 14 --reset grinder@7 --order espresso@2+3 --order tea@10+2")
    expect run.notes(7) == ["grinder is reset", "grinder stops espresso: it's off the bus"]
    expect run.notes(10) == [
      "boiler stops espresso: missing grinder",
      "pump stops espresso: missing grinder",
      "panel stops espresso: missing grinder",
      "panel starts tea",
    ]
  })
}

test "a board that refuses a drink stops it for the others" with scenarios {
  with_tool(() => {
    run = recorded_run("--slots 8 --miss pump@2 --order tea@1+2")
    expect run.notes(3) == ["boiler begins tea", "pump refuses tea: missing panel"]
    expect run.notes(5) == [
      "pump goes quiet: 1 agreeing, 2 disagreeing",
      "boiler stops tea: missing pump",
      "panel stops tea: missing pump",
    ]
  })
}

test "a board that has stopped a drink refuses the panel's next frame for it" with scenarios {
  with_tool(() => {
    expect notes("-n 10 --order tea@2+3 --miss boiler@5")[3..] == [
      "boiler misses the frame",
      "boiler stops tea: missing pump",
      "boiler refuses tea: missing pump, panel",
      "boiler goes quiet: 1 agreeing, 2 disagreeing",
      "pump stops tea: missing boiler",
      "panel stops tea: missing boiler",
    ]
  })
}

test "a board that's still on a stopped drink doesn't begin the next one" with scenarios {
  with_tool(() => {
    expect notes("-n 9 --order espresso@2+3 --miss panel@6 --order milk@6+1")[4..] == [
      "panel misses the frame",
      "panel stops espresso: missing grinder",
      "panel starts milk",
      "boiler stops espresso: missing panel",
      "pump stops espresso: missing panel",
      "grinder stops espresso: missing panel",
      "panel stops milk: missing boiler",
    ]
  })
}

test "a board that's reset in the last round keeps the drink from being served" with scenarios {
  with_tool(() => {
    run = recorded_run("--slots 10 --reset pump@6 --order water@2+1")
    expect run.notes(6) == ["pump is reset", "pump stops water: it's off the bus"]
    expect run.notes(9) == ["panel stops water: missing pump"]
    expect run.closing_count == "0 served, 1 stopped, 0 refused, 0 unfinished"
  })
}

test "a drink isn't served if a board that has ended it is gone before the panel hears from it"
    with scenarios {
  with_tool(() => {
    expect notes("-n 12 --order water@2+1 --reset pump@8")[2..]
      == ["pump ends water", "pump is reset", "panel stops water: missing pump"]
  })
}

test "a reset panel stops its drink at once, and the others stop in its empty slot" with scenarios {
  with_tool(() => {
    run = recorded_run(
      "--slots 12 --reset panel@5 --order tea@2+3 --order milk@6+1 --order milk@11"
    )
    expect run.notes(5) == ["panel is reset", "panel stops tea: it's off the bus"]
    expect run.frame(7) == "none"
    expect run.notes(7) == ["boiler stops tea: missing panel", "pump stops tea: missing panel"]
  })
}

test "an outvoted panel stops its drink" with scenarios {
  with_tool(() => {
    run = recorded_run("--slots 9 --miss panel@5 --order milk@0+4 --order milk@7+1")
    expect run.frame(7) == "B--N+m"
    expect run.notes(7)
      == ["boiler stops milk: missing panel", "panel refuses milk: busy with milk"]
    expect run.notes(8) == ["panel stops milk: missing boiler"]
  })
}

test "an outvoted panel takes an order that nobody begins" with scenarios {
  with_tool(() => {
    run = recorded_run("--slots 5 --miss panel@1 --order milk@2+1")
    expect run.notes(2) == ["panel starts milk"]
    expect run.notes(3) == ["boiler refuses milk: missing panel"]
    expect run.notes(4) == ["panel stops milk: missing boiler"]
  })
}
