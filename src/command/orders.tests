// Which orders the panel starts, and why it refuses the others.
import server/scenarios
import ../main { notes, rows, with_tool }
import ./recorded { recorded_run }

test "the panel starts a drink only if its boards are on the list" with scenarios {
  with_tool(() => {
    orders = "--order milk@5 --order espresso@5 --order tea@0"
    expect notes("-n 6 --reset pump,grinder@1-5 {orders}") == [
      "panel starts tea",
      "pump is reset",
      "grinder is reset",
      "grinder is down for its slot, and waits another round",
      "pump is down for its slot, and waits another round",
      "panel starts milk",
      "panel refuses espresso: missing pump, grinder",
    ]

    expect notes("-n 4 --cold --order water@3") == ["panel refuses water: it's off the bus"]
  })
}

test "after a cold start, the panel refuses orders until the slot in which it joins"
    with scenarios {
  with_tool(() => {
    run = recorded_run("--slots 9 --cold --order water@6 --order espresso@7")
    expect run.notes(6)
      == ["grinder joins: 3 agreeing, 0 disagreeing", "panel refuses water: it's off the bus"]
    expect run.notes(7) == ["panel joins: 4 agreeing, 0 disagreeing", "panel starts espresso"]
  })
}

test "orders in one slot are taken as given, and only a timed one makes the panel busy"
    with scenarios {
  with_tool(() => {
    expect notes("-n 1 --order water@0 --order tea@0+1 --order milk@0 --order tea@0+1") == [
      "panel starts water",
      "panel starts tea",
      "panel refuses milk: busy with tea",
      "panel refuses tea: busy with tea",
    ]
  })
}

test "the button frees the panel at once, but only for a timed order" with scenarios {
  with_tool(() => {
    arguments = "-n 5 --order tea@2+5 --stop 4 --order water@4 --order water@4+1"
    expect rows(arguments).lines().last_items(4) == [
      "      * panel refuses water: busy with tea",
      "      * panel starts water",
      "",
      "Timed orders: 0 served, 1 stopped, 0 refused, 1 unfinished",
    ]
  })
}

test "after the button, an order without rounds is refused until a frame ends the drink"
    with scenarios {
  orders = "--order tea@2+5 --order milk@8 --order water@10 --order milk@11"
  with_tool(() => {
    run = recorded_run("--slots 12 {orders} --stop 8")
    expect run.notes(8) == ["panel stops tea: stop button", "panel refuses milk: busy with tea"]
    expect run.notes(10) == ["panel refuses water: busy with tea"]
    expect run.notes(11) == ["boiler ends tea", "pump ends tea", "panel starts milk"]
  })
}

test "an order without rounds is refused after a fault that only the panel saw" with scenarios {
  orders = "--order tea@2+5 --order milk@5 --order water@5"
  with_tool(() => {
    run = recorded_run("--slots 8 --miss panel@5 {orders}")
    expect run.notes(5) == [
      "panel misses the frame",
      "panel stops tea: missing pump",
      "panel refuses milk: busy with tea",
      "panel refuses water: missing pump",
    ]
  })
}

test "the drink that the panel is making comes before the one that it last named" with scenarios {
  orders = "--order espresso@2+3 --order tea@6 --order tea@6+1 --order water@6"
  with_tool(() => {
    run = recorded_run("--slots 12 --reset grinder@4 {orders}")
    expect run.notes(6) == [
      "boiler stops espresso: missing grinder",
      "pump stops espresso: missing grinder",
      "panel stops espresso: missing grinder",
      "panel refuses tea: busy with espresso",
      "panel starts tea",
      "panel refuses water: busy with tea",
    ]
  })
}

test "a stopped drink that the panel's last frame didn't name holds up no order" with scenarios {
  orders = "--order water@0+2 --order milk@1 --order tea@2+3 --order espresso@7"
  with_tool(() => {
    run = recorded_run("--slots 12 {orders} --stop 1 --stop 7")
    expect run.notes(1) == ["panel stops water: stop button", "panel starts milk"]
    expect run.notes(7) == [
      "boiler ends tea",
      "pump ends tea",
      "panel stops tea: stop button",
      "panel starts espresso",
    ]
  })
}
