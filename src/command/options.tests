// Which options the command takes, and what it says about wrong ones.
import server/scenarios
import ../main { complaint, with_tool }
import ./recorded { recorded_run }

test "options may come in any order, and ranges may overlap or outlast the run" with scenarios {
  resets = "--reset grinder@6-9000000000000000000 --reset grinder@3-8 --reset grinder@4"
  orders = "--order water@12 --order milk@12+1 --order water@12 --order tea@1"
  with_tool(() => {
    run = recorded_run("--slots 14 --miss pump@13 --miss pump@0 {resets} {orders}")
    expect run.notes(0) == ["pump misses the frame"]
    expect run.notes(1) == ["panel refuses tea: missing pump"]
    expect run.notes(3) == ["grinder is reset"]
    expect run.notes(10) == ["grinder is down for its slot, and waits another round"]
    expect run.notes(12)
      == ["panel starts water", "panel starts milk", "panel refuses water: busy with milk"]
  })
}

test "a run needs at least one slot" with scenarios {
  with_tool(() => {
    expect complaint("--slots 0") == "bus: --slots: must be at least 1 (see --help)"
  })
}

test "an event that's malformed or would never happen is refused" with scenarios {
  with_tool(() => {
    expect complaint("--miss kettle@1").contains("--miss must be boards and slots")
    expect complaint("--miss pump@20").contains("a --miss is after the last slot")
    expect complaint("-n 5 --reset pump@5-6").contains("a --reset is after the last slot")
    expect complaint("--order cocoa@1").contains("--order must be espresso, tea, milk or water")
    expect complaint("--order tea@5+0").contains("--order must be")
    expect complaint("--order tea@20+1").contains("an --order is after the last slot")
    expect complaint("--order tea@20").contains("an --order is after the last slot")
  })
}

test "a press that's malformed or would never happen is refused" with scenarios {
  with_tool(() => {
    expect complaint("--slots 10 --order tea@2+3 --stop 10")
      .contains("a --stop is after the last slot")
    expect complaint("--stop 4-7").contains("--stop must be one slot")
    expect complaint("--stop -1").contains("--stop must be one slot")
    expect complaint("--stop").contains("--stop")
  })
}

test "a rate has to be from 0 to 1" with scenarios {
  with_tool(() => {
    expect complaint("--miss-rate 1.5").contains("--miss-rate: must be from 0 to 1")
    expect complaint("--reset-rate -0.1").contains("--reset-rate: must be from 0 to 1")
    expect complaint("--miss-rate nan").contains("--miss-rate")
  })
}
