// The faults that come from the rates and the seed.
import server/scenarios
import ../main { noted_faults, rows, with_tool }
import ./recorded { recorded_run }

test "random faults follow the seed, and add to the scheduled ones" with scenarios {
  with_tool(() => {
    noisy = "--miss-rate 0.2 --reset-rate 0.05"
    expect rows("{noisy} --seed 7") == rows("{noisy} --seed 7")
    expect rows("{noisy} --seed 7") != rows("{noisy} --seed 8")
    expect rows("--miss-rate 1 --reset pump@2") == rows("--miss all@0-19 --reset pump@2")
    expect rows("--reset-rate 1") == rows("--reset all@0-19")
  })
}

test "a seed's faults fall on the same boards and slots in every build" with scenarios {
  with_tool(() => {
    run = recorded_run("-n 16 --miss-rate 0.1 --reset-rate 0.03 --seed 7")
    expect run.notes(3) == ["grinder misses the frame"]
    expect run.notes(10) == [
      "boiler misses the frame",
      "pump misses the frame",
      "grinder joins: 4 agreeing, 0 disagreeing",
    ]
    expect run.notes(13) == ["panel is reset"]
  })
}

test "the faults in a run's notes are enough to repeat it" (seed: Int, is_cold: Bool)
    with scenarios {
  with_tool(() => {
    start = if is_cold { "-n 60 --cold" } else { "-n 60" }
    noisy = rows("{start} --miss-rate 0.1 --reset-rate 0.1 --seed {seed}")
    expect rows(start + noted_faults(noisy)) == noisy
  })
}
