import ./roster { everyone }

test "a rate of 0 picks nobody, and a rate of 1 everyone" (seed: Int) {
  var noise = Noise.new(0.0, 1.0, seed)
  expect noise.next_faults() == Faults { missed_by: nobody, reset: everyone }
}

test "faults come at about their rates" {
  var noise = Noise.new(0.25, 0.05, 1), misses = 0, resets = 0
  for _ in 0..2500 {
    faults = noise.next_faults()
    misses += faults.missed_by.size()
    resets += faults.reset.size()
  }

  expect 2300 < misses < 2700 and 400 < resets < 600
}

test "adding resets leaves the misses where they were" (seed: Int) {
  var without = Noise.new(0.5, 0.0, seed), with_resets = Noise.new(0.5, 0.5, seed)
  for _ in 0..8 {
    expect without.next_faults().missed_by == with_resets.next_faults().missed_by
  }
}
