// Random faults, which are the same for the same seed.
import random
import ./bus { Faults }
import ./roster { BoardId, Roster, nobody }

pub type Chance = F64 where 0.0 <= it <= 1.0, "must be from 0 to 1"

// The rates are for each board in each slot.
pub type Noise { miss_rate: Chance, reset_rate: Chance, rng: random.Rng }

pub fn Noise.new(miss_rate: Chance, reset_rate: Chance, seed: Int) -> Noise {
  Noise { miss_rate, reset_rate, rng: random.new(seed) }
}

// Returns the faults of the next slot.
pub fn Noise.next_faults(edit self) -> Faults {
  missed_by = pick_boards(edit @rng, @miss_rate)
  reset = pick_boards(edit @rng, @reset_rate)
  Faults { missed_by, reset }
}

// This draws four numbers whatever the rate, so that changing one rate doesn't move the faults of
// the other kind.
fn pick_boards(edit rng: random.Rng, rate: Chance) -> Roster {
  var picked = nobody
  for id in BoardId.all {
    if rng.float() < rate { picked = picked.plus(id) }
  }

  picked
}
