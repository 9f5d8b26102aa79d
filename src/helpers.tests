// Helpers for the tests of several modules.
import random
import ./geometry { Vector, direction }
import ./samples
import ./theater { Dome, Theater }

pub fn between(edit rng: random.Rng, low: F64, high: F64) -> F64 {
  low + (high - low) * rng.float()
}

pub fn any_direction(edit rng: random.Rng) -> Vector {
  direction(between(edit rng, -180.0, 180.0), between(edit rng, -1.0, 1.0).asin().to_degrees())
}

pub fn sample_theater() -> Theater { Theater.read(Dome.read(samples.dome), samples.seats) }
