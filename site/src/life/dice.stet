// The world's chance. One seed always gives the same history.
import math { tau }
import random { Rng }
import shading { Vec2, direction, mix }

pub type Dice { rng: Rng }

pub fn Dice.new(seed: Int) -> Dice { Dice { rng: random.new(seed) } }

pub fn Dice.below(edit self, limit: Int) -> Int { @rng.below(limit) }
pub fn Dice.chance(edit self, probability: F32) -> Bool { F32(@rng.float()) < probability }
pub fn Dice.between(edit self, low: F32, high: F32) -> F32 { mix(low, high, F32(@rng.float())) }

pub fn Dice.near(edit self, center: Vec2, radius: F32) -> Vec2 {
  center + direction(@between(0, tau)) * (@between(0, 1).sqrt() * radius)
}

// The position of one of the weights, or none if they're all zero.
pub fn Dice.weighted(edit self, weights: [F32]) -> Int? {
  @rng.weighted(weights.map(weight => F64(weight)))
}
