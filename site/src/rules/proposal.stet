// The random choices that surprises and courses share. Each is found by making proposals from its
// own number until one will do. So a change to any draw, to the order of the draws, or to which
// proposals are refused would change puddings that players are partway through.
import random { Rng }
import ./cut { Cut }
import ./pudding { Flavor }
import ./ring { Axis }

pub const plain_jellies: List<Flavor> = [:caramel, :strawberry, :mint, :blueberry, :orange]

pub fn choose_chefs_cut(edit rng: Rng, farthest_slide: Size) -> Cut {
  Cut {}.nudged(
    swing: i16(rng.between(-180, 180)),
    tilt: i16(rng.between(25, 85)),
    slide: i16(rng.between(-farthest_slide, farthest_slide)),
  )
}

pub fn choose_ring_axis(edit rng: Rng) -> Axis {
  Axis { x: i8(rng.between(-3, 3)), y: i8(rng.between(-3, 3)), z: 2 }
}
