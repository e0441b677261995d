// The molds and fruit that the kitchen has.
import ./pudding { Filling, Flavor, Layer }
import ./solid { Solid, ball, block, cone }
import ./space { Frame, Point, point, polar, spot }

// Layers of equal depth that fill the space between two heights.
pub fn stripes(bottom: F64, top: F64, flavors: [Flavor]) -> List<Layer> {
  List.filled_by(flavors.size, i => {
    if i == flavors.size - 1 { return Layer { flavor: flavors[i] } }
    Layer { flavor: flavors[i], top: bottom + (top - bottom) * F64(i + 1) / F64(flavors.size) }
  })
}

// An upright cone.
pub fn round_mold(bottom: F64, base_radius: F64, top: F64, top_radius: F64) -> Solid {
  cone(point(0, bottom, 0), base_radius, point(0, top, 0), top_radius)
}

// An upright prism or pyramid, whose radii go out to its corners.
pub fn faceted_mold(
  sides: Size,
  bottom: F64,
  base_radius: F64,
  top: F64,
  top_radius: F64,
) -> Solid {
  block(level_polygon(sides, bottom, base_radius) + level_polygon(sides, top, top_radius))
}

// One of its sides faces the front.
fn level_polygon(sides: Size, height: F64, radius: F64) -> List<Point> {
  List.filled_by(sides, i => {
    corner = polar(radius, 360.0 * (F64(i) + 0.5) / F64(sides))
    point(corner.y, height, corner.x)
  })
}

// Two tetrahedra that pass through each other, with their points at the corners of a cube.
pub fn twin_tetrahedra(reach: F64) -> List<Solid> {
  corners = [point(1, 1, 1), point(1, -1, -1), point(-1, 1, -1), point(-1, -1, 1)]
  [block(corners.map(corner => corner * reach)), block(corners.map(corner => corner * -reach))]
}

pub fn berry(flavor: Flavor, x: F64, y: F64, z: F64, radius: F64 = 10.0) -> Filling {
  Filling { solid: ball(point(x, y, z), radius), flavor }
}

// Five ribs around an axis that's at right angles to the frame.
pub fn starfruit(frame: Frame) -> List<Filling> {
  List.filled_by(5, i => {
    degrees = 90.0 + 72.0 * F64(i)
    rib = [polar(15, degrees - 36), polar(36, degrees), polar(15, degrees + 36)]
    ends = [frame.place(spot(0, 0), height: -58.0), frame.place(spot(0, 0), height: 58.0)]
    waist = rib.flat_map(at => [frame.place(at, height: -22.0), frame.place(at, height: 22.0)])
    Filling { solid: block(waist + ends), flavor: :starfruit }
  })
}

// A plum that's pressed into a peach, which leaves a crescent of peach in the frame.
pub fn peach_and_plum(frame: Frame) -> List<Filling> {
  [
    Filling { solid: ball(frame.place(spot(-6, -4)), 34), flavor: :peach },
    Filling { solid: ball(frame.place(spot(12, 3)), 28), flavor: :plum },
  ]
}

// Two scoops on a cone, which make a heart in the frame. A small third one fills the gap between.
pub fn cherry_sundae(frame: Frame) -> List<Filling> {
  solids = [
    cone(frame.place(spot(0, -1)), 36.5, frame.place(spot(0, -48)), 0),
    ball(frame.place(spot(0, 4)), 17),
    ball(frame.place(spot(-18, 14)), 24),
    ball(frame.place(spot(18, 14)), 24),
  ]

  solids.map(solid => Filling { solid, flavor: :cherry })
}
