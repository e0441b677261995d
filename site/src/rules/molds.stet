// The molds and fruit that the kitchen has.
import ./pudding { Filling, Flavor, Layer }
import ./solid { Solid, ball, block, cone }
import ./space { Frame, Point, point, polar, spot }

// Layers of equal depth that fill the space between two heights.
pub fn stripes(bottom: F64, top: F64, flavors: [Flavor]) -> List<Layer> {
  List.filled_by(flavors.size, i => {
    if i == flavors.size - 1 { return Layer { flavor: flavors[i] } }
    Layer { flavor: flavors[i], top: bottom + (top - bottom) * F64(i + 1) / F64(flavors.size) }
  })
}

// An upright cone.
pub fn round_mold(bottom: F64, base_radius: F64, top: F64, top_radius: F64) -> Solid {
  cone(point(0, bottom, 0), base_radius, point(0, top, 0), top_radius)
}

// An upright prism or pyramid, whose radii go out to its corners.
pub fn faceted_mold(
  sides: Size,
  bottom: F64,
  base_radius: F64,
  top: F64,
  top_radius: F64,
) -> Solid {
  block(level_polygon(sides, bottom, base_radius) + level_polygon(sides, top, top_radius))
}

// One of its sides faces the front.
fn level_polygon(sides: Size, height: F64, radius: F64) -> List<Point> {
  List.filled_by(sides, i => {
    corner = polar(radius, 360.0 * (F64(i) + 0.5) / F64(sides))
    point(corner.y, height, corner.x)
  })
}

// Two tetrahedra that pass through each other, with their points at the corners of a cube.
pub fn twin_tetrahedra(reach: F64) -> List<Solid> {
  corners = [point(1, 1, 1), point(1, -1, -1), point(-1, 1, -1), point(-1, -1, 1)]
  [block(corners.map(corner => corner * reach)), block(corners.map(corner => corner * -reach))]
}

pub fn berry(flavor: Flavor, x: F64, y: F64, z: F64, radius: F64 = 10.0) -> Filling {
  Filling { solid: ball(point(x, y, z), radius), flavor }
}

// Five ribs around an axis that's at right angles to the frame.
pub fn starfruit(frame: Frame, size: F64 = 1.0) -> List<Filling> {
  List.filled_by(5, i => {
    degrees = 90.0 + 72.0 * F64(i)
    rib = [polar(15, degrees - 36), polar(36, degrees), polar(15, degrees + 36)]
    ends = [-58.0, 58.0].map(height => frame.place(spot(0, 0), height: height * size))
    waist = rib.flat_map(at => {
      [-22.0, 22.0].map(height => frame.place(at * size, height: height * size))
    })

    Filling { solid: block(waist + ends), flavor: :starfruit }
  })
}

// A plum that's pressed into a peach, which leaves a crescent of peach in the frame.
pub fn peach_and_plum(frame: Frame, size: F64 = 1.0) -> List<Filling> {
  [
    Filling { solid: ball(frame.place(spot(-6, -4) * size), 34 * size), flavor: :peach },
    Filling { solid: ball(frame.place(spot(12, 3) * size), 28 * size), flavor: :plum },
  ]
}

// Two scoops on a cone, which make a heart in the frame. A small third one fills the gap between.
pub fn cherry_sundae(frame: Frame, size: F64 = 1.0) -> List<Filling> {
  solids = [
    cone(frame.place(spot(0, -1) * size), 36.5 * size, frame.place(spot(0, -48) * size), 0),
    ball(frame.place(spot(0, 4) * size), 17 * size),
    ball(frame.place(spot(-18, 14) * size), 24 * size),
    ball(frame.place(spot(18, 14) * size), 24 * size),
  ]

  solids.map(solid => Filling { solid, flavor: :cherry })
}
