// A slow, plain model of what can be counted on a slice. It traces no outline. It slits the blade's
// plane into cells, asks the pudding about the middle of each, and sees which cells join up.
import ./model { holds }
import ./pudding { Pudding }
import ./shape { Subject }
import ./solid { Solid }
import ./space { Frame, Point, Spot, Wall, point, spot }

// Distances under this are the model's own rounding errors.
const tolerance = 1e-9

// README.md takes edges under this length for rounding errors.
const shortest_side = 1e-5

// No pudding reaches this far.
const far = 300.0

pub data Counts { pieces: Int = 0, holes: Int = 0, notches: Int = 0, sides: Int? = none }

// The counts, and the area.
pub fn true_counts(pudding: Pudding, subject: Subject, cut: Wall) -> (Counts, F64) {
  if is_skimmed(pudding, cut) { return (Counts {}, 0.0) }
  frame = askew(cut.frame())
  (mold, fruit, hollows) = (
    pudding.mold.map(solid => imprint_of(solid, cut, frame)),
    pudding.fillings.map(filling => imprint_of(filling.solid, cut, frame)),
    pudding.hollows.map(solid => imprint_of(solid, cut, frame)),
  )

  seams = pudding.layers.filter_map(layer => seam_at(layer.top, frame))
  cells = cells_between((mold + fruit + hollows).flat_map(imprint => imprint.lines) + seams, at => {
    if hollows.any(imprint => imprint.covers(at, frame)) { return false }
    flavor = if fruit.find_last_where(imprint => imprint.covers(at, frame)) is some(index) {
      pudding.fillings[index].flavor
    } else if mold.any(imprint => imprint.covers(at, frame)) {
      height = frame.place(at, height: -just_under).y
      (pudding.layers.first_where(layer => height <= layer.top) else return false).flavor
    } else {
      return false
    }

    subject == :whole_face or subject == :only(flavor)
  })

  count(cells)
}

// The face is the lower half's, so the pudding is asked about this far under the blade.
const just_under = 1e-11

fn is_skimmed(pudding: Pudding, cut: Wall) -> Bool {
  above = Wall { ..cut, offset: cut.offset + 1e-4 }
  (pudding.mold + pudding.fillings.map(filling => filling.solid)).all(solid => {
    imprint_of(solid, above, above.frame()).lines.is_empty()
  })
}

// Turned by an odd angle, so that no side stands exactly upright.
fn askew(frame: Frame) -> Frame {
  (cos, sin) = (1.0.cos(), 1.0.sin())
  Frame {
    ..frame,
    right: frame.right * cos + frame.up * sin,
    up: frame.up * cos - frame.right * sin,
  }
}

// It runs from left to right.
data Line { from: Spot, to: Spot, is_curved: Bool = false }

fn line(a: Spot, b: Spot, is_curved: Bool = false) -> Line {
  if a.x < b.x { Line { from: a, to: b, is_curved } } else { Line { from: b, to: a, is_curved } }
}

fn Line.at(self, x: F64) -> Spot { @from.mix(@to, (x - @from.x) / (@to.x - @from.x)) }
fn Line.heading(self) -> Spot { (@to - @from).normalize_or_zero() }
fn Line.distance_to(self, at: Spot) -> F64 { @heading().cross(at - @from).abs() }

// Where a solid meets the blade.
data Imprint { solid: Solid, lines: List<Line> }

// A block's lines come straight from its walls. A curve's 120 steps are the game's own, since a
// truly round one could differ from them by a sliver. menu.tests compares those with the round.
fn imprint_of(solid: Solid, cut: Wall, frame: Frame) -> Imprint {
  lines = if solid is :block(walls) {
    walls.filter_map(wall => line_on(wall, walls, frame))
  } else {
    own = cut.frame()
    solid.section(cut).map(edge => {
      (from, to) = (own.place(edge.from), own.place(edge.to))
      line(frame.flatten(from), frame.flatten(to), is_curved: curves(solid, cut, from, to))
    })
  }

  Imprint { solid, lines }
}

// A cone's section is straight where the blade crosses either end, and all round if the blade holds
// its tip. A cylinder has no tip, and is straight where the blade runs along it.
fn curves(solid: Solid, cut: Wall, from: Point, to: Point) -> Bool {
  :cone(cone) = solid else return true
  (base, axis) = (cone.frame.origin, cone.frame.out)
  if cut.normal.cross(axis).length() < tolerance { return true }
  for end in [0.0, cone.height] {
    if [from, to].all(place => (place - base).dot(axis).is_near(end, tolerance)) { return false }
  }

  if cone.base_radius == cone.top_radius { return cut.normal.dot(axis).abs() > tolerance }
  tip = base + axis * (cone.height * cone.base_radius / (cone.base_radius - cone.top_radius))
  cut.height_of(tip).abs() > 10 * tolerance
}

fn Imprint.covers(self, at: Spot, frame: Frame) -> Bool {
  if @solid is :block(_) {
    holds(@solid, frame.place(at, height: -just_under))
  } else {
    encloses(@lines, at)
  }
}

fn encloses(lines: [Line], at: Spot) -> Bool {
  lines.count(each => each.from.x <= at.x < each.to.x and each.at(at.x).y < at.y) % 2 == 1
}

fn seam_at(height: F64, frame: Frame) -> Line? {
  line_on(Wall { normal: point(0, 1, 0), offset: height }, [], frame)
}

// The stretch of the line where a wall meets the blade that's inside all the other walls.
fn line_on(wall: Wall, walls: [Wall], frame: Frame) -> Line? {
  slope = spot(wall.normal.dot(frame.right), wall.normal.dot(frame.up))
  if slope.length() < tolerance { return none }
  foot = slope * ((wall.offset - wall.normal.dot(frame.origin)) / slope.length_squared())
  if foot.length() > far { return none }
  along = slope.perpendicular() / slope.length()
  var first = -far, last = far
  for other in walls {
    room = other.offset - other.normal.dot(frame.place(foot))
    rate = other.normal.dot(frame.right * along.x + frame.up * along.y)
    if rate > tolerance {
      last = min(last, room / rate)
    } else if rate < -tolerance {
      first = max(first, room / rate)
    } else if room < -tolerance {
      return none
    }
  }

  if last - first < tolerance { none } else { line(foot + along * first, foot + along * last) }
}

// The space between two lines, from one upright slit to the next. It's wholly inside or outside.
data Cell { left: F64, right: F64, floor: Line, roof: Line, is_inside: Bool }

fn Cell.area(self) -> F64 {
  middle = (@left + @right) / 2
  (@roof.at(middle).y - @floor.at(middle).y) * (@right - @left)
}

fn Cell.part_of(self, side: Line) -> Line {
  Line { ..side, from: spot(@left, side.at(@left).y), to: spot(@right, side.at(@right).y) }
}

// There's a slit wherever a line ends or crosses another. The cells go up each strip in turn, from
// the left, and a strip's first and last are outside.
fn cells_between(given: [Line], is_inside: fn(Spot) -> Bool) -> List<Cell> {
  lines = given + [-2 * far, 2 * far].map(y => line(spot(-2 * far, y), spot(2 * far, y)))
  var slits = lines.flat_map(each => [each.from.x, each.to.x])
  for i, a in lines {
    for b in lines[..i] {
      (left, right) = (max(a.from.x, b.from.x), min(a.to.x, b.to.x))
      if left >= right { continue }
      (start, end) = (a.at(left).y - b.at(left).y, a.at(right).y - b.at(right).y)
      if start * end < 0.0 { slits.push(left + (right - left) * start / (start - end)) }
    }
  }

  var cells = List<Cell>(), left = -2 * far
  for right in slits.sorted() {
    if right - left < tolerance { continue }
    x = (left + right) / 2
    stack = lines.filter(each => each.from.x < x < each.to.x).sorted_by(each => each.at(x).y)
    for i in 1..stack.size {
      (floor, roof) = (stack[i - 1], stack[i])
      if roof.at(x).y - floor.at(x).y < tolerance { continue }
      cell = Cell {
        left,
        right,
        floor,
        roof,
        is_inside: is_inside(floor.at(x).mix(roof.at(x), 0.5)),
      }

      if edit cells.last() is some(below)
          and below.left == left
          and below.is_inside == cell.is_inside {
        below.roof = roof
      } else {
        cells.push(cell)
      }
    }

    left = right
  }

  cells
}

// Pieces that only touch at a point are two pieces, so the gaps on each side of it are one gap.
fn are_joined(a: Cell, b: Cell) -> Bool {
  x = a.right
  shared = min(a.roof.at(x).y, b.roof.at(x).y) - max(a.floor.at(x).y, b.floor.at(x).y)
  a.is_inside == b.is_inside and shared > if a.is_inside { 10 * tolerance } else { -10 * tolerance }
}

// The positions of the cells in each region that has any area.
fn regions_of(cells: [Cell]) -> List<List<Int>> {
  var leaders = List.filled_by(cells.size, i => Int(i))
  for i, cell in cells {
    for j in reverse 0..i {
      if cells[j].right < cell.left { break }
      if cells[j].right == cell.left and are_joined(cells[j], cell) {
        (a, b) = (leader_of(i, leaders), leader_of(j, leaders))
        leaders[max(a, b)] = min(a, b)
      }
    }
  }

  var regions = Map<Int, List<Int>>()
  for i in 0..cells.size { regions.get_or_insert(leader_of(i, leaders), []).push(i) }
  regions.values()
    .filter(region => region.sum(i => cells[i].area()) > shortest_side * shortest_side)
}

fn leader_of(cell: Int, leaders: [Int]) -> Int {
  var at = cell
  while leaders[at] != at { at = leaders[at] }
  at
}

fn count(cells: [Cell]) -> (Counts, F64) {
  regions = regions_of(cells)
  pieces = regions.filter(region => cells[region[0]].is_inside)
  area = cells.sum(cell => if cell.is_inside { cell.area() } else { 0.0 })

  // A piece's rim is where it meets the gap that's under its very first cell.
  rims = pieces.map(piece => {
    around = Set.of(regions.first_where(gap => gap.has(piece[0] - 1)) else [])
    piece.filter(i => around.has(i - 1)).map(i => cells[i].part_of(cells[i].floor))
      + piece.filter(i => around.has(i + 1)).map(i => cells[i].part_of(cells[i].roof))
  })

  counts = Counts {
    pieces: pieces.size,
    holes: regions.size - pieces.size - 1,
    notches: rims.sum(rim => pocket_depths(rim).count(depth => depth >= area.sqrt() / 20)),
    sides: if rims is [rim] and not rim.any(part => part.is_curved) { sides_of(rim) } else { none },
  }

  (counts, area)
}

// Parts that run on from each other in a straight line are one side.
fn sides_of(rim: [Line]) -> Int {
  var sides = List<Line>()
  for part in rim.sorted_by(part => part.from.x) {
    continued = sides.find_where(side => {
      (side.to - part.from).length() < shortest_side and side.distance_to(part.to) < 100 * tolerance
    })

    if continued is some(index) { sides[index].to = part.to } else { sides.push(part) }
  }

  sides.count(side => (side.to - side.from).length() > shortest_side)
}

// A string that's pulled tight around a rim shuts in pockets. This is how far each goes in from it.
fn pocket_depths(rim: [Line]) -> List<F64> {
  string = string_around(rim.flat_map(part => [part.from, part.to]))
  cells = cells_between(rim + string, at => encloses(string, at) and not encloses(rim, at))
  regions_of(cells).filter(region => cells[region[0]].is_inside).map(pocket => {
    walls = pocket.flat_map(i => [cells[i].floor, cells[i].roof])
    corners = pocket.flat_map(i => {
      [cells[i].floor, cells[i].roof].flat_map(side => [
        side.at(cells[i].left),
        side.at(cells[i].right),
      ])
    })

    lid = walls.first_where(wall => string.has(wall)) else return 0.0
    corners.map(corner => lid.distance_to(corner)).max() else 0.0
  })
}

// From the leftmost spot, it takes the steepest climb each time, and then the steepest fall.
fn string_around(spots: [Spot]) -> List<Line> {
  [1.0, -1.0].flat_map(way => {
    var lines = List<Line>(), at = spots.min_by(each => each.x) else return []
    loop {
      ahead = spots.filter(each => each.x > at.x + tolerance)
      next = ahead.max_by(each => way * (each.y - at.y) / (each.x - at.x)) else break
      lines.push(line(at, next))
      at = next
    }

    lines
  })
}
