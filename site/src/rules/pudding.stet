// A pudding, and the face that a cut exposes.
import ./solid { Edge, Solid }
import ./space { Spot, Wall, point }

pub table Flavor | label: Str {
  vanilla        | "vanilla"
  caramel        | "caramel"
  chocolate      | "chocolate"
  strawberry     | "strawberry"
  mint           | "mint"
  blueberry      | "blueberry"
  orange         | "orange"
  cherry         | "cherry"
  starfruit      | "starfruit"
  peach          | "peach"
  plum           | "plum"
}

// A layer begins where the one below it ends.
pub data Layer { flavor: Flavor, top: F64 = 200.0 }

pub data Filling { solid: Solid, flavor: Flavor }

// The layers are poured into the mold from the bottom up. Each filling displaces what came before
// it, and the hollows are scooped out last.
pub data Pudding {
  mold: List<Solid>,
  layers: List<Layer>,
  fillings: List<Filling> = [],
  hollows: List<Solid> = [],
}

// A convex part of a face. A hole has no flavor.
pub data Patch { edges: List<Edge>, flavor: Flavor? }

// Each patch covers those before it.
pub data Face { patches: List<Patch> = [] }

// The walls above and below a layer.
pub fn Pudding.band(self, layer: Size) -> List<Wall> {
  ceiling = Wall { normal: point(0, 1, 0), offset: @layers[layer].top }
  if layer == 0 { return [ceiling] }
  [ceiling, Wall { normal: point(0, -1, 0), offset: -@layers[layer - 1].top }]
}

pub fn Pudding.face(self, cut: Wall) -> Face {
  if @is_only_skimmed(cut) { return Face {} }

  var patches = List<Patch>()
  for solid in @mold {
    for i, layer in @layers {
      patches.push(Patch { edges: solid.section(cut, within: @band(i)), flavor: layer.flavor })
    }
  }

  for filling in @fillings {
    patches.push(Patch { edges: filling.solid.section(cut), flavor: filling.flavor })
  }

  for solid in @hollows {
    patches.push(Patch { edges: solid.section(cut), flavor: none })
  }

  Face { patches: patches.filter(patch => not patch.edges.is_empty()) }
}

// A blade that slides over the top of the pudding takes no slice, and so exposes nothing.
fn Pudding.is_only_skimmed(self, cut: Wall) -> Bool {
  above = Wall { ..cut, offset: cut.offset + 1e-4 }
  @mold.all(solid => solid.section(above).is_empty())
    and @fillings.all(filling => filling.solid.section(above).is_empty())
}

fn Patch.covers(self, at: Spot) -> Bool {
  @edges.all(edge => (edge.to - edge.from).cross(at - edge.from) >= 0.0)
}

// The position of the patch that shows at this spot.
pub fn Face.patch_at(self, at: Spot) -> Int? { @patches.find_last_where(patch => patch.covers(at)) }
