import ../rules/cut { Cut }
import ../rules/menu { recipes }
import ../rules/molds { stripes }
import ../rules/solid { box }
import ../rules/space { point }

fn area_of(corners: [Point]) -> F64 {
  var total = point(0, 0, 0)
  for i, corner in corners { total += corner.cross(corners[(i + 1) % corners.size]) }
  total.length() / 2
}

fn surface_area(facets: [Facet]) -> F64 {
  facets.sum(part => area_of(part.corners) - part.openings.sum(opening => area_of(opening)))
}

const pierced = Pudding {
  mold: [box(100, 100, 100)],
  layers: stripes(-50, 50, [:mint, :vanilla]),
  hollows: [box(20, 200, 20)],
}

test "a tunnel takes two openings from a cube's surface, and adds its own four walls" {
  mesh = mesh_of(pierced)
  expect surface_area(mesh.jelly).is_near(60_000 - 2 * 400 + 4 * 2000, 1e-6)
  expect mesh.floor.is_near(-50, 1e-6)
}

test "each layer has its share of the surface" {
  mint = mesh_of(pierced).jelly.filter(part => part.flavor == :mint)
  expect surface_area(mint).is_near(33_600, 1e-6) and mint.all(part => part.middle().y < 0.0)
}

fn expect_own_surfaces(pudding: Pudding, mesh: Mesh, cut: Cut) {
  for half in [cut.wall(), cut.wall().flipped()] {
    for part in keep_within([half], mesh.jelly) {
      if area_of(part.corners) < 0.01 { continue }
      behind = part.middle() - part.normal * 1e-6
      expect half.height_of(behind) < 0.0
      expect pudding.layers.first_where(layer => behind.y < layer.top)?.flavor == part.flavor
    }
  }
}

test "each surface is drawn with the half, and in the flavor, that's just behind it" (cut: Cut) {
  set_time_limit(120s)
  for recipe in recipes {
    expect_own_surfaces(recipe.pudding, mesh_of(recipe.pudding), cut)
  }
}

test "so it is for a blade that runs along a surface, and so are that surface's creases" {
  for recipe in recipes {
    mesh = mesh_of(recipe.pudding)
    for crease in mesh.creases {
      along = Wall.through(crease.from, crease.normal)
      expect crease.within(along.flipped()) is none
    }

    for slide in -100..=100 { expect_own_surfaces(recipe.pudding, mesh, Cut { slide }) }
  }
}

test "a tunnel has a mouth at each end, and nothing else is taken for one" {
  mouths = mesh_of(pierced).tunnel_mouths
  expect mouths.size == 8 and mouths.count(edge => edge.from.y > 49.0 and edge.to.y > 49.0) == 4
  expect mouths.count(edge => edge.from.y < -49.0 and edge.to.y < -49.0) == 4
}
