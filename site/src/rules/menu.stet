// The evening's twelve orders. The first six have a preview, and the rest have a ring.
import ./cut { Cut }
import ./molds { berry, faceted_mold, round_mold, stripes }
import ./order { Recipe }
import ./pudding { Layer, Pudding }
import ./ring { Axis, Place, Ring }
import ./solid { box, cone }
import ./space { point, spot }

pub const recipes: List<Recipe> = [
  oval(),
  triangle(),
  pair(),
  hexagon(),
  locket(),
  star(),
  moon(),
  kite(),
  hexagon_by_eye(),
  square(),
  snowflake(),
  heart(),
]

fn oval() -> Recipe {
  Recipe {
    name: "Oval",
    plea: "Robin will be here at eight, so let's rehearse. Could the first slice be an oval? Like a cameo?",
    hint: "A level cut through a cone is a circle. Tilt the blade, and the circle stretches.",
    pudding: Pudding {
      mold: [round_mold(-60, 64, 58, 42)],
      layers: [
        Layer { flavor: :strawberry, top: -32 },
        Layer { flavor: :vanilla, top: 32 },
        Layer { flavor: :caramel },
      ],
      fillings: [
        berry(:cherry, 0, 68, 0, radius: 12.0),
        berry(:cherry, -24, 6, 16),
        berry(:plum, 24, -14, 18),
        berry(:cherry, 10, 12, -24),
      ],
    },
    chefs_cut: Cut { swing: 90, tilt: 43, slide: 4 },
  }
}

fn triangle() -> Recipe {
  Recipe {
    name: "Triangle",
    plea: "We met in the orchestra. I played the triangle, and I came in early. Three equal sides, please.",
    hint: "Three faces meet at each corner. Point the knob straight at a corner, and slide out to it.",
    pudding: Pudding {
      mold: [box(104, 104, 104)],
      layers: stripes(-52, 52, [:chocolate, :vanilla, :strawberry]),
      fillings: [
        berry(:cherry, 28, 24, 26), berry(:cherry, -26, 22, -20), berry(:plum, -18, -4, 26),
      ],
    },
    chefs_cut: Cut { swing: 45, tilt: 55, slide: 40 },
  }
}

fn pair() -> Recipe {
  Recipe {
    name: "Two of us",
    plea: "One cut, but two pieces, leaning toward each other. It's a metaphor. Is it too much?",
    hint: "There's a hole down the middle. Stand the blade upright, and go straight through it.",
    pudding: Pudding {
      mold: [round_mold(-40, 76, 40, 54)],
      layers: stripes(-40, 40, [:chocolate, :orange, :vanilla, :orange]),
      fillings: [berry(:cherry, 46, -8, 0), berry(:cherry, -46, -8, 0)],
      hollows: [round_mold(-41, 27, 41, 19)],
    },
    chefs_cut: Cut { tilt: 90 },
  }
}

fn hexagon() -> Recipe {
  Recipe {
    name: "Hexagon",
    plea: "Robin keeps bees. I'm told that there's a perfect honeycomb cell hiding inside this cube.",
    hint: "Six sides need all six faces. Aim at a corner, as for the triangle, but cut through the middle.",
    pudding: Pudding {
      mold: [box(104, 104, 104)],
      layers: stripes(-52, 52, [:caramel, :vanilla, :caramel, :vanilla, :caramel]),
      fillings: [berry(:plum, 0, 0, 0, radius: 15.0)],
    },
    chefs_cut: Cut { swing: 45, tilt: 55 },
  }
}

fn locket() -> Recipe {
  chefs_cut = Cut { swing: -45, tilt: 46 }
  along = chefs_cut.wall().normal * 110
  Recipe {
    name: "Locket",
    plea: "Robin's grandmother had a locket: a tall diamond, with a little round window in the middle.",
    hint: "The window is round only if you cut squarely across the tunnel. Line the knob up with it.",
    pudding: Pudding {
      mold: [box(76, 132, 76)],
      layers: [Layer { flavor: :chocolate, top: -30 }, Layer { flavor: :mint }],
      hollows: [cone(-along, 15, along, 15)],
    },
    chefs_cut,
  }
}

fn star() -> Recipe {
  chefs_cut = Cut { swing: 110, tilt: 50 }
  Recipe {
    name: "Star",
    plea: "We saw a shooting star once, and I wished for this. Never mind the jelly: find the star in the fruit.",
    hint: "Cut straight across the starfruit's waist, with the knob pointing along its length.",
    pudding: Pudding {
      mold: [faceted_mold(8, -56, 74, 56, 58)],
      layers: [Layer { flavor: :vanilla, top: -42 }, Layer { flavor: :blueberry }],
      fillings: molds.starfruit(chefs_cut.wall().frame()),
    },
    subject: :only(:starfruit),
    chefs_cut,
  }
}

fn moon() -> Recipe {
  chefs_cut = Cut { swing: -20, tilt: 62, slide: -4 }
  Recipe {
    name: "Crescent",
    plea: "Robin's here! The ring is in the pudding, and there's no peeking now. A peach moon, and mind the ring.",
    hint: "Pass through the middles of both the peach and the plum. Then look along the blade, to check the ring.",
    pudding: Pudding {
      mold: [round_mold(-52, 76, 36, 68), round_mold(36, 46, 62, 34)],
      layers: [Layer { flavor: :blueberry, top: 36 }, Layer { flavor: :vanilla }],
      fillings: molds.peach_and_plum(chefs_cut.wall().frame()),
    },
    subject: :only(:peach),
    ring: Ring(Place { x: -16, y: 0, z: 44 }, Axis { x: -1, y: 1, z: 3 }),
    chefs_cut,
  }
}

fn kite() -> Recipe {
  Recipe {
    name: "Kite",
    plea: "On our second date I got a kite stuck in a tree. Robin climbed up for it. And then for me.",
    hint: "Lean the blade toward a corner of the base, and keep it off the plate. The ring leaves room on one side.",
    pudding: Pudding {
      mold: [faceted_mold(4, -50, 92, 80, 0)],
      layers: stripes(-50, 80, [:strawberry, :vanilla, :strawberry, :vanilla]),
    },
    ring: Ring(Place { x: 14, y: -8, z: 14 }, Axis { x: 1, y: 1, z: 1 }),
    chefs_cut: Cut { swing: -135, tilt: 32, slide: 12 },
  }
}

fn hexagon_by_eye() -> Recipe {
  Recipe {
    name: "Honeycomb",
    plea: "The hexagon, just as we rehearsed it! Only I may have dropped the ring right in the way.",
    hint: "A cube hides four perfect hexagons, one for each top corner. Aim at the corner nearest the ring.",
    pudding: Pudding {
      mold: [box(104, 104, 104)],
      layers: stripes(-52, 52, [:orange, :vanilla, :orange]),
    },
    ring: Ring(Place { x: -16, y: 16, z: 16 }, Axis { x: -2, y: 1, z: 3 }),
    chefs_cut: Cut { swing: -45, tilt: 55 },
  }
}

fn square() -> Recipe {
  Recipe {
    name: "Square",
    plea: "Robin says that I'm a bit of a square, and means it kindly. The chef swears there's one in here.",
    hint: "Pick two edges that don't meet. Cut halfway between them, parallel to both. The ring spares one pair.",
    pudding: Pudding {
      mold: [faceted_mold(3, -34, 96.17, 102, 0)],
      layers: stripes(-34, 102, [:mint, :vanilla, :chocolate, :mint]),
    },
    ring: Ring(Place { x: -15, y: -11, z: -9 }, Axis { x: 3, y: 2, z: 1 }),
    chefs_cut: Cut { swing: 60, tilt: 55 },
  }
}

fn snowflake() -> Recipe {
  Recipe {
    name: "Snowflake",
    plea: "It was snowing when I knew. Six points, please. My hands are shaking, so I'm glad that it's you.",
    hint: "It's the hexagon's cut again. Point the knob along the spike nearest the ring, and cut through the middle.",
    pudding: Pudding {
      mold: molds.twin_tetrahedra(56),
      layers: stripes(-56, 56, [:blueberry, :mint]),
    },
    ring: Ring(Place { x: 11, y: 11, z: -11 }, Axis { x: 1, y: 1, z: -1 }),
    chefs_cut: Cut { swing: 135, tilt: 55 },
  }
}

fn heart() -> Recipe {
  chefs_cut = Cut { swing: 70, tilt: 64, slide: -8 }
  frame = chefs_cut.wall().frame()
  Recipe {
    name: "Heart",
    plea: "This is it. Two scoops of cherry on a cone, and somewhere in there, my whole heart. Please.",
    hint: "Three points fix a plane: the middle of each scoop, and the tip of the cone.",
    pudding: Pudding {
      mold: [round_mold(-62, 74, 56, 62)],
      layers: [
        Layer { flavor: :chocolate, top: -50 },
        Layer { flavor: :vanilla, top: 42 },
        Layer { flavor: :strawberry },
      ],
      fillings: molds.cherry_sundae(frame),
    },
    subject: :only(:cherry),
    ring: Ring(Place.nearest(frame.place(spot(22, -36), height: 34.0)), Axis { x: 3, y: 1, z: 0 }),
    chefs_cut,
  }
}
