// The family that a first visit shows: a mother who grew up in a small town, and her son in a
// suburb.
import ./family { Family }
import ./geometry { Point, X, Y }
import ./sketch { Age, Barrier, BarrierKind, Bicycle, Place, PlaceKind, Sketch }
import ./streets { Streets }

type Bends = List<(X, Y)>

pub const mom_and_theo = Family { parent: small_town(), child: suburb(), is_example: true }

fn small_town() -> Sketch {
  Sketch {
    name: "Mom",
    meters_across: 3000,
    doorstep: Point { x: 400, y: 446 },
    streets: streets_along([
      [
        (60, 545), (220, 500), (400, 480), (560, 470), (720, 435), (900, 440), (1040, 400),
        (1150, 410),
      ],
      [(300, 120), (290, 240), (310, 360), (300, 490), (280, 600), (296, 690), (285, 736)],
      [(480, 140), (510, 250), (490, 360), (500, 474), (505, 570)],
      [
        (90, 330), (200, 350), (310, 360), (490, 360), (600, 330), (760, 290), (880, 300),
        (1000, 250), (1120, 260),
      ],
      [(290, 240), (400, 225), (510, 250)],
      [(220, 500), (190, 420), (200, 350), (170, 230), (100, 150)],
      [(280, 600), (400, 590), (505, 570)],
      [
        (1090, 175), (930, 150), (810, 140), (745, 190), (760, 290), (790, 432), (800, 540),
        (765, 620), (778, 735),
      ],
      [(880, 300), (872, 370), (900, 440)],
      [(800, 540), (900, 560), (1030, 600), (1130, 680)],
      [(300, 120), (400, 100), (480, 140), (620, 150), (745, 190)],
      [(90, 745), (285, 736), (480, 762), (640, 742), (778, 735)],
      [(1040, 400), (1062, 500), (1030, 600)],
    ]),
    barriers: [
      barrier("High Road", :road, 8, [(672, 0), (650, 200), (668, 400), (632, 600), (590, 800)]),
      barrier("Mill River", :water, 11, [
        (0, 640), (150, 668), (330, 655), (520, 684), (700, 664), (860, 694), (1000, 740),
        (1070, 800),
      ]),
      barrier("The railway", :railway, 13, [(940, 0), (952, 300), (972, 500), (930, 800)]),
    ],
    places: [
      place("Gran's", :family, 4, 342, 454),
      place("Corner shop", :shop, 5, 522, 386),
      place("School", :school, 6, 400, 196),
      place("Jo's house", :friend, 7, 96, 302),
      place("The green", :park, 7, 400, 562),
      place("Library", :library, 8, 826, 500),
      place("Swimming hole", :pool, 11, 480, 732),
      place("Foxglove Woods", :woods, 13, 1100, 148),
      place("The quarry", :other, 14, 1136, 652),
    ],
    bicycle: Bicycle { age: 9, range_meters: 1430 },
  }
}

fn suburb() -> Sketch {
  Sketch {
    name: "Theo",
    age_now: 11,
    meters_across: 1200,
    doorstep: Point { x: 520, y: 386 },
    streets: streets_along([
      [
        (70, 470), (230, 450), (380, 430), (520, 420), (680, 440), (860, 420), (1000, 450),
        (1140, 430),
      ],
      [(380, 430), (360, 330), (400, 240), (520, 205), (650, 240), (695, 330), (680, 440)],
      [(520, 205), (515, 130), (470, 60)],
      [(650, 240), (750, 190), (880, 200), (1010, 160), (1110, 180)],
      [(450, 424), (440, 530), (480, 620), (600, 650), (720, 610), (770, 520), (770, 432)],
      [(600, 425), (605, 490), (580, 550)],
      [(600, 650), (610, 710), (660, 750)],
      [(360, 330), (290, 300), (150, 310), (90, 230), (110, 110)],
      [(480, 620), (380, 680), (250, 670), (130, 700)],
      [(1010, 160), (1030, 300), (1000, 450), (1030, 590), (1110, 690)],
      [(720, 610), (830, 680), (1030, 590)],
    ]),
    barriers: [
      barrier("Station Avenue", :road, 10, [(832, 0), (815, 250), (850, 500), (900, 800)]),
      barrier("The expressway", :road, none, [(300, 0), (225, 230), (190, 520), (215, 800)]),
    ],
    places: [
      place("Sam's house", :friend, 6, 712, 470),
      place("Playground", :park, 8, 556, 560),
      place("School", :school, 9, 446, 78),
      place("Corner shop", :shop, 10, 960, 408),
      place("Skate park", :other, 11, 112, 672),
    ],
    bicycle: Bicycle { age: 11, range_meters: 600 },
  }
}

fn place(name: Str, kind: PlaceKind, age: Age, x: X, y: Y) -> Place {
  Place { name, kind, age, point: Point { x, y } }
}

fn barrier(name: Str, kind: BarrierKind, allowed_at: Age?, bends: Bends) -> Barrier {
  Barrier { name, kind, allowed_at, line: curve(bends) }
}

fn streets_along(lines: [Bends]) -> Streets {
  var streets = Streets()
  for bends in lines { streets.draw(curve(bends)) }
  streets
}

// A smooth line through the bends (a Catmull-Rom spline).
fn curve(bends: Bends) -> List<Point> {
  steps = 8
  last = bends.size - 1
  List.filled_by(last * steps + 1, n => {
    around = [-1, 0, 1, 2].map(offset => bends[(n / steps + offset).clamp(0, last)])
    share = F64(n % steps) / F64(steps)
    Point.near(blend(around.map(it => F64(it.0)), share), blend(around.map(it => F64(it.1)), share))
  })
}

fn blend(around: [F64], t: F64) -> F64 {
  (a, b, c, d) = (around[0], around[1], around[2], around[3])
  b + 0.5 * t * (c - a + t * (2.0 * a - 5.0 * b + 4.0 * c - d + t * (3.0 * (b - c) + d - a)))
}
