import ./geometry { Y }
import ./helpers { at, drawn }
import ./street_helpers {
  Degrees, Miss, Percent, Shake, Spot, expect_touching_joined, group_count, groups_of,
  has_way_along, high_street, length_of, turned,
}

test "streets that cross are joined, and keep their length" {
  streets = drawn([high_street, [at(315, 200), at(315, 600)]])
  expect group_count(streets) == 1 and length_of(streets) == 800.0
}

test "a street that stops just short of another, or just past it, meets it" {
  for y in [380, 392, 400, 409] {
    streets = drawn([high_street, [at(315, 200), Point.near(315.0, F64(y))]])
    expect group_count(streets) == 1 and length_of(streets) == 600.0
  }
}

test "a crossing right beside the end of a piece uses that end" {
  streets = drawn([high_street, [at(307, 200), at(307, 600)]])
  expect streets.pieces.count(piece => piece.from == at(308, 400) or piece.to == at(308, 400)) == 4
}

test "streets that keep their distance stay apart" {
  expect group_count(drawn([high_street, [at(300, 200), at(300, 370)]])) == 2
  expect group_count(drawn([high_street, [at(100, 430), at(500, 430)]])) == 2
}

test "going over a street again adds nothing, however shaky the hand" {
  shaky: List<Point> = [at(498, 405), at(400, 392), at(250, 409), at(103, 396)]
  expect drawn([high_street, shaky]) == drawn([high_street])
}

test "a stroke that follows a street and then turns off adds only the turning" {
  streets = drawn([high_street, [at(100, 403), at(300, 403), at(300, 600)]])
  expect group_count(streets) == 1 and length_of(streets).is_near(600.0, 3.0)
}

test "a stroke that doubles back on itself is one street" {
  expect length_of(drawn([[at(100, 400), at(500, 400), at(100, 404)]])).is_near(400.0, 8.0)
}

test "a loop closes, so cutting it once leaves it in one piece" {
  var streets = drawn([[at(100, 100), at(300, 100), at(300, 300), at(100, 300), at(103, 104)]])
  streets.erase(at(300, 200), 10.0)
  expect group_count(streets) == 1
  streets.erase(at(200, 300), 10.0)
  expect group_count(streets) == 2
}

test "a dot draws nothing" {
  expect drawn([[], [at(5, 5)], [at(5, 5), at(9, 9)]]).pieces.is_empty()
}

test "two long strokes that touch are always joined" (a: Segment, b: Segment) {
  if a.touches(b) and a.length() > 40.0 and b.length() > 40.0 {
    expect group_count(drawn([[a.from, a.to], [b.from, b.to]])) == 1
  }
}

test "one stroke is one group, and drawing it again adds nothing" (corners: [Point; 4]) {
  line: List<Point> = corners.map(it => it)
  once = drawn([line])
  expect group_count(once) <= 1
  expect drawn([line, line]) == once
}

fn groups_in_each_order(a: List<Point>, b: List<Point>) -> (Int, Int) {
  (group_count(drawn([a, b])), group_count(drawn([b, a])))
}

// The road is along the x axis, and the side street stops `miss` short of it. Points are rounded to
// the sheet's grid, so right at the limit it's only asked that the two orders agree.
test "a dead end within 26 of a street is joined to it, and no other, whichever came first" (
  angle: Degrees,
  along: Percent,
  slant: Percent,
  miss: Miss,
) {
  main_road = [turned(-200, 0, angle), turned(200, 0, angle)]
  side = [turned(along + 6 * slant - 350, 150, angle), turned(along - 50, miss, angle)]
  (road_first, side_first) = groups_in_each_order(main_road, side)
  expect road_first == side_first
  if miss < 25 { expect side_first == 1 }
  if miss > 27 { expect side_first == 2 }
}

test "a junction that's drawn by a shaky hand is joined, whichever street came first" (
  angle: Degrees,
  shakes: [Shake; 21],
  miss: Miss,
) {
  main_road = List.filled_by(21, i => turned(20 * i - 203, shakes[i], angle))
  side = List.filled_by(9, i => turned(shakes[i], miss / 2 + 20 * i, angle))
  expect groups_in_each_order(main_road, side) == (1, 1)
}

// Drawing rounds off a sharp bend, so this goes by the street that the stroke leaves on the page.
test "a bend that overlaps a street is joined to it, whichever came first" (
  angle: Degrees,
  along: Percent,
  miss: Miss,
) {
  main_road = [turned(-200, 0, angle), turned(200, 0, angle)]
  bend = [(-120, 120), (0, 0), (120, 120)].map(((x, y)) => turned(x + along - 50, y + miss, angle))
  middle = Segment { from: main_road[0], to: main_road[1] }
  overlaps = drawn([bend]).pieces.any(piece => middle.distance_to(piece.to) <= 10.5)
  if overlaps { expect groups_in_each_order(main_road, bend) == (1, 1) }
  if miss >= 14 { expect groups_in_each_order(main_road, bend) == (2, 2) }
}

type Gesture = draw(Spot, Spot) | rub(Spot) | nick(along: Percent) | retrace(from: Percent)

fn Streets.draw_and_check(edit self, from: Point, to: Point) {
  before = groups_of(self)
  @draw([from, to])
  after = groups_of(self)
  expect before.all(group => after.any(it => it.has_all(group)))
  if from.distance_to(to) >= piece_length { expect has_way_along(self, [from, to]) }
}

test "after any stroke there's an unbroken way along it, and nothing has come apart" (
  gestures: [Gesture; 10],
) {
  var latest = Segment { from: at(100, 200), to: at(300, 200) }
  var streets = drawn([[latest.from, latest.to]])
  for gesture in gestures {
    match gesture {
      :draw(from, to) => {
        latest = Segment { from: from.point(), to: to.point() }
        streets.draw_and_check(latest.from, latest.to)
      }
      :rub(spot) => streets.erase(spot.point(), 16.0)
      :nick(along) => streets.erase(latest.point_at(F64(along) / 100.0), 12.0)
      :retrace(from) => streets.draw_and_check(latest.point_at(F64(from) / 200.0), latest.to)
    }
  }
}

// It's a side of a block, so the two ends of a break are still joined by the long way round.
test "drawing over the breaks in a street brings back just what was rubbed out" (
  angle: Degrees,
  nicks: [(Percent, Miss); 3],
  start: Percent,
  shakes: [Shake; 6],
) {
  corners = [(-200, 0), (200, 0), (200, 160), (-200, 160), (-200, 0)]
  block =
    drawn(segments_of(corners.map(((x, y)) => turned(x, y, angle))).map(it => [it.from, it.to]))
  var streets = copy block
  for (along, miss) in nicks { streets.erase(turned(along - 50, miss / 2, angle), 16.0) }

  line = List.filled_by(6, i => turned((90 + start) * (2 * i - 5) / 5, shakes[i], angle))
  streets.draw(line)
  expect has_way_along(streets, line) and length_of(streets).is_near(length_of(block), 5.0)

  mended = copy streets
  streets.draw(line)
  expect streets == mended
}

test "a stroke from one street to the next joins them, however close they are" {
  for y in 416..=460 {
    var streets = drawn([high_street, [at(0, y), at(600, y)]])
    before = length_of(streets)
    streets.draw([at(300, 400), at(300, y)])
    expect has_way_along(streets, [at(300, 400), at(300, y)])
    expect length_of(streets).is_near(before + F64(y - 400), 0.001)
  }
}

test "tracing one street doesn't join it to another that runs close by" {
  streets: List<List<Point>> = [high_street, [at(0, 420), at(600, 420)]]
  wavering = List.filled_by(8, i => at(160 + 40 * i, 400 + 11 * (i % 2)))
  expect drawn(streets + [wavering]) == drawn(streets)
}

test "a stroke over a scrap of street doesn't lay a second one beside it" (
  angle: Degrees,
  shake: Shake,
) {
  line = [turned(-200, 0, angle), turned(200, 0, angle)]
  var streets = drawn([line])
  whole = length_of(streets)
  for x in [-40, 40] { streets.erase(turned(x, 0, angle), 24.0) }
  streets.draw([turned(-150, shake, angle), turned(150, -shake, angle)])
  expect group_count(streets) == 1 and length_of(streets).is_near(whole, 5.0)
}

test "a stroke over an old street closes a gap once the pen comes within 26" {
  side: List<Point> = [at(300, 200), at(300, 370)]
  for (line, groups) in [
    ([at(200, 400), at(400, 400)], 2),
    ([at(200, 394), at(400, 394)], 1),
    ([at(300, 250), at(300, 370)], 2),
    ([at(300, 250), at(300, 376)], 1),
  ] {
    expect group_count(drawn([high_street, side, line])) == groups
  }
}

test "a stroke that stops just short of itself closes the loop" {
  var streets = drawn([[at(100, 100), at(400, 100), at(400, 300), at(200, 300), at(200, 120)]])
  streets.erase(at(400, 200), 10.0)
  expect group_count(streets) == 1
}

test "a street that ends close to the one that it leaves isn't joined to it twice" {
  streets = drawn([high_street, [at(308, 400), at(328, 420)]])
  expect length_of(streets).is_near(428.3, 0.1)
}

// Drawing the last of these strokes again, from either end, has to change nothing.
fn expect_counted_once(lines: [List<Point>]) {
  (once, line) = (drawn(lines), lines[lines.size - 1])
  expect drawn(lines + [line]) == once
  expect drawn(lines + [line.reversed()]) == once
}

test "a stroke across a fork is bridged where it goes, and not again" {
  expect_counted_once([
    [at(104, 189), at(260, 148)],
    [at(293, 277), at(107, 154)],
    [at(200, 215), at(161, 111)],
  ])
  expect_counted_once([
    [at(184, 117), at(174, 142)],
    [at(221, 229), at(263, 150)],
    [at(131, 197), at(178, 114)],
    [at(292, 238), at(186, 256)],
    [at(232, 168), at(133, 289)],
    [at(199, 226), at(233, 279)],
  ])
}

// The last stroke starts 12 from the first street, until its own junction bends that away.
test "a stroke that's only just on a street isn't laid beside it the second time" {
  expect_counted_once([
    [at(256, 121), at(125, 195)],
    [at(141, 203), at(260, 250)],
    [at(196, 112), at(204, 294)],
    [at(205, 155), at(278, 191)],
    [at(205, 218), at(113, 284)],
    [at(149, 168), at(184, 218)],
  ])
}

test "a stroke that keeps within 14 of a street is a tracing, and one that's farther is new" {
  expect drawn([high_street, [at(150, 414), at(450, 414)]]) == drawn([high_street])
  expect length_of(drawn([high_street, [at(150, 415), at(450, 415)]])) >= 700.0
}

test "a stroke that stops 13 short of a street at each end still joins them" {
  streets = drawn([high_street, [at(0, 445), at(600, 445)], [at(300, 413), at(300, 432)]])
  expect group_count(streets) == 1 and length_of(streets) == 1045.0
}

test "a stroke that took two passes to settle adds nothing when it's drawn again" {
  expect_counted_once([
    [at(165, 202), at(196, 141), at(122, 181), at(203, 137)],
    [at(156, 119), at(126, 193), at(196, 154), at(120, 134)],
  ])
  expect_counted_once([
    [at(137, 212), at(204, 116), at(219, 148), at(114, 149)],
    [at(217, 143), at(198, 153), at(133, 146), at(179, 176)],
  ])
}

test "on a crowded sheet, drawing any stroke again adds nothing" (strokes: [[Spot; 4]; 6]) {
  var streets = Streets()
  for spots in strokes {
    line = spots.map(spot => spot.point())
    streets.draw(line)
    once = copy streets
    streets.draw(line)
    expect streets == once
  }
}

test "the eraser takes the pieces that it reaches, and leaves the rest" {
  whole = drawn([high_street])
  for (y, starts) in [(400, [276, 292, 308]), (416, [292]), (417, [])] {
    var streets = copy whole
    streets.erase(at(300, Y(y)), 16.0)
    expect whole.pieces.difference(streets.pieces).map(piece => Int(piece.from.x)) == starts
  }
}

// This is closer than the proof's limit, and is measured from the pen itself. The farthest junction
// is for a dead end that's 26 from the pen, on a street that's 26 beyond it.
test "a stroke makes no corner more than 55 from the pen, and keeps the pieces beyond that" (
  strokes: [[Spot; 3]; 6],
) {
  var streets = Streets()
  for spots in strokes {
    line = spots.map(spot => spot.point())
    before = copy streets
    streets.draw(line)
    old_corners = Set.of(before.pieces.keys().flat_map(piece => [piece.from, piece.to]))
    for corner in streets.pieces.keys().flat_map(piece => [piece.from, piece.to]) {
      expect old_corners.has(corner) or segments_of(line).any(it => it.distance_to(corner) <= 55.0)
    }

    for piece in before.pieces.difference(streets.pieces) {
      expect segments_of(line).any(it => it.gap_to(piece) <= 55.0)
    }
  }
}

test "on a crowded sheet, any two pieces that touch are joined" (strokes: [[Spot; 3]; 5]) {
  expect_touching_joined(drawn(strokes.map(spots => spots.map(spot => spot.point()))))
}
