import ./geometry { X, Y }
import ./helpers { at, drawn }
import ./street_helpers {
  Degrees, Miss, Percent, Shake, Spot, expect_touching_joined, group_count, groups_of,
  has_way_along, high_street, length_of, turned,
}

fn merged(take ours: Streets, theirs: Streets) -> Streets {
  ours.merge(theirs)
  ours
}

// A 16 m piece is gone from the middle, so drawing either half again would close the gap.
fn nicked_high_street() -> Streets {
  var streets = drawn([high_street])
  streets.erase(at(300, 414), 16.0)
  streets
}

test "streets that are clear of ours come over piece for piece, with their gaps" {
  (ours, theirs) = (drawn([[at(100, 100), at(500, 100)]]), nicked_high_street())
  expect merged(ours, theirs).pieces == ours.pieces.union(theirs.pieces)
  expect group_count(merged(ours, theirs)) == 3
}

test "streets that cross are joined, and keep their length" (
  angle: Degrees,
  along: Percent,
  slant: Percent,
  shift: Miss,
) {
  ours = drawn([[turned(-200, 0, angle), turned(200, 0, angle)]])
  theirs = drawn([
    [
      turned(along + 3 * slant - 200, 150 + shift, angle),
      turned(along + 100 - 3 * slant, -150, angle),
    ],
  ])

  both = merged(ours, theirs)
  expect group_count(both) == 1
    and length_of(both).is_near(length_of(ours) + length_of(theirs), 5.0)
}

test "a street that both have drawn counts once, however shaky the hands" (
  angle: Degrees,
  shakes: [(Shake, Shake); 11],
  shift: Shake,
) {
  ours = drawn([List.filled_by(11, i => turned(40 * i - 200, shakes[i].0, angle))])
  theirs = drawn([List.filled_by(11, i => turned(39 * i - 195, shakes[i].1 + 2 * shift, angle))])
  expect merged(ours, theirs) == ours
}

test "a street that keeps within 14 of ours is the same one, and one that's farther is new" {
  ours = drawn([high_street])
  expect merged(ours, drawn([[at(150, 414), at(450, 414)]])) == ours
  expect length_of(merged(ours, drawn([[at(150, 415), at(450, 415)]]))) >= 700.0
}

test "a street that goes on past the end of ours adds only the rest" {
  for end in 200..=232 {
    both = merged(drawn([[at(100, 400), at(X(end), 400)]]), drawn([high_street]))
    expect group_count(both) == 1 and length_of(both) == 400.0
  }
}

test "a side street moves over to our drawing of the street that it leaves, and not past it" {
  for y in 386..=414 {
    theirs = drawn([[at(100, y), at(500, y)], [at(300, y), at(300, 200)]])
    both = merged(drawn([high_street]), theirs)
    expect group_count(both) == 1 and length_of(both) == 600.0
  }
}

test "a gap on either map is closed by the other's street, and one on both stays" {
  (whole, nicked) = (drawn([high_street]), nicked_high_street())
  expect merged(whole, nicked) == whole and merged(nicked, whole) == whole
  expect merged(nicked, nicked) == nicked
  for start in 101..=132 {
    mended = merged(nicked, drawn([[at(X(start), 405), at(480, 405)]]))
    expect mended == whole
  }
}

test "a short street between two of ours comes over, though both its ends are on them" {
  for y in 416..=460 {
    pair: List<List<Point>> = [high_street, [at(0, y), at(600, y)]]
    theirs = drawn(pair + [[at(300, 400), at(300, y)]])
    both = merged(drawn(pair), theirs)
    expect has_way_along(both, [at(300, 400), at(300, y)]) and length_of(both) == length_of(theirs)
  }
}

fn groups_each_way(a: Streets, b: Streets) -> (Int, Int) {
  (group_count(merged(a, b)), group_count(merged(b, a)))
}

// The road is along the x axis, and the side street stops `miss` short of it.
test "a dead end within 26 of the other map's street is joined to it, and no other" (
  angle: Degrees,
  along: Percent,
  slant: Percent,
  miss: Miss,
) {
  road = drawn([[turned(-200, 0, angle), turned(200, 0, angle)]])
  side = drawn([[turned(along + 6 * slant - 350, 150, angle), turned(along - 50, miss, angle)]])
  if miss < 25 { expect groups_each_way(road, side) == (1, 1) }
  if miss > 27 { expect groups_each_way(road, side) == (2, 2) }
}

test "a dead end that comes in at a shallow angle isn't taken for a street on both maps" {
  road = drawn([[turned(-200, 0, 51), turned(200, 0, 51)]])
  expect groups_each_way(road, drawn([[turned(-293, 150, 51), turned(7, 12, 51)]])) == (1, 1)
}

test "two streets that stop short of each other are joined across 26, and not 27" {
  for gap in 0..=27 {
    (west, east) = (drawn([high_street]), drawn([[at(X(500 + gap), 400), at(900, 400)]]))
    expect groups_each_way(west, east) == if gap <= 26 { (1, 1) } else { (2, 2) }
    expect length_of(merged(west, east)) == if gap <= 26 { 800.0 } else { 773.0 }
  }
}

test "a bend that overlaps the other map's street is joined to it" {
  for y in 384..=400 {
    bend = drawn([[at(204, y - 128), at(300, y), at(396, y - 128)]])
    expect groups_each_way(drawn([high_street]), bend) == if y >= 388 { (1, 1) } else { (2, 2) }
  }
}

test "a street that stops just short of their junction doesn't move it" {
  theirs = drawn([[at(600, 400), at(1000, 400)], [at(600, 400), at(600, 720)]])
  for end in 574..=596 {
    both = merged(drawn([[at(200, 400), at(X(end), 400)]]), theirs)
    expect both.pieces.has_all(theirs.pieces) and length_of(both) == 1120.0
  }
}

test "a gap stays when the other map's street joins on close by" {
  side = drawn([[at(260, 200), at(260, 380)]])
  expect groups_each_way(nicked_high_street(), side) == (2, 2)
}

test "a side street that's been rubbed away from a street on both maps stays away" {
  var nicked = drawn([high_street, [at(308, 400), at(308, 208)]])
  nicked.erase(at(308, 392), 2.0)
  expect merged(drawn([high_street]), nicked) == nicked
  expect merged(nicked, drawn([high_street])) == nicked
}

test "a street that's new since the last merge comes over as it is, even at a shallow angle" {
  for y in 410..=700 by 10 {
    theirs = drawn([high_street, [at(60, 800 - y), at(540, y)]])
    expect length_of(merged(drawn([high_street]), theirs)).is_near(length_of(theirs), 0.5)
  }
}

test "a short cut that's new since the last merge isn't taken for the way round the corner" {
  corner: List<List<Point>> = [high_street, [at(308, 200), at(308, 600)]]
  theirs = drawn(corner + [[at(230, 500), at(408, 322)]])
  expect length_of(merged(drawn(corner), theirs)).is_near(length_of(theirs), 0.5)
}

type Mark = street(Spot, Spot, Spot) | rub(Spot)

fn marked(take streets: Streets, marks: [Mark]) -> Streets {
  for mark in marks {
    match mark {
      :street(from, bend, to) => streets.draw([from.point(), bend.point(), to.point()])
      :rub(spot) => streets.erase(spot.point(), 16.0)
    }
  }

  streets
}

fn Streets.corners(self) -> Set<Point> { Set.of(@pieces.keys().flat_map(it => [it.from, it.to])) }

// Each group of either map lies along one group of the two together, and nothing is far from both.
fn expect_all_of_both(ours: Streets, theirs: Streets) {
  both = merged(ours, theirs)
  groups = groups_of(both)
  expect groups_of(ours).all(group => groups.any(it => it.has_all(group)))
  for group in groups_of(theirs) {
    expect groups.any(
      it => group.all(corner => both.pieces_near(corner, 15.0).any(piece => it.has(piece.from)))
    )
  }

  // A junction may be on a piece that has moved up to 14, and may itself move 3.
  for corner in both.corners() {
    expect [ours, theirs].any(it => it.piece_near(corner, 17.0) is not none)
  }

  // A piece that's out of the other map's reach is there just as it was.
  for (one, other) in [(ours, theirs), (theirs, ours)] {
    for piece in one.pieces.difference(both.pieces) {
      expect other.pieces.any(it => it.gap_to(piece) <= 48.0)
    }
  }

  expect merged(both, theirs) == both
}

test "on crowded sheets, all of both maps is there and still joined, and again adds nothing" (
  shared: [Mark; 3],
  our_own: [Mark; 4],
  their_own: [Mark; 4],
) {
  start = marked(Streets(), shared)
  expect_all_of_both(marked(start, our_own), marked(start, their_own))
}

test "on crowded sheets, any two pieces that touch are joined" (strokes: [[Spot; 3]; 6]) {
  lines = strokes.map(spots => spots.map(spot => spot.point()))
  expect_touching_joined(merged(drawn(lines[..3]), drawn(lines[3..])))
}

// A file that's been edited by hand can have pieces of any length, which cross with no junction.
fn unjoined(pieces: [Segment]) -> Streets {
  var streets = Streets()
  for piece in pieces { streets.add(piece.from, piece.to) }
  streets
}

fn expect_to_settle(ours: [Segment], theirs: [Segment]) {
  both = merged(unjoined(ours), unjoined(theirs))
  expect unjoined(theirs).corners().all(corner => both.piece_near(corner, 15.0) is not none)
}

test "the long pieces of an edited file still merge" (ours: [Segment; 6], theirs: [Segment; 6]) {
  expect_to_settle(ours, theirs)
}

fn lines_between(ends: [(X, Y, X, Y)]) -> List<Segment> {
  ends.map(((x, y, to_x, to_y)) => Segment { from: at(x, y), to: at(to_x, to_y) })
}

test "a piece isn't laid from the far end of one of ours that forks away from it" {
  ours = unjoined(lines_between([(0, 0, 55, 240)]))
  theirs = unjoined(lines_between([(0, 0, 217, 363)]))
  expect merged(ours, theirs).pieces == ours.pieces.union(theirs.pieces)
}

test "a long piece that its junctions bend onto another isn't laid again and again" {
  ours = lines_between([
    (545, 163, 609, 665), (609, 665, 772, 316), (539, 748, 741, 764), (522, 485, 549, 190),
    (710, 741, 763, 631), (105, 165, 131, 171), (162, 667, 489, 335),
  ])
  theirs = lines_between([
    (141, 212, 208, 204), (411, 115, 582, 415), (234, 736, 697, 185), (167, 451, 697, 185),
    (592, 512, 653, 177), (560, 696, 710, 234), (500, 137, 787, 670),
  ])
  expect_to_settle(ours, theirs)
}
