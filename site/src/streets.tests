import ./helpers { at, drawn }

fn Streets.length(self) -> F64 { @pieces.keys().sum(piece => piece.length()) }

// How many separate groups of streets there are.
fn Streets.group_count(self) -> Int {
  var groups = List<Set<Point>>()
  for piece in @pieces {
    var joined = Set.of([piece.from, piece.to])
    for group in groups.filter(it => it.has(piece.from) or it.has(piece.to)) {
      joined.add_all(group)
    }

    groups.retain(it => not it.has(piece.from) and not it.has(piece.to))
    groups.push(joined)
  }

  groups.size
}

const high_street: List<Point> = [at(100, 400), at(500, 400)]

test "streets that cross are joined, and keep their length" {
  streets = drawn([high_street, [at(315, 200), at(315, 600)]])
  expect streets.group_count() == 1 and streets.length() == 800.0
}

test "a street that stops just short of another, or just past it, meets it" {
  for y in [380, 392, 400, 409] {
    streets = drawn([high_street, [at(315, 200), Point.near(315.0, F64(y))]])
    expect streets.group_count() == 1 and streets.length() == 600.0
  }
}

test "a crossing right beside the end of a piece uses that end" {
  streets = drawn([high_street, [at(307, 200), at(307, 600)]])
  expect streets.pieces.count(piece => piece.from == at(308, 400) or piece.to == at(308, 400)) == 4
}

test "streets that keep their distance stay apart" {
  expect drawn([high_street, [at(300, 200), at(300, 370)]]).group_count() == 2
  expect drawn([high_street, [at(100, 430), at(500, 430)]]).group_count() == 2
}

test "going over a street again adds nothing, however shaky the hand" {
  shaky: List<Point> = [at(498, 405), at(400, 392), at(250, 409), at(103, 396)]
  expect drawn([high_street, shaky]) == drawn([high_street])
}

test "a stroke that follows a street and then turns off adds only the turning" {
  streets = drawn([high_street, [at(100, 403), at(300, 403), at(300, 600)]])
  expect streets.group_count() == 1 and streets.length().is_near(600.0, 3.0)
}

test "a stroke that doubles back on itself is one street" {
  expect drawn([[at(100, 400), at(500, 400), at(100, 404)]]).length().is_near(400.0, 8.0)
}

test "a loop closes, so cutting it once leaves it in one piece" {
  var streets = drawn([[at(100, 100), at(300, 100), at(300, 300), at(100, 300), at(103, 104)]])
  streets.erase(at(300, 200), 10.0)
  expect streets.group_count() == 1
  streets.erase(at(200, 300), 10.0)
  expect streets.group_count() == 2
}

test "a dot draws nothing" {
  expect drawn([[], [at(5, 5)], [at(5, 5), at(9, 9)]]).pieces.is_empty()
}

test "two long strokes that touch are always joined" (a: Segment, b: Segment) {
  if a.touches(b) and a.length() > 40.0 and b.length() > 40.0 {
    expect drawn([[a.from, a.to], [b.from, b.to]]).group_count() == 1
  }
}

test "one stroke is one group, and drawing it again adds next to nothing" (corners: [Point; 4]) {
  line: List<Point> = corners.map(it => it)
  once = drawn([line])
  expect once.group_count() <= 1
  expect drawn([line, line]).length() <= once.length() + 3.0 * piece_length
}
