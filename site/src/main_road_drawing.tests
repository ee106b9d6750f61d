// Which pieces of street are main road, after a stroke, a merge or the eraser.
import ./atlas { Atlas }
import ./geometry { Point, Segment, X, Y, segments_of }
import ./helpers {
  at, crossing, draw_main, ends_in, ends_of, is_whole, mill_road, sheet_with, town, with_main,
}
import ./roads { draw_main_road, draw_street, erase, merge_streets }
import ./sketch { MainRoad }
import ./stroke

test "on blank paper, a main road is what Street would have drawn" (corners: [Point; 3]) {
  line: List<Point> = corners.map(it => it)
  var sketch = sheet_with([])
  is_drawn = draw_main_road(edit sketch, line, "", 10)
  if line[0].distance_to(line[2]) > 26.0 {
    expect sketch.streets == sheet_with([line]).streets
  } else {
    // Its two ends meet, which can take a piece of street between them.
    gap = Segment { from: line[0], to: line[2] }
    more = sketch.streets.pieces.difference(sheet_with([line]).streets.pieces)
    expect more.all(piece => piece.touches(gap))
  }

  expect is_drawn == not sketch.streets.pieces.is_empty()
  if sketch.main_roads.first() is some(road) {
    expect is_whole(road, sketch)

    // A stroke that doubles back can lay street on itself, and so can the tip of a sharp bend.
    if not segments_of(line)[0].is_alongside(segments_of(line)[1]) {
      left_out = sketch.streets.pieces.difference(road.pieces)
      expect left_out.all(piece => piece.distance_to(line[1]) <= 32.0)
    }
  }
}

test "a tracing runs on to a dead end that's 26 from the pen, and not 27" {
  traced = with_main(sheet_with([mill_road]), [at(146, 496), at(1053, 496)])
  expect ends_in(traced) == [(120, 496), (1048, 496)]
  expect traced.streets == sheet_with([mill_road]).streets
}

test "a tracing runs on across a junction to its own dead end, and not up a stub" {
  lines: List<List<Point>> = [mill_road, [at(136, 400), at(136, 516)], [at(600, 496), at(600, 516)]]
  traced = with_main(sheet_with(lines), [at(136, 496), at(600, 496)])
  expect ends_in(traced) == [(120, 496), (600, 496)]
}

test "a tracing that stops beside a crossroads doesn't turn into the cross street" {
  lines: List<List<Point>> = [mill_road, [at(600, 404), at(600, 724)]]
  expect ends_in(with_main(sheet_with(lines), [at(120, 485), at(600, 485)]))
    == [(120, 496), (600, 496)]
}

test "a bend that dips into a side street doesn't make a spur of it" {
  old_streets = sheet_with([[at(600, 200), at(600, 600)], [at(613, 393), at(500, 385)]])
  line = [at(400, 400), at(540, 370), at(600, 418), at(660, 370), at(800, 400)]
  expect ends_in(with_main(old_streets, line)) == [(400, 400), (800, 400)]
}

test "a tracing that goes out and back takes the whole street" {
  traced = with_main(sheet_with([mill_road]), [at(600, 496), at(1070, 499), at(125, 493)])
  expect traced.main_roads[0].pieces == traced.streets.pieces
}

test "a stroke round a block takes the long way, and a ring is closed" {
  block: List<Point> = [at(200, 200), at(400, 200), at(400, 264), at(200, 264), at(200, 200)]
  old_streets = sheet_with(segments_of(block).map(side => [side.from, side.to]))
  expect with_main(old_streets, block[..4]).main_roads[0].pieces.size
    == old_streets.streets.pieces.size - 4
  ring = with_main(old_streets, block[..4] + [at(200, 220)])
  expect ring.main_roads[0].pieces == ring.streets.pieces
}

test "a main road that stops just short of a street runs on to it, whichever came first" {
  for gap in [5, 13, 20, 26] {
    cross: List<Point> = [at(X(1080 + gap), 300), at(X(1080 + gap), 700)]
    var road_first = with_main(sheet_with([]), mill_road)
    draw_street(edit road_first, cross)
    for sketch in [road_first, with_main(sheet_with([cross]), mill_road)] {
      expect ends_in(sketch).map(end => end.0) == [120, 1080 + gap]
    }
  }
}

test "a stroke that keeps by one corner is still a main road" {
  sketch = with_main(sheet_with([]), [at(0, 16), at(0, 0), at(0, 16)])
  expect ends_in(sketch) == [(0, 0), (0, 16)]
  hook = with_main(sheet_with([]), [at(0, 10), at(7, 20), at(7, 0)])
  expect hook.main_roads[0].pieces == hook.streets.pieces
}

test "a stroke that's too short to have a way along it leaves nothing" {
  var sketch = sheet_with([mill_road])
  expect not draw_main_road(edit sketch, [at(600, 490), at(600, 506)], "", 10)
  expect sketch == sheet_with([mill_road])
}

type Along = Int where 200 <= it <= 1000
type Near = Int where 440 <= it <= 550
type Shake = Int where -9 <= it <= 9

test "a shaky tracing takes just the street under it, whatever crosses that" (
  others: [(Along, Along); 4],
  shakes: [Shake; 13],
) {
  var sketch = with_main(sheet_with([]), mill_road)
  for (top, bottom) in others { draw_street(edit sketch, [at(top, 100), at(bottom, 790)]) }
  tracing = List.filled_by(13, i => at(X(120 + 80 * i), Y(496 + shakes[i])))
  traced = with_main(sketch, tracing)
  expect is_whole(traced.main_roads[1], traced) and ends_in(traced) == [(120, 496), (1080, 496)]
  expect traced.main_roads[1].corners().all(corner => corner.y == 496)
}

test "streets that are drawn later leave a main road whole, and no longer" (
  others: [(Along, Near, Along, Near); 6],
  bend: Near,
) {
  var sketch = with_main(sheet_with([]), [at(120, 496), at(600, bend), at(1080, 496)])
  length = sketch.main_roads[0].pieces.keys().sum(piece => piece.length())
  for (x, y, to_x, to_y) in others { draw_street(edit sketch, [at(x, y), at(to_x, to_y)]) }
  road = sketch.main_roads[0]
  expect is_whole(road, sketch) and ends_in(sketch) == [(120, 496), (1080, 496)]
  expect road.pieces.keys().sum(piece => piece.length()).is_near(length, 5.0)
}

test "streets that are merged in leave a main road whole, and no longer" (
  others: [(Along, Near, Along, Near); 6],
  bend: Near,
) {
  var sketch = with_main(sheet_with([]), [at(120, 496), at(600, bend), at(1080, 496)])
  length = sketch.main_roads[0].pieces.keys().sum(piece => piece.length())
  theirs = sheet_with(others.map(((x, y, to_x, to_y)) => [at(x, y), at(to_x, to_y)]))
  merge_streets(edit sketch, theirs.streets)
  road = sketch.main_roads[0]
  expect is_whole(road, sketch) and ends_in(sketch) == [(120, 496), (1080, 496)]
  expect road.pieces.keys().sum(piece => piece.length()).is_near(length, 5.0)
}

test "a main road that stops just short of a street that's merged in runs on to it" {
  for gap in [5, 13, 20, 26] {
    var sketch = with_main(sheet_with([]), mill_road)
    merge_streets(
      edit sketch,
      sheet_with([[at(X(1080 + gap), 300), at(X(1080 + gap), 700)]]).streets,
    )
    expect ends_in(sketch).map(end => end.0) == [120, 1080 + gap]
  }
}

test "the eraser takes a crossing with its corner, and a main road with its last piece" {
  var sketch = with_main(sheet_with([]), mill_road)
  sketch.main_roads[0].crossings = [crossing("A", at(280, 496), 7), crossing("B", at(312, 496), 7)]
  erase(edit sketch, [at(280, 496)], 16.0)
  expect ends_in(sketch).map(end => end.0) == [120, 248, 312, 1080]
  expect sketch.main_roads[0].crossings.map(it => it.name) == ["B"]
  erase(edit sketch, stroke.evened(mill_road, 8.0), 16.0)
  expect sketch == sheet_with([])
}

type Close = Int where 100 <= it <= 300

type Gesture =
  | street(Close, Close, Close, Close)
  | road(Close, Close, Close, Close)
  | rub(Close, Close)

// Everything happens in one small square, so that strokes and rubbings often overlap.
test "on a crowded sheet, a main road is an unbroken way from one end of its stroke to the other" (
  gestures: [Gesture; 10],
) {
  var sketch = sheet_with([])
  for gesture in gestures {
    match gesture {
      :street(x, y, to_x, to_y) => draw_street(edit sketch, [at(x, y), at(to_x, to_y)])
      :rub(x, y) => erase(edit sketch, [at(x, y)], 16.0)
      :road(x, y, to_x, to_y) => {
        line = Segment { from: at(x, y), to: at(to_x, to_y) }
        if line.length() < 48.0 { continue }
        older_ends = sketch.main_roads.flat_map(it => ends_of(it) + it.tips.map(tip => tip.pen))
        draw_main(edit sketch, [line.from, line.to], "", 10)
        road = sketch.main_roads[sketch.main_roads.size - 1]
        expect is_whole(road, sketch)

        // It leaves its stroke, or stops short, only to meet another road's end.
        for corner in road.corners().filter(it => line.distance_to(it) > 48.0) {
          expect older_ends.any(end => end.distance_to(corner) <= 30.0)
        }

        for tip in [line.from, line.to] {
          gap = road.pieces.map(it => it.distance_to(tip)).min() else 999.0
          expect gap <= 30.0
            or (gap <= 56.0 and older_ends.any(end => end.distance_to(tip) <= 56.0))
        }
      }
    }

    expect sketch.main_roads.all(road => sketch.streets.pieces.has_all(road.pieces))
  }
}

test "a main road from a file that's been edited by hand doesn't break the page" (
  strays: [Segment; 3],
  stray_crossing: Point,
) {
  var sketch = town()
  first = sketch.streets.pieces.key_at(0)
  pieces = Set.of([first.reversed(), Segment.dot(first.to)] + strays.map(it => it))
  for odd in [pieces, Set()] {
    crossings = [crossing("", stray_crossing, 4)]
    sketch.main_roads.push(MainRoad { name: "", allowed_at: 12, pieces: odd, crossings })
  }

  expect Atlas.of(sketch).visits.size == 3
  draw_street(edit sketch, [at(200, 400), at(200, 600)])
  expect sketch.main_roads.all(road => sketch.streets.pieces.has_all(road.pieces))
}
