// The lemmas behind the claim that drawing adds street only beside the stroke.
part of streets

// The lemmas count in whole units of the sheet, which each of the named distances is.
fn whole(distance: F64) -> Int { distance.to_int_clamped() }

// A dead end may link to a street that the pen is on, as the pen passes in reach of that end.
const longest_link = whole(end_reach + street_reach) + distance_rounding

// A junction moves to save making a sliver, and so can the next one that's laid from it.
const most_moved = 2 * whole(sliver_length)

// A stroke that began on the streets of `start`, and has got to one of its stretches.
spec data Progress { start: Streets, points: [Point], stretch: Segment }

spec fn Progress.allows(self, streets: Streets) -> Bool {
  is_stretch(@points, @stretch) and adds_only_along(@start, streets, @points)
}

// A change within `margin` of a zone suits any stroke that passes close enough to that zone.
spec fn adds_only_within(before: Streets, after: Streets, zone: Segment, margin: Int) -> Bool {
  every progress: Progress {
    if progress.allows(before)
        and progress.stretch.surrounds(zone.from, stroke_reach - margin)
        and progress.stretch.surrounds(zone.to, stroke_reach - margin) {
      progress.allows(after)
    }
  }
}

proof fn begin_stretch(start: Streets, streets: Streets, points: [Point], first: Int, last: Int) {
  require adds_only_along(start, streets, points)
    and 0 <= first <= last < points.size
    and last <= first + 4

  spec stretch = Segment { from: points[first], to: points[last] }
  claim Progress { start, points, stretch }.allows(streets)
}

spec fn joins(piece: Segment, a: Point, b: Point) -> Bool {
  (piece.from, piece.to) == (a, b) or (piece.from, piece.to) == (b, a)
}

proof fn splitting_adds_within(before: Streets, after: Streets, cut: Segment, point: Point) {
  require before.pieces.has(cut) and cut.surrounds(point, 0)
  require every piece in after.pieces {
    before.pieces.has(piece) or joins(piece, cut.from, point) or joins(piece, point, cut.to)
  }

  claim adds_only_within(before, after, Segment.dot(point), 0)
}

// What's near a point that's near a corner is fairly near that corner.
proof fn met_is_close(point: Point, reach: F64, corner: Point, moved: F64) {
  require (reach, moved) == (end_reach, street_reach) or (reach, moved) == (street_reach, end_reach)
  claim every piece: Segment {
    if piece.distance_to(point) <= reach and point.distance_to(corner) <= moved {
      piece.distance_to(corner) <= F64(longest_link)
    }
  } by {
    geometry.distance_grows_slowly(piece, point, whole(reach), corner, whole(moved))
  }
}
