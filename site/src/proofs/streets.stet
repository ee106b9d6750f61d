// The lemmas behind the claim that drawing adds street only beside the stroke.
part of streets

// This is `end_reach` and `street_reach` together, and a little for rounding.
const longest_link = 41

// A stroke that began on the streets of `start`, and has got to one of its stretches.
spec data Progress { start: Streets, points: [Point], stretch: Segment }

spec fn Progress.allows(self, streets: Streets) -> Bool {
  is_stretch(@points, @stretch) and adds_only_along(@start, streets, @points)
}

// A change within `margin` of a zone suits any stroke that passes close enough to that zone.
spec fn adds_only_within(before: Streets, after: Streets, zone: Segment, margin: Int) -> Bool {
  every progress: Progress {
    if progress.allows(before)
        and progress.stretch.surrounds(zone.from, stroke_reach - margin)
        and progress.stretch.surrounds(zone.to, stroke_reach - margin) {
      progress.allows(after)
    }
  }
}

proof fn begin_stretch(start: Streets, streets: Streets, points: [Point], first: Int, last: Int) {
  require adds_only_along(start, streets, points)
    and 0 <= first <= last < points.size
    and last <= first + 4

  spec stretch = Segment { from: points[first], to: points[last] }
  claim Progress { start, points, stretch }.allows(streets)
}

spec fn joins(piece: Segment, a: Point, b: Point) -> Bool {
  (piece.from, piece.to) == (a, b) or (piece.from, piece.to) == (b, a)
}

proof fn splitting_adds_within(before: Streets, after: Streets, whole: Segment, point: Point) {
  require before.pieces.has(whole) and whole.surrounds(point, 0)
  require every piece in after.pieces {
    before.pieces.has(piece) or joins(piece, whole.from, point) or joins(piece, point, whole.to)
  }

  claim adds_only_within(before, after, Segment.dot(point), 0)
}

// What's near a point that's near a corner is fairly near that corner.
proof fn met_is_close(point: Point, reach: Int, corner: Point, moved: Int) {
  require 0 <= reach and 0 <= moved and reach + moved == 38
  claim every piece: Segment {
    if piece.distance_to(point) <= F64(reach) and point.distance_to(corner) <= F64(moved) {
      piece.distance_to(corner) <= F64(longest_link)
    }
  } by {
    geometry.distance_grows_slowly(piece, point, reach, corner, moved)
  }
}
