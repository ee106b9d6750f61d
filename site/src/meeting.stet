// Ends of main road that are drawn close together meet, as if they had been drawn to one spot. Any
// ordinary street that was left between them would be a way across.
part of roads

// Takes a new road from one of its ends to each that's in reach, which may be its own other one.
fn meet_others(edit sketch: Sketch, own: End) {
  others = own.ends_in_reach(sketch)
  link(edit sketch, own, others)
  for other in others {
    for (end, met) in [(own, other), (other, own)] {
      spur = spurs.past_meeting(end, met, sketch) else continue
      for road in [end.road, met.road] { spurs.remove(edit sketch.main_roads[road], spur) }
    }
  }
}

// The new road takes the way to each of the other ends, but doesn't run on along that end's road,
// which would then need both ages there.
fn link(edit sketch: Sketch, own: End, others: [End]) {
  var overlap = List<Segment>()
  for other in others {
    way = way_between(edit sketch, own, other)
    sketch.main_roads[own.road].pieces.extend(way)
    overlap += ends.on_both(way, own, other, sketch)
  }

  edit pieces = sketch.main_roads[own.road].pieces
  while pieces.size > 1 {
    stops = Graph.of(pieces).stops()
    last =
      overlap.first_where(it => pieces.has(it) and stops.any(stop => it.ends_at(stop))) else break
    pieces.swap_remove(last)
  }
}

// It keeps to the two roads if it can, or else to streets. If they go a long way round, it's laid.
fn way_between(edit sketch: Sketch, own: End, other: End) -> List<Segment> {
  (from, to) = (own.corner, other.corner)
  longest = from.distance_to(to) + end_reach
  for pieces in [ends.pieces_of(own, other, sketch), sketch.streets.pieces] {
    if ways.between(from, to, Graph.of(pieces), longest: longest) is some(way) { return way }
  }

  sketch.streets.lay(from, to)
  keep_whole(edit sketch)
  ways.between(from, to, Graph.of(sketch.streets.pieces)) else panic("they've been joined")
}
