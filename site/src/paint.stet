// A territory as dabs of paint. Each has a line of color along its street, and a wide, pale wash.
import ./geometry { Point, Segment, Stretch, come_within }
import ./sketch { Age, Barrier, MainRoad, Sketch, last_age, never_opens }
import ./territory { Coloring, Territory, counted_in }

// No wash spreads farther than this from its street.
pub const wash_radius = 38

// On a main road that can't be crossed yet, a `stripe` on each side that's used replaces the line.
pub type Coat = wash | line | stripe

// `stretch` points away from home, and starts `distance` ticks from there, by road. From
// `open_age` on, any main road that it's on may be crossed.
pub data Dab { stretch: Stretch, distance: Int, age: Age, wash_age: Int = 0, open_age: Int }

pub fn dabs_of(territory: Territory, sketch: Sketch) -> List<Dab> {
  claim is_painted(territory, result)
  claim every dab in result { is_wash_held(dab, sketch) and is_line_held(dab, sketch) }

  territory.colors.map(color => {
    link = territory.network.links[color.step.link]
    along = Stretch {
      piece: link.segment,
      length: link.length,
      start: color.span.start,
      end: color.span.end,
    }

    stretch = if color.step.to == link.from { along } else { along.reversed() }
    Dab {
      stretch,
      distance: color.distance,
      age: color.age,
      wash_age: wash_age_of(stretch.piece, sketch),
      open_age: open_age_of(link.segment, sketch),
    }
  })
}

// There's a dab for each colored span and for nothing else, and at every age the dabs are as long
// as the figure that's given.
pub spec fn is_painted(territory: Territory, dabs: [Dab]) -> Bool {
  colors = territory.colors
  are_paired = dabs.size == colors.size and every i in 0..colors.size {
    dabs[i].age == colors[i].age and is_stretch_of(dabs[i].stretch, colors[i], territory)
  }

  are_paired and every age in 0..=last_age { painted_length(dabs, age) == counted_in(colors, age) }
}

spec fn painted_length(dabs: [Dab], age: Int) -> Int {
  dabs.sum(dab => if dab.age <= age { dab.stretch.end - dab.stretch.start } else { 0 })
}

// It's just the colored span of its link, either way round.
pub spec fn is_stretch_of(stretch: Stretch, color: Coloring, territory: Territory) -> Bool {
  (start, end) = (color.span.start, color.span.end)
  territory.network.links.get(color.step.link) is some(link)
    and stretch.length == link.length
    and ((stretch.piece == link.segment and (stretch.start, stretch.end) == (start, end))
      or (stretch.piece == link.segment.reversed()
        and (stretch.start, stretch.end) == (link.length - end, link.length - start)))
}

// A dab has no wash for as long as a barrier or main road that it would spread over is closed.
pub spec fn is_wash_held(dab: Dab, sketch: Sketch) -> Bool {
  is_held_by_barriers = every barrier in sketch.barriers {
    if is_by_barrier(dab.stretch.piece, barrier) {
      dab.wash_age >= (barrier.allowed_at else never_opens)
    }
  }

  is_held_by_barriers and every road in sketch.main_roads {
    if is_by_road(dab.stretch.piece, road) { dab.wash_age >= (road.allowed_at else never_opens) }
  }
}

// It has no line down the middle for just as long as a main road that it's on is closed.
pub spec fn is_line_held(dab: Dab, sketch: Sketch) -> Bool {
  every age in 0..=last_age {
    (dab.open_age > age) == is_parted(dab.stretch.piece, sketch, age)
  }
}

// The piece, either way round, is on a main road that can't be crossed at this age.
pub spec fn is_parted(piece: Segment, sketch: Sketch, age: Int) -> Bool {
  any road in sketch.main_roads {
    (road.pieces.has(piece) or road.pieces.has(piece.reversed()))
      and not road.obstacle().allows(age)
  }
}

// The age from which every main road that the piece is on may be crossed.
pub fn open_age_of(piece: Segment, sketch: Sketch) -> Int {
  claim every age in 0..=last_age { (result > age) == is_parted(piece, sketch, age) }

  var age = 0
  for road in sketch.main_roads {
    if road.pieces.has(piece) or road.pieces.has(piece.reversed()) {
      age = max(age, road.obstacle().opens_at())
    }
  }

  age
}

pub spec fn is_by_road(segment: Segment, road: MainRoad) -> Bool {
  any piece in road.pieces { come_within(segment, piece, wash_radius - 1) }
}

pub spec fn is_by_barrier(segment: Segment, barrier: Barrier) -> Bool {
  any i in 1..barrier.line.size {
    come_within(
      segment,
      Segment { from: barrier.line[i - 1], to: barrier.line[i] },
      wash_radius - 1,
    )
  }
}

// A wash would spread over a barrier or main road that it's near, so it waits until they're open.
fn wash_age_of(segment: Segment, sketch: Sketch) -> Int {
  claim every barrier in sketch.barriers {
    if is_by_barrier(segment, barrier) { result >= (barrier.allowed_at else never_opens) }
  }

  claim every road in sketch.main_roads {
    if is_by_road(segment, road) { result >= (road.allowed_at else never_opens) }
  }

  var age = 0
  for barrier in sketch.barriers {
    if is_close_to(segment, barrier.line) { age = max(age, barrier.obstacle().opens_at()) }
  }

  for road in sketch.main_roads {
    if road.pieces.any(piece => are_close(segment, piece)) {
      age = max(age, road.obstacle().opens_at())
    }
  }

  age
}

fn is_close_to(segment: Segment, line: [Point]) -> Bool {
  claim result or every i in 1..line.size {
    not come_within(segment, Segment { from: line[i - 1], to: line[i] }, wash_radius - 1)
  }

  for i in 1..line.size {
    if are_close(segment, Segment { from: line[i - 1], to: line[i] }) { return true }
  }

  false
}

fn are_close(a: Segment, b: Segment) -> Bool {
  claim if come_within(a, b, wash_radius - 1) { result } by {
    geometry.gap_is_true(a, b, wash_radius - 1)
  }

  if not a.is_boxed_with(b, margin: wash_radius) { return false }
  gaps = [a.distance_to(b.from), a.distance_to(b.to), b.distance_to(a.from), b.distance_to(a.to)]
  a.touches(b) or gaps.any(gap => gap <= F64(wash_radius))
}

// How far from home one birthday's color has got, when it has seeped `share` of the way out.
fn front_of(dabs: [Dab], share: F64) -> Int? {
  nearest = try dabs.map(dab => dab.distance).min()
  farthest = try dabs.map(dab => dab.distance + dab.stretch.end - dab.stretch.start).max()
  nearest + (F64(farthest - nearest) * share).ceil().to_int_clamped()
}

// The part of the dabs that's wet, when the color has got to `front`.
fn seeped(dabs: [Dab], front: Int) -> List<Dab> {
  claim every wet in result {
    any dab in dabs {
      wet == Dab { ..dab, stretch: wet.stretch } and is_start_of(wet.stretch, dab.stretch)
    }
  }

  dabs.filter(dab => dab.distance < front).map(dab => dab.up_to(front))
}

// The dab as far as a front that has passed its start.
fn Dab.up_to(self, front: Int) -> Dab {
  claim result == Dab { ..self, stretch: result.stretch } and is_start_of(result.stretch, @stretch)

  end = min(@stretch.start + front - @distance, @stretch.end)
  Dab { ..self, stretch: Stretch { ..@stretch, end } }
}

// The part begins where the whole does, and goes no farther.
pub spec fn is_start_of(part: Stretch, whole: Stretch) -> Bool {
  (part.piece, part.length, part.start) == (whole.piece, whole.length, whole.start)
    and part.end <= whole.end
}

// What's drawn at `age` in one birthday's color, when `share` of that has seeped out. The wash and
// the line are made of the `dabs`, and the `stripes` seep out together with them.
pub fn layer(
  dabs: [Dab],
  stripes: [Dab],
  coat: Coat,
  birthday: Age,
  age: Age,
  share: F64,
) -> List<Stretch> {
  spec of_coat = if coat is :stripe { stripes } else { dabs }
  claim if share >= 1.0 {
    result == of_coat.filter(dab => is_in_layer(dab, coat, birthday, age)).map(dab => dab.stretch)
  }

  claim every part in result {
    any dab in of_coat {
      is_in_layer(dab, coat, birthday, age) and is_start_of(part, dab.stretch)
    }
  }

  shown = (if coat is :stripe { stripes } else { dabs }).filter(
    dab => dab.age == birthday and dab.has_coat(coat, age)
  )
  if share >= 1.0 or shown.is_empty() { return shown.map(dab => dab.stretch) }
  growth = dabs.filter(dab => dab.age == birthday) + stripes.filter(dab => dab.age == birthday)
  front = front_of(growth, share) else panic("what's shown is part of the growth")
  seeped(shown, front).map(dab => dab.stretch)
}

pub spec fn is_in_layer(dab: Dab, coat: Coat, birthday: Age, age: Age) -> Bool {
  dab.age == birthday
    and dab.age <= age
    and (if coat is :wash {
      dab.wash_age <= age
    } else {
      (coat is :stripe) == (dab.open_age > age)
    })
}

fn Dab.has_coat(self, coat: Coat, age: Age) -> Bool {
  @age <= age and match coat {
    :wash => @wash_age <= age
    :line => @open_age <= age
    :stripe => age < @open_age
  }
}
