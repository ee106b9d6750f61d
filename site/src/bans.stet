// What keeps a piece of street closed, and until when.
import ./geometry { Point, Segment, passes_within }
import ./sides { Course }
import ./sketch { Age, Barrier, Crossing, MainRoad, Obstacle, Sketch, last_age, never_opens }

// A crossing on a barrier opens the pieces that pass this close to it.
const crossing_reach = 14

// What's called `name` can't be crossed until `allowed_at`. `crossing` is the name of the crossing
// that opens it then, if that's sooner than it opens everywhere.
pub data Ban { name: Text, allowed_at: Age?, crossing: Text? = none }

// The ban that holds away from any crossing.
pub fn Ban.of(obstacle: Obstacle) -> Ban {
  Ban { name: obstacle.name, allowed_at: obstacle.allowed_at }
}

fn Ban.at(crossing: Crossing, obstacle: Obstacle) -> Ban {
  Ban { name: obstacle.name, allowed_at: crossing.age, crossing: crossing.name }
}

pub fn Ban.opens_at(self) -> Int { @allowed_at else never_opens }

// A ban for each barrier and then each main road, and for each crossing that's earlier than its
// own.
pub fn all_of(sketch: Sketch) -> List<Ban> {
  claim every ban: Ban { result.has(ban) == is_in(ban, sketch) }

  sketch.barriers.flat_map(it => with_crossings(it.obstacle()))
    + sketch.main_roads.flat_map(it => with_crossings(it.obstacle()))
}

pub spec fn is_in(ban: Ban, sketch: Sketch) -> Bool {
  (any it in sketch.barriers { is_one_of(ban, it.obstacle()) })
    or any it in sketch.main_roads { is_one_of(ban, it.obstacle()) }
}

spec fn is_one_of(ban: Ban, obstacle: Obstacle) -> Bool {
  ban.name == obstacle.name
    and if ban.crossing is some(where_at) {
      any it in obstacle.crossings {
        it.name == where_at
          and ban.allowed_at == it.age
          and it.age < (obstacle.allowed_at else never_opens)
      }
    } else {
      ban.allowed_at == obstacle.allowed_at
    }
}

fn with_crossings(obstacle: Obstacle) -> List<Ban> {
  claim every ban: Ban { result.has(ban) == is_one_of(ban, obstacle) }

  [Ban.of(obstacle)]
    + obstacle.crossings.filter(it => it.age < obstacle.opens_at()).map(it => Ban.at(it, obstacle))
}

// A ban for each barrier that a link touches, and each main road that it crosses.
pub fn on(segment: Segment, course: Course, sketch: Sketch) -> List<Ban> {
  // All of them have ended just when the link may be used.
  claim every age in 0..=last_age {
    (every ban in result { ban.opens_at() <= age }) == is_allowed(segment, course, sketch, age)
  }

  claim every ban in result { is_in(ban, sketch) }

  var bans = List<Ban>()
  for barrier in sketch.barriers {
    if barrier.touches(segment) {
      here = barrier.crossings.filter(crossing => is_at(segment, crossing))
      bans.push(earliest(Obstacle { ..barrier.obstacle(), crossings: here }))
    }
  }

  for road in sketch.main_roads {
    if course is :across(toward) {
      if sides.leaves(road, segment.from, toward) {
        here = road.crossings.filter(crossing => crossing.point == segment.from)
        bans.push(earliest(Obstacle { ..road.obstacle(), crossings: here }))
      }
    } else if road.pieces.any(piece => segment.goes_over(piece)) {
      // A door's path can go over a road between its corners, where no crossing is.
      bans.push(Ban.of(road.obstacle()))
    }
  }

  bans
}

fn is_at(segment: Segment, crossing: Crossing) -> Bool {
  // Its reach is kept to within a unit, for rounding.
  claim if passes_within(segment, crossing.point, 13) { result }
  claim if result { passes_within(segment, crossing.point, 15) }

  proof geometry.distance_is_true(segment, crossing.point, crossing_reach - 1)
  proof geometry.distance_is_true(segment, crossing.point, crossing_reach)
  segment.distance_to(crossing.point) <= F64(crossing_reach)
}

fn earliest(obstacle: Obstacle) -> Ban {
  claim is_one_of(result, obstacle)
  claim result.opens_at() <= (obstacle.allowed_at else never_opens)
  claim every crossing in obstacle.crossings { result.opens_at() <= crossing.age }

  var ban = Ban.of(obstacle)
  for crossing in obstacle.crossings {
    if crossing.age < ban.opens_at() { ban = Ban.at(crossing, obstacle) }
  }

  ban
}

// The age from which everything in the segment's way may be crossed there.
pub fn opening_age(segment: Segment, sketch: Sketch, course: Course = :middle) -> Int {
  claim 0 <= result <= never_opens
  claim result == 0 or any ban: Ban { is_in(ban, sketch) and ban.opens_at() == result }
  claim every age in 0..=last_age { (result <= age) == is_allowed(segment, course, sketch, age) }

  on(segment, course, sketch).map(ban => ban.opens_at()).max() else 0
}

pub spec fn is_allowed(segment: Segment, course: Course, sketch: Sketch, age: Int) -> Bool {
  is_clear_of_barriers = every barrier in sketch.barriers {
    if barrier.touches(segment) { lets_over(barrier, segment, age) }
  }

  is_clear_of_barriers and every road in sketch.main_roads {
    if course is :across(toward) {
      cut = sides.bearing(segment.from, toward)
      if sides.leaves_on(cut, road, segment.from) { lets_across(road, segment.from, age) }
    } else {
      every piece in road.pieces {
        if segment.goes_over(piece) { road.obstacle().allows(age) }
      }
    }
  }
}

// The road may be crossed anywhere, or else at one of its own crossings that's on this very corner.
pub spec fn lets_across(road: MainRoad, corner: Point, age: Int) -> Bool {
  road.obstacle().allows(age)
    or any crossing in road.crossings { crossing.age <= age and crossing.point == corner }
}

// The barrier may be crossed anywhere, or else at one of its own crossings that the segment passes.
pub spec fn lets_over(barrier: Barrier, segment: Segment, age: Int) -> Bool {
  barrier.obstacle().allows(age)
    or any crossing in barrier.crossings { crossing.age <= age and is_at(segment, crossing) }
}
