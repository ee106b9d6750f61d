// A sketch, with everything that's worked out from it. That's done once for each change, and every
// age is then quick to show.
import ./bans
import ./geometry { Point, Segment, Stretch, meet, passes_within }
import ./paint { Coat, Dab }
import ./routes
import ./sides
import ./sketch { Age, Barrier, Place, Sketch, all_ages, never_opens }
import ./stripes
import ./territory { Territory }
import ./visits { Visit }

// Only `Atlas.of` makes one, so a view can rely on its claims.
pub type Atlas {
  pub readonly sketch: Sketch,
  pub readonly territory: Territory,
  // The color that counts, down the middle of each street.
  pub readonly dabs: List<Dab>,
  // The color that stands in for it, along the sides of a main road that's closed.
  stripes: List<Dab>,
  // There's one of these for each of the sketch's places.
  pub readonly visits: List<Visit>,
  // The streets that don't lead to the doorstep, whatever may be crossed.
  pub readonly stray_streets: List<Segment>,
  // For each of the sketch's main roads, the ends that a route could go round.
  pub readonly ways_round: List<Set<Point>>,
}
  claim paint.is_painted(@territory, @dabs)
  // No dab goes under a barrier before that barrier's age, except at a crossing that's open, and
  // its wash keeps clear too.
  claim every dab in @dabs {
    is_permitted_at(dab.stretch.piece, dab.age, @sketch)
      and paint.is_wash_held(dab, @sketch)
      and paint.is_line_held(dab, @sketch)
  }
  claim stripes.are_surveys_for(@sketch, @territory.network, @territory.surveys)
  claim @stripes == stripes.stripes_of(@sketch, @territory)
  // Each flag is for the place that's in the same position.
  claim @visits.size == @sketch.places.size
  claim every index, place in @sketch.places {
    visits.is_visit_to(place, @visits[index], @sketch, @territory.network)
  }
  // The ends that are marked are just those that are a way round.
  claim @ways_round.size == @sketch.main_roads.size
  claim every index, road in @sketch.main_roads {
    every point: Point {
      @ways_round[index].has(point) == sides.is_way_round(point, road, @sketch)
    }
  }

spec fn is_permitted_at(segment: Segment, age: Int, sketch: Sketch) -> Bool {
  every barrier in sketch.barriers {
    if goes_under(segment, barrier) { is_open_to(segment, barrier, age) }
  }
}

spec fn is_open_to(segment: Segment, barrier: Barrier, age: Int) -> Bool {
  (barrier.allowed_at is some(allowed) and allowed <= age) or any crossing in barrier.crossings {
    crossing.age <= age and passes_within(segment, crossing.point, 15)
  }
}

// From one side of a barrier to the other, the way is either over its line or round an end of it,
// and an end is drawn as a disc.
spec fn goes_under(segment: Segment, barrier: Barrier) -> Bool {
  line = barrier.line
  meets_line = any i in 1..line.size { meet(segment, Segment { from: line[i - 1], to: line[i] }) }
  meets_line or barrier.ends_within(segment, barrier.kind.radius)
}

// A dab may run either way along its link.
proof fn going_under_is_touching(segment: Segment, barrier: Barrier) {
  claim if goes_under(segment, barrier) or goes_under(segment.reversed(), barrier) {
    barrier.touches(segment)
  }

  claim every age: Int {
    if bans.lets_over(barrier, segment, age) {
      is_open_to(segment, barrier, age) and is_open_to(segment.reversed(), barrier, age)
    }
  }

  prove every crossing in barrier.crossings {
    if passes_within(segment, crossing.point, 15) {
      passes_within(segment.reversed(), crossing.point, 15)
    }
  } by {
    geometry.passes_either_way(segment.reversed(), crossing.point, 15)
  }

  // Each end is as near to it one way round as the other.
  if barrier.line.first() is some(end) {
    geometry.passes_either_way(segment, end, barrier.kind.radius)
  }

  if barrier.line.last() is some(end) {
    geometry.passes_either_way(segment, end, barrier.kind.radius)
  }
}

pub fn Atlas.of(sketch: Sketch) -> Atlas {
  claim result.sketch == sketch and result.territory == Territory.of(sketch)

  // A street is gray only if no route would lead home from it, even with every barrier open.
  claim every piece in result.stray_streets {
    any link in result.territory.network.links {
      link.segment == piece
        and not visits.leads_home(result.territory.network, never_opens, link.from)
    }
  }

  territory = Territory.of(sketch)
  everywhere = routes.survey_of(territory.network, never_opens)
  prove every link in territory.network.links {
    if everywhere[link.from] is none {
      not visits.leads_home(territory.network, never_opens, link.from)
    }
  } by {
    visits.signposts_show_routes(territory.network, never_opens, everywhere, link.from)
  }

  prove every link in territory.network.links {
    every barrier in sketch.barriers {
      if goes_under(link.segment, barrier) or goes_under(link.segment.reversed(), barrier) {
        barrier.touches(link.segment) and every age: Int {
          if bans.lets_over(barrier, link.segment, age) {
            is_open_to(link.segment, barrier, age)
              and is_open_to(link.segment.reversed(), barrier, age)
          }
        }
      }
    }
  } by {
    going_under_is_touching(link.segment, barrier)
  }

  dabs = paint.dabs_of(territory, sketch)
  strays = territory.network.links.filter(link => link.is_piece() and everywhere[link.from] is none)
  Atlas {
    sketch,
    stripes: stripes.stripes_of(sketch, territory),
    dabs,
    visits: sketch.places.map(
      place => visits.visit_to(place, sketch, territory.network, known: territory.surveys)
    ),
    stray_streets: strays.map(link => link.segment),
    ways_round: sketch.main_roads.map(road => sides.ways_round(road, sketch)),
    territory,
  }
}

// The lines that are drawn at `age` in one birthday's color, when `share` of that has seeped out.
pub fn Atlas.layer(self, coat: Coat, birthday: Age, age: Age, share: F64) -> List<Stretch> {
  // In every frame, each is the start of a stretch that may have this coat at this age.
  claim if coat is not :stripe {
    every part in result {
      any whole: Stretch {
        paint.is_start_of(part, whole) and @may_show(whole, coat, birthday, age)
      }
    }
  }

  claim if coat is :stripe {
    every part in result {
      any dab in stripes.stripes_of(@sketch, @territory) {
        paint.is_start_of(part, dab.stretch) and dab.age == birthday and birthday <= age
      }
    }
  }

  // Once the color has seeped out, they're whole, and the line leaves out only the main roads that
  // still have stripes.
  claim if share >= 1.0 and coat is not :stripe {
    every whole in result { @may_show(whole, coat, birthday, age) }
  }

  claim if share >= 1.0 and coat is :line and birthday <= age {
    every color in @territory.colors {
      piece = @territory.network.links[color.step.link].segment
      if color.age == birthday and not paint.is_parted(piece, @sketch, age) {
        any it in result { paint.is_stretch_of(it, color, @territory) }
      }
    }
  }

  // The wash and the line are made of dabs alone.
  prove every dab in @dabs {
    if coat is not :stripe and paint.is_in_layer(dab, coat, birthday, age) {
      @may_show(dab.stretch, coat, birthday, age)
    }
  }

  paint.layer(@dabs, @stripes, coat, birthday, age, share)
}

// The stretch got its color on that birthday, which has come. Its piece touches no barrier that's
// closed, and has no wash if it's near one. A closed main road has no line, and no wash near it.
spec fn Atlas.may_show(self, street: Stretch, coat: Coat, birthday: Age, age: Age) -> Bool {
  is_colored = any color in @territory.colors {
    color.age == birthday and paint.is_stretch_of(street, color, @territory)
  }

  is_colored
    and birthday <= age
    and is_permitted_at(street.piece, age, @sketch)
    and every barrier in @sketch.barriers {
      if coat is :wash and paint.is_by_barrier(street.piece, barrier) {
        barrier.allowed_at is some(allowed) and allowed <= age
      }
    }
    and (if coat is :line { not paint.is_parted(street.piece, @sketch, age) })
    and every road in @sketch.main_roads {
      if coat is :wash and paint.is_by_road(street.piece, road) { road.obstacle().allows(age) }
    }
}

// The birthdays that add some street, or the other side of a main road.
pub fn Atlas.growing_ages(self) -> List<Age> {
  all_ages.filter(age => @dabs.any(it => it.age == age) or @stripes.any(it => it.age == age))
}

// The places that color gets to on this birthday. One that's barred waits for its barrier to open.
pub fn Atlas.first_reached_at(self, age: Age) -> List<Place> {
  claim every place in result { @sketch.places.has(place) and @arrives_at(place, age) }
  claim every place in @sketch.places {
    if @arrives_at(place, age) { result.has(place) }
  }

  var places = List<Place>()
  for index, place in @sketch.places {
    arrival: Age? = match @visits[index] {
      :reached(_) => place.age
      :barred(ban) => ban.allowed_at
      :no_street => none
    }

    if arrival == age { places.push(place) }
  }

  places
}

// It's the first age that has a route, from the one that was entered for the place.
spec fn Atlas.arrives_at(self, place: Place, age: Age) -> Bool {
  place.age <= age
    and visits.has_route(place, @territory.network, age)
    and every earlier in place.age..age { not visits.has_route(place, @territory.network, earlier) }
}

pub fn Atlas.reached_by(self, age: Age) -> List<Place> {
  all_ages.filter(it => it <= age).flat_map(it => @first_reached_at(it))
}
