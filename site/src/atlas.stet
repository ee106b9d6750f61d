// A sketch, with everything that's worked out from it. That's done once for each change, and every
// age is then quick to show.
import ./geometry { Segment }
import ./network { never_opens }
import ./paint { Dab }
import ./routes
import ./sketch { Age, Place, Sketch, all_ages }
import ./territory { Territory }
import ./visits { Visit }

pub data Atlas {
  sketch: Sketch,
  territory: Territory,
  dabs: List<Dab>,
  // There's one of these for each of the sketch's places.
  visits: List<Visit>,
  // The streets that don't lead to the doorstep, whatever may be crossed.
  stray_streets: List<Segment>,
}

pub fn Atlas.of(sketch: Sketch) -> Atlas {
  territory = Territory.of(sketch)
  everywhere = routes.survey_of(territory.network, never_opens)
  strays = territory.network.links.filter(link => link.is_street and everywhere[link.from] is none)
  Atlas {
    sketch,
    dabs: paint.dabs_of(territory, sketch.barriers),
    visits: sketch.places.map(place => visits.visit_to(place, sketch, territory.network)),
    stray_streets: strays.map(link => link.segment),
    territory,
  }
}

// The birthdays that add some street.
pub fn Atlas.growing_ages(self) -> List<Age> {
  all_ages.filter(age => @territory.added_at(age) > 0)
}

// The places that color gets to on this birthday. One that's barred waits for its barrier to open.
pub fn Atlas.first_reached_at(self, age: Age) -> List<Place> {
  var places = List<Place>()
  for index, place in @sketch.places {
    arrival: Age? = match @visits[index] {
      :reached(_) => place.age
      :barred(barrier) => barrier.allowed_at
      :no_street => none
    }

    if arrival == age { places.push(place) }
  }

  places
}

pub fn Atlas.reached_by(self, age: Age) -> List<Place> {
  all_ages.filter(it => it <= age).flat_map(it => @first_reached_at(it))
}
