// A sketch, with everything that's worked out from it. That's done once for each change, and every
// age is then quick to show.
import ./geometry { Segment }
import ./network { never_opens }
import ./routes
import ./sketch { Sketch }
import ./territory { Territory }
import ./visits { Visit }

pub data Atlas {
  sketch: Sketch,
  territory: Territory,
  // There's one of these for each of the sketch's places.
  visits: List<Visit>,
  // The streets that don't lead to the doorstep, whatever may be crossed.
  stray_streets: List<Segment>,
}

pub fn Atlas.of(sketch: Sketch) -> Atlas {
  territory = Territory.of(sketch)
  everywhere = routes.survey_of(territory.network, never_opens)
  strays = territory.network.links.filter(link => link.is_street and everywhere[link.from] is none)
  Atlas {
    sketch,
    visits: sketch.places.map(place => visits.visit_to(place, sketch, territory.network)),
    stray_streets: strays.map(link => link.segment),
    territory,
  }
}
