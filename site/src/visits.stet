// Whether each place could be reached at the age that was entered for it, and if not, why not.
import ./network { Network, home, never_opens }
import ./routes { Step, is_walk, survey_of, way_home }
import ./sketch { Barrier, Place, Sketch }

pub type Visit = reached(centimeters: Int) | barred(by: Barrier) | no_street

// A place is flagged unless this is `reached`.
pub fn visit_to(place: Place, sketch: Sketch, network: Network) -> Visit {
  claim (result is :reached(_)) == has_route(place, network, place.age)

  corner = network.corners.find(place.point) else return :no_street
  survey = survey_of(network, place.age)
  prove every steps: List<Step> {
    if is_walk(network, place.age, steps, corner, home) { survey[corner] is not none }
  } by {
    routes.no_walk_is_shorter(network, place.age, survey, steps, corner)
  }

  if way_home(network, place.age, survey, corner) is some(steps) {
    return :reached(
      steps.map(step => network.links[step.link]).filter(it => it.is_street).sum(it => it.length)
    )
  }

  if survey_of(network, never_opens)[corner] is none { return :no_street }
  :barred(last_barrier_to(corner, place.age, sketch, network))
}

spec fn has_route(place: Place, network: Network, age: Int) -> Bool {
  network.corners.find(place.point) is some(corner)
    and any steps: List<Step> { is_walk(network, age, steps, corner, home) }
}

// The barrier whose opening first gives the corner a way home, after `age`.
fn last_barrier_to(corner: Size, age: Int, sketch: Sketch, network: Network) -> Barrier {
  proved require corner < network.corners.size

  for later in age + 1..=never_opens {
    opening = sketch.barriers.filter(barrier => (barrier.allowed_at else never_opens) == later)
    if opening.is_empty() { continue }
    steps = way_home(network, later, survey_of(network, later), corner) else continue
    return opening.first_where(
      it => steps.any(step => it.touches(network.links[step.link].segment))
    ) else break
  }

  panic("only a barrier can close a street")
}
