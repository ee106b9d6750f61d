// What someone roams at one age: the shortest permitted route to each place that's new, or that has
// come closer, and every permitted street that's in their bicycle's range.
import ./network { Link, Network, home }
import ./routes { Step, Survey, is_permitted, is_survey, way_home }
import ./sketch { Bicycle, Place, Sketch }

// `last_year` is the survey for the age before.
pub fn steps_at(
  sketch: Sketch,
  network: Network,
  age: Int,
  survey: Survey,
  last_year: Survey,
) -> List<Step> {
  proved require is_survey(network, age, survey) and is_survey(network, age - 1, last_year)
  claim every step in result { is_open(network, age, survey, step) }
  claim result
    == rides(sketch, network, age, survey)
      + sketch.places.flat_map(place => trip(place, network, age, survey, last_year))

  var steps = rides(sketch, network, age, survey)
  for place in sketch.places { steps.extend(trip(place, network, age, survey, last_year)) }
  steps
}

// The step is permitted, and so is some way home from where it ends.
pub spec fn is_open(network: Network, age: Int, survey: Survey, step: Step) -> Bool {
  is_permitted(network, age, step) and survey.get(step.to) is some(some(_))
}

// The way home from a place. It's empty if they haven't been there yet, if there's no way, or if
// they already have one that's as short.
fn trip(place: Place, network: Network, age: Int, survey: Survey, last_year: Survey) -> List<Step> {
  proved require is_survey(network, age, survey) and is_survey(network, age - 1, last_year)
  claim every step in result { is_open(network, age, survey, step) }
  claim if age < place.age or not network.corners.has(place.point) { result.is_empty() }
  claim if age >= place.age and network.corners.find(place.point) is some(corner) {
    if survey[corner] is some(post)
        and (age == place.age
          or last_year[corner] is none
          or (last_year[corner] is some(known) and post.distance < known.distance)) {
      routes.is_walk(network, age, result, corner, home)
        and routes.walked(network, result) <= post.distance
    } else {
      result.is_empty()
    }
  }

  if age < place.age { return [] }
  corner = network.corners.find(place.point) else return []
  distance = survey[corner]?.distance else return []
  if age > place.age and last_year[corner] is some(known) and known.distance <= distance {
    return []
  }

  way_home(network, age, survey, corner) else panic("a corner with a signpost has a way home")
}

fn rides(sketch: Sketch, network: Network, age: Int, survey: Survey) -> List<Step> {
  proved require is_survey(network, age, survey)
  claim every step in result { is_open(network, age, survey, step) }
  claim if not (sketch.bicycle is some(bicycle) and bicycle.age <= age) { result.is_empty() }
  claim if sketch.bicycle is some(bicycle) {
    every step in result {
      survey[step.to] is some(post)
        and post.distance + network.links[step.link].length <= bicycle.range_meters * 100
    }
  }

  // No permitted link that's in range is left out.
  claim if sketch.bicycle is some(bicycle) and bicycle.age <= age {
    every index, link in network.links {
      if link.opens_at <= age and is_in_range(link, survey, bicycle) {
        result.any(step => step.link == index)
      }
    }
  }

  bicycle = sketch.bicycle else return []
  if age < bicycle.age { return [] }
  var steps = List<Step>()
  for index, link in network.links {
    if link.opens_at > age { continue }
    (from, to) = (survey[link.from] else continue, survey[link.to] else continue)
    if min(from.distance, to.distance) + link.length > Int(bicycle.range_meters) * 100 { continue }
    steps.push(
      if to.distance <= from.distance {
        Step { link: index, from: link.from, to: link.to }
      } else {
        Step { link: index, from: link.to, to: link.from }
      }
    )
  }

  steps
}

spec fn is_in_range(link: Link, survey: Survey, bicycle: Bicycle) -> Bool {
  any end in [link.from, link.to] {
    survey.get(end) is some(some(post))
      and post.distance + link.length <= bicycle.range_meters * 100
  }
}
