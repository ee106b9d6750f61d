// What someone roams at one age: the shortest permitted route to each place that's new, or that has
// come a tenth closer, and permitted street right up to their bicycle's range.
import ./network { Network, home }
import ./routes { Step, Survey, is_permitted, is_survey, survey_of, way_home }
import ./sketch { Age, Place, Sketch, first_age }
import ./units { meter }

// They go `length` ticks along a step's link, from the end where the step leads home.
pub data Leg { step: Step, length: Int }

// The survey for each birthday that they've had, from the first.
pub fn surveys_of(network: Network, age_now: Age) -> List<Survey> {
  claim result.size == age_now - first_age + 1
  claim every year, survey in result {
    survey == survey_of(network, first_age + year) and is_survey(network, first_age + year, survey)
  }

  var surveys = List<Survey>()
  for age in first_age..age_now + 1 { surveys.push(survey_of(network, age)) }
  surveys
}

pub fn legs_at(sketch: Sketch, network: Network, age: Int, surveys: [Survey]) -> List<Leg> {
  proved require first_age <= age < first_age + surveys.size
  spec survey = surveys[age - first_age]
  proved require is_survey(network, age, survey)
  claim every leg in result { is_open(network, age, survey, leg.step) }
  claim result
    == rides(sketch, network, age, survey)
      + sketch.places.flat_map(place => on_foot(trip(place, network, age, surveys), network))

  var legs = rides(sketch, network, age, surveys[age - first_age])
  for place in sketch.places {
    legs.extend(on_foot(trip(place, network, age, surveys), network))
  }

  legs
}

fn on_foot(steps: [Step], network: Network) -> List<Leg> {
  // A walk takes each step, from end to end of its link.
  claim result.size == steps.size
  claim every i, leg in result {
    leg.step == steps[i] and leg.length == network.links[leg.step.link].length
  }

  steps.map(step => Leg { step, length: network.links[step.link].length })
}

// The step is permitted, and so is some way home from where it ends.
pub spec fn is_open(network: Network, age: Int, survey: Survey, step: Step) -> Bool {
  is_permitted(network, age, step) and survey.get(step.to) is some(some(_))
}

// The way home from a place. It's empty if they haven't been there yet, if there's no way, or if
// they already have one that's nearly as short.
fn trip(place: Place, network: Network, age: Int, surveys: [Survey]) -> List<Step> {
  proved require first_age <= age < first_age + surveys.size
  spec survey = surveys[age - first_age]
  proved require is_survey(network, age, survey)
  claim every step in result { is_open(network, age, survey, step) }
  claim if network.node_of(place.point) is some(node) and trip_ages(place, node, surveys).has(age) {
    routes.is_walk(network, age, result, node, home)
      and survey[node] is some(post)
      and routes.walked(network, result) <= post.distance
  } else {
    result.is_empty()
  }

  node = network.node_of(place.point) else return []
  if not trip_ages(place, node, surveys).has(age) { return [] }
  way_home(network, age, surveys[age - first_age], node)
    else panic("a node with a signpost has a way home")
}

// The birthdays on which the route to a place is colored. A route has to be a tenth shorter than
// the last that was colored, and not than last year's, so that small savings add up.
fn trip_ages(place: Place, node: Size, surveys: [Survey]) -> List<Int> {
  claim every age in result { place.age <= age < first_age + surveys.size }
  claim every age in place.age..first_age + surveys.size {
    result.has(age) == is_new_route(node, age, result, surveys)
  }

  var ages = List<Int>(), last_colored: Int? = none
  for age in place.age..first_age + surveys.size {
    invariant every past in ages { place.age <= past < age }

    // The rule has held on each birthday so far.
    invariant every past in place.age..age {
      ages.has(past) == is_new_route(node, past, ages, surveys)
    }

    // The last route that was colored is the shortest of them.
    invariant every past in ages {
      last_colored is some(last) and distance_at(past, node, surveys) is some(it) and last <= it
    }

    invariant last_colored is none
      or any past in ages { distance_at(past, node, surveys) == last_colored }

    distance = surveys[age - first_age][node]?.distance else continue
    if last_colored is some(last) and distance * 10 > last * 9 { continue }
    ages.push(age)
    last_colored = distance
  }

  ages
}

// There's a route at this age, and it's at least a tenth shorter than any that was colored before.
spec fn is_new_route(node: Int, age: Int, colored_at: [Int], surveys: [Survey]) -> Bool {
  distance_at(age, node, surveys) is some(now) and every earlier in colored_at {
    if earlier < age {
      distance_at(earlier, node, surveys) is some(before) and 10 * (before - now) >= before
    }
  }
}

spec fn distance_at(age: Int, node: Int, surveys: [Survey]) -> Int? {
  (try (try (try surveys.get(age - first_age)).get(node))).distance
}

fn rides(sketch: Sketch, network: Network, age: Int, survey: Survey) -> List<Leg> {
  proved require is_survey(network, age, survey)
  claim every leg in result { is_open(network, age, survey, leg.step) }
  claim if not (sketch.bicycle is some(bicycle) and bicycle.age <= age) { result.is_empty() }

  // Each leg stops at the end of its link or at the bicycle's range, and never goes past that.
  claim if sketch.bicycle is some(bicycle) {
    every leg in result {
      survey[leg.step.to] is some(post)
        and post.distance + leg.length <= bicycle.range_meters * meter
        and (leg.length == network.links[leg.step.link].length
          or post.distance + leg.length == bicycle.range_meters * meter)
    }
  }

  // They ride into every permitted link, from each end of it that's in range.
  claim if sketch.bicycle is some(bicycle) and bicycle.age <= age {
    every step: Step {
      if is_permitted(network, age, step)
          and survey[step.to] is some(post)
          and post.distance < bicycle.range_meters * meter {
        any leg in result { leg.step == step }
      }
    }
  }

  bicycle = sketch.bicycle else return []
  if age < bicycle.age { return [] }
  range = Int(bicycle.range_meters) * meter
  var legs = List<Leg>()
  for index, link in network.links {
    if link.opens_at > age { continue }
    (from, to) = (survey[link.from] else continue, survey[link.to] else continue)

    // The end that's nearer home comes first, so that color seeps outward.
    (near, far) = if to.distance <= from.distance {
      (link.to, link.from)
    } else {
      (link.from, link.to)
    }

    ride_in(edit legs, Step { link: index, from: far, to: near }, network, survey, range)
    ride_in(edit legs, Step { link: index, from: near, to: far }, network, survey, range)
  }

  legs
}

// Rides into a link from the end where the step leads, for as much of the range as is left there.
fn ride_in(edit legs: List<Leg>, step: Step, network: Network, survey: Survey, range: Int) {
  if survey[step.to] is some(post) and post.distance < range {
    legs.push(Leg { step, length: min(range - post.distance, network.links[step.link].length) })
  }
}
