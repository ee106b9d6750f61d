// Whether each place could be reached at the age that was entered for it, and if not, why not.
import ./bans { Ban, opening_age }
import ./network { Link, Network, home }
import ./routes { Step, Survey, is_survey, is_walk, survey_of, walked, way_home }
import ./sketch { Age, Place, Sketch, first_age, never_opens }

pub type Visit = reached(ticks: Int) | barred(by: Ban) | no_street

// A place is flagged unless this is `reached`. `known` has any surveys that are already made.
pub fn visit_to(place: Place, sketch: Sketch, network: Network, known: [Survey] = []) -> Visit {
  proved require has_bans_of(network, sketch) and are_surveys(known, network)
  claim (result is :reached(_)) == has_route(place, network, place.age)
  claim is_visit_to(place, result, sketch, network)

  node = network.node_of(place.point) else return :no_street
  survey = survey_at(place.age, network, known)

  // No route is missed, and none is shorter than the signposts' own.
  proof signposts_show_routes(network, place.age, survey, node)
  if way_home(network, place.age, survey, node) is some(steps) {
    return :reached(steps.sum(step => network.links[step.link].length))
  }

  everywhere = survey_of(network, never_opens)
  proof signposts_show_routes(network, never_opens, everywhere, node)
  if everywhere[node] is none { return :no_street }
  :barred(last_ban_to(node, place.age, sketch, network, known))
}

// They're the surveys of one birthday after another, from the first.
pub spec fn are_surveys(surveys: [Survey], network: Network) -> Bool {
  every year, survey in surveys { is_survey(network, first_age + year, survey) }
}

fn survey_at(age: Int, network: Network, known: [Survey]) -> Survey {
  proved require are_surveys(known, network)
  claim is_survey(network, age, result)

  known.get(age - first_age) else survey_of(network, age)
}

pub spec fn has_bans_of(network: Network, sketch: Sketch) -> Bool {
  every link in network.links {
    link.opens_at == opening_age(link.segment, sketch, course: link.course)
  }
}

// A place is flagged just when it has no route at its age, and the reason that's given is true. A
// ban that's blamed opens at the first age that has a route. A distance is the shortest
// route's.
pub spec fn is_visit_to(place: Place, visit: Visit, sketch: Sketch, network: Network) -> Bool {
  match visit {
    :reached(ticks) => network.node_of(place.point) is some(node) and any steps: List<Step> {
      is_shortest(network, place.age, steps, node) and walked(network, steps) == ticks
    }
    :no_street =>
      not has_route(place, network, place.age) and not has_route(place, network, never_opens)
    :barred(ban) => {
      opening = ban.opens_at()
      bans.all_of(sketch).has(ban)
        and opening > place.age
        and has_route(place, network, opening)
        and every age in place.age..opening { not has_route(place, network, age) }
    }
  }
}

spec fn is_shortest(network: Network, age: Int, steps: [Step], node: Int) -> Bool {
  is_walk(network, age, steps, node, home) and every other: List<Step> {
    if is_walk(network, age, other, node, home) { walked(network, steps) <= walked(network, other) }
  }
}

pub spec fn has_route(place: Place, network: Network, age: Int) -> Bool {
  network.node_of(place.point) is some(node) and leads_home(network, age, node)
}

pub spec fn leads_home(network: Network, age: Int, node: Int) -> Bool {
  any steps: List<Step> { is_walk(network, age, steps, node, home) }
}

pub proof fn signposts_show_routes(network: Network, age: Int, survey: Survey, node: Size) {
  require is_survey(network, age, survey) and node < survey.size
  claim every steps: List<Step> {
    if is_walk(network, age, steps, node, home) {
      survey[node] is some(post) and post.distance <= walked(network, steps)
    }
  } by {
    routes.no_walk_is_shorter(network, age, survey, steps, node)
  }
}

// The ban whose end first gives the node a way home, after `age`.
fn last_ban_to(node: Size, age: Age, sketch: Sketch, network: Network, known: [Survey]) -> Ban {
  proved require node < network.nodes.size and has_bans_of(network, sketch)
  proved require not leads_home(network, age, node) and are_surveys(known, network)
  spec opens_at = result.opens_at()
  claim bans.all_of(sketch).has(result) and opens_at > age and leads_home(network, opens_at, node)
  claim every earlier in age..opens_at { not leads_home(network, earlier, node) }

  for later in age + 1..=never_opens {
    // No age so far has had a way home, so the first that's found is the earliest.
    invariant every earlier in age..later { not leads_home(network, earlier, node) }

    opening = bans.all_of(sketch).filter(ban => ban.opens_at() == later)
    if opening.is_empty() {
      proof only_bans_open_routes(sketch, network, later, node)
      continue
    }

    survey = survey_at(later, network, known)
    proof signposts_show_routes(network, later, survey, node)
    steps = way_home(network, later, survey, node) else continue
    met = steps.flat_map(step => bans_ending_on(network.links[step.link], later, sketch))
    return most_to_blame(opening.filter(ban => met.has(ban)), node, sketch, network)
  }

  panic("only a ban can close a street")
}

// The bans on a link, if it opens at this age.
fn bans_ending_on(link: Link, age: Int, sketch: Sketch) -> List<Ban> {
  if link.opens_at == age { bans.on(link.segment, link.course, sketch) } else { [] }
}

// Several bans can end together, and the shortest route may then go straight over one that it could
// already have passed at a crossing. So this prefers one that there's no way round.
fn most_to_blame(suspects: [Ban], node: Size, sketch: Sketch, network: Network) -> Ban {
  claim suspects.has(result)

  first =
    suspects.first() else panic("a route that has just opened meets a ban that has just ended")
  if suspects.size == 1 or has_only_barriers(sketch) { return first }
  age = first.opens_at()
  suspects.first_where(ban => {
    rest = network.without(link => bans_ending_on(link, age, sketch).has(ban))
    survey_of(rest, age)[node] is none
  }) else first
}

// Such a map has no crossing to have passed at, so the flag names the first barrier that was drawn,
// of those on the route, even if there's a longer way round it.
fn has_only_barriers(sketch: Sketch) -> Bool {
  sketch.main_roads.is_empty() and sketch.barriers.all(it => it.crossings.is_empty())
}

proof fn only_bans_open_routes(sketch: Sketch, network: Network, age: Int, node: Size) {
  require has_bans_of(network, sketch) and 0 < age <= never_opens
  require every ban in bans.all_of(sketch) { ban.opens_at() != age }
  claim if leads_home(network, age, node) { leads_home(network, age - 1, node) }

  // No link opened this year, so any walk was permitted last year too.
  prove every steps: List<Step> {
    if is_walk(network, age, steps, node, home) { is_walk(network, age - 1, steps, node, home) }
  }
}
