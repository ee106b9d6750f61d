// The shortest permitted routes between the doorstep and everywhere else, at one age. Routes here
// are written as the way home, from their far end.
import ./network { Network, home }
import ./sides

// Going along one link, from one of its nodes to the other.
pub data Step { link: Size, from: Size, to: Size }

// How far a node is from home, in ticks, and the first step of the way. Home has no step.
// `toll` adds up the ages of the main roads that the way crosses, and only settles ties. Crossing
// adds no length, so without it a route could wander over a road and back. `turn` settles the rest.
pub data Signpost { distance: Int, step: Step?, toll: Int = 0, turn: Turn = Turn {} }
  where distance >= 0 and toll >= 0

// Of two ways that are tied, the one that's taken leaves the point first, going clockwise from
// straight up. A step across a main road leaves it as the step after does. The other two fields
// tell apart steps that leave together, so nothing ever depends on the order of the links.
pub data Turn is Ordered { leaving: Int = 0, heading: Int = 0, length: Int = 0 }

// Each node's signpost, or none if it has no permitted way home.
pub type Survey = List<Signpost?>

pub spec fn is_permitted(network: Network, age: Int, step: Step) -> Bool {
  network.links.get(step.link) is some(link)
    and link.opens_at <= age
    and ((step.from, step.to) == (link.from, link.to)
      or (step.from, step.to) == (link.to, link.from))
}

// The steps are all permitted at this age, and lead from `start` to `end` without a gap.
pub spec fn is_walk(network: Network, age: Int, steps: [Step], start: Int, end: Int) -> Bool {
  end == node_after(steps, steps.size, start) and every i in 0..steps.size {
    is_permitted(network, age, steps[i]) and steps[i].from == node_after(steps, i, start)
  }
}

spec fn node_after(steps: [Step], count: Int, start: Int) -> Int {
  if 0 < count <= steps.size { steps[count - 1].to } else { start }
}

pub spec fn walked(network: Network, steps: [Step]) -> Int {
  steps.sum(step => network.links.get(step.link)?.length else 0)
}

// Every signpost points along a permitted link, to a node that's that much closer to home.
spec fn is_truthful(network: Network, age: Int, survey: Survey) -> Bool {
  survey.size == network.nodes.size
    and survey[home] == Signpost { distance: 0, step: none }
    and every node in 0..survey.size {
      if survey[node] is some(post) and node != home {
        post.step is some(step)
          and step.from == node
          and is_permitted(network, age, step)
          and survey[step.to] is some(next)
          and next.distance + network.links[step.link].length <= post.distance
      }
    }
}

// Taking the step wouldn't improve on the signpost where it starts.
spec fn is_no_shortcut(survey: Survey, from: Int, to: Int, length: Int) -> Bool {
  if survey.get(to) is some(some(next)) {
    survey.get(from) is some(some(post)) and post.distance <= next.distance + length
  }
}

spec fn is_settled(survey: Survey, age: Int, link: network.Link) -> Bool {
  if link.opens_at <= age {
    is_no_shortcut(survey, link.from, link.to, link.length)
      and is_no_shortcut(survey, link.to, link.from, link.length)
  }
}

pub spec fn is_survey(network: Network, age: Int, survey: Survey) -> Bool {
  is_truthful(network, age, survey)
    and every i in 0..network.links.size { is_settled(survey, age, network.links[i]) }
}

// Goes over the links until none of them is a shortcut (Bellman and Ford's method). A street's
// links are mostly in order, so going up and down the list by turns settles it in a few passes.
pub fn survey_of(network: Network, age: Int) -> Survey {
  claim is_survey(network, age, result)

  var survey: Survey = List.filled(network.nodes.size, none)
  survey[home] = Signpost { distance: 0, step: none }
  loop {
    for index in reverse 0..network.links.size { _ = try_link(edit survey, network, age, index) }

    var has_changed = false
    for index in 0..network.links.size {
      invariant has_changed or every i in 0..index { is_settled(survey, age, network.links[i]) }

      if try_link(edit survey, network, age, index) { has_changed = true }
    }

    if not has_changed { return survey }
  }
}

// Returns whether the link was a shortcut, either way round.
fn try_link(edit survey: Survey, network: Network, age: Int, index: Size) -> Bool {
  proved require is_truthful(network, age, survey) and index < network.links.size
  claim is_truthful(network, age, survey)
  claim result or (survey == old survey and is_settled(survey, age, network.links[index]))

  link = network.links[index]
  link.opens_at <= age
    and (try_step(edit survey, network, age, Step { link: index, from: link.from, to: link.to })
      or try_step(edit survey, network, age, Step { link: index, from: link.to, to: link.from }))
}

fn try_step(edit survey: Survey, network: Network, age: Int, step: Step) -> Bool {
  proved require is_truthful(network, age, survey) and is_permitted(network, age, step)
  claim is_truthful(network, age, survey)
  claim result or survey == old survey
  claim result or is_no_shortcut(survey, step.from, step.to, network.links[step.link].length)

  if step.from == home { return false }
  next = survey[step.to] else return false
  link = network.links[step.link]
  distance = next.distance + link.length
  toll = next.toll + if link.course is :across(_) { link.opens_at } else { 0 }
  if survey[step.from] is some(post) {
    if post.distance < distance or (post.distance == distance and post.toll < toll) { return false }

    // A path has no length, so going up one and back is tied with any way, and mustn't win.
    is_tied = post.distance == distance and post.toll == toll
    if is_tied and (link.is_path() or post.turn <= turn_of(step, link, next)) { return false }
  }

  survey[step.from] = Signpost { distance, step, toll, turn: turn_of(step, link, next) }
  true
}

fn turn_of(step: Step, link: network.Link, next: Signpost) -> Turn {
  (out, back) = sides.headings(link.segment, link.course)
  heading = if step.from == link.from { out } else { back }
  leaving = if link.course is :across(_) { next.turn.leaving } else { heading }
  Turn { leaving, heading, length: link.length }
}

// Follows the signposts from a node. It's none if that has no signpost.
pub fn way_home(network: Network, age: Int, survey: Survey, start: Size) -> List<Step>? {
  proved require is_survey(network, age, survey) and start < survey.size
  claim (result is none) == (survey[start] is none)
  claim if result is some(steps) { is_walk(network, age, steps, start, home) }
  claim if result is some(steps) {
    every step in steps { survey[step.to] is not none }
  }

  claim if result is some(steps) and survey[start] is some(post) {
    walked(network, steps) <= post.distance
  }

  var steps = List<Step>(), post = try survey[start]
  spec distance = post.distance
  while post.step is some(step) {
    // The steps so far are a walk from the start to the signpost that's being read.
    invariant is_walk(network, age, steps, start, node_after(steps, steps.size, start))
    invariant survey[node_after(steps, steps.size, start)] == post
    invariant walked(network, steps) + post.distance <= distance

    steps.push(step)
    post = survey[step.to] else panic("a signpost only points to another")
  }

  steps
}

// A survey misses nothing. If any permitted walk leads home from a node, then that node has a
// signpost, whose distance is no more than the walk's. So `way_home` finds the shortest.
pub proof fn no_walk_is_shorter(
  network: Network,
  age: Int,
  survey: Survey,
  steps: [Step],
  start: Int,
) {
  require is_survey(network, age, survey) and is_walk(network, age, steps, start, home)
  claim survey.get(start) is some(some(post)) and post.distance <= walked(network, steps)

  if steps.size > 0 {
    no_walk_is_shorter(network, age, survey, steps[1..], steps[0].to)
  }
}
