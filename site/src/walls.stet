// Proves that a route only changes sides where it may. Every colored stretch is on such a route.
import ./bans { lets_across }
import ./geometry { Point, Segment }
import ./network { Network, is_on_its_sides, is_on_streets }
import ./routes { Step, is_permitted }
import ./sides { Node }
import ./sketch { MainRoad, Sketch, last_age }

// Nothing gets past this bearing at this corner. Either a main road leaves that way, which has no
// open crossing here and is before its age, or it's the line straight on from a dead end.
spec fn is_wall(cut: Int, point: Point, sketch: Sketch, age: Int) -> Bool {
  sides.is_past_dead_end(cut, point, sketch) or any road in sketch.main_roads {
    sides.leaves_on(cut, road, point) and not lets_across(road, point, age)
  }
}

// The direction of a step's link, as seen from one of its nodes.
spec fn heading_at(node: Int, step: Step, network: Network) -> Int {
  link = network.links.get(step.link) else return 1
  (out, back) = sides.headings(link.segment, link.course)
  if node == link.from { out } else { back }
}

spec fn is_across(step: Step, network: Network) -> Bool {
  network.links.get(step.link) is some(link) and link.course is :across(_)
}

// A route comes to a corner by its first step and leaves by its last, and may step across roads in
// between. Whichever two walls are there, it leaves on the same side of them as it came by. A road
// that ends on another street is only one wall, so a route can go round that.
pub proof fn a_route_keeps_to_its_side(
  sketch: Sketch,
  network: Network,
  age: Int,
  steps: [Step],
  a: Int,
  b: Int,
) {
  require network == Network.of(sketch) and 0 <= age <= last_age and steps.size >= 2
  require every step in steps { is_permitted(network, age, step) }
  require every i in 1..steps.size { steps[i].from == steps[i - 1].to }
  require every i in 1..steps.size - 1 { is_across(steps[i], network) }

  spec first = steps[0]
  spec last = steps[steps.size - 1]
  spec point = network.nodes[first.to].point

  require is_wall(a, point, sketch, age) and is_wall(b, point, sketch, age)

  claim network.nodes[last.from].point == point
  claim (a < heading_at(first.to, first, network) < b)
    == (a < heading_at(last.from, last, network) < b)

  no_steps_pass_a_wall(sketch, network, age, steps[..steps.size - 1], a, b)
  walls_part_nodes(network.nodes[first.to], heading_at(first.to, first, network), sketch, age, a, b)
  walls_part_nodes(
    network.nodes[last.from],
    heading_at(last.from, last, network),
    sketch,
    age,
    a,
    b,
  )
}

// That needs two walls. Wherever a main road has no mark, and nothing may be crossed, there's a
// second besides the road's own, so there's no way from one side of it to the other.
pub proof fn only_a_marked_end_has_one_wall(
  sketch: Sketch,
  closed: MainRoad,
  point: Point,
  arm: Point,
  age: Int,
) {
  require sketch.main_roads.has(closed) and not sides.is_way_round(point, closed, sketch)
  require sides.is_arm(closed.pieces, point, arm) and arm != point
  require every road in sketch.main_roads {
    every cut: Int {
      if sides.leaves_on(cut, road, point) { not lets_across(road, point, age) }
    }
  }

  claim is_wall(sides.bearing(point, arm), point, sketch, age)
  claim any cut: Int {
    cut != sides.bearing(point, arm) and is_wall(cut, point, sketch, age)
  }

  // It's another arm of main road, or else the line straight on from a dead end.
  prove every other: Point {
    every road in sketch.main_roads {
      if sides.is_arm(road.pieces, point, other) {
        sides.leaves_on(sides.bearing(point, other), road, point)
          and is_wall(sides.bearing(point, other), point, sketch, age)
      }
    }
  }

  if sides.is_dead_end(point, arm, sketch) {
    prove is_wall(sides.bearing(arm, point), point, sketch, age)
  }
}

// These are the claims of `Network.of` that the rule rests on.
spec fn is_true_to(sketch: Sketch, network: Network, age: Int) -> Bool {
  every link in network.links {
    is_on_its_sides(link, network.nodes, sketch)
      and is_on_streets(link.segment, link.course, link.is_street, sketch)
      and if link.opens_at <= age { bans.is_allowed(link.segment, link.course, sketch, age) }
  }
}

proof fn walls_part_nodes(node: Node, heading: Int, sketch: Sketch, age: Int, a: Int, b: Int) {
  require node.lies_toward(heading, sketch)
  require is_wall(a, node.point, sketch, age) and is_wall(b, node.point, sketch, age)
  claim node.is_between(a, b) == (a < heading < b)
}

// A step across that's allowed doesn't go over a wall.
proof fn no_step_is_over_a_wall(point: Point, toward: Point, sketch: Sketch, age: Int, cut: Int) {
  require sides.is_arm(sketch.streets.pieces, point, toward)
  require bans.is_allowed(Segment.dot(point), :across(toward), sketch, age)
  require is_wall(cut, point, sketch, age)
  claim cut % 2 == 0 and cut != sides.bearing(point, toward)
}

proof fn no_steps_pass_a_wall(
  sketch: Sketch,
  network: Network,
  age: Int,
  steps: [Step],
  a: Int,
  b: Int,
) {
  require is_true_to(sketch, network, age) and steps.size >= 1
  require every step in steps { is_permitted(network, age, step) }
  require every i in 1..steps.size {
    steps[i].from == steps[i - 1].to and is_across(steps[i], network)
  }

  spec start = network.nodes[steps[0].to]
  spec end = network.nodes[steps[steps.size - 1].to]

  require is_wall(a, start.point, sketch, age) and is_wall(b, start.point, sketch, age)

  claim end.point == start.point and end.is_between(a, b) == start.is_between(a, b)

  if steps.size > 1 {
    no_steps_pass_a_wall(sketch, network, age, steps[..steps.size - 1], a, b)
    no_step_passes_a_wall(sketch, network, age, steps[steps.size - 1], a, b)
  }
}

proof fn no_step_passes_a_wall(
  sketch: Sketch,
  network: Network,
  age: Int,
  step: Step,
  a: Int,
  b: Int,
) {
  require is_true_to(sketch, network, age)
  require is_permitted(network, age, step) and is_across(step, network)

  spec point = network.nodes[step.from].point

  require is_wall(a, point, sketch, age) and is_wall(b, point, sketch, age)

  claim network.nodes[step.to].point == point
  claim network.nodes[step.to].is_between(a, b) == network.nodes[step.from].is_between(a, b)

  link = network.links[step.link]
  if link.course is :across(toward) {
    cut = sides.bearing(point, toward)

    // The step goes from a hair before its cut to a hair after it, and neither wall is in between.
    no_step_is_over_a_wall(point, toward, sketch, age, a)
    no_step_is_over_a_wall(point, toward, sketch, age, b)
    walls_part_nodes(network.nodes[link.from], cut - 1, sketch, age, a, b)
    walls_part_nodes(network.nodes[link.to], cut + 1, sketch, age, a, b)
  }
}
