// A sketch as numbered nodes, and links between them that each open at some age.
import ./bans { opening_age }
import ./doors { is_door, is_on_street, is_path, is_path_to_door, needs_path, paths_to_doors }
import ./geometry { Point, Segment }
import ./lengths { Ticks, is_exact_if_straight, is_true_length, length_of }
import ./sides { Course, Node }
import ./sketch { Sketch, last_age, never_opens }

// The doorstep's node.
pub const home = 0

// A piece of street, or one side of a piece of main road. Or else it's a path up to a door, or a
// step across a main road, which don't count as street and have no length.
pub data Link {
  from: Size,
  to: Size,
  segment: Segment,
  course: Course,
  length: Ticks,
  is_street: Bool,
  opens_at: Int,
  // The right side of a main road is counted as its left, which is this link.
  twin: Size?,
} where is_street == (length > 0)

pub fn Link.is_path(self) -> Bool { not @is_street and @course is :middle }

// Whether it's the one link that stands for its piece of street.
pub fn Link.is_piece(self) -> Bool { @is_street and @twin is none }

pub type Network { pub readonly nodes: List<Node>, pub readonly links: List<Link> }
  claim home < @nodes.size
  claim every link in @links { link.from < @nodes.size and link.to < @nodes.size }
  // A side of a point is one node, so links that share an end on that side are joined there.
  claim every later in 0..@nodes.size {
    every earlier in 0..later { @nodes[earlier] != @nodes[later] }
  }
  claim every link in @links {
    if link.twin is some(twin) {
      @links.get(twin) is some(it)
        and it.twin is none
        and (it.segment, it.length) == (link.segment, link.length)
    }
  }

// A link, before its nodes are numbered.
data Lane { segment: Segment, course: Course, is_street: Bool }

pub fn Network.of(sketch: Sketch) -> Network {
  claim result.nodes[home] == Node { point: sketch.doorstep }

  // Each end of a link is on the side of its point that the link leaves by.
  claim every link in result.links {
    (out, back) = sides.headings(link.segment, link.course)
    result.nodes[link.from] == sides.node_at(link.segment.from, out, sketch)
      and result.nodes[link.to] == sides.node_at(link.segment.to, back, sketch)
  }

  claim every link in result.links { is_on_its_sides(link, result.nodes, sketch) }

  claim every link in result.links {
    link.opens_at == opening_age(link.segment, sketch, course: link.course)
  }

  // A link may be used just when each barrier and main road in its way may be crossed there.
  claim every link in result.links {
    every age in 0..=last_age {
      (link.opens_at <= age) == bans.is_allowed(link.segment, link.course, sketch, age)
    }
  }

  // Its streets are the sketch's, each of them once.
  claim result.links.size >= sketch.streets.pieces.size
  claim every index, link in result.links {
    if sketch.streets.pieces.keys().get(index) is some(piece) {
      link.is_piece() and link.segment == piece
    } else {
      not link.is_piece()
    }
  }

  // A piece of main road has both its sides, and a step across it at each end.
  claim every piece in sketch.streets.pieces {
    if sides.is_main(piece, sketch) {
      has_link(result.links, piece, :left)
        and has_link(result.links, piece, :right)
        and has_link(result.links, Segment.dot(piece.from), :across(piece.to))
        and has_link(result.links, Segment.dot(piece.to), :across(piece.from))
    }
  }

  claim every link in result.links {
    is_on_streets(link.segment, link.course, link.is_street, sketch)
  }

  // A link is counted as another just when it's the right side of a main road.
  claim every link in result.links { (link.twin is not none) == (link.course is :right) }

  // Each has its real length, and the other links have none.
  claim every link in result.links {
    if link.is_street {
      is_true_length(link.length, link.segment, sketch.meters_across)
    } else {
      link.length == 0
    }
  }

  // One that runs straight across or down isn't rounded at all, so its parts add up to the whole.
  claim every link in result.links {
    if link.is_street {
      is_exact_if_straight(link.length, link.segment, sketch.meters_across)
    }
  }

  // Its paths lead to doors, and every door that's in reach of a street has one.
  claim every link in result.links {
    if link.is_path() { is_path_to_door(link.segment, sketch) }
  }

  claim every door: Point {
    if is_door(door, sketch) and needs_path(door, sketch) {
      any link in result.links { link.is_path() and link.segment.to == door }
    }
  }

  // A path is never a way from one street to another, since no other link ends at its door.
  claim every path in result.links {
    every link in result.links {
      if path.is_path() and link.segment.ends_at(path.segment.to) { link.segment == path.segment }
    }
  }

  paths = paths_to_doors(sketch)
  lanes = lanes_of(sketch, paths)
  var nodes = Set.of([Node { point: sketch.doorstep }])
  nodes.extend(lanes.flat_map(lane => ends_of(lane, sketch)))
  links = lanes.map(lane => link_along(lane, nodes, sketch))

  prove every lane in lanes {
    any link in links {
      (link.segment, link.course, link.is_street) == (lane.segment, lane.course, lane.is_street)
    }
  }

  prove every path in paths {
    any link in links { link.is_path() and link.segment == path }
  }

  // A path's door is off the streets, and every other link begins and ends on them.
  prove every link in links {
    if link.is_path() {
      is_path(link.segment, sketch) and paths.has(link.segment)
    } else {
      is_on_street(link.segment.from, sketch) and is_on_street(link.segment.to, sketch)
    }
  }

  // A right side's twin is its own piece, which has the same length.
  prove every link in links {
    if link.is_street { link.length == length_of(link.segment, sketch) }
  }

  prove every link in links {
    if link.twin is some(twin) {
      link.is_street and sketch.streets.pieces.keys().get(twin) == link.segment
    }
  }

  prove every index, piece in sketch.streets.pieces.keys() {
    links.get(index) is some(it) and it.is_piece() and it.segment == piece
  }

  prove every link in links { link.from < nodes.size and link.to < nodes.size }
  Network { nodes: nodes.keys(), links }
}

pub spec fn is_on_its_sides(link: Link, nodes: [Node], sketch: Sketch) -> Bool {
  (out, back) = sides.headings(link.segment, link.course)
  nodes.get(link.from) is some(from)
    and nodes.get(link.to) is some(to)
    and link.segment == Segment { from: from.point, to: to.point }
    and from.lies_toward(out, sketch)
    and to.lies_toward(back, sketch)
}

spec fn has_link(links: [Link], segment: Segment, course: Course) -> Bool {
  any link in links { link.segment == segment and link.course == course }
}

// A step across goes over a piece at one of its ends, and every link but a path is on a piece.
pub spec fn is_on_streets(
  segment: Segment,
  course: Course,
  is_street: Bool,
  sketch: Sketch,
) -> Bool {
  match course {
    :across(toward) => not is_street
      and segment.to == segment.from
      and sides.is_arm(sketch.streets.pieces, segment.from, toward)
    :left | :right => is_street and sketch.streets.pieces.has(segment)
    :middle => if is_street { sketch.streets.pieces.has(segment) }
  }
}

// The pieces come first and in order, so a piece's position is also its link's.
fn lanes_of(sketch: Sketch, paths: [Segment]) -> List<Lane> {
  claim every it in result { is_on_streets(it.segment, it.course, it.is_street, sketch) }
  claim result.size >= sketch.streets.pieces.size
  claim every index, it in result {
    if sketch.streets.pieces.keys().get(index) is some(piece) {
      it.is_street and it.course is not :right and it.segment == piece
    } else {
      not it.is_street or it.course is :right
    }
  }

  claim every piece in sketch.streets.pieces {
    if sides.is_main(piece, sketch) {
      result.has(Lane { segment: piece, course: :left, is_street: true })
        and result.has(Lane { segment: piece, course: :right, is_street: true })
        and result.has(step_across(piece.from, piece.to))
        and result.has(step_across(piece.to, piece.from))
    }
  }

  claim every it in result {
    if not it.is_street and it.course is :middle { paths.has(it.segment) }
  }

  claim every segment in paths {
    result.has(Lane { segment, course: :middle, is_street: false })
  }

  pieces = sketch.streets.pieces.keys()
  mains = pieces.filter(piece => sides.is_main(piece, sketch))
  streets = pieces.map(segment => Lane {
    segment,
    course: if sides.is_main(segment, sketch) { :left } else { :middle },
    is_street: true,
  })

  streets
    + paths.map(segment => Lane { segment, course: :middle, is_street: false })
    + mains.map(segment => Lane { segment, course: :right, is_street: true })
    + mains.map(piece => step_across(piece.from, piece.to))
    + mains.map(piece => step_across(piece.to, piece.from))
}

fn step_across(corner: Point, toward: Point) -> Lane {
  Lane { segment: Segment.dot(corner), course: :across(toward), is_street: false }
}

fn ends_of(lane: Lane, sketch: Sketch) -> [Node; 2] {
  (out, back) = sides.headings(lane.segment, lane.course)
  [sides.node_at(lane.segment.from, out, sketch), sides.node_at(lane.segment.to, back, sketch)]
}

// The node that a door is, if any link leads there. One on a main road is on its upper side.
pub fn Network.node_of(self, door: Point) -> Size? { @nodes.find(Node { point: door }) }

// The link that stands for this one's piece of street.
pub fn Network.piece_of(self, link: Size) -> Size { @links[link].twin else link }

// A survey at `never_opens` may use every link of a sketch, so one that's shut has to open later.
const shut_for_good = never_opens + 1

// The same network, with some of its links closed at every age.
pub fn Network.without(self, is_closed: fn(Link) -> Bool) -> Network {
  links = @links.map(link => if is_closed(link) {
    Link { ..link, opens_at: shut_for_good }
  } else {
    link
  })

  Network { nodes: @nodes, links }
}

fn link_along(lane: Lane, nodes: Set<Node>, sketch: Sketch) -> Link {
  Lane { segment, course, is_street } = lane
  [from, to] = ends_of(lane, sketch)
  Link {
    from: nodes.position(from) else panic("every end is a node"),
    to: nodes.position(to) else panic("every end is a node"),
    segment,
    course,
    length: if is_street { length_of(segment, sketch) } else { 0 },
    is_street,
    opens_at: opening_age(segment, sketch, course: course),
    twin: if course is :right { sketch.streets.pieces.position(segment) } else { none },
  }
}
