// The parts of a map that are drawn in pencil: streets, barriers, crossings, places and the
// doorstep.
import icons { Icon }
import ./atlas { Atlas }
import ./geometry { Point, Segment, sheet_height, sheet_width }
import ./graph { Graph }
import ./outline
import ./scenery
import ./sketch { Barrier, Crossing, Obstacle, Place, PlaceKind }
import ./visits { Visit }

// A closed barrier's line stops this far from an open crossing. Its round ends come up to 12
// closer.
const gap_radius = 22.0

pub view Streets(atlas: Atlas) {
  live streets = outline.of_segments(atlas.sketch.streets.pieces.keys())
  live main_roads = outline.of_segments(atlas.sketch.main_roads.flat_map(it => it.pieces.keys()))
  live paths = atlas.territory.network.links.filter(link => link.is_path())

  <path class="houses" d={outline.of_segments(scenery.houses(atlas.sketch))}/>
  <path class="garden-paths" d={outline.of_segments(@paths.map(link => link.segment))}/>
  <path class="street-edges" d={@streets}/>
  <path class="main-edges" d={@main_roads}/>
  <path class="streets" d={@streets}/>
  <path class="main-roads" d={@main_roads}/>
  <path class="stray-streets" d={outline.of_segments(atlas.stray_streets)}/>
  <path class="lane-marks" d={@main_roads}/>
}

// The middle of each main road that can't be crossed yet. It hides the round tip of a side street's
// color, which would show on the far side, and it stops square, to leave the street that it ends
// on. In Together it turns white as the paper fades, and goes on hiding that tip, whatever the
// `brush`.
pub view Medians(atlas: Atlas, age: Int, paper_shown: F64 = 1.0, brush: F64 = 1.0) {
  live closed = Set.of(
    atlas.sketch.main_roads
      .filter(it => not it.obstacle().allows(age))
      .flat_map(it => it.pieces.keys())
  ).difference(Set.of(atlas.stray_streets))
  live bends = Graph.of(@closed).neighbors.filter((_, next) => next.size > 1).keys()

  if not @closed.is_empty() {
    <g style.--paper-shown={paper_shown} stroke-width={11.0 * max(brush, 1.0)}>
      <path class="median" d={outline.of_segments(@closed.keys())}/>
      <path class="median-bends" d={outline.of_segments(@bends.map(it => Segment.dot(it)))}/>
      <path class="solid-line" d={outline.of_segments(@closed.keys())} opacity={paper_shown}/>
    </g>
  }
}

// Draws those that may be crossed at this age, or else those that may not.
pub view Barriers(barriers: [Barrier], age: Int, are_open: Bool) {
  for index, barrier in barriers key index {
    if barrier.obstacle().allows(age) == are_open {
      gaps = barrier.crossings.filter(it => it.age <= age and not are_open).map(it => it.point)
      line = outline.of_line_between(barrier.line, gaps, gap_radius)
      <g class="barrier {barrier.kind.name}" class.open={are_open}>
        <path class="band" d={line} stroke-width={2 * barrier.kind.radius}/>
        <path class="marking" d={line}/>
      </g>
    }
  }
}

pub view Marks(atlas: Atlas, age: Int) {
  for index, road in atlas.sketch.main_roads key index {
    <Signs obstacle={road.obstacle()} point={road.sign_point()} age={age}/>
    if not road.obstacle().allows(age) {
      for number, end in atlas.ways_round[index].keys() key number { <WayRound end={end}/> }
    }
  }
  for index, barrier in atlas.sketch.barriers key index {
    <Signs obstacle={barrier.obstacle()} point={barrier.sign_point()} age={age}/>
  }
  for index, place in atlas.sketch.places key index {
    <Pin
      place={place}
      visit={atlas.visits[index]}
      age={age}
      is_named_below={is_named_below(place.point, atlas)}
    />
  }
  <Doorstep point={atlas.sketch.doorstep}/>
}

pub view Doorstep(point: Point) {
  <Mark point={point} class="doorstep">
    <circle r="20"/>
    <Icon name={icons.house} x="-12" y="-12" width="24" height="24"/>
  </Mark>
}

// A place's name goes on the side that's away from its street, if there's room.
fn is_named_below(door: Point, atlas: Atlas) -> Bool {
  path =
    atlas.territory.network.links.last_where(link => link.is_path() and link.segment.to == door)
  door.y < 60 or (door.y < sheet_height - 60 and path is some(it) and it.segment.from.y < door.y)
}

view Pin(place: Place, visit: Visit, age: Int, is_named_below: Bool) {
  live is_reached = visit is :reached(_)

  <Mark
    point={place.point}
    class="pin"
    class.visited={@is_reached and place.age <= age}
    class.flagged={not @is_reached}
  >
    <circle r="17"/>
    <Icon
      name={if @is_reached { icon_of(place.kind) } else { icons.flag }}
      x="-10"
      y="-10"
      width="20"
      height="20"
    />
    <Name point={place.point} is_below={is_named_below}>"{place.name} · {place.age}"</Name>
  </Mark>
}

// The sign of a main road or barrier, and a mark at each of its crossings.
view Signs(obstacle: Obstacle, point: Point?, age: Int) {
  live is_open = obstacle.allows(age)

  if point is some(at) {
    <Mark point={at} class="sign" class.open={@is_open}>
      <circle r="15"/>
      <text class="age">
        if obstacle.allowed_at is some(allowed) { "{allowed}" } else { "✕" }
      </text>
      <Name point={at} is_below={at.y < sheet_height - 60}>{obstacle.name}</Name>
    </Mark>
  }
  for index, crossing in obstacle.crossings key index {
    <CrossingMark crossing={crossing} is_open={@is_open or crossing.age <= age}/>
  }
}

// It's a ring, so that color is seen to pass through it, and it's struck out while it's closed.
view CrossingMark(crossing: Crossing, is_open: Bool) {
  <Mark point={crossing.point} class="crossing" class.open={is_open}>
    <circle r="17"/>
    if not is_open { <path d="M-12-12L12 12"/> }
    <Name point={crossing.point} is_below={crossing.point.y < 60}>
      "{crossing.name} · {crossing.age}"
    </Name>
  </Mark>
}

// It's a broken ring, so that color is seen to go round the end inside it.
view WayRound(end: Point) {
  <Mark point={end} class="way-round">
    <circle r="19"/>
    <Name point={end} is_below={end.y < 60}>"Way round"</Name>
  </Mark>
}

view Name(point: Point, is_below: Bool, children: view()) {
  <text class="name" y={if is_below { 37 } else { -25 }} text-anchor={anchor_at(F64(point.x))}>
    children()
  </text>
}

// The style sheet sizes what's inside, so that it can be read on any screen and at any zoom.
view Mark(point: Point, children: view(), ...g) {
  <g transform="translate({point.x} {point.y})" ...>
    <g class="mark">children()</g>
  </g>
}

pub fn icon_of(kind: PlaceKind) -> icons.Drawing {
  match kind {
    :friend => icons.smile
    :school => icons.school
    :park => icons.tree_deciduous
    :shop => icons.candy
    :library => icons.book_open
    :pool => icons.waves
    :woods => icons.trees
    :family => icons.heart
    :other => icons.sparkles
  }
}

// Words near the sheet's edge run inward, so that they aren't cut off.
pub fn anchor_at(x: F64) -> Literal {
  if x < 100.0 { "start" } else if x > F64(sheet_width - 100) { "end" } else { "middle" }
}
