// The parts of a map that are drawn in pencil: streets, barriers, places and the doorstep.
import icons { Icon }
import ./atlas { Atlas }
import ./geometry { Point, sheet_height, sheet_width }
import ./outline
import ./scenery
import ./sketch { Barrier, Place, PlaceKind }
import ./visits { Visit }

pub view Streets(atlas: Atlas) {
  live streets = outline.of_segments(atlas.sketch.streets.pieces.keys())
  live paths = atlas.territory.network.links.filter(link => link.is_path())

  <path class="houses" d={outline.of_segments(scenery.houses(atlas.sketch))}/>
  <path class="garden-paths" d={outline.of_segments(@paths.map(link => link.segment))}/>
  <path class="street-edges" d={@streets}/>
  <path class="streets" d={@streets}/>
  <path class="stray-streets" d={outline.of_segments(atlas.stray_streets)}/>
}

// Draws those that may be crossed at this age, or else those that may not.
pub view Barriers(barriers: [Barrier], age: Int, are_open: Bool) {
  for index, barrier in barriers key index {
    if barrier.allows(age) == are_open {
      <g class="barrier {barrier.kind.name}" class.open={are_open}>
        <path class="band" d={outline.of_line(barrier.line)}/>
        <path class="marking" d={outline.of_line(barrier.line)}/>
      </g>
    }
  }
}

pub view Marks(atlas: Atlas, age: Int) {
  for index, barrier in atlas.sketch.barriers key index {
    <BarrierSign barrier={barrier} age={age}/>
  }
  for index, place in atlas.sketch.places key index {
    <Pin
      place={place}
      visit={atlas.visits[index]}
      age={age}
      is_named_below={is_named_below(place.point, atlas)}
    />
  }
  <Doorstep point={atlas.sketch.doorstep}/>
}

pub view Doorstep(point: Point) {
  <Mark point={point} class="doorstep">
    <circle r="20"/>
    <Icon name={icons.house} x="-12" y="-12" width="24" height="24"/>
  </Mark>
}

// A place's name goes on the side that's away from its street, if there's room.
fn is_named_below(door: Point, atlas: Atlas) -> Bool {
  path =
    atlas.territory.network.links.last_where(link => link.is_path() and link.segment.to == door)
  door.y < 60 or (door.y < sheet_height - 60 and path is some(it) and it.segment.from.y < door.y)
}

view Pin(place: Place, visit: Visit, age: Int, is_named_below: Bool) {
  live is_reached = visit is :reached(_)

  <Mark
    point={place.point}
    class="pin"
    class.visited={@is_reached and place.age <= age}
    class.flagged={not @is_reached}
  >
    <circle r="17"/>
    <Icon
      name={if @is_reached { icon_of(place.kind) } else { icons.flag }}
      x="-10"
      y="-10"
      width="20"
      height="20"
    />
    <Name point={place.point} is_below={is_named_below}>"{place.name} · {place.age}"</Name>
  </Mark>
}

view BarrierSign(barrier: Barrier, age: Int) {
  point = barrier.sign_point() else return

  <Mark point={point} class="sign" class.open={barrier.allows(age)}>
    <circle r="15"/>
    <text class="age">
      if barrier.allowed_at is some(allowed) { "{allowed}" } else { "✕" }
    </text>
    <Name point={point} is_below={point.y < sheet_height - 60}>{barrier.name}</Name>
  </Mark>
}

view Name(point: Point, is_below: Bool, children: view()) {
  <text class="name" y={if is_below { 37 } else { -25 }} text-anchor={anchor_at(F64(point.x))}>
    children()
  </text>
}

// The style sheet sizes what's inside, so that it can be read on any screen and at any zoom.
view Mark(point: Point, children: view(), ...g) {
  <g transform="translate({point.x} {point.y})" ...>
    <g class="mark">children()</g>
  </g>
}

pub fn icon_of(kind: PlaceKind) -> icons.Drawing {
  match kind {
    :friend => icons.smile
    :school => icons.school
    :park => icons.tree_deciduous
    :shop => icons.candy
    :library => icons.book_open
    :pool => icons.waves
    :woods => icons.trees
    :family => icons.heart
    :other => icons.sparkles
  }
}

// Words near the sheet's edge run inward, so that they aren't cut off.
pub fn anchor_at(x: F64) -> Literal {
  if x < 100.0 { "start" } else if x > F64(sheet_width - 100) { "end" } else { "middle" }
}
