// The parts of a map that are drawn in pencil: streets, barriers, places and the doorstep.
import icons { Icon }
import ./atlas { Atlas }
import ./geometry { Point, sheet_width }
import ./outline
import ./sketch { Barrier, Place, PlaceKind }
import ./visits { Visit }

pub view Streets(atlas: Atlas) {
  live streets = outline.of_segments(atlas.sketch.streets.pieces.keys())
  live paths = atlas.territory.network.links.filter(link => not link.is_street)

  <path class="garden-paths" d={outline.of_segments(@paths.map(link => link.segment))}/>
  <path class="street-edges" d={@streets}/>
  <path class="streets" d={@streets}/>
  <path class="stray-streets" d={outline.of_segments(atlas.stray_streets)}/>
}

// Draws those that may be crossed at this age, or else those that may not.
pub view Barriers(barriers: [Barrier], age: Int, are_open: Bool) {
  for index, barrier in barriers key index {
    if barrier.allows(age) == are_open {
      <g class="barrier {barrier.kind.name}" class.open={are_open}>
        <path class="band" d={outline.of_line(barrier.line)}/>
        <path class="marking" d={outline.of_line(barrier.line)}/>
      </g>
    }
  }
}

pub view Marks(atlas: Atlas, age: Int) {
  for index, barrier in atlas.sketch.barriers key index {
    <BarrierSign barrier={barrier} age={age}/>
  }
  for index, place in atlas.sketch.places key index {
    <Pin place={place} visit={atlas.visits[index]} age={age}/>
  }
  <Doorstep point={atlas.sketch.doorstep}/>
}

pub view Doorstep(point: Point) {
  <Mark point={point} class="doorstep">
    <circle r="20"/>
    <Icon name={icons.house} x="-12" y="-12" width="24" height="24"/>
  </Mark>
}

view Pin(place: Place, visit: Visit, age: Int) {
  live is_reached = visit is :reached(_)

  <Mark
    point={place.point}
    class="pin"
    class.visited={@is_reached and place.age <= age}
    class.flagged={not @is_reached}
  >
    <circle r="17"/>
    <Icon
      name={if @is_reached { icon_of(place.kind) } else { icons.flag }}
      x="-10"
      y="-10"
      width="20"
      height="20"
    />
    <text class="name" y="-25">"{place.name} · {place.age}"</text>
  </Mark>
}

view BarrierSign(barrier: Barrier, age: Int) {
  point = barrier.sign_point() else return

  <Mark point={point} class="sign" class.open={barrier.allows(age)}>
    <circle r="15"/>
    <text class="age">
      if barrier.allowed_at is some(allowed) { "{allowed}" } else { "✕" }
    </text>
    <text class="name" y="36">{barrier.name}</text>
  </Mark>
}

// The style sheet sizes what's inside, so that it can be read on any screen and at any zoom.
view Mark(point: Point, children: view(), ...g) {
  <g transform="translate({point.x} {point.y})" ...>
    <g class="mark">children()</g>
  </g>
}

pub fn icon_of(kind: PlaceKind) -> icons.Drawing {
  match kind {
    :friend => icons.smile
    :school => icons.school
    :park => icons.tree_deciduous
    :shop => icons.candy
    :library => icons.book_open
    :pool => icons.waves
    :woods => icons.trees
    :family => icons.heart
    :other => icons.sparkles
  }
}

// Words near the sheet's edge run inward, so that they aren't cut off.
pub fn anchor_at(x: F64) -> Literal {
  if x < 130.0 { "start" } else if x > F64(sheet_width - 130) { "end" } else { "middle" }
}
