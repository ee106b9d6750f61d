// The picture of both territories, which slide from their own sheets onto one doorstep.
import ./album
import ./atlas { Atlas }
import ./clock
import ./color
import ./comparison { Placement, blend }
import ./family { Who }
import ./geometry { Point, sheet_height, sheet_width }
import ./layers { Layers }
import ./paper
import ./story
import ./units { meter }

// By this much of the slide the paper has faded away, and the color can swell past where its
// barriers were drawn.
const faded_at = 0.7

// `slide` is 0 when they're side by side, and 1 when they share a doorstep.
pub view Overlay(slide: F64) {
  live shared = comparison.together(album.parent, album.child, album.last_birthday)
  live parent_at = comparison.apart(album.saved.parent, :parent).toward(@shared, slide)
  live child_at = comparison.apart(album.saved.child, :child).toward(@shared, slide)
  live paper_shown = max(1.0 - slide / faded_at, 0.0)
  live settled = max((slide - faded_at) / (1.0 - faded_at), 0.0)
  live verdict = story.verdict(album.parent, album.child, clock.age)

  <svg class="sheet" viewBox="0 0 {sheet_width} {sheet_height}" role="img" aria-label={@verdict}>
    <color.Watercolor/>
    <g class="world parent">
      <World
        atlas={album.parent}
        placement={@parent_at}
        paper_shown={@paper_shown}
        settled={@settled}
      />
    </g>
    <g class="world child">
      <World
        atlas={album.child}
        placement={@child_at}
        paper_shown={@paper_shown}
        settled={@settled}
      />
    </g>
    if @paper_shown > 0.0 {
      <g opacity={@paper_shown}>
        for who in Who.all { <Caption who={who}/> }
      </g>
    }
    if @settled > 0.0 { <g opacity={@settled}><Rings center={@shared}/></g> }
    <g class="parent"><Landmarks atlas={album.parent} placement={@parent_at}/></g>
    <g class="child"><Landmarks atlas={album.child} placement={@child_at}/></g>
  </svg>
}

view World(atlas: Atlas, placement: Placement, paper_shown: F64, settled: F64) {
  live corner = placement.locate(Point { x: 0, y: 0 }, atlas.sketch)
  live size = placement.per_meter * atlas.sketch.scale()

  // Both end up with the same brush, however much each has shrunk.
  live brush = blend(1.0, 0.7 / @size, settled)

  <g class="placed" transform="translate({@corner.0} {@corner.1}) scale({@size})">
    <Layers atlas={atlas} has_card={true} paper_shown={paper_shown} brush={@brush}/>
  </g>
}

view Caption(who: Who) {
  sketch = album.saved.of(who)

  <g class="caption {who.name}" transform="translate({comparison.apart_center(who)} 0)">
    <text class="name" y="180">{sketch.name}</text>
    <text y="650">"{album.show_length(sketch.meters_across * meter)} across"</text>
  </g>
}

// The doorstep, and a dot for each place that they've been to. The farthest has its name.
view Landmarks(atlas: Atlas, placement: Placement) {
  live places = atlas.reached_by(clock.age)
  live farthest = @places.max_by(place => place.point.distance_to(atlas.sketch.doorstep))

  for index, place in @places key index {
    (x, y) = placement.locate(place.point, atlas.sketch)
    <circle class="landmark" cx={x} cy={y} r="6"><title>{place.name}</title></circle>
  }
  if @farthest is some(place) {
    (x, y) = placement.locate(place.point, atlas.sketch)
    <text class="farthest" x={x} y={max(y - 16.0, 30.0)} text-anchor={paper.anchor_at(x)}>
      {place.name}
    </text>
  }
  <g class="home" transform="translate({placement.x} {placement.y}) scale(0.75)">
    <paper.Doorstep point={Point { x: 0, y: 0 }}/>
  </g>
}

view Rings(center: Placement) {
  live spacing =
    album.shown_units.round_length((280.0 * F64(meter) / center.per_meter).to_int_clamped())

  for ring in 1..=8 {
    radius = F64(@spacing * ring) / F64(meter) * center.per_meter
    <circle class="ring" cx={center.x} cy={center.y} r={radius}/>
    (x, y) = along_ring(center, radius)
    if 50.0 < x < F64(sheet_width - 50) and 25.0 < y < F64(sheet_height - 15) {
      <text class="distance" x={x} y={y}>{album.shown_units.show_multiple(@spacing, ring)}</text>
    }
  }
}

// A ring's distance is written on the line to the farthest corner, where there's most room.
fn along_ring(center: Placement, radius: F64) -> (F64, F64) {
  across = (if center.x < F64(sheet_width / 2) { F64(sheet_width) } else { 0.0 }) - center.x
  down = (if center.y < F64(sheet_height / 2) { F64(sheet_height) } else { 0.0 }) - center.y
  share = radius / across.hypot(down)
  (center.x + across * share, center.y + down * share)
}
