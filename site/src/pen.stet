// The tool that's in hand, and the gesture that it's in the middle of. Nothing is saved until the
// pen lifts, so a gesture that's interrupted leaves the sketch as it was.
import widgets/toasts
import ./album
import ./clock
import ./drafts
import ./geometry { Point }
import ./marks { Mark }
import ./roads
import ./stroke

pub const eraser_radius = 16.0

// The shortest stroke that's a line, and not a dot.
const shortest_line = 16.0
const too_short = "Hold down and drag to draw a line."

pub table Tool | label: Str  | hint: Str {
  move         | "Move"      | "Tap a place, main road, barrier or crossing to change it. Drag a place or the doorstep to move it."
  street       | "Street"    | "Drag to draw a street. Streets join where they meet."
  main_road    | "Main road" | "Draw or trace a road that they could walk along before they could cross it."
  place        | "Place"     | "Tap beside a street, where they first went alone."
  barrier      | "Barrier"   | "Draw a river or a railway right across the streets that it cut off. For a road to walk along, use Main road."
  crossing     | "Crossing"  | "Tap a main road, or where a street meets a barrier, to add lights or a bridge."
  eraser       | "Eraser"    | "Drag over streets to rub them out."
}

pub var tool = Tool.move

// Where the pen has been since it went down. It's empty while the pen is up.
pub var line: List<Point> = []

// The mark that the pen went down on.
var held: Mark? = none

pub live is_down = not @line.is_empty()

// The mark that's being dragged, and where it's got to.
pub live carried: (Mark, Point)? = if @held is some(mark)
    and @line.size > 1
    and mark is :doorstep | :place(_) {
  (mark, @line[@line.size - 1])
} else {
  none
}

// An Undo, another tab or the other person's sketch may take away what the pen was working on.
task let_go {
  restart on album.numbering

  cancel()
}

pub fn choose(chosen: Tool) {
  cancel()
  @tool = chosen
}

// `reach` is how far from a mark still counts as on it. With nothing to move, the pen stays up.
pub fn press(point: Point, reach: F64) {
  @held = if @tool is :move | :place {
    marks.mark_near(album.open.sketch, point, reach)
  } else {
    none
  }

  if @tool is :place and @held is not some(:place(_)) { @held = none }
  if @tool is :move and @held is none { return }
  clock.stop()
  @line = [point]
}

pub fn drag(point: Point, is_straight: Bool) {
  if not @is_down { return }
  if is_straight { @line.truncate(1) }
  @line.push(point)
}

// One key both puts the pen down and lifts it. A place or crossing needs only one press.
pub fn toggle(point: Point, reach: F64) {
  if @is_down { return lift() }
  press(point, reach)
  if @tool is :place | :crossing { lift() }
}

pub fn cancel() { (@line, @held) = ([], none) }

pub fn lift() {
  (drawn, mark, dropped) = (copy @line, @held, @carried)
  cancel()
  end = drawn.last() else return
  if dropped is some((moved, to)) {
    album.change(sketch => marks.move(edit sketch, moved, to))
  } else if mark is some(tapped) {
    drafts.open(tapped)
  } else {
    finish(drawn, end)
  }
}

fn finish(drawn: [Point], end: Point) {
  match @tool {
    :street | :main_road | :barrier if stroke.length(drawn) < shortest_line =>
      toasts.show(too_short)
    :street => album.change(sketch => roads.draw_street(edit sketch, drawn))
    :main_road => if not drafts.begin_main_road(drawn) { toasts.show(too_short) }
    :barrier => drafts.begin_barrier(stroke.evened(drawn, shortest_line))
    :place => drafts.begin_place(end)
    :crossing => if not drafts.begin_crossing(end) {
      toasts.show("A crossing goes on a main road, or where a street meets a barrier.")
    }
    :eraser => rub_out(drawn + stroke.evened(drawn, eraser_radius / 2.0))
    :move => {}
  }
}

fn rub_out(points: [Point]) {
  album.change(sketch => roads.erase(edit sketch, points, eraser_radius))
}
