// The tool that's in hand, and the gesture that it's in the middle of. Nothing is saved until the
// pen lifts, so a gesture that's interrupted leaves the sketch as it was.
import widgets/toasts
import ./album
import ./clock
import ./geometry { Point }
import ./stroke

pub const eraser_radius = 16.0

pub table Tool | label: Str | hint: Str {
  street       | "Street"   | "Drag to draw a street. Streets join where they meet."
  eraser       | "Eraser"   | "Drag over streets to rub them out."
}

pub var tool = Tool.street

// Where the pen has been since it went down. It's empty while the pen is up.
pub var line: List<Point> = []

pub live is_down = not @line.is_empty()

// An Undo, another tab or the other person's sketch may take away what the pen was working on.
task let_go {
  restart on album.saved, album.who

  cancel()
}

pub fn choose(chosen: Tool) {
  cancel()
  @tool = chosen
}

pub fn press(point: Point) {
  clock.stop()
  @line = [point]
}

pub fn drag(point: Point, is_straight: Bool = false) {
  if not @is_down { return }
  if is_straight { @line.truncate(1) }
  @line.push(point)
}

pub fn cancel() { @line = [] }

pub fn lift() {
  drawn = replace(edit @line, [])
  if drawn.is_empty() { return }
  match @tool {
    :street => draw_street(drawn)
    :eraser => album.change(
      sketch => for point in drawn + stroke.evened(drawn, 8.0) {
        sketch.streets.erase(point, eraser_radius)
      }
    )
  }
}

fn draw_street(drawn: [Point]) {
  if stroke.length(drawn) < 16.0 { return toasts.show("Hold down and drag to draw a street.") }
  album.change(sketch => sketch.streets.draw(drawn))
}
