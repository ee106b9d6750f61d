// The sheet that a neighborhood is drawn on. It turns the mouse, fingers and keys into the pen's
// moves.
import extra/gestures
import extra/zoomable/buttons
import extra/zoomable/zoom { Extent, Zoom }
import ./album
import ./atlas { Atlas }
import ./clock
import ./color
import ./drafts
import ./geometry { Point, sheet_height, sheet_width }
import ./layers { Layers }
import ./outline
import ./paper
import ./pen
import ./units { meter }

const most_zoom = 4.0
const reach_in_pixels = 20.0
const key_step = 20.0
const across = Extent.new(F64(sheet_width), F64(sheet_width))
const down = Extent.new(F64(sheet_height), F64(sheet_height))

pub view Sheet(atlas: Atlas) {
  var pointers = gestures.Pointers.new()
  var frame = Zoom.new()

  // Where the keyboard's pen is, once a key has moved it.
  var cursor: Point? = none

  fn point_under(event: PointerEvent) -> Point {
    (x, y) = (event.x / event.width, event.y / event.height)
    Point.near(
      (@frame.x + (x - 0.5) / @frame.scale) * F64(sheet_width),
      (@frame.y + (y - 0.5) / @frame.scale) * F64(sheet_height),
    )
  }

  fn follow(motion: gestures.Motion, event: PointerEvent) {
    @frame.follow(
      motion,
      Extent.new(event.width, event.width),
      Extent.new(event.height, event.height),
      most_zoom,
    )
  }

  fn zoom_by(scale: F64) {
    @frame.follow(
      gestures.Motion { x: across.frame / 2.0, y: down.frame / 2.0, scale },
      across,
      down,
      most_zoom,
    )
  }

  // A second finger turns a stroke into a pinch.
  fn press(event: PointerEvent) {
    if event.button != 0 { return }
    @cursor = none
    @pointers.press(event)
    reach = reach_in_pixels * across.picture / event.width / @frame.scale
    if @pointers.count() == 1 { pen.press(point_under(event), reach) } else { pen.cancel() }
  }

  fn move(event: PointerEvent) {
    motion = @pointers.move(event) else return
    if pen.is_down {
      pen.drag(point_under(event), is_straight: event.shift)
    } else {
      follow(motion, event)
    }
  }

  fn press_key(event: KeyEvent) {
    from = @cursor else atlas.sketch.doorstep
    if arrow(event.key) is some((x, y)) {
      to = Point.near(F64(from.x) + x * key_step, F64(from.y) + y * key_step)
      @cursor = to
      @frame = Zoom.new(@frame.scale, F64(to.x) / across.picture, F64(to.y) / down.picture)
      zoom_by(1.0)
      pen.drag(to, is_straight: event.shift)
    } else if event.key is "Enter" | " " {
      @cursor = from
      if not event.repeat { pen.toggle(from, key_step) }
    } else {
      return
    }

    event.prevent_default()
  }

  <div class="frame">
    <svg
      class="sheet holding-{pen.tool.name}"
      viewBox={view_box(@frame)}
      style.--zoom={@frame.scale}
      role="application"
      tabindex="0"
      aria-label="{atlas.sketch.name}'s neighborhood"
      aria-description="The arrow keys move the pen, and Enter puts it down and lifts it. Shift draws straight."
      on.pointerdown={press(event)}
      on.pointermove={move(event)}
      on.pointerup={
        @pointers.lift(event)
        pen.lift()
      }
      on.pointercancel={
        @pointers.cancel(event)
        pen.cancel()
      }
      on.wheel={
        if event.ctrl or event.meta {
          event.prevent_default()
          follow(gestures.wheel(event), event)
        }
      }
      // A tap can open a form, which mustn't then get the click that follows the touch.
      on.touchend.prevent={}
      on.keydown={press_key(event)}
      on.blur={if @cursor.take() is not none { pen.cancel() }}
    >
      <color.Watercolor/>
      <Layers atlas={atlas}/>
      <paper.Marks atlas={atlas} age={clock.age}/>
      <Unfinished/>
      if @cursor is some(point) {
        <path class="cursor" d="M{point.x} {point.y}m-16 0h32m-16-16v32"/>
      }
    </svg>
    if atlas.sketch.streets.pieces.is_empty() and not pen.is_down {
      <p class="prompt">
        "The house is {atlas.sketch.name}'s doorstep. Draw the street that ran past it"
        if album.can_add_streets { ", or press “Add {album.other.name}'s streets”." } else { "." }
      </p>
    }
    <ScaleBar meters_across={F64(atlas.sketch.meters_across) / @frame.scale}/>
    <buttons.Buttons
      can_zoom_in={@frame.scale < most_zoom}
      can_zoom_out={@frame.scale > 1.0}
      on.zoom={zoom_by(value)}
    />
  </div>
}

// What the pen is doing, or what's waiting for its form to be filled in.
view Unfinished() {
  if pen.carried is some((_, point)) {
    <Unplaced point={point}/>
  } else if pen.is_down {
    <path class="fresh-{pen.tool.name}" d={outline.of_line(pen.line)}/>
  }
  match drafts.draft {
    some(:main_road(none, _, line)) => <path class="fresh-main_road" d={outline.of_line(line)}/>
    some(:barrier(none, barrier)) => <path class="fresh-barrier" d={outline.of_line(barrier.line)}/>
    some(:crossing(none, crossing, _)) => <Unplaced point={crossing.point}/>
    some(:place(none, place)) => <Unplaced point={place.point}/>
    else => {}
  }
}

// Where the doorstep, a place or a crossing is about to go.
view Unplaced(point: Point) {
  <circle class="carried" cx={point.x} cy={point.y} r="18"/>
}

view ScaleBar(meters_across: F64) {
  length = album.shown_units.round_length((meters_across * F64(meter) / 5.0).to_int_clamped())
  percent = 100.0 * F64(length) / F64(meter) / meters_across

  <p class="scale" style.width="{percent.round_to(2)}%">{album.show_length(length)}</p>
}

fn view_box(frame: Zoom) -> Text {
  (width, height) = (across.picture / frame.scale, down.picture / frame.scale)
  "{frame.x * across.picture - width / 2.0} {frame.y * down.picture - height / 2.0} {width} {height}"
}

table arrow(key: Str) -> (F64, F64)? {
  "ArrowLeft"  => (-1.0, 0.0)
  "ArrowRight" => (1.0, 0.0)
  "ArrowUp"    => (0.0, -1.0)
  "ArrowDown"  => (0.0, 1.0)
  else         => none
}
