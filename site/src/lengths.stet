// The real length of a piece of street, in ticks.
import ./geometry { Segment, sheet_width, squared }
import ./sketch { Sketch }
import ./units { meter }

part proofs/lengths

pub type Ticks = Int where 0 <= it <= 30_000_000

// Nothing is lost in the division, since a meter has as many ticks as the sheet has units across.
fn ticks_per_unit(sketch: Sketch) -> Int {
  claim result * sheet_width == sketch.meters_across * meter

  sketch.meters_across * meter / sheet_width
}

pub fn length_of(piece: Segment, sketch: Sketch) -> Ticks {
  claim result > 0 and is_true_length(result, piece, sketch.meters_across)
  claim is_exact_if_straight(result, piece, sketch.meters_across)

  proof piece_is_measured(piece, sketch.meters_across)
  (piece.length() * F64(ticks_per_unit(sketch))).round().to_int_clamped(1, 30_000_000)
}

// It's within a tick of Pythagoras's answer, on a sheet of 1,200 units that's `meters_across`.
pub spec fn is_true_length(ticks: Int, piece: Segment, meters_across: Int) -> Bool {
  across = (piece.to.x - piece.from.x) * meters_across * meter
  down = (piece.to.y - piece.from.y) * meters_across * meter
  squared((ticks - 1) * 1200, 0) <= squared(across, down) <= squared((ticks + 1) * 1200, 0)
}

pub spec fn is_exact_if_straight(ticks: Int, piece: Segment, meters_across: Int) -> Bool {
  (across, down) = (piece.to.x - piece.from.x, piece.to.y - piece.from.y)
  if (across == 0) != (down == 0) {
    ticks * 1200 == (across + down).abs() * meters_across * meter
  }
}
