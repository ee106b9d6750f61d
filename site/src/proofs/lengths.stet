// The lemmas behind a piece's length.
part of lengths

proof fn piece_is_measured(piece: Segment, meters: Int) {
  require 200 <= meters <= 20_000

  spec rounded = (piece.length() * F64(meters)).round().to_int_clamped(1, 30_000_000)
  claim is_true_length(rounded, piece, meters) and is_exact_if_straight(rounded, piece, meters)

  (across, down) = (piece.to.x - piece.from.x, piece.to.y - piece.from.y)
  if across != 0 or down != 0 {
    length_is_true(piece.length(), squared(across, down), meters)
  }

  if across == 0 or down == 0 {
    whole_length_is_exact(rounded, (across + down).abs() * meters)
  }
}

// The floats' rounding is far less than the tick that's allowed.
proof fn length_is_true(size: F64, square: Int, meters: Int) {
  require 0.0 <= size <= 1443.0 and 1 <= square <= 2_080_000 and 200 <= meters <= 20_000
  require (size * size - F64(square)).abs() <= 1e-8

  spec exact = size * F64(meters)
  spec rounded = exact.round().to_int_clamped(1, 30_000_000)
  claim (rounded - 1) * (rounded - 1) < square * meters * meters < (rounded + 1) * (rounded + 1)

  prove 100.0 <= exact <= 29_000_000.0
  prove (exact * exact - F64(square) * F64(meters) * F64(meters)).abs() <= 10.0
  prove exact <= F64(rounded) + 0.51
  prove exact * exact + 20.0 <= (F64(rounded) + 1.0) * (F64(rounded) + 1.0)
  prove F64(square * meters * meters) < F64((rounded + 1) * (rounded + 1))
  prove exact >= F64(rounded) - 0.51
  prove exact * exact - 20.0 >= (F64(rounded) - 1.0) * (F64(rounded) - 1.0)
  prove F64(square * meters * meters) > F64((rounded - 1) * (rounded - 1))
}

// Two whole numbers that are less than a tick apart are the same.
proof fn whole_length_is_exact(rounded: Int, whole: Int) {
  require 1 <= rounded <= 30_000_000 and 0 <= whole <= 30_000_000
  claim if (rounded - 1) * (rounded - 1) < whole * whole < (rounded + 1) * (rounded + 1) {
    rounded == whole
  }
}
