// The lemma behind a link's length.
part of network

// The floats' rounding is far less than the centimeter that's allowed.
proof fn length_is_true(units: F64, square: Int, meters: Int) {
  require 0.0 <= units <= 1443.0 and 0 <= square <= 2_080_000 and 200 <= meters <= 20_000
  require (units * units - F64(square)).abs() <= 1e-8

  spec exact = units * (F64(meters) / 1200.0) * 100.0
  spec rounded = exact.round().to_int_clamped(1, 10_000_000)
  claim 144 * (rounded - 1) * (rounded - 1)
    <= square * meters * meters
    <= 144 * (rounded + 1) * (rounded + 1)

  prove 0.0 <= exact <= 2_500_000.0
  prove (144.0 * exact * exact - F64(square) * F64(meters) * F64(meters)).abs() <= 10.0
  prove exact <= F64(rounded) + 0.51
  prove 144.0 * exact * exact + 20.0 <= 144.0 * (F64(rounded) + 1.0) * (F64(rounded) + 1.0)
  prove F64(square * meters * meters) <= F64(144 * (rounded + 1) * (rounded + 1))
  if rounded > 1 {
    prove exact >= F64(rounded) - 0.51
    prove 144.0 * exact * exact - 20.0 >= 144.0 * (F64(rounded) - 1.0) * (F64(rounded) - 1.0)
    prove F64(square * meters * meters) >= F64(144 * (rounded - 1) * (rounded - 1))
  }
}
