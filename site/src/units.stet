// Lengths, as people say them.
import json { Json }
import ./geometry { sheet_width }

pub type Units is Json = metric | imperial

// Lengths are counted in ticks, and this many make a meter. That makes a unit of the sheet a whole
// number of ticks at any width, so no street that runs across or down is rounded.
pub const meter = sheet_width

const meters_per_foot = 0.3048
const meters_per_mile = 1609.344

pub fn Units.show(self, ticks: Int) -> Text {
  meters = F64(ticks) / F64(meter)
  match self {
    :metric if meters.round() < 1000.0 => "{meters.to_fixed(0)} m"
    :metric => "{(meters / 1000.0).to_fixed(1)} km"
    :imperial if (meters / meters_per_foot).round() < 1000.0 =>
      "{(meters / meters_per_foot).to_fixed(0)} ft"
    :imperial => "{(meters / meters_per_mile).to_fixed(1)} mi"
  }
}

// The longest round length that's no more than `ticks`, for a scale bar or a ring.
pub fn Units.round_length(self, ticks: Int) -> Int {
  meters: List<F64> = match self {
    :metric => [10.0, 20.0, 50.0, 100.0, 200.0, 500.0, 1000.0, 2000.0, 5000.0]
    :imperial => [25.0, 50.0, 100.0, 200.0, 500.0].map(feet => feet * meters_per_foot)
      + [0.2, 0.5, 1.0, 2.0, 5.0].map(miles => miles * meters_per_mile)
  }

  lengths = meters.map(it => (it * F64(meter)).round().to_int_clamped())
  lengths.last_where(length => length <= ticks) else lengths[0]
}

// Several round lengths, end to end. Feet stay feet, since they don't add up to tenths of a mile.
pub fn Units.show_multiple(self, round_length: Int, count: Int) -> Text {
  feet = (F64(round_length) / F64(meter) / meters_per_foot).round().to_int_clamped()
  if self is :imperial and feet < 1000 { return "{(feet * count).with_commas()} ft" }
  @show(round_length * count)
}

expect [0, 48_049, 99_960, 1_234_000].map(it => Units.metric.show(it * meter / 100))
  == ["0 m", "480 m", "1.0 km", "12.3 km"]

expect [3048, 30_480, 402_336].map(it => Units.imperial.show(it * meter / 100))
  == ["100 ft", "0.2 mi", "2.5 mi"]

expect [1, 500 * meter - 1, 500 * meter].map(it => Units.metric.round_length(it))
  == [10 * meter, 200 * meter, 500 * meter]

expect Units.imperial.show(Units.imperial.round_length(1000 * meter)) == "0.5 mi"
