// Whose world was larger, and how to lay two sketches of different scales on one doorstep.
import ./atlas { Atlas }
import ./family { Who }
import ./geometry { Point, Spot, sheet_height, sheet_width }
import ./sketch { Age, Sketch }
import ./territory { Territory }
import ./units { meter }

// The one who had more street at this age, if either did.
pub fn larger(parent: Territory, child: Territory, age: Age) -> Who? {
  claim (result == :parent) == (parent.length_at(age) > child.length_at(age))
  claim (result == :child) == (child.length_at(age) > parent.length_at(age))

  difference = parent.length_at(age) - child.length_at(age)
  if difference > 0 { :parent } else if difference < 0 { :child } else { none }
}

// How far the territory gets from the doorstep in a straight line, in ticks.
pub fn farthest(atlas: Atlas, age: Age) -> Int {
  offsets = colored_spots(atlas, age).map(spot => meters_from_home(spot, atlas.sketch))
  ((offsets.map(it => it.0.hypot(it.1)).max() else 0.0) * F64(meter)).round().to_int_clamped()
}

fn colored_spots(atlas: Atlas, age: Age) -> List<Spot> {
  ends = atlas.dabs.filter(dab => dab.age <= age).map(dab => dab.stretch.ends())
  ends.flat_map(((from, to)) => [from, to])
}

// How far east and south of the doorstep it is.
fn meters_from_home(spot: Spot, sketch: Sketch) -> (F64, F64) {
  (home, scale) = (sketch.doorstep, sketch.scale())
  ((spot.x - F64(home.x)) * scale, (spot.y - F64(home.y)) * scale)
}

// Where a doorstep is in the picture, and how many of the picture's units there are to a meter.
pub data Placement { x: F64, y: F64, per_meter: F64 }

// Each sheet takes this share of the picture's width, when they're side by side.
const apart_size = 0.475

// The room that's left round the territories, when they're on one doorstep.
const margin = 70.0

// The picture always shows at least this many meters on each side of the doorstep.
const least_meters = 40.0

pub fn apart_center(who: Who) -> F64 {
  F64(sheet_width) * if who is :parent { 0.255 } else { 0.745 }
}

pub fn apart(sketch: Sketch, who: Who) -> Placement {
  Placement {
    x: apart_center(who) + F64(sketch.doorstep.x - sheet_width / 2) * apart_size,
    y: F64(sheet_height / 2) + F64(sketch.doorstep.y - sheet_height / 2) * apart_size,
    per_meter: apart_size / sketch.scale(),
  }
}

// The one placement that both sketches share. It fits both territories, and the places that they've
// been to, as they are at `age`.
pub fn together(parent: Atlas, child: Atlas, age: Age) -> Placement {
  offsets = offsets_to_fit(parent, age) + offsets_to_fit(child, age)
  (west, east) = extent(offsets.map(it => it.0))
  (north, south) = extent(offsets.map(it => it.1))
  (width, height) = (F64(sheet_width), F64(sheet_height))
  per_meter = min((width - 2.0 * margin) / (east - west), (height - 2.0 * margin) / (south - north))
  Placement {
    x: (width - (west + east) * per_meter) / 2.0,
    y: (height - (north + south) * per_meter) / 2.0,
    per_meter,
  }
}

fn offsets_to_fit(atlas: Atlas, age: Age) -> List<(F64, F64)> {
  doors = atlas.reached_by(age).map(it => Spot { x: F64(it.point.x), y: F64(it.point.y) })
  (colored_spots(atlas, age) + doors).map(spot => meters_from_home(spot, atlas.sketch))
}

fn extent(meters: [F64]) -> (F64, F64) {
  (min(meters.min() else 0.0, -least_meters), max(meters.max() else 0.0, least_meters))
}

// The placement that's `share` of the way to another. At 1, it's exactly the other.
pub fn Placement.toward(self, other: Placement, share: F64) -> Placement {
  Placement {
    x: blend(@x, other.x, share),
    y: blend(@y, other.y, share),
    per_meter: blend(@per_meter, other.per_meter, share),
  }
}

pub fn blend(from: F64, to: F64, share: F64) -> F64 { from * (1.0 - share) + to * share }

// Where a point of a sketch is in the picture.
pub fn Placement.locate(self, point: Point, sketch: Sketch) -> (F64, F64) {
  size = @per_meter * sketch.scale()
  (@x + F64(point.x - sketch.doorstep.x) * size, @y + F64(point.y - sketch.doorstep.y) * size)
}
