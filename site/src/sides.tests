import ./helpers { at }

test "bearings are in the order of the angles, clockwise from straight up" (
  from: Point,
  a: Point,
  b: Point,
) {
  if from == a or from == b { return }
  angles =
    [a, b].map(to => F64(to.x - from.x).atan2(F64(from.y - to.y)).to_degrees().floor_mod(360.0))
  if angles[0].is_near(angles[1], 1e-9) {
    expect bearing(from, a) == bearing(from, b)
  } else {
    expect (bearing(from, a) < bearing(from, b)) == (angles[0] < angles[1])
  }
}

expect bearing(at(0, 0), at(1199, 799)) != bearing(at(0, 0), at(1196, 797))
