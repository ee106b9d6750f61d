import ./geometry { X, Y }
import ./helpers {
  at, barrier, ben_next_door, blank_ben, by_the_railway, flags_of, meters_at, place, sheet_with,
  town, town_with_lights, two_streets, two_streets_and_more,
}
import ./sketch { Bicycle }
import ./territory { Territory }
import ./units { meter }

// The child's sketch once it has the parent's streets. It has to be the same the other way round.
fn with_streets_of(theirs: Sketch, ours: Sketch) -> Sketch {
  var family = Family { parent: theirs, child: ours }
  var swapped = Family { parent: ours, child: theirs }
  expect family.add_others_streets(:child) and swapped.add_others_streets(:parent)
  expect family.parent == theirs and swapped == Family { parent: family.child, child: theirs }
  family.child
}

test "a sheet with no streets takes hers, with her width and doorstep, and keeps all else" {
  ana = two_streets_and_more()
  ben = Sketch {
    ..blank_ben(),
    barriers: by_the_railway().barriers,
    places: by_the_railway().places,
    bicycle: Bicycle { age: 8, range_meters: 1000 },
  }

  expect with_streets_of(ana, ben)
    == Sketch { ..ben, streets: ana.streets, meters_across: 1200, doorstep: at(600, 400) }
}

test "a sheet with streets of its own gains only street" {
  ben = with_streets_of(two_streets_and_more(), ben_next_door())
  expect ben == Sketch { ..ben_next_door(), streets: ben.streets }
  expect meters_at(ben, [6, 7]) == [0, 720]
}

test "sheets of different widths are refused, and left as they were" {
  before = Family {
    parent: two_streets(),
    child: Sketch { ..ben_next_door(), meters_across: 1500 },
  }

  for who in Who.all {
    var family = copy before
    expect not family.add_others_streets(who) and family == before
  }
}

test "his barrier closes a street that came from her" {
  river = barrier("River", at(500, 568), at(700, 568), 9)
  ben = with_streets_of(two_streets(), Sketch { ..ben_next_door(), barriers: [river] })
  expect flags_of(ben) == ["Park: No permitted route at 7. River can't be crossed until 9."]
  expect meters_at(ben, [8, 9]) == [0, 720]
}

test "her street over his main road is no way across before its age" {
  for x in 440..=456 {
    ana = sheet_with([[at(X(x), 300), at(X(x), 700)]])
    ben = with_streets_of(ana, Sketch { ..town(), places: [place("Farm", at(X(x), 700), 6)] })
    expect flags_of(ben) == ["Farm: No permitted route at 6. Mill Road can't be crossed until 10."]

    // A junction within 3 of one of the road's corners is put on that corner.
    junction = [440, 456].first_where(corner => (corner - x).abs() <= 3) else x
    meters = F64(Territory.of(ben).length_at(10)) / F64(meter)
    expect meters.is_near(F64(96 + 600 - junction + 204), 1.0)
  }
}

test "her drawing of his main road adds nothing, and his lights still work" {
  for y in 483..=509 {
    ana = sheet_with([[at(130, Y(y)), at(1070, Y(y))]])
    expect with_streets_of(ana, town_with_lights(7)) == town_with_lights(7)
  }
}

test "her side streets keep to their own sides of his main road" {
  places = [place("North", at(400, 300), 6), place("South", at(800, 700), 6)]
  for y in 483..=509 {
    ana = sheet_with([
      [at(130, Y(y)), at(1070, Y(y))],
      [at(400, Y(y)), at(400, 300)],
      [at(800, Y(y)), at(800, 700)],
    ])

    ben = with_streets_of(ana, Sketch { ..town(), places })
    expect flags_of(ben) == ["South: No permitted route at 6. Mill Road can't be crossed until 10."]
  }
}
