import ./atlas { Atlas }

test "the example's streets all join up, and only the skate park is flagged" {
  (town, suburb) = (Atlas.of(mom_and_theo.parent), Atlas.of(mom_and_theo.child))
  expect town.stray_streets.is_empty() and suburb.stray_streets.is_empty()
  expect town.visits.all(visit => visit is :reached(_))
  expect suburb.visits.map(visit => visit is :reached(_)) == [true, true, true, true, false]
}

test "Mom's way to the swimming hole is over the nearest bridge" {
  expect Atlas.of(mom_and_theo.parent).visits[6] is :reached(130_000..=140_000)
}
