import ./atlas { Atlas }
import ./territory { Territory }
import ./units { Units, meter }

test "the example's streets all join up, and only the skate park is flagged" {
  (town, suburb) = (Atlas.of(mom_and_theo.parent), Atlas.of(mom_and_theo.child))
  expect town.stray_streets.is_empty() and suburb.stray_streets.is_empty()
  expect town.visits.all(visit => visit is :reached(_))
  expect suburb.visits.map(visit => visit is :reached(_)) == [true, true, true, true, false]
}

test "Mom's way to the swimming hole is over the nearest bridge" {
  expect Atlas.of(mom_and_theo.parent).visits[6] is :reached(length)
    and 1300 * meter <= length <= 1400 * meter
}

test "at 11, Mom has 12.2 km, most of it from her bicycle, and Theo has 3.7 km" {
  (mom, theo) = (Territory.of(mom_and_theo.parent), Territory.of(mom_and_theo.child))
  expect mom.featured_birthday() == 9
  expect [mom.length_at(11), mom.added_at(9), theo.length_at(11)].map(it => Units.metric.show(it))
    == ["12.2 km", "7.3 km", "3.7 km"]
}
