// A territory as dabs of paint. Each has a line of color along its street, and a wide, pale wash.
import ./geometry { Segment, segments_of }
import ./sketch { Age, Barrier, last_age }
import ./territory { Territory }

// No wash spreads farther than this from its street.
pub const wash_radius = 38

// `segment` points away from home. Its ends are `start` and `end` centimeters from there, by road.
pub data Dab { segment: Segment, start: Int, end: Int, is_street: Bool, age: Age, wash_age: Int }

pub fn dabs_of(territory: Territory, barriers: [Barrier]) -> List<Dab> {
  var dabs = List<Dab>()
  for index, link in territory.network.links {
    color = territory.colors[index] else continue
    dabs.push(Dab {
      segment: if color.step.to == link.from { link.segment } else { link.segment.reversed() },
      start: color.distance,
      end: color.distance + link.length,
      is_street: link.is_street,
      age: color.age,
      wash_age: 0,
    })
  }

  for barrier in barriers { hold_back_wash(edit dabs, barrier) }
  dabs
}

// A wash that's near a barrier would spread over it, so it waits until that may be crossed.
fn hold_back_wash(edit dabs: List<Dab>, barrier: Barrier) {
  stretches = segments_of(barrier.line)
  for edit dab in dabs {
    if stretches.any(stretch => are_close(dab.segment, stretch)) {
      dab.wash_age = max(dab.wash_age, barrier.allowed_at else last_age + 1)
    }
  }
}

fn are_close(a: Segment, b: Segment) -> Bool {
  if not a.is_boxed_with(b, margin: wash_radius) { return false }
  gaps = [a.distance_to(b.from), a.distance_to(b.to), b.distance_to(a.from), b.distance_to(a.to)]
  a.touches(b) or gaps.any(gap => gap <= F64(wash_radius))
}

// The part of one birthday's dabs that's wet, when the color has seeped `share` of the way out.
pub fn seeped(dabs: [Dab], share: F64) -> List<Dab> {
  nearest = dabs.map(dab => dab.start).min() else return []
  farthest = dabs.map(dab => dab.end).max() else return []
  front = F64(nearest) + F64(farthest - nearest) * share
  dabs.filter(dab => F64(dab.start) < front).map(dab => {
    wet = min((front - F64(dab.start)) / F64(dab.end - dab.start), 1.0)
    Dab { ..dab, segment: Segment { from: dab.segment.from, to: dab.segment.point_at(wet) } }
  })
}
