// Until a main road may be crossed, its color is a stripe along each side that's used, and one
// across it wherever a route goes over. Stripes only show the way, and count for nothing.
import ./geometry { Point, Segment, Stretch }
import ./network { Link, Network }
import ./paint { Dab, open_age_of }
import ./roaming { Leg }
import ./routes { Step, Survey }
import ./sides { arms_at }
import ./sketch { Age, Sketch, first_age }
import ./streets
import ./territory { Territory }
import ./visits

// The middle of a stripe is this far from the road's, which is over half a line's width.
const setback = 6.0

// In a sharp fork, a stripe stops no farther than this from the corner.
const most_pulled_back = 16.0

// On this birthday they go farther along a side than they had before, which was `start`
// ticks. The leg begins `distance` from home.
pub data Advance { age: Age, leg: Leg, start: Int, distance: Int }

pub fn stripes_of(sketch: Sketch, territory: Territory) -> List<Dab> {
  proved require are_surveys_for(sketch, territory.network, territory.surveys)

  // A stripe is only ever beside a link that they roam along on its birthday, on that link's side.
  claim every dab in result {
    dab.age <= sketch.age_now
      and any leg in roaming.legs_at(sketch, territory.network, dab.age, territory.surveys) {
        line = line_of(territory.network.links[leg.step.link], sketch)
        (dab.stretch.piece == line or dab.stretch.piece == line.reversed())
          and dab.stretch.end == max(leg.length, 1)
      }
  }

  if sketch.main_roads.is_empty() { return [] }
  advances_in(sketch, territory.network, territory.surveys)
    .map(it => stripe_for(it, territory.network.links[it.leg.step.link], sketch))
}

pub spec fn are_surveys_for(sketch: Sketch, network: Network, surveys: [Survey]) -> Bool {
  surveys.size == sketch.age_now - first_age + 1 and visits.are_surveys(surveys, network)
}

fn advances_in(sketch: Sketch, network: Network, surveys: [Survey]) -> List<Advance> {
  proved require are_surveys_for(sketch, network, surveys)

  claim every it in result {
    it.age <= sketch.age_now and roaming.legs_at(sketch, network, it.age, surveys).has(it.leg)
  }

  shown_until = network.links.map(link => end_age_of(link, sketch))
  var advances = List<Advance>(), farthest = Map<Step, Int>()
  for age in first_age..=sketch.age_now {
    for leg in roaming.legs_at(sketch, network, age, surveys) {
      if age >= shown_until[leg.step.link] { continue }
      if farthest.get(leg.step) is some(length) and length >= leg.length { continue }
      post = surveys[age - first_age][leg.step.to] else panic("a step that's taken has a way home")
      advances.push(Advance {
        age,
        leg,
        start: farthest.get(leg.step) else 0,
        distance: post.distance,
      })

      farthest[leg.step] = leg.length
    }
  }

  advances
}

// The age when a link's stripe gives way to color down the middle. A step across joins the stripes
// at its corner, so it lasts as long as any of them.
fn end_age_of(link: Link, sketch: Sketch) -> Int {
  match link.course {
    :middle => 0
    :left | :right => open_age_of(link.segment, sketch)
    :across(_) => {
      corner = link.segment.from
      ages = arms_at(corner, sketch).map(arm => open_age_of(streets.forward(corner, arm), sketch))
      ages.max() else 0
    }
  }
}

fn stripe_for(advance: Advance, link: Link, sketch: Sketch) -> Dab {
  Advance { age, leg, start, distance } = advance
  line = line_of(link, sketch)

  // A step across has no length, so it's drawn all at once.
  stretch = Stretch {
    piece: if leg.step.to == link.from { line } else { line.reversed() },
    length: max(link.length, 1),
    start,
    end: max(leg.length, 1),
  }

  Dab { stretch, distance: distance + start, age, open_age: end_age_of(link, sketch) }
}

fn line_of(link: Link, sketch: Sketch) -> Segment {
  Segment { from, to } = link.segment
  if link.course is :across(toward) {
    return Segment {
      from: beside(from, toward, -1.0, sketch),
      to: beside(from, toward, 1.0, sketch),
    }
  }

  turn = if link.course is :left { -1.0 } else { 1.0 }
  Segment { from: beside(from, to, turn, sketch), to: beside(to, from, -turn, sketch) }
}

// Where a stripe meets the next one round a corner. It runs `toward` another corner, and `turn` is
// 1 if it's on the clockwise side of that line, and -1 if not.
fn beside(corner: Point, toward: Point, turn: F64, sketch: Sketch) -> Point {
  angle = angle_of(corner, toward)
  gaps =
    arms_at(corner, sketch).map(arm => (turn * (angle_of(corner, arm) - angle)).floor_mod(360.0))
  gap = gaps.filter(it => 0.001 < it < 359.999).min() else 180.0
  along = (setback / (gap / 2.0).to_radians().tan()).clamp(-setback, most_pulled_back)
  (across, down) = (angle.to_radians().cos(), angle.to_radians().sin())
  Point.near(
    F64(corner.x) + along * across - turn * setback * down,
    F64(corner.y) + along * down + turn * setback * across,
  )
}

fn angle_of(from: Point, to: Point) -> F64 {
  F64(to.y - from.y).atan2(F64(to.x - from.x)).to_degrees()
}
