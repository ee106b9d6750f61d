// A territory is the streets that someone has made their own, and the birthday that brought each.
import ./bans
import ./network { Link, Network }
import ./roaming { Leg }
import ./routes { Step, Survey, survey_of }
import ./sketch { Age, Sketch, first_age, last_age }

// The part of a link that's between two distances from its `from` end, in ticks.
pub data Span { start: Int, end: Int } where 0 <= start <= end

fn Span.size(self) -> Int { @end - @start }

// When a span of a link was first colored. `step` goes along the link toward home, and the span's
// end that's on that side is `distance` ticks from there. `piece` is the link that it's
// counted as, which is the same for both sides of a main road.
pub data Coloring { age: Age, step: Step, piece: Size, span: Span, distance: Int }
  where span.start < span.end

// Color comes into a piece from its ends, so what's still `bare` of each is a single span.
pub type Territory {
  pub readonly network: Network,
  pub readonly colors: List<Coloring>,
  bare: List<Span>,
  // The survey of each birthday, which is kept to save making it again.
  pub readonly surveys: List<Survey> = [],
}
  claim every color in @colors {
    @network.links.get(color.step.link) is some(link)
      and color.span.end <= link.length
      and color.piece == @network.piece_of(color.step.link)
  }
  // No stretch of street is counted twice, however many routes use it, on whichever sides.
  claim every later in 0..@colors.size {
    every earlier in 0..later {
      (a, b) = (@colors[earlier], @colors[later])
      a.piece != b.piece or are_apart(a.span, b.span)
    }
  }
  // Each tick of street is either colored or bare.
  claim @bare.size == @network.links.size
  claim every index, span in @bare { span.end <= counted_length(@network.links[index]) }
  claim every color in @colors { are_apart(color.span, @bare[color.piece]) }
  claim every index, link in @network.links {
    every at in 0..counted_length(link) {
      has(@bare[index], at) or is_colored(@colors, index, at, last_age)
    }
  }
  claim @colors.sum(color => color.span.size()) + @bare.sum(span => span.size())
    == @network.links.sum(link => counted_length(link))

// The right side of a main road has none of its own.
spec fn counted_length(link: Link) -> Int {
  if link.twin is none { link.length } else { 0 }
}

spec fn are_apart(a: Span, b: Span) -> Bool { a.end <= b.start or b.end <= a.start }

// The tick that begins `at` is in the span.
spec fn has(span: Span, at: Int) -> Bool { span.start <= at < span.end }

spec fn is_colored(colors: [Coloring], piece: Int, at: Int, age: Int) -> Bool {
  any color in colors {
    color.piece == piece and has(color.span, at) and color.age <= age
  }
}

pub fn Territory.of(sketch: Sketch) -> Territory {
  claim result.network == Network.of(sketch)
  claim result.surveys == roaming.surveys_of(result.network, sketch.age_now)

  // No part of a piece that touches a barrier is colored before the age that was entered for it,
  // or for a crossing of its own that the piece passes.
  claim every color in result.colors {
    every barrier in sketch.barriers {
      piece = result.network.links[color.step.link].segment
      if barrier.touches(piece) { bans.lets_over(barrier, piece, color.age) }
    }
  }

  // No stretch of the sheet's streets is counted twice, whichever sides of it are used.
  claim every later in 0..result.colors.size {
    every earlier in 0..later {
      (a, b) = (result.colors[earlier], result.colors[later])
      result.network.links[a.step.link].segment != result.network.links[b.step.link].segment
        or are_apart(a.span, b.span)
    }
  }

  // Color doesn't hop over a barrier or a main road, since all that's colored has a permitted way
  // home at that age.
  claim every color in result.colors {
    roaming.is_open(result.network, color.age, survey_of(result.network, color.age), color.step)
  }

  // Each tick is colored at the first birthday that they roam along it, if that has come.
  claim every color in result.colors {
    color.age <= sketch.age_now
      and any leg in roamed(sketch, result.network, color.age) { is_on(color, leg, result.network) }
  }

  claim every age in first_age..=sketch.age_now {
    has_colored(result.colors, roamed(sketch, result.network, age), result.network, age)
  }

  network = Network.of(sketch)
  surveys = roaming.surveys_of(network, sketch.age_now)
  bare =
    network.links.map(link => Span { start: 0, end: if link.is_piece() { link.length } else { 0 } })
  var territory = Territory { network, colors: [], bare }
  for age in first_age..=sketch.age_now {
    invariant territory.network == Network.of(sketch)
    invariant every color in territory.colors { color.age < age }
    invariant every past in first_age..age {
      has_colored(
        territory.colors,
        roamed(sketch, territory.network, past),
        territory.network,
        past,
      )
    }

    legs = roaming.legs_at(sketch, territory.network, age, surveys)
    territory.color_in(legs, age, surveys[age - first_age])
  }

  // A piece has its own position, whichever side of it was colored.
  prove every color in territory.colors {
    sketch.streets.pieces.keys().get(color.piece)
      == territory.network.links[color.step.link].segment
  }

  Territory { ..territory, surveys }
}

spec fn roamed(sketch: Sketch, network: Network, age: Int) -> [Leg] {
  roaming.legs_at(sketch, network, age, roaming.surveys_of(network, sketch.age_now))
}

// The leg goes over the tick of its link that begins `at`.
spec fn passes(leg: Leg, at: Int, network: Network) -> Bool {
  network.links.get(leg.step.link) is some(link)
    and 0 <= at < link.length
    and if leg.step.to == link.from { at < leg.length } else { link.length - at <= leg.length }
}

spec fn is_on(color: Coloring, leg: Leg, network: Network) -> Bool {
  color.step == leg.step
    and passes(leg, color.span.start, network)
    and passes(leg, color.span.end - 1, network)
}

spec fn has_colored(colors: [Coloring], legs: [Leg], network: Network, age: Int) -> Bool {
  every leg in legs {
    every at: Int {
      if passes(leg, at, network) { is_colored(colors, network.piece_of(leg.step.link), at, age) }
    }
  }
}

fn Territory.color_in(edit self, legs: [Leg], age: Age, survey: Survey) {
  proved require every color in @colors { color.age <= age }
  claim @network == old @network and has_colored(@colors, legs, @network, age)
  claim every color in old @colors { @colors.has(color) }
  claim every color in @colors {
    (old @colors).has(color)
      or (color.age == age and any leg in legs { is_on(color, leg, @network) })
  }

  for leg in legs {
    near_end = survey[leg.step.to] else panic("a step that's taken has a way home")
    @color_leg(leg, age, near_end.distance)
  }
}

// Colors what's still bare of a leg that begins `distance` from home.
fn Territory.color_leg(edit self, leg: Leg, age: Age, distance: Int) {
  proved require every color in @colors { color.age <= age }
  claim @network == old @network and has_colored(@colors, [leg], @network, age)
  claim every color in old @colors { @colors.has(color) }
  claim every color in @colors {
    (old @colors).has(color) or (color.age == age and is_on(color, leg, @network))
  }

  (step, link) = (leg.step, @network.links[leg.step.link])
  piece = @network.piece_of(step.link)
  Span { start, end } = @bare[piece]
  if step.to == link.from {
    tip = min(leg.length, end)
    if tip <= start { return }
    @colors.push(Coloring {
      age,
      step,
      piece,
      span: Span { start, end: tip },
      distance: distance + start,
    })

    @bare[piece] = Span { start: tip, end }
  } else {
    tip = max(link.length - leg.length, start)
    if tip >= end { return }
    @colors.push(Coloring {
      age,
      step,
      piece,
      span: Span { start: tip, end },
      distance: distance + link.length - end,
    })

    @bare[piece] = Span { start, end: tip }
  }
}

// The length of street that's colored at this age, in ticks.
pub fn Territory.length_at(self, age: Int) -> Int {
  claim result == counted_in(@colors, age)

  // However many routes there are, it's never more than all the streets put together.
  claim 0 <= result <= @network.links.sum(link => counted_length(link))

  var length = 0
  for color in @colors {
    if color.age <= age { length += color.span.size() }
  }

  length
}

pub spec fn counted_in(colors: [Coloring], age: Int) -> Int {
  colors.sum(color => if color.age <= age { color.span.size() } else { 0 })
}

// The length of street that's first colored on this birthday.
pub fn Territory.added_at(self, age: Age) -> Int {
  claim result == added_in(@colors, age)

  @length_at(age) - @length_at(age - 1)
}

spec fn added_in(colors: [Coloring], age: Int) -> Int {
  colors.sum(color => if color.age == age { color.span.size() } else { 0 })
}

// At any age, the birthdays so far have added just the total.
pub proof fn additions_sum_to_total(colors: [Coloring], age: Int) {
  require age >= first_age - 1
  claim range_list(first_age, age + 1).sum(birthday => added_in(colors, birthday))
    == counted_in(colors, age)

  if age >= first_age { additions_sum_to_total(colors, age - 1) }
}

// The birthday that added the most street. Of equal ones, it's the earliest.
pub fn Territory.featured_birthday(self) -> Age? {
  claim (result is none) == every age in first_age..=last_age { @added_at(age) <= 0 }
  claim if result is some(featured) {
    every age in first_age..=last_age {
      if age < featured {
        @added_at(age) < @added_at(featured)
      } else {
        @added_at(age) <= @added_at(featured)
      }
    }
  }

  var featured: Age? = none, most = 0
  for age in first_age..=last_age {
    added = @added_at(age)
    if added > most { (featured, most) = (age, added) }
  }

  featured
}
