// A territory is the streets that someone has made their own, and the birthday that brought each.
import ./network { Link, Network }
import ./roaming
import ./routes { Step, Survey, survey_of }
import ./sketch { Age, Sketch, first_age, last_age }

// When a link was first colored. `step` goes along it toward home, and ends `distance` centimeters
// from there.
pub data Coloring { age: Age, step: Step, distance: Int }

// There's one entry in `colors` for each link, so no number of routes can color a link twice.
pub type Territory { pub readonly network: Network, pub readonly colors: List<Coloring?> }
  claim @colors.size == @network.links.size

pub fn Territory.of(sketch: Sketch) -> Territory {
  claim result.network == Network.of(sketch)

  // Color never touches a barrier before the age that was entered for it.
  claim every index, color in result.colors {
    every barrier in sketch.barriers {
      if color is some(it) and barrier.touches(result.network.links[index].segment) {
        barrier.allowed_at is some(allowed) and allowed <= it.age
      }
    }
  }

  // Nor does it hop over one, since all that's colored has a permitted way home at that age.
  claim every index, color in result.colors {
    if color is some(it) {
      it.step.link == index
        and roaming.is_open(result.network, it.age, survey_of(result.network, it.age), it.step)
    }
  }

  // Each link is colored at the first birthday that they roam along it, if they've had that one.
  claim every color in result.colors {
    if color is some(it) {
      it.age <= sketch.age_now and roamed(sketch, result.network, it.age).has(it.step)
    }
  }

  claim every age in first_age..=sketch.age_now {
    has_colored(result.colors, roamed(sketch, result.network, age), age)
  }

  network = Network.of(sketch)
  var colors: List<Coloring?> = List.filled(network.links.size, none)
  surveys = roaming.surveys_of(network, sketch.age_now)
  for age in first_age..=sketch.age_now {
    invariant every color in colors {
      if color is some(it) { it.age < age }
    }

    invariant every past in first_age..age {
      has_colored(colors, roamed(sketch, network, past), past)
    }

    steps = roaming.steps_at(sketch, network, age, surveys)
    color_in(edit colors, steps, age, surveys[age - first_age])
  }

  Territory { network, colors }
}

spec fn roamed(sketch: Sketch, network: Network, age: Int) -> [Step] {
  roaming.steps_at(sketch, network, age, roaming.surveys_of(network, sketch.age_now))
}

spec fn has_colored(colors: [Coloring?], steps: [Step], age: Int) -> Bool {
  every step in steps { colors.get(step.link) is some(some(it)) and it.age <= age }
}

// Colors each step's link, unless it has a color already.
fn color_in(edit colors: List<Coloring?>, steps: [Step], age: Age, survey: Survey) {
  claim colors.size == old colors.size
  claim every step in steps { colors.get(step.link) is some(some(_)) }
  claim every index in 0..colors.size {
    colors[index] == (old colors)[index]
      or ((old colors)[index] is none
        and colors[index] is some(it)
        and it.age == age
        and it.step.link == index
        and steps.has(it.step))
  }

  for step in steps {
    near_end = survey[step.to] else panic("a step that's taken has a way home")
    if colors[step.link] is none {
      colors[step.link] = Coloring { age, step, distance: near_end.distance }
    }
  }
}

fn is_colored(color: Coloring?, age: Int) -> Bool { color is some(it) and it.age <= age }

// The length of street that's colored at this age, in centimeters.
pub fn Territory.length_at(self, age: Int) -> Int {
  claim result == @counted_in(@colors.size, age)

  // However many routes there are, it's never more than all the streets put together.
  claim 0 <= result <= @network.links.sum(link => if link.is_street { link.length } else { 0 })

  var length = 0
  for index, link in @network.links {
    if link.is_street and is_colored(@colors[index], age) { length += link.length }
  }

  length
}

// The length that's colored among the first `count` links.
pub spec fn Territory.counted_in(self, count: Int, age: Int) -> Int {
  range_list(0, min(count, @colors.size)).sum(i => counted(@network.links[i], @colors[i], age))
}

spec fn counted(link: Link, color: Coloring?, age: Int) -> Int {
  if link.is_street and color is some(it) and it.age <= age { link.length } else { 0 }
}

// The length of street that's first colored on this birthday.
pub fn Territory.added_at(self, age: Age) -> Int {
  claim result == range_list(0, @colors.size).sum(i => {
    if @colors[i]?.age == age { counted(@network.links[i], @colors[i], age) } else { 0 }
  })

  @length_at(age) - @length_at(age - 1)
}

// The birthday that added the most street. Of equal ones, it's the earliest.
pub fn Territory.featured_birthday(self) -> Age? {
  claim (result is none) == every age in first_age..=last_age { @added_at(age) <= 0 }
  claim if result is some(featured) {
    every age in first_age..=last_age {
      if age < featured {
        @added_at(age) < @added_at(featured)
      } else {
        @added_at(age) <= @added_at(featured)
      }
    }
  }

  var featured: Age? = none, most = 0
  for age in first_age..=last_age {
    added = @added_at(age)
    if added > most { (featured, most) = (age, added) }
  }

  featured
}
