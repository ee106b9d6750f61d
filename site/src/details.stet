// The facts about a person that aren't drawn: their bicycle, their sheet's scale, their name and
// age.
import ./album
import ./clock
import ./drafts { longest_name }
import ./sketch { Age, Bicycle, MetersAcross, Sketch, all_ages, last_age }
import ./units { meter }

const usual_meters: List<Int> = [
  200, 300, 400, 500, 600, 800, 1000, 1200, 1500, 2000, 2500, 3000, 4000, 5000, 6500, 8000, 10_000,
  15_000, 20_000,
]

const usual_range = 1000
const meters_walked_a_minute = 75

pub view Details(sketch: Sketch) {
  <section class="details">
    <h3>"Bicycle and scale"</h3>
    <label>
      "Bicycle"
      <select
        value="{sketch.bicycle?.age else 0}"
        on.change={give_bicycle(Age.of(value.to_int() else 0))}
      >
        <option value="0">"None"</option>
        for age in all_ages { <option value={age}>"From age {age}"</option> }
      </select>
    </label>
    if sketch.bicycle is some(bicycle) {
      <Distance label="Rode as far as" meters={bicycle.range_meters} on.choose={set_range(value)}/>
    }
    <Distance
      label="Width of the sheet"
      meters={sketch.meters_across}
      on.choose={set_scale(value)}
    />
    <p class="muted">
      "Walking from edge to edge takes about {sketch.meters_across.ceil_div(meters_walked_a_minute)} minutes."
    </p>
  </section>
  <section class="details">
    <h3>"Whose map this is"</h3>
    <label>
      "Called" <input value={sketch.name} maxlength={longest_name} on.change={rename(value)}/>
    </label>
    <label>
      "Age now"
      <select
        value={sketch.age_now}
        on.change={
          clock.stop()
          album.change(it => it.age_now = value)
        }
      >
        for age in all_ages {
          <option value={age}>
            if age == last_age { "Grown up" } else { "{age}" }
          </option>
        }
      </select>
    </label>
  </section>
}

// A file may have a distance that isn't one of the usual ones, so that's offered too.
view Distance(label: Str, meters: Int, on.choose: Int) {
  <label>
    {label}
    <select value={meters} on.change={on.choose(value)}>
      for choice in Set.of(usual_meters + [meters]).keys().sorted() {
        <option value={choice}>{album.show_length(choice * meter)}</option>
      }
    </select>
  </label>
}

fn give_bicycle(from: Age?) {
  album.change(it => {
    range_meters = it.bicycle?.range_meters else usual_range
    it.bicycle = from.map(age => Bicycle { age, range_meters })
  })

  if from is some(age) { clock.replay(age) }
}

fn set_range(meters: Int) {
  bicycle = Bicycle { ..album.open.sketch.bicycle else return, range_meters: u16(meters) }
  album.change(it => it.bicycle = bicycle)
  clock.replay(bicycle.age)
}

fn set_scale(meters: Int) { album.change(it => it.meters_across = MetersAcross(meters)) }

fn rename(typed: Str) { album.change(it => it.name = drafts.name_or(typed, it.name)) }
