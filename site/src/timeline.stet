// The row of birthdays under a map, with a slider and a Play button.
import icons { Icon }
import ./album
import ./clock
import ./sketch { Age, all_ages, first_age }

// `column` draws what stands above one birthday.
pub view Timeline(title: Str, column: view(Age), on.play) {
  live ages = all_ages.filter(age => age <= album.last_birthday)

  <div class="timeline" style.--columns={@ages.size}>
    <button class="primary play" on.click={if clock.is_playing { clock.stop() } else { on.play() }}>
      if clock.is_playing {
        <Icon name={icons.pause}/>"Pause"
      } else {
        <Icon name={icons.play}/>"Play"
      }
    </button>
    <p class="title">{title}</p>
    <div class="columns-of-ages" aria-hidden="true">
      for age in @ages {
        <div
          class="column"
          role="presentation"
          class.current={age == clock.age}
          class.ahead={age > clock.age}
          on.click={clock.go_to(age)}
        >
          <div class="bars">column(age)</div>
          <span class="age">"{age}"</span>
        </div>
      }
    </div>
    <input
      type="range"
      aria-label="Age"
      min={first_age}
      max={album.last_birthday}
      value={clock.age}
      on.input={clock.go_to(value)}
    />
  </div>
}

// `longest` is the length that fills the column.
pub view Bar(length: Int, longest: Int, children: view(), ...div) {
  <div class="bar" style.height="{(100.0 * F64(length) / F64(max(longest, 1))).round_to(1)}%" ...>
    children()
  </div>
}
