// The screen that compares the two childhoods, at the same age.
import ./album
import ./clock
import ./comparison
import ./overlay { Overlay }
import ./standings { Standings }
import ./timeline { Bar, Timeline }

const slide_time = 1800.0

pub view Together() {
  var is_joined = false
  var slide = 0.0

  // The sheets are seen apart for a moment first.
  var is_arriving = true

  task arrive {
    run while @is_arriving

    await sleep(900ms)
    lay(true)
  }

  task glide {
    restart on @is_joined

    (from, to) = (@slide, if @is_joined { 1.0 } else { 0.0 })
    await clock.animate(
      slide_time * max((to - from).abs(), 0.1),
      share => @slide = comparison.blend(from, to, share),
    )
  }

  fn lay(joined: Bool) { (@is_joined, @is_arriving) = (joined, false) }

  <div class="stage">
    <div class="layouts">
      <div class="segmented" role="group" aria-label="Layout">
        <button aria-pressed={not @is_joined} on.click={lay(false)}>"Side by side"</button>
        <button aria-pressed={@is_joined} on.click={lay(true)}>"One doorstep"</button>
      </div>
      <p>
        if @is_joined { "Both are at the same scale." } else { "Each is at its own scale." }
      </p>
    </div>
    <Overlay slide={@slide}/>
    <Birthdays/>
  </div>
  <Standings/>
}

view Birthdays() {
  live eventful = (album.parent.growing_ages() + album.child.growing_ages()).sorted()
  live longest = max(
    album.parent.territory.length_at(album.last_birthday),
    album.child.territory.length_at(album.last_birthday),
  )

  <Timeline title="All their streets at each age" on.play={clock.play(@eventful)}>
    view column(age) {
      <Bar class="parent" length={album.parent.territory.length_at(age)} longest={@longest}/>
      <Bar class="child" length={album.child.territory.length_at(age)} longest={@longest}/>
    }
  </Timeline>
}
