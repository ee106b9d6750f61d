// The age that's being shown. A birthday comes first, and its color then seeps out, so nothing
// shows under a younger age than its own.
import ./sketch { Age, first_age, last_age }

const seep_time = 1300.0

pub var age: Age = last_age

// How much of this age's growth is showing, from 0 to 1.
pub var seeped = 1.0

pub live is_playing = play.running

// Going forward lets the new color seep out, and going back just takes it away.
pub fn go_to(chosen: Age) {
  if chosen > @age { replay(chosen) } else { stop_at(chosen) }
}

pub fn stop_at(chosen: Age) {
  play.stop()
  seep.stop()
  (@age, @seeped) = (chosen, 1.0)
}

pub fn replay(chosen: Age) {
  stop_at(chosen)
  seep()
}

action seep() {
  restart if running

  await seep_out()
}

// Passes the birthdays up to `end`, and lingers on the `eventful` ones. From the end, it starts
// over.
pub action play(end: Age, eventful: List<Age>) {
  restart if running

  seep.stop()
  start = if @age < end { @age + 1 } else { max((eventful.first() else first_age) - 1, first_age) }
  for birthday in start..=end {
    (@age, @seeped) = (birthday, 1.0)
    if eventful.has(birthday) { await seep_out() }
    await sleep(400ms)
  }
}

fn seep_out() { await animate(seep_time, share => @seeped = share) }

// Calls `show` on each frame with a share that eases from 0 to 1, over `time` milliseconds.
pub fn animate(time: F64, show: fn(F64)) {
  if Window.matches_media("(prefers-reduced-motion: reduce)") { return show(1.0) }
  show(0.0)
  start = await Window.next_frame()
  loop {
    share = min((await Window.next_frame() - start) / time, 1.0)
    show(share * share * (3.0 - 2.0 * share))
    if share >= 1.0 { return }
  }
}
