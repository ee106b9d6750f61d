// The age that's being shown. A birthday comes first, and its color then seeps out, so nothing
// shows under a younger age than its own.
import ./album
import ./sketch { Age, first_age, last_age }

const seep_time = 1300.0

var chosen: Age = last_age

pub live age: Age = min(@chosen, album.last_birthday)

// How much of this age's growth is showing, from 0 to 1.
pub var seeped = 1.0

pub live is_playing = play.running

pub fn stop() {
  play.stop()
  seep.stop()
  @seeped = 1.0
}

// Going forward lets the new color seep out, and going back just takes it away.
pub fn go_to(birthday: Age) {
  is_forward = birthday > @age
  stop()
  @chosen = birthday
  if is_forward { seep() }
}

pub fn replay(birthday: Age) {
  go_to(birthday)
  seep()
}

action seep() {
  restart if running

  await seep_out()
}

// Passes the birthdays that are left, and lingers on the `eventful` ones. If none is left, it
// starts over from just before the first of those.
pub action play(eventful: List<Age>) {
  restart if running

  seep.stop()
  beginning = max((eventful.first() else first_age) - 1, first_age)
  start = if @age < album.last_birthday { @age + 1 } else { beginning }
  for birthday in start..=album.last_birthday {
    (@chosen, @seeped) = (birthday, 1.0)
    if eventful.has(birthday) { await seep_out() }
    await sleep(400ms)
  }
}

fn seep_out() { await animate(seep_time, share => @seeped = share) }

// Calls `show` on each frame with a share that eases from 0 to 1, over `time` milliseconds.
pub fn animate(time: F64, show: fn(F64)) {
  if Window.matches_media("(prefers-reduced-motion: reduce)") { return show(1.0) }
  show(0.0)
  start = await Window.next_frame()
  loop {
    share = min((await Window.next_frame() - start) / time, 1.0)
    show(share * share * (3.0 - 2.0 * share))
    if share >= 1.0 { return }
  }
}
