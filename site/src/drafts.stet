// The place or barrier whose form is open. The sketch doesn't change until the form is saved.
import unicode
import ./album
import ./clock
import ./geometry { Point }
import ./marks { Mark }
import ./sketch { Barrier, Place, last_age }

pub const longest_name = 30

// `index` is its position in the sketch, or none if it's new.
pub type Draft = place(index: Size?, place: Place) | barrier(index: Size?, barrier: Barrier)

pub var draft: Draft? = none

// The index would mean something else in a sketch that another tab has changed.
task close_if_stale {
  restart on album.numbering

  close()
}

pub fn close() { @draft = none }

pub fn begin_place(point: Point) {
  @draft = :place(none, Place { name: "", kind: :friend, point, age: clock.age })
}

pub fn begin_barrier(line: List<Point>) {
  @draft = :barrier(none, Barrier {
    name: "",
    kind: :road,
    line,
    allowed_at: min(clock.age + 1, last_age),
  })
}

pub fn open(mark: Mark) {
  clock.stop()
  @draft = match mark {
    :place(index) => :place(index, album.open.sketch.places[index])
    :barrier(index) => :barrier(index, album.open.sketch.barriers[index])
    :doorstep => none
  }
}

pub fn save_place(index: Size?, place: Place) {
  named = Place { ..place, name: name_or(place.name, place.kind.label) }
  album.change(sketch => put(edit sketch.places, index, named))
  close()
  clock.replay(place.age)
}

pub fn save_barrier(index: Size?, barrier: Barrier) {
  named = Barrier { ..barrier, name: name_or(barrier.name, barrier.kind.label) }
  album.change(sketch => put(edit sketch.barriers, index, named))
  close()
}

pub fn remove() {
  match replace(edit @draft, none) {
    some(:place(some(index), _)) => album.change(sketch => _ = sketch.places.remove(index))
    some(:barrier(some(index), _)) => album.change(sketch => _ = sketch.barriers.remove(index))
    else => {}
  }
}

pub fn name_or(typed: Str, usual: Str) -> Text {
  name = unicode.trim(typed)
  if name.is_empty() { usual } else { name }
}

fn put<T>(edit items: List<T>, index: Size?, take item: T) {
  if index is some(at) { items[at] = item } else { items.push(item) }
}
