// What the open form is about. The sketch doesn't change until the form is saved.
import unicode
import ./album
import ./clock
import ./crossings { Site }
import ./geometry { Point }
import ./marks { Mark }
import ./roads
import ./sketch { Barrier, Crossing, MainRoad, Place, last_age }

pub const longest_name = 30
pub const usual_road_name = "Main road"
pub const usual_crossing_name = "The crossing"

// `index` is its position in the sketch, or none if it's new.
// A new main road has no pieces until it's saved, but only the `line` that the pen took. A new
// crossing may have several `sites` to choose from, and an old one has just its own.
pub type Draft =
  | place(index: Size?, place: Place)
  | main_road(index: Size?, road: MainRoad, line: List<Point>)
  | barrier(index: Size?, barrier: Barrier)
  | crossing(index: Size?, crossing: Crossing, sites: List<Site>)

pub var draft: Draft? = none

// The index would mean something else in a sketch that another tab has changed.
task close_if_stale {
  restart on album.numbering

  close()
}

pub fn close() { @draft = none }

pub fn begin_place(point: Point) {
  @draft = :place(none, Place { name: "", kind: :friend, point, age: clock.age })
}

// Returns false if the line wouldn't make a road.
pub fn begin_main_road(line: List<Point>) -> Bool {
  var trial = copy album.open.sketch
  if not roads.draw_main_road(edit trial, line, "", none) { return false }
  road = MainRoad { name: "", allowed_at: min(clock.age + 1, last_age), pieces: Set() }
  @draft = :main_road(none, road, line)
  true
}

pub fn begin_barrier(line: List<Point>) {
  @draft = :barrier(none, Barrier {
    name: "",
    kind: :road,
    line,
    allowed_at: min(clock.age + 1, last_age),
  })
}

// Returns false if there's nothing to cross there.
pub fn begin_crossing(tap: Point) -> Bool {
  sites = crossings.sites_near(tap, album.open.sketch)
  if sites.is_empty() { return false }
  @draft = :crossing(none, Crossing { name: "", point: sites[0].point, age: clock.age }, sites)
  true
}

pub fn open(mark: Mark) {
  clock.stop()
  @draft = match mark {
    :place(index) => :place(index, album.open.sketch.places[index])
    :obstacle(:main_road(index)) => :main_road(index, album.open.sketch.main_roads[index], [])
    :obstacle(:barrier(index)) => :barrier(index, album.open.sketch.barriers[index])
    :crossing(owner, index) => {
      crossing = album.open.sketch.obstacle(owner).crossings[index]
      :crossing(index, crossing, [Site { owner, point: crossing.point }])
    }
    :doorstep => none
  }
}

pub fn save_place(index: Size?, place: Place) {
  named = Place { ..place, name: name_or(place.name, place.kind.label) }
  album.change(sketch => put(edit sketch.places, index, named))
  close()
  clock.replay(place.age)
}

pub fn save_main_road(index: Size?, road: MainRoad, line: [Point]) {
  name = name_or(road.name, usual_road_name)
  album.change(sketch => if index is some(at) {
    sketch.main_roads[at] = MainRoad { ..road, name }
  } else {
    _ = roads.draw_main_road(edit sketch, line, name, road.allowed_at)
  })

  close()
}

pub fn save_barrier(index: Size?, barrier: Barrier) {
  named = Barrier { ..barrier, name: name_or(barrier.name, barrier.kind.label) }
  album.change(sketch => put(edit sketch.barriers, index, named))
  close()
}

pub fn save_crossing(index: Size?, crossing: Crossing, site: Site) {
  placed = Crossing {
    ..crossing,
    name: name_or(crossing.name, usual_crossing_name),
    point: site.point,
  }

  album.change(sketch => put(edit crossings.over(edit sketch, site.owner), index, placed))
  close()
}

pub fn remove() {
  match replace(edit @draft, none) {
    some(:place(some(index), _)) => album.change(sketch => _ = sketch.places.remove(index))
    some(:main_road(some(index), _, _)) =>
      album.change(sketch => _ = sketch.main_roads.remove(index))
    some(:barrier(some(index), _)) => album.change(sketch => _ = sketch.barriers.remove(index))
    some(:crossing(some(index), _, [site])) =>
      album.change(sketch => _ = crossings.over(edit sketch, site.owner).remove(index))
    else => {}
  }
}

pub fn name_or(typed: Str, usual: Str) -> Text {
  name = unicode.trim(typed)
  if name.is_empty() { usual } else { name }
}

fn put<T>(edit items: List<T>, index: Size?, take item: T) {
  if index is some(at) { items[at] = item } else { items.push(item) }
}
