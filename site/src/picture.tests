// No claim says what a view draws, so these read the whole picture back, piece by piece.
import test_tabs { BrowserTab, css, role, wait }
import ./atlas { Atlas }
import ./comparison { blend }
import ./example { mom_and_theo }
import ./family { Who }
import ./geometry { segments_of }
import ./helpers { ana_and_ben, at, barrier, place }
import ./network { Link }
import ./page_helpers { Position, lines_of, open_with, paths_in, show_age, text_of }
import ./sketch { Age, all_ages }

with test_tabs

fn number_in(tab: BrowserTab, selector: Str, attribute: Str) -> F64 {
  tab.attribute(css(selector), attribute)?.to_float() else panic("it has a number")
}

// A stretch is the same whichever way round it's drawn.
data Drawn { from: Position, to: Position, birthday: Age }

fn is_at(a: Position, b: Position) -> Bool { a.0.is_near(b.0, 0.006) and a.1.is_near(b.1, 0.006) }

fn Drawn.is_like(self, other: Drawn) -> Bool {
  @birthday == other.birthday
    and ((is_at(@from, other.from) and is_at(@to, other.to))
      or (is_at(@from, other.to) and is_at(@to, other.from)))
}

// Each stretch that's drawn in a group, with the birthday whose color it has.
fn painted(tab: BrowserTab, group: Str) -> List<Drawn> {
  var pieces = List<Drawn>()
  for path in paths_in(tab, group) {
    style = tab.attribute(path, "style") else ""
    birthday = Age(style.replace(";", " ").words().list()[1].to_int() else 0)
    for (from, to) in lines_of(tab, path) { pieces.push(Drawn { from, to, birthday }) }
  }

  pieces
}

fn position_on(link: Link, ticks: Int) -> Position {
  (from, to, share) = (link.segment.from, link.segment.to, F64(ticks) / F64(link.length))
  (blend(F64(from.x), F64(to.x), share), blend(F64(from.y), F64(to.y), share))
}

// This goes by the territory and the barriers, and knows nothing of dabs.
fn expect_picture(tab: BrowserTab, world: Str, atlas: Atlas, age: Age) {
  closed = atlas.sketch.barriers.filter(barrier => (barrier.allowed_at else 99) > age)
  stretches = closed.flat_map(barrier => segments_of(barrier.line))
  var lines = List<Drawn>(), washes = List<Drawn>()
  for color in atlas.territory.colors.filter(it => it.age <= age) {
    link = atlas.territory.network.links[color.step.link]
    line = Drawn {
      from: position_on(link, color.span.start),
      to: position_on(link, color.span.end),
      birthday: color.age,
    }

    lines.push(line)
    if stretches.all(stretch => link.segment.gap_to(stretch) > 38.0) { washes.push(line) }
  }

  for (coat, expected) in [("line", lines), ("wash", washes)] {
    var shown = painted(tab, "{world} .{coat}")
    expect shown.size == expected.size
    for line in expected {
      if shown.find_where(it => it.is_like(line)) is some(index) { shown.swap_remove(index) }
    }

    expect shown == []
  }

  expect tab.count(css("{world} .barrier:not(.open)")) == closed.size
}

// Only going forward has to wait for color to seep out, so this goes back from the oldest age.
fn expect_every_age(tab: BrowserTab, world: Str, atlas: Atlas, oldest: Age) {
  tab.set_frame_rate(4)
  show_age(tab, oldest)
  for age in all_ages.filter(it => it <= oldest).reversed() {
    tab.type("Age", "{age}")
    expect_picture(tab, world, atlas, age)
  }
}

test "each person's map has just the colored streets, each in its birthday's color, at every age" {
  set_time_limit(120s)
  tab = open_with(mom_and_theo)
  for who in Who.all {
    atlas = Atlas.of(mom_and_theo.of(who))
    tab.click(role(:tab, atlas.sketch.name))
    expect_every_age(tab, ".sheet", atlas, atlas.sketch.age_now)
  }
}

test "side by side, each world has its own streets and barriers at every age" {
  set_time_limit(120s)
  tab = open_with(mom_and_theo)
  tab.click(role(:tab, "Together"))
  tab.click("Side by side")
  for who in Who.all {
    expect_every_age(tab, ".world.{who.name}", Atlas.of(mom_and_theo.of(who)), 11)
  }
}

test "the wash spreads no more than 38 in any frame that shows a barrier" {
  tab = open_with(ana_and_ben())
  tab.set_frame_rate(10)

  // The filter moves an edge by up to half its scale, both across and down.
  ragged = number_in(tab, "feDisplacementMap", "scale") / 2.0 * 2.0.sqrt()
  expect number_in(tab, ".wash", "stroke-width") / 2.0 + ragged <= 38.0

  tab.click(role(:tab, "Together"))
  always(
    () => tab.count(css(".barrier")) == 0
      or number_in(tab, ".world.parent .wash", "stroke-width") / 2.0 + ragged <= 38.0,
    () => wait(4s),
  )
  expect tab.count(css(".barrier")) == 0
}

// The places aren't in order of age, as the list is, and each has a different answer.
test "each flag and each reason is on its own place, on the map and in the list" {
  var saved = ana_and_ben()
  saved.parent.barriers.push(barrier("The canal", at(700, 0), at(700, 800), none))
  saved.parent.places = [
    place("Pool", at(804, 430), 12),
    place("Park", at(580, 370), 9),
    place("Woods", at(1100, 100), 4),
    place("School", at(580, 430), 7),
    place("Shop", at(260, 430), 5),
  ]

  tab = open_with(saved)
  expect tab.texts(css(".places li")) == [
    "4 Woods No permitted route. No street joins it to the doorstep.",
    "5 Shop 160 m",
    "7 School No permitted route at 7. Mill Road can't be crossed until 8.",
    "9 Park 480 m",
    "12 Pool No permitted route at 12. The canal is never to be crossed.",
  ]
  expect text_of(tab, ".places .flagged .what") == "Woods | School | Pool"
  expect text_of(tab, ".pin.flagged .name") == "Pool · 12 | Woods · 4 | School · 7"
  for it in saved.parent.places {
    pin = ".pin[transform='translate({it.point.x} {it.point.y})']"
    expect text_of(tab, "{pin} .name") == "{it.name} · {it.age}"
  }
}
