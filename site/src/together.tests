import test_tabs { BrowserTab, css, open_tab, role, wait }
import ./family { Family }
import ./helpers { ana_and_ben, at, drawn, place }
import ./page_helpers { has_style, open_with, span_of, text_of }
import ./sketch { Age, MetersAcross, Sketch }

with test_tabs

fn open_together(saved: Family) -> BrowserTab {
  tab = open_with(saved)
  tab.set_frame_rate(10)
  tab.click(role(:tab, "Together"))
  tab
}

// How far someone's sketch has been moved across and down, and how much it's been scaled.
fn numbers_in_transform(tab: BrowserTab, who: Str) -> List<F64> {
  transform = tab.attribute(css(".world.{who} .placed"), "transform") else ""
  transform.replace("(", " ").replace(")", " ").words().list().filter_map(it => it.to_float())
}

// The ends of someone's color across the picture, once their sketch has been moved and scaled.
fn drawn_span(tab: BrowserTab, who: Str) -> (F64, F64) {
  numbers = numbers_in_transform(tab, who)
  (west, east) = span_of(tab, ".world.{who} .line") else panic("nothing is colored")
  ((numbers[0] + F64(west) * numbers[2]).round(), (numbers[0] + F64(east) * numbers[2]).round())
}

test "the two territories slide onto one doorstep, at one scale" {
  tab = open_together(ana_and_ben())
  expect drawn_span(tab, "parent").1 < 600.0 and drawn_span(tab, "child").0 > 600.0
  expect text_of(tab, ".caption text") == "Ana | 1.2 km across | Ben | 600 m across"

  // Ben's 80 m end at the doorstep where Ana's 480 m begin, and are a sixth as long.
  wait(4s)
  expect drawn_span(tab, "child") == (70.0, 221.0) and drawn_span(tab, "parent") == (221.0, 1130.0)
  expect text_of(tab, ".farthest") == "School | Park"
  expect tab.texts(css(".distance"))[0] == "100 m"
  radius = tab.attribute(css(".ring:first-child"), "r") else ""
  expect radius.to_float()?.round() == 189.0
}

test "a place that's past the end of its street is still in the picture" {
  parent = Sketch {
    name: "Ana",
    streets: drawn([[at(600, 400), at(760, 400)]]),
    places: [place("Shop", at(790, 400), 5)],
  }

  tab = open_together(Family { parent, child: Sketch { name: "Ben", age_now: 6 } })
  wait(4s)
  expect tab.attribute(css(".landmark"), "cx")?.to_float()?.round() == 1130.0
}

test "rings that are 200 ft apart are each marked with their own distance" {
  parent = Sketch {
    name: "Ana",
    meters_across: 600,
    doorstep: at(100, 100),
    streets: drawn([[at(100, 100), at(1000, 700)]]),
    places: [place("Shop", at(1000, 700), 5)],
  }

  tab = open_together(Family { parent, child: Sketch { name: "Ben", age_now: 6 } })
  tab.click("More")
  tab.click("Miles and feet")
  wait(4s)
  expect tab.texts(css(".distance"))[3..7] == ["800 ft", "1,000 ft", "1,200 ft", "1,400 ft"]
}

fn meters_in(label: Str) -> F64 {
  (number, unit) = label.cut(' ')
  (number.replace(",", "").to_float() else panic("a distance has a number")) * match unit {
    some("m") => 1.0
    some("km") => 1000.0
    some("ft") => 0.3048
    some("mi") => 1609.344
    else => panic("a distance has a unit")
  }
}

test "each ring is as far out as it says, at every scale and in either units" {
  set_time_limit(120s)
  for across in [200, 400, 800, 1500, 3000, 8000, 20_000] {
    var saved = ana_and_ben()
    saved.parent.meters_across = MetersAcross(across)
    saved.child = Sketch { name: "Ben", age_now: 9 }
    saved.parent.bicycle = none
    tab = open_together(saved)
    wait(4s)

    // The sheet is drawn at this size, and is 1,200 wide.
    size = numbers_in_transform(tab, "parent")[2]
    tab.click("More")
    for _ in 0..2 {
      radius = tab.attribute(css(".ring:first-child"), "r")?.to_float() else panic("it has one")
      labels = tab.texts(css(".distance"))
      expect labels.size >= 3
      for index, label in labels {
        meters = F64(index + 1) * radius / size * F64(across) / 1200.0
        expect meters_in(label).is_near(meters, meters / 1000.0)
      }

      tab.click("Miles and feet")
    }

    tab.close()
  }
}

test "choosing side by side holds, whether before the slide or in the middle of it" {
  for delay in [0s, 1500ms] {
    tab = open_together(ana_and_ben())
    apart = drawn_span(tab, "child")
    wait(delay)
    tab.click("Side by side")
    wait(4s)
    expect drawn_span(tab, "child") == apart
  }
}

test "the verdict and the measures are for the same age, up to the child's" {
  tab = open_together(ana_and_ben())
  expect text_of(tab, ".verdict") == "At 9, Ana's world was 6 times the size of Ben's."
  for (age, verdict, measures) in [
    (3, "At 3, neither had a street of their own yet.", "Ana 0 m | Ben 0 m"),
    (4, "At 4, only Ben had streets to roam.", "Ana 0 m | Ben 80 m"),
    (5, "At 5, Ana's world was 2 times the size of Ben's.", "Ana 160 m | Ben 80 m"),
  ] {
    tab.type("Age", "{age}")
    expect text_of(tab, ".verdict") == verdict
    expect text_of(tab, ".measure p") == "{measures} | {measures}"
  }
}

test "a child's world can be the larger, or the same, and length isn't distance" {
  var saved = ana_and_ben()
  saved.child = saved.parent
  saved.child.name = "Ben"
  expect text_of(open_together(saved), ".verdict") == "At 18, their worlds were the same size."

  saved.parent.bicycle = none
  tab = open_together(saved)
  expect text_of(tab, ".verdict") == "At 18, Ben's world was 2 times the size of Ana's."
  expect text_of(tab, ".measure p") == "Ana 480 m | Ben 960 m | Ana 480 m | Ben 640 m"
}

test "the table has both lengths for each shared age, and stars each featured birthday" {
  var saved = ana_and_ben()
  saved.child.age_now = 10
  tab = open_together(saved)
  expect tab.texts(css(".years tbody tr")) == [
    "4 0 m 80 m", "5 160 m 80 m", "6 160 m 80 m", "7 160 m 80 m", "8 480 m 80 m", "9 480 m 80 m",
    "10 960 m 80 m",
  ]
  expect text_of(tab, "tr:has(.parent .star)") == "10 960 m 80 m"
  expect text_of(tab, "tr:has(.child .star)") == "4 0 m 80 m"
  expect text_of(tab, "tr:has(.child.larger)") == "4 0 m 80 m"
}

test "the bars are in proportion, and a place shows only once they've been there" {
  tab = open_together(ana_and_ben())
  tab.type("Age", "5")
  expect has_style(tab, ".current .bar.parent", "height: 33.3%")
  expect has_style(tab, ".current .bar.child", "height: 16.7%")
  expect has_style(tab, ".measure:first-of-type .parent .track span", "width: 100%")
  expect has_style(tab, ".measure:first-of-type .child .track span", "width: 50%")
  expect text_of(tab, ".farthest") == "Shop | Park" and tab.count(css(".landmark")) == 2
}

test "a world that's only just larger isn't called a multiple of the other" {
  var saved = ana_and_ben()
  saved.child.meters_across = 1150
  tab = open_together(saved)
  tab.type("Age", "5")
  expect text_of(tab, ".verdict") == "At 5, Ana's world was a little larger than Ben's."
}

test "on a first visit it opens at the oldest shared age, and later it keeps the age" {
  tab = open_tab("/")
  expect tab.is_visible("Pause")
  tab.click(role(:tab, "Together"))
  expect text_of(tab, ".verdict") == "At 11, Mom's world was 3.3 times the size of Theo's."
  expect span_of(tab, ".world.parent .line") is not none
  expect span_of(tab, ".world.child .line") is not none

  tab.click(role(:tab, "Mom"))
  tab.type("Age", "7")
  tab.click(role(:tab, "Together"))
  expect tab.value("Age") == "7" and text_of(tab, ".verdict").starts_with("At 7,")
}

type Tenths = Int where 0 <= it <= 30

test "it opens at the oldest shared age if the birthdays were playing, and otherwise keeps the age" (
  parent_age: Age,
  child_age: Age,
  is_from_child: Bool,
  played: Tenths,
  is_paused: Bool,
) {
  set_time_limit(120s)
  var saved = ana_and_ben()
  (saved.parent.age_now, saved.child.age_now) = (parent_age, child_age)
  tab = open_with(saved)
  tab.set_frame_rate(4)
  if is_from_child { tab.click(role(:tab, "Ben")) }
  tab.click("Play")
  wait(100ms * played)
  if is_paused and tab.is_visible("Pause") { tab.click("Pause") }
  shown = tab.value("Age").to_int() else panic("the slider has an age")
  oldest = min(parent_age, child_age)
  expected = if tab.is_visible("Pause") { oldest } else { min(shown, oldest) }

  tab.click(role(:tab, "Together"))
  expect text_of(tab, ".verdict").starts_with("At {expected},") and tab.is_visible("Play")
}
