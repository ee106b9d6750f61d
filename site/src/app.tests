import json
import test_tabs { css, open_tab, role, wait }
import ./helpers { ana_and_ben }
import ./page_helpers { has_style, open_with, show_age, span_of, text_of }
import ./pen { Tool }
import ./sketch { Age }

with test_tabs

test "a first visit plays the example, and Pause holds the age" {
  tab = open_tab("/")
  expect tab.value("Age") == "3" and tab.count(css(".line path")) == 0
  wait(1s)
  tab.click("Pause")
  wait(5s)
  expect tab.value("Age") == "4" and tab.count(css(".line path")) == 1
  tab.click("Play")
  expect tab.value("Age") == "5"
}

test "if the saved maps can't be read, it says so, and sets them aside at the first change" {
  tab = open_tab("/")
  expect text_of(tab, ".unreadable") == ""
  newer = json.encode(ana_and_ben()).replace(`"other"`, `"cinema"`)
  tab.store(:local, "family", newer)
  tab.reload()
  expect text_of(tab, ".unreadable").starts_with("The maps that were saved here can't be read")
  expect tab.stored(:local, "family") == newer

  tab.click("Draw your own")
  tab.click("Start drawing")
  expect text_of(tab, ".unreadable") == "" and tab.stored(:local, "family.unread") == newer
}

test "whatever is wrong with the saved maps, the example never stands in for them silently" {
  sound = json.encode(ana_and_ben())
  tab = open_tab("/")
  for text in [
    "{sound.first_bytes(sound.size / 2)}",
    "[]",
    sound.replace(`"age_now":9`, `"age_now":19`),
    sound.replace(`"x":900`, `"x":1201`),
    sound.replace(`"from":{"x":100,`, `"from":{"x":999,`),
    sound,
  ] {
    tab.store(:local, "family", text)
    tab.reload()
    expect tab.is_visible(role(:tab, "Ana")) == (text == sound)
    expect tab.count(css(".unreadable")) == if text == sound { 0 } else { 1 }
  }
}

test "each age shows its own length, news and color" {
  tab = open_with(ana_and_ben())
  for (age, figure, news, east) in [
    (5, "160 m of street +160 m", "First time alone: Shop.", 260),
    (7, "160 m of street", "Nothing new this birthday.", 260),
    (8, "480 m of street +320 m", "Allowed across: Mill Road. First time alone: School.", 580),
    (10, "960 m of street +480 m", "A bicycle arrives.", 740),
  ] {
    show_age(tab, age)
    expect text_of(tab, "h2") == "Ana at {age}"
    expect text_of(tab, ".figure") == figure and text_of(tab, ".news") == news
    expect span_of(tab, ".line") == (100, east)
    expect tab.count(css(".barrier.open")) == if age < 8 { 0 } else { 1 }
    expect tab.count(css(".sign.open")) == if age < 8 { 0 } else { 1 }
    expect tab.count(css(".pin.visited")) == 1
  }
}

test "while it plays, no frame has color past the road before Ana is 8" {
  tab = open_with(ana_and_ben())
  tab.set_frame_rate(10)
  tab.click("Play")
  always(
    () => text_of(tab, "h2") is not "Ana at 4" | "Ana at 5" | "Ana at 6" | "Ana at 7"
      or ((span_of(tab, ".line")?.1 else 0) < 300 and (span_of(tab, ".wash")?.1 else 0) + 38 < 300),
    () => wait(12s),
  )
  expect text_of(tab, "h2") == "Ana at 18" and span_of(tab, ".line") == (100, 740)
}

test "color runs up to a closed road, and its wash stops well short" {
  for allowed_at in [some(Age(12)), none] {
    var saved = ana_and_ben()
    saved.parent.barriers[0].allowed_at = allowed_at
    tab = open_with(saved)
    tab.type("Age", "11")
    expect span_of(tab, ".line") == (100, 292) and span_of(tab, ".wash") == (100, 260)
    show_age(tab, 18)
    expect span_of(tab, ".wash") == (100, if allowed_at is none { 260 } else { 740 })
    tab.close()
  }
}

test "the featured birthday is named, starred and tallest, and can be replayed" {
  tab = open_with(ana_and_ben())
  expect text_of(tab, ".featured strong") == "Turning 10 added 480 m"
  expect text_of(tab, ".column:has(.star) .age") == "10"
  expect text_of(tab, ".column:has(.bicycle) .age") == "10"
  for (age, height) in [(5, "33.3%"), (7, "0%"), (8, "66.7%"), (10, "100%")] {
    expect has_style(tab, ".column:nth-child({age - 1}) .bar", "height: {height}")
  }

  tab.click(css(".featured"))
  expect text_of(tab, "h2") == "Ana at 10" and span_of(tab, ".line") == (100, 580)
  wait(2s)
  expect span_of(tab, ".line") == (100, 740)
}

test "places are listed by age, and one with no permitted route is flagged" {
  tab = open_with(ana_and_ben())
  expect text_of(tab, ".places button") == "5 Shop 160 m | 7 School"
  expect text_of(tab, ".reason") == "No permitted route at 7. Mill Road can't be crossed until 8."
  expect text_of(tab, ".pin.flagged .name") == "School · 7"
  expect text_of(tab, ".barriers button") == "8 Mill Road Busy road"
}

test "a child's birthdays stop at their age now" {
  tab = open_with(ana_and_ben())
  tab.click(role(:tab, "Ben"))
  expect text_of(tab, "h2") == "Ben at 9" and text_of(tab, ".figure") == "80 m of street"
  expect tab.texts(css(".column .age")).last() == "9"
  expect span_of(tab, ".line") == (740, 900)
}

test "each map leads on to the next screen" {
  tab = open_with(ana_and_ben())
  tab.click("Now see how far Ben can go")
  expect text_of(tab, "h2") == "Ben at 3" and tab.is_visible("Pause")
  tab.click("Lay the two worlds together")
  expect text_of(tab, ".verdict").starts_with("At 9,") and tab.is_visible("Play")
}

test "every screen fits a phone, even with the longest names" {
  var saved = ana_and_ben()
  saved.parent.name = "W".repeat(30)
  saved.child.name = "M".repeat(30)
  tab = open_with(saved)
  tab.resize(360, 740)
  for nth in 1..=3 {
    tab.click(css("[role=tab]:nth-child({nth})"))
    expect not tab.overflows_horizontally(css("html"))
  }
}

test "on a phone, every tool is in view, and the zoom buttons are clear of the sheet" {
  tab = open_with(ana_and_ben())
  for (width, height) in [(320, 640), (390, 800), (844, 390)] {
    tab.resize(width, height)
    var edge = 0.0
    for tool in Tool.all {
      button = tab.bounding_box(role(:button, tool.label))
      expect button.x >= edge and button.width >= 36.0
      expect not tab.overflows_horizontally(role(:button, tool.label))
      edge = button.x + button.width - 0.5
    }

    expect edge <= F64(width) and not tab.overflows_horizontally(css("html"))
    sheet = tab.bounding_box(css(".sheet"))
    for label in ["Zoom in", "Zoom out", "Show all"] {
      expect tab.bounding_box(label).y >= sheet.y + sheet.height
    }
  }
}
