// What the page says about a sketch.
import ./atlas { Atlas }
import ./bans { Ban }
import ./comparison
import ./sketch { Age, Place }
import ./visits { Visit }

// What happened on a birthday, as a sentence for each thing.
pub fn news_at(atlas: Atlas, age: Age) -> List<Text> {
  var news = List<Text>()
  if atlas.sketch.bicycle?.age == age { news.push("A bicycle arrives.") }
  for ban in bans.all_of(atlas.sketch) {
    if ban.allowed_at == age { news.push("Allowed across: {ban.name}{where_of(ban)}.") }
  }

  reached = atlas.first_reached_at(age).map(place => place.name)
  if not reached.is_empty() { news.push("First time alone: {reached.join(", ")}.") }
  news
}

pub fn verdict(parent: Atlas, child: Atlas, age: Age) -> Text {
  match comparison.larger(parent.territory, child.territory, age) {
    some(:parent) => how_much_larger(parent, child, age)
    some(:child) => how_much_larger(child, parent, age)
    none if parent.territory.length_at(age) == 0 =>
      "At {age}, neither had a street of their own yet."
    none => "At {age}, their worlds were the same size."
  }
}

fn how_much_larger(winner: Atlas, other: Atlas, age: Age) -> Text {
  (name, other_name) = (winner.sketch.name, other.sketch.name)
  smaller = other.territory.length_at(age)
  if smaller == 0 { return "At {age}, only {name} had streets to roam." }
  times = F64(winner.territory.length_at(age)) / F64(smaller)
  if times < 1.1 {
    return "At {age}, {name}'s world was a little larger than {other_name}'s."
  }

  "At {age}, {name}'s world was {times.round_to(if times < 10.0 { 1 } else { 0 })} times the size of {other_name}'s."
}

// Why a place is flagged, if it is.
pub fn flag_on(place: Place, visit: Visit) -> Text? {
  claim (result is none) == (visit is :reached(_))

  match visit {
    :reached(_) => none
    :barred(ban) => "No permitted route at {place.age}. {ban.name} {terms_of(ban)}."
    :no_street => "No permitted route. No street joins it to the doorstep."
  }
}

fn where_of(ban: Ban) -> Text {
  if ban.crossing is some(name) { ", at {name}" } else { "" }
}

fn terms_of(ban: Ban) -> Text {
  if ban.allowed_at is some(age) {
    "can't be crossed until {age}{where_of(ban)}"
  } else {
    "is never to be crossed"
  }
}
