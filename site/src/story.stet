// What the page says about a sketch.
import ./atlas { Atlas }
import ./sketch { Age, Barrier, Place }
import ./visits { Visit }

// What happened on a birthday, as a sentence for each thing.
pub fn news_at(atlas: Atlas, age: Age) -> List<Text> {
  var news = List<Text>()
  if atlas.sketch.bicycle?.age == age { news.push("A bicycle arrives.") }
  for barrier in atlas.sketch.barriers {
    if barrier.allowed_at == age { news.push("Allowed across: {barrier.name}.") }
  }

  var reached = List<Text>()
  for index, place in atlas.sketch.places {
    if first_reached(place, atlas.visits[index]) == age { reached.push(place.name) }
  }

  if not reached.is_empty() { news.push("First time alone: {reached.join(", ")}.") }
  news
}

fn first_reached(place: Place, visit: Visit) -> Age? {
  match visit {
    :reached(_) => place.age
    :barred(barrier) => barrier.allowed_at
    :no_street => none
  }
}

// Why a place is flagged, if it is.
pub fn flag_on(place: Place, visit: Visit) -> Text? {
  match visit {
    :reached(_) => none
    :barred(barrier) => "No permitted route at {place.age}. {barrier.name} {ban_on(barrier)}."
    :no_street => "No permitted route. No street joins it to the doorstep."
  }
}

fn ban_on(barrier: Barrier) -> Text {
  if barrier.allowed_at is some(age) {
    "can't be crossed until {age}"
  } else {
    "is never to be crossed"
  }
}
