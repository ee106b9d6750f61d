// The column beside a map, which says in words and numbers what the map shows.
import icons { Icon }
import widgets/toasts
import ./album
import ./atlas { Atlas }
import ./clock
import ./details { Details }
import ./drafts
import ./marks { Mark }
import ./sketch { Age, ObstacleId, Place }
import ./story
import ./visits { Visit }

pub view Notebook(atlas: Atlas) {
  <aside class="notebook">
    <ThisYear atlas={atlas}/>
    <Featured atlas={atlas}/>
    <div class="steps"><AddStreets/><Next/></div>
    <Places atlas={atlas}/>
    <Obstacles atlas={atlas}/>
    <Details sketch={atlas.sketch}/>
  </aside>
}

view ThisYear(atlas: Atlas) {
  live added = atlas.territory.added_at(clock.age)
  live news = story.news_at(atlas, clock.age)

  <section class="this-year">
    <h2>"{atlas.sketch.name} at {clock.age}"</h2>
    <p class="figure">
      <strong>{album.show_length(atlas.territory.length_at(clock.age))}</strong>
      " of street"
      if @added > 0 { <span class="added">" +{album.show_length(@added)}"</span> }
    </p>
    <p class="news">
      if @news.is_empty() { "Nothing new this birthday." } else { {@news.join(" ")} }
    </p>
  </section>
}

view Featured(atlas: Atlas) {
  age = atlas.territory.featured_birthday() else return

  <button class="plain featured" on.click={clock.replay(age)}>
    <Icon class="star" name={icons.star}/>
    <span>
      <small>"The biggest birthday"</small>
      <strong>"Turning {age} added {album.show_length(atlas.territory.added_at(age))}"</strong>
    </span>
  </button>
}

view AddStreets() {
  <button
    disabled={not album.can_add_streets}
    on.click={
      if album.add_others_streets() {
        clock.stop()
      } else {
        toasts.show("Make the two sheets the same width first.")
      }
    }
  >
    <Icon name={icons.copy_plus}/>
    "Add {album.other.name}'s streets"
  </button>
}

// The parent's map leads on to the child's, and that to the two together.
view Next() {
  if album.who is :parent {
    <button
      on.click={
        album.show(:child)
        clock.play(album.child.growing_ages())
      }
    >
      "Now see how far {album.saved.child.name} can go"
      <Icon name={icons.arrow_right}/>
    </button>
  } else {
    <button
      on.click={
        clock.go_to(album.last_birthday)
        album.show_together()
      }
    >
      "Lay the two worlds together"
      <Icon name={icons.arrow_right}/>
    </button>
  }
}

view Places(atlas: Atlas) {
  live by_age = List
    .filled_by(atlas.sketch.places.size, index => index)
    .sorted_by(index => atlas.sketch.places[index].age)

  <section>
    <h3>"First went alone"</h3>
    if @by_age.is_empty() {
      <p class="muted">"No places yet. Pick Place, and tap the map."</p>
    }
    <ul class="entries places">
      for index in @by_age {
        <PlaceRow
          place={atlas.sketch.places[index]}
          visit={atlas.visits[index]}
          on.open={drafts.open(:place(index))}
        />
      }
    </ul>
  </section>
}

view PlaceRow(place: Place, visit: Visit, on.open) {
  live flag = story.flag_on(place, visit)

  <li class.flagged={@flag is not none}>
    <button class="plain" on.click={on.open()}>
      <span class="age birthday" style.--age={place.age}>"{place.age}"</span>
      <span class="what">{place.name}</span>
      if visit is :reached(length) {
        <small>
          if place.age > album.last_birthday { "Not yet" } else { {album.show_length(length)} }
        </small>
      } else {
        <Icon name={icons.flag}/>
      }
    </button>
    if @flag is some(reason) { <p class="reason">{reason}</p> }
  </li>
}

view Obstacles(atlas: Atlas) {
  live ids = atlas.sketch.obstacle_ids()

  <section>
    <h3>"Allowed to cross"</h3>
    if @ids.is_empty() {
      <p class="muted">"No barriers yet. Pick Main road or Barrier, and draw one."</p>
    }
    <ul class="entries barriers">
      for id in @ids key id { <ObstacleRows id={id} atlas={atlas}/> }
    </ul>
  </section>
}

// A crossing is listed below what it crosses.
view ObstacleRows(id: ObstacleId, atlas: Atlas) {
  obstacle = atlas.sketch.obstacle(id)

  <AllowedRow
    name={obstacle.name}
    kind={if id is :barrier(index) { atlas.sketch.barriers[index].kind.label } else { "Main road" }}
    age={obstacle.allowed_at}
    mark={:obstacle(id)}
    has_way_round={id is :main_road(index) and not atlas.ways_round[index].is_empty()}
  />
  for index, crossing in obstacle.crossings key index {
    <AllowedRow
      name={crossing.name}
      kind="Crossing"
      age={crossing.age}
      mark={:crossing(id, index)}
    />
  }
}

view AllowedRow(name: Str, kind: Str, age: Age?, mark: Mark, has_way_round: Bool = false) {
  <li class.under={mark is :crossing(_, _)}>
    <button class="plain" on.click={drafts.open(mark)}>
      <span class="age">
        if age is some(allowed) { "{allowed}" } else { "✕" }
      </span>
      <span class="what">{name}</span>
      <small>
        if age is none { "Never" } else { {kind} }
      </small>
    </button>
    if has_way_round {
      <p class="advice">"Can be walked round. Draw the main road on from its end to close it."</p>
    }
  </li>
}
