// The forms for a place, a main road, a barrier and a crossing.
import icons { Icon }
import widgets/dialog { AlertDialog }
import ./album
import ./bans { Ban }
import ./choices { AgePicker, Choice }
import ./crossings { Site }
import ./drafts { longest_name }
import ./geometry { Point }
import ./paper
import ./sketch { Age, Barrier, BarrierKind, Crossing, MainRoad, Place, PlaceKind, last_age }

pub view DraftForm() {
  match drafts.draft {
    some(:place(index, place)) => <PlaceForm index={index} original={place}/>
    some(:main_road(index, road, line)) => <MainRoadForm index={index} original={road} line={line}/>
    some(:barrier(index, barrier)) => <BarrierForm index={index} original={barrier}/>
    some(:crossing(index, crossing, sites)) => <CrossingForm
      index={index}
      original={crossing}
      sites={sites}
    />
    none => {}
  }
}

view PlaceForm(index: Size?, original: Place) {
  var place = original

  <Form
    title="Where did {album.open.sketch.name} go alone?"
    is_new={index is none}
    on.save={drafts.save_place(index, @place)}
  >
    <label>
      "Name"
      <input value={edit @place.name} placeholder={@place.kind.label} maxlength={longest_name}/>
    </label>
    <fieldset class="choices">
      <legend>"Kind of place"</legend>
      for kind in PlaceKind.all {
        <Choice group="kind" is_chosen={kind == @place.kind} on.pick={@place.kind = kind}>
          <Icon name={paper.icon_of(kind)}/>
          {kind.label}
        </Choice>
      }
    </fieldset>
    <AgePicker
      legend="Age the first time"
      age={@place.age}
      oldest={max(album.open.sketch.age_now, original.age)}
      on.pick={@place.age = value}
    />
  </Form>
}

view MainRoadForm(index: Size?, original: MainRoad, line: [Point]) {
  var road = original

  <Form
    title="When could {album.open.sketch.name} cross this road?"
    is_new={index is none}
    on.save={drafts.save_main_road(index, @road, line)}
  >
    <label>
      "Name"
      <input value={edit @road.name} placeholder={drafts.usual_road_name} maxlength={longest_name}/>
    </label>
    <AllowedAt age={edit @road.allowed_at}/>
  </Form>
}

view BarrierForm(index: Size?, original: Barrier) {
  var barrier = original

  <Form
    title="What was in {album.open.sketch.name}'s way?"
    is_new={index is none}
    on.save={drafts.save_barrier(index, @barrier)}
  >
    <label>
      "Name"
      <input value={edit @barrier.name} placeholder={@barrier.kind.label} maxlength={longest_name}/>
    </label>
    <fieldset class="choices">
      <legend>"Kind of barrier"</legend>
      for kind in BarrierKind.all {
        <Choice group="kind" is_chosen={kind == @barrier.kind} on.pick={@barrier.kind = kind}>
          {kind.label}
        </Choice>
      }
    </fieldset>
    <AllowedAt age={edit @barrier.allowed_at}/>
  </Form>
}

view AllowedAt(edit age: Age?) {
  <AgePicker
    legend="Age when crossing was allowed"
    age={@age}
    oldest={last_age}
    on.pick={@age = value}
  >
    <Choice group="age" is_chosen={@age is none} on.pick={@age = none}>"Never"</Choice>
  </AgePicker>
}

view CrossingForm(index: Size?, original: Crossing, sites: [Site]) {
  var crossing = original
  var chosen = 0

  // These are kept from when it opened, since a change in another tab can take an owner away.
  var bans = sites.map(site => Ban.of(album.open.sketch.obstacle(site.owner)))

  Ban { name, allowed_at, .. } = @bans[@chosen]

  <Form
    title="Where could {album.open.sketch.name} cross {name}?"
    is_new={index is none}
    on.save={drafts.save_crossing(index, @crossing, sites[@chosen])}
  >
    <label>
      "Name"
      <input
        value={edit @crossing.name}
        placeholder={drafts.usual_crossing_name}
        maxlength={longest_name}
      />
    </label>
    if sites.size > 1 {
      <fieldset class="choices">
        <legend>"Which road or barrier"</legend>
        for at, ban in @bans key at {
          <Choice group="owner" is_chosen={at == @chosen} on.pick={@chosen = at}>{ban.name}</Choice>
        }
      </fieldset>
    }
    <AgePicker
      legend="Age when crossing here was allowed"
      age={@crossing.age}
      oldest={last_age}
      on.pick={@crossing.age = value}
    />
    if allowed_at is some(age) and age <= @crossing.age {
      <p class="muted">"{name} may be crossed anywhere from {age}, so this changes nothing."</p>
    }
  </Form>
}

// A stray click outside mustn't throw away what was drawn and typed.
view Form(title: Str, is_new: Bool, on.save, children: view()) {
  <AlertDialog aria-label={title} on.close={drafts.close()}>
    <form on.submit={on.save()}>
      <h2>{title}</h2>
      children()
      <footer>
        if not is_new {
          <button type="button" class="ghost danger remove" on.click={drafts.remove()}>
            "Remove"
          </button>
        }
        <button type="button" on.click={drafts.close()}>"Cancel"</button>
        <button class="primary">
          if is_new { "Add" } else { "Save" }
        </button>
      </footer>
    </form>
  </AlertDialog>
}
