// One person's screen: their map, with their birthdays below it.
import icons { Icon }
import ./atlas { Atlas }
import ./clock
import ./notebook { Notebook }
import ./sheet { Sheet }
import ./sketch { all_ages }
import ./timeline { Bar, Timeline }
import ./toolbar { Toolbar }

pub view Neighborhood(atlas: Atlas) {
  <div class="stage">
    <Toolbar/>
    <Sheet atlas={atlas}/>
    <Birthdays atlas={atlas}/>
  </div>
  <Notebook atlas={atlas}/>
}

view Birthdays(atlas: Atlas) {
  live featured = atlas.territory.featured_birthday()
  live most_added = all_ages.map(age => atlas.territory.added_at(age)).max() else 0

  <Timeline title="Street added at each birthday" on.play={clock.play(atlas.growing_ages())}>
    view column(age) {
      <Bar
        class="birthday"
        style.--age={age}
        length={atlas.territory.added_at(age)}
        longest={@most_added}
      >
        <span class="badges">
          if @featured == age { <Icon class="star" name={icons.star}/> }
          if atlas.sketch.bicycle?.age == age { <Icon class="bicycle" name={icons.bike}/> }
        </span>
      </Bar>
    }
  </Timeline>
}
