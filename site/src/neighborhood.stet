// One person's screen: their map, with their birthdays below it.
import icons { Icon }
import ./atlas { Atlas }
import ./clock
import ./color
import ./notebook { Notebook }
import ./paper
import ./sketch { all_ages }
import ./timeline { Bar, Timeline }

pub view Neighborhood(atlas: Atlas) {
  <div class="stage">
    <svg
      class="sheet"
      viewBox="0 0 1200 800"
      role="img"
      aria-label="{atlas.sketch.name}'s neighborhood"
    >
      <color.Territory dabs={atlas.dabs} coat={:wash} age={clock.age} seeped={clock.seeped}/>
      <paper.Barriers barriers={atlas.sketch.barriers} age={clock.age} are_open={true}/>
      <paper.Streets atlas={atlas}/>
      <color.Territory dabs={atlas.dabs} coat={:line} age={clock.age} seeped={clock.seeped}/>
      <paper.Barriers barriers={atlas.sketch.barriers} age={clock.age} are_open={false}/>
      <paper.Marks atlas={atlas} age={clock.age}/>
    </svg>
    <Birthdays atlas={atlas}/>
  </div>
  <Notebook atlas={atlas}/>
}

view Birthdays(atlas: Atlas) {
  live featured = atlas.territory.featured_birthday()
  live most_added = all_ages.map(age => atlas.territory.added_at(age)).max() else 0

  <Timeline title="Street added at each birthday" on.play={clock.play(atlas.growing_ages())}>
    view column(age) {
      <Bar
        class="birthday"
        style.--age={age}
        length={atlas.territory.added_at(age)}
        longest={@most_added}
      >
        <span class="badges">
          if @featured == age { <Icon class="star" name={icons.star}/> }
          if atlas.sketch.bicycle?.age == age { <Icon class="bicycle" name={icons.bike}/> }
        </span>
      </Bar>
    }
  </Timeline>
}
