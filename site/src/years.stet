// The table of both territories' lengths, birthday by birthday.
import fields
import icons { Icon }
import extra/data_table
import ./album
import ./clock
import ./sketch { Age, all_ages }

data Year { age: Age, parent: Int, child: Int }
Year is fields.Fields

pub view Years() {
  live years = all_ages.filter(age => age <= album.last_birthday).map(age => Year {
    age,
    parent: album.parent.territory.length_at(age),
    child: album.child.territory.length_at(age),
  })

  live columns = [
    data_table.column("age", "Age", sortable: false),
    data_table.column("parent", album.saved.parent.name, sortable: false),
    data_table.column("child", album.saved.child.name, sortable: false),
  ]

  live table =
    data_table.table(@years.filter(it => it.parent + it.child > 0), year => "{year.age}", @columns)
  live featured =
    (album.parent.territory.featured_birthday(), album.child.territory.featured_birthday())

  <section class="years">
    <h3>"Year by year"</h3>
    <data_table.Table
      table={@table}
      label="Length of street at each age"
      cards={false}
      empty="Add a place or a bicycle to each map, and their years will show here."
    >
      view cell(year, field) {
        match field {
          "parent" => <Length
            class="parent"
            length={year.parent}
            is_larger={year.parent > year.child}
            is_featured={@featured.0 == year.age}
          />
          "child" => <Length
            class="child"
            length={year.child}
            is_larger={year.child > year.parent}
            is_featured={@featured.1 == year.age}
          />
          else => <span class.now={year.age == clock.age}>"{year.age}"</span>
        }
      }
    </data_table.Table>
    <p class="muted">"A star marks the birthday that added the most street."</p>
  </section>
}

view Length(length: Int, is_larger: Bool, is_featured: Bool, ...span) {
  <span class.larger={is_larger} ...>
    if is_featured {
      <Icon class="star" name={icons.star} aria-label="Biggest birthday"/>
    }
    {album.show_length(length)}
  </span>
}
