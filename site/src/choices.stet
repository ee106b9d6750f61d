// Radio buttons that look like chips.
import ./sketch { Age, all_ages }

// A row of ages to pick from, up to `oldest`. The children come after the last of them.
pub view AgePicker(legend: Str, age: Age?, oldest: Age, on.pick: Age, children: view()) {
  <fieldset class="choices">
    <legend>{legend}</legend>
    for choice in all_ages.filter(it => it <= oldest) {
      <Choice group="age" is_chosen={age == choice} on.pick={on.pick(choice)}>"{choice}"</Choice>
    }
    children()
  </fieldset>
}

pub view Choice(group: HtmlName, is_chosen: Bool, on.pick, children: view()) {
  <label class="choice">
    <input type="radio" name={group} checked={is_chosen} on.change={on.pick()}/>
    children()
  </label>
}
