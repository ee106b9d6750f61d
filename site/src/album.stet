// The family's two sketches, which are saved in the browser, and which of them is open.
import storage
import extra/undo
import ./atlas { Atlas }
import ./example
import ./family { Family, Who }
import ./sketch { Sketch }
import ./units { Units }

live store = storage.slot("family", example.mom_and_theo, on.outside_change: @history.clear())
live chosen_units = storage.slot("units", Units.metric)

var history = undo.History<Family>.new(max_steps: 100)

pub var who = Who.parent
pub var is_together = false

pub live saved = @store.value
pub live is_untouched = @store.found is none
pub live is_unreadable = @store.is_unreadable
pub live has_own_work = @saved != example.mom_and_theo
pub live shown_units = @chosen_units.value
pub live can_undo = @history.can_undo()
pub live can_redo = @history.can_redo()

// Each sketch has a value of its own, so that changing one doesn't work the other out again.
live parent_sketch = @saved.parent
live child_sketch = @saved.child
pub live parent = Atlas.of(@parent_sketch)
pub live child = Atlas.of(@child_sketch)

pub live open = if @who is :parent { @parent } else { @child }

// The sketch that isn't open.
pub live other = @saved.of(@who.other())
pub live can_add_streets = not @other.streets.pieces.is_empty()

// What's on a sketch is known by its position, which only holds while this stays the same.
pub live numbering =
  (@who, @is_together, @open.sketch.places, @open.sketch.main_roads, @open.sketch.barriers)

// Two people can only be compared at the ages that both have reached.
pub live last_birthday = if @is_together {
  min(@saved.parent.age_now, @saved.child.age_now)
} else {
  @open.sketch.age_now
}

pub fn show(person: Who) { (@who, @is_together) = (person, false) }

pub fn show_together() { @is_together = true }

pub fn show_length(ticks: Int) -> Text { @shown_units.show(ticks) }

pub fn switch_units() {
  @chosen_units.set(if @shown_units is :metric { :imperial } else { :metric })
}

// Changes the open sketch, as one step for Undo.
pub fn change(make_change: fn(edit Sketch)) {
  var changed = copy @saved
  make_change(edit changed.of(@who))
  replace_all(changed)
}

// It's one step for Undo. Returns false if the sheets' widths don't allow it.
pub fn add_others_streets() -> Bool {
  var changed = copy @saved
  if not changed.add_others_streets(@who) { return false }
  replace_all(changed)
  true
}

pub fn replace_all(changed: Family) {
  if changed == @saved { return }
  @history.record(@saved)
  @store.set(changed)
}

pub fn go_back() {
  var earlier = copy @saved
  if @history.undo(edit earlier) { restore(earlier) }
}

pub fn go_forward() {
  var later = copy @saved
  if @history.redo(edit later) { restore(later) }
}

// Opens the sketch that's changing, so that Undo never does anything out of sight.
fn restore(version: Family) {
  if version.of(@who) == @saved.of(@who) { @who = @who.other() }
  @is_together = false
  @store.set(version)
}
