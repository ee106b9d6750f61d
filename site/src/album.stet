// The family's two sketches, which are saved in the browser, and which of them is open.
import storage
import ./atlas { Atlas }
import ./example
import ./family { Who }
import ./units { Units }

live store = storage.slot("family", example.mom_and_theo)
live chosen_units = storage.slot("units", Units.metric)

pub var who = Who.parent

pub live saved = @store.value
pub live is_untouched = @store.found is none
pub live shown_units = @chosen_units.value

// Each sketch has a value of its own, so that changing one doesn't work the other out again.
live parent_sketch = @saved.parent
live child_sketch = @saved.child
pub live parent = Atlas.of(@parent_sketch)
pub live child = Atlas.of(@child_sketch)

pub live open = if @who is :parent { @parent } else { @child }
pub live last_birthday = @open.sketch.age_now

pub fn show(chosen: Who) { @who = chosen }

pub fn show_length(centimeters: Int) -> Text { @shown_units.show(centimeters) }

pub fn use_units(chosen: Units) { @chosen_units.set(chosen) }
