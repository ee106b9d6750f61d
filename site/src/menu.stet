// What's done to both maps at once: starting afresh, saving and opening a copy, and choosing units.
import browser
import icons { Icon }
import json
import widgets/dialog { AlertDialog, Dialog }
import widgets/menus { MenuItem }
import ./album
import ./choices { AgePicker }
import ./clock
import ./drafts { longest_name, name_or }
import ./example
import ./family { Family }
import ./pen
import ./sketch { Age, Sketch, last_age }

// Two sheets that are covered in main roads take less than this.
const largest_file = 3_000_000

// A new sheet is shown at this age, which the first place then starts with.
const starting_age = 6

type Asking = start | open

var asking: Asking? = none

pub view Menu() {
  <div class="actions">
    if album.saved.is_example {
      <button class="primary" on.click={@asking = :start}>"Draw your own"</button>
    }
    <menus.Menu class="ghost icon" aria-label="More">
      view label() { <Icon name={icons.ellipsis}/> }
      <MenuItem on.click={@asking = :start}>"Start new maps…"</MenuItem>
      <MenuItem on.click={save_copy()}>"Save a copy"</MenuItem>
      <MenuItem on.click={@asking = :open}>"Open a copy…"</MenuItem>
      <MenuItem on.click={show_example()}>"Show the example"</MenuItem>
      <menus.CheckboxItem checked={album.shown_units is :imperial} on.click={album.switch_units()}>
        "Miles and feet"
      </menus.CheckboxItem>
    </menus.Menu>
  </div>
  match @asking {
    some(:start) => <StartForm/>
    some(:open) => <OpenCopyForm/>
    none => {}
  }
}

view StartForm() {
  var parent = ""
  var child = ""
  var age: Age = 9

  fn start() {
    begin(Family {
      parent: Sketch { name: name_or(@parent, "Parent") },
      child: Sketch { name: name_or(@child, "Child"), age_now: @age },
    })

    clock.go_to(starting_age)
    pen.choose(:street)
  }

  <AlertDialog aria-label="Who's drawing?" on.close={@asking = none}>
    <form on.submit={start()}>
      <h2>"Who's drawing?"</h2>
      <label>
        "The parent" <input value={edit @parent} placeholder="Parent" maxlength={longest_name}/>
      </label>
      <label>
        "The child" <input value={edit @child} placeholder="Child" maxlength={longest_name}/>
      </label>
      <AgePicker legend="The child's age now" age={@age} oldest={last_age} on.pick={@age = value}/>
      <Warning/>
      <footer>
        <button type="button" on.click={@asking = none}>"Cancel"</button>
        <button class="primary">"Start drawing"</button>
      </footer>
    </form>
  </AlertDialog>
}

view OpenCopyForm() {
  var refusals = 0

  action open(file: File) {
    restart if running

    text = if await Files.size(file) <= largest_file { await Files.read_text(file) } else { none }
    if json.try_decode<Family>(text else "") is some(opened) {
      begin(opened)
    } else {
      @refusals += 1
    }
  }

  <Dialog aria-label="Open a copy" on.close={@asking = none}>
    <form>
      <h2>"Open a copy"</h2>
      // A new key empties the field, so that the same file can be chosen again.
      <label>
        "File"
        <input
          type="file"
          accept=".json"
          key={@refusals}
          on.change={for file in event.files { open(file) }}
        />
      </label>
      if @refusals > 0 {
        <p class="danger" role="alert">"That isn't a copy that this page saved."</p>
      }
      <Warning/>
      <footer><button type="button" on.click={@asking = none}>"Cancel"</button></footer>
    </form>
  </Dialog>
}

view Warning() {
  if album.has_own_work {
    <p class="alert warning">
      "This replaces the maps that are here. To keep them, save a copy first."
    </p>
  }
}

action show_example() {
  skip if running

  if album.has_own_work {
    detail = "It replaces the maps that are here. To keep them, save a copy first."
    if not await dialog.confirm(
      "Show the example?",
      detail: detail,
      accept: "Replace them",
      is_destructive: true,
    ) {
      return
    }
  }

  begin(example.mom_and_theo)
}

fn begin(maps: Family) {
  @asking = none
  album.replace_all(maps)
  album.show(:parent)
  clock.go_to(last_age)
}

fn save_copy() {
  Files.download(File([json.encode(album.saved)], "how-far-i-could-go.json"))
}
