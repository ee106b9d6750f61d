import widgets/dialog
import widgets/shortcuts { Command }
import widgets/tabs
import widgets/toasts
import widgets/tooltips
import ./album
import ./clock
import ./family { Who }
import ./forms
import ./menu { Menu }
import ./neighborhood { Neighborhood }
import ./pen
import ./together { Together }

type Screen = person(Who) | together
type Shortcut = undo | redo | cancel

const commands: List<Command<Shortcut>> = [
  Command { id: :undo, label: "Undo", keys: "mod+z" },
  Command { id: :redo, label: "Redo", keys: "mod+shift+z" },
  Command { id: :cancel, label: "Drop the stroke", keys: "escape" },
]

fn run(shortcut: Shortcut) {
  match shortcut {
    :undo => album.go_back()
    :redo => album.go_forward()
    :cancel => pen.cancel()
  }
}

// A first visit begins by playing the example.
task introduce {
  if album.is_untouched { clock.play(album.open.growing_ages()) }
}

view Page() {
  var keys = shortcuts.Listener()

  <div
    class="light desk {album.who.name}"
    on.keydown={if @keys.press(event, commands) is some(shortcut) { run(shortcut) }}
  >
    <header>
      <hgroup>
        <h1>"How Far I Could Go"</h1>
        <p>"Two childhoods, street by street. Whose world was larger?"</p>
      </hgroup>
      <Screens/>
      <Menu/>
    </header>
    <main>
      if album.is_unreadable {
        <p class="alert warning unreadable" role="alert">
          "The maps that were saved here can't be read, so this is the example. Any change will replace them."
        </p>
      }
      <tabs.Panel id="screens" class="screen">
        if album.is_together {
          <Together/>
        } else {
          <Neighborhood key={album.who} atlas={album.open}/>
        }
      </tabs.Panel>
    </main>
    <forms.DraftForm/>
    <dialog.ConfirmDialog/>
    <toasts.ToastList/>
    <tooltips.Tooltips/>
  </div>
}

view Screens() {
  live screens: List<Screen> = [:person(:parent), :person(:child), :together]
  live selected: Screen = if album.is_together { :together } else { :person(album.who) }

  <tabs.Tabs
    id="screens"
    aria-label="Whose map"
    items={@screens}
    selected={@selected}
    on.select={show(value)}
  >
    view label(screen) {
      match screen {
        :person(who) => {
          <span class="dot {who.name}"></span><span class="name">{album.saved.of(who).name}</span>
        }
        :together => {
          <span class="dots"><span class="dot parent"></span><span class="dot child"></span></span>
          "Together"
        }
      }
    }
  </tabs.Tabs>
}

fn show(screen: Screen) {
  match screen {
    :person(who) => album.show(who)
    :together => {
      album.show_together()

      // Nobody chose the age that's playing, and it may be too young to have anything to compare.
      if clock.is_playing { clock.go_to(album.last_birthday) }
    }
  }

  clock.stop()
}
