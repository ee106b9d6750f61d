import widgets/shortcuts { Command }
import widgets/tabs
import widgets/toasts
import widgets/tooltips
import ./album
import ./clock
import ./family { Who }
import ./forms
import ./neighborhood { Neighborhood }
import ./pen

type Shortcut = undo | redo | cancel

const commands: List<Command<Shortcut>> = [
  Command { id: :undo, label: "Undo", keys: "mod+z" },
  Command { id: :redo, label: "Redo", keys: "mod+shift+z" },
  Command { id: :cancel, label: "Drop the stroke", keys: "escape" },
]

fn run(shortcut: Shortcut) {
  match shortcut {
    :undo => album.go_back()
    :redo => album.go_forward()
    :cancel => pen.cancel()
  }
}

// A first visit begins by playing the example.
task introduce {
  if album.is_untouched { clock.play(album.open.growing_ages()) }
}

view Page() {
  var keys = shortcuts.Listener()

  <div
    class="light desk {album.who.name}"
    on.keydown={if @keys.press(event, commands) is some(shortcut) { run(shortcut) }}
  >
    <header>
      <hgroup>
        <h1>"How Far I Could Go"</h1>
        <p>"Two childhoods, street by street. Whose world was larger?"</p>
      </hgroup>
      <tabs.Tabs
        id="screens"
        aria-label="Whose map"
        items={Who.all}
        selected={album.who}
        on.select={
          clock.stop()
          album.show(value)
        }
      >
        view label(who) {
          <span class="dot {who.name}"></span>{album.saved.of(who).name}
        }
      </tabs.Tabs>
    </header>
    <main>
      <tabs.Panel id="screens" class="screen">
        <Neighborhood key={album.who} atlas={album.open}/>
      </tabs.Panel>
    </main>
    <forms.OpenForm/>
    <toasts.ToastList/>
    <tooltips.Tooltips/>
  </div>
}
