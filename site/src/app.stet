import widgets/tabs
import ./album
import ./clock
import ./family { Who }
import ./neighborhood { Neighborhood }

// A first visit begins by playing the example.
task introduce {
  if album.is_untouched { clock.play(album.open.growing_ages()) }
}

view Page() {
  <div class="light desk {album.who.name}">
    <header>
      <hgroup>
        <h1>"How Far I Could Go"</h1>
        <p>"Two childhoods, street by street. Whose world was larger?"</p>
      </hgroup>
      <tabs.Tabs
        id="screens"
        aria-label="Whose map"
        items={Who.all}
        selected={album.who}
        on.select={
          clock.stop()
          album.show(value)
        }
      >
        view label(who) {
          <span class="dot {who.name}"></span>{album.saved.of(who).name}
        }
      </tabs.Tabs>
    </header>
    <main>
      <tabs.Panel id="screens" class="screen">
        <Neighborhood key={album.who} atlas={album.open}/>
      </tabs.Panel>
    </main>
  </div>
}
