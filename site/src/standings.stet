// The column beside the two territories, which says whose world was larger.
import ./album
import ./clock
import ./comparison
import ./family { Who }
import ./story
import ./years { Years }

pub view Standings() {
  live leader = comparison.larger(album.parent.territory, album.child.territory, clock.age)

  <aside class="notebook">
    <h2
      class="verdict {@leader?.name else "neither"}"
      aria-live={if clock.is_playing { "off" } else { "polite" }}
    >
      {story.verdict(album.parent, album.child, clock.age)}
    </h2>
    <Measure
      title="Length of street"
      parent={album.parent.territory.length_at(clock.age)}
      child={album.child.territory.length_at(clock.age)}
    />
    <Measure
      title="Farthest from home, as the crow flies"
      parent={comparison.farthest(album.parent, clock.age)}
      child={comparison.farthest(album.child, clock.age)}
    />
    <Years/>
  </aside>
}

view Measure(title: Str, parent: Int, child: Int) {
  <section class="measure">
    <h3>{title}</h3>
    for (who, length) in [(Who.parent, parent), (Who.child, child)] key who {
      <p class={who.name}>
        <span class="name">{album.saved.of(who).name}</span>
        <span class="track">
          <span style.width="{100 * length / max(max(parent, child), 1)}%"></span>
        </span>
        <strong>{album.show_length(length)}</strong>
      </p>
    }
  </section>
}
