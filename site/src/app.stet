import ./atlas { Atlas }
import ./example
import ./paper

live atlas = Atlas.of(example.mom_and_theo.parent)

view Page() {
  <main class="light parent">
    <h1>"How Far I Could Go"</h1>
    <svg
      class="sheet"
      viewBox="0 0 1200 800"
      role="img"
      aria-label="{@atlas.sketch.name}'s neighborhood"
    >
      <paper.Barriers barriers={@atlas.sketch.barriers} age={9} are_open={true}/>
      <paper.Streets atlas={@atlas}/>
      <paper.Barriers barriers={@atlas.sketch.barriers} age={9} are_open={false}/>
      <paper.Marks atlas={@atlas} age={9}/>
    </svg>
  </main>
}
