import ./atlas { Atlas }
import ./example
import ./neighborhood { Neighborhood }

live atlas = Atlas.of(example.mom_and_theo.parent)

view Page() {
  <main class="light parent">
    <h1>"How Far I Could Go"</h1>
    <Neighborhood atlas={@atlas}/>
  </main>
}
