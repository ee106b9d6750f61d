// A map's layers, from the bottom up. A round tip of color can poke into a barrier or a main road
// that's closed, and is hidden only because those are drawn after it.
import ./atlas { Atlas }
import ./clock
import ./color
import ./geometry { sheet_height, sheet_width }
import ./paint { Coat }
import ./paper

// In Together, a map `has_card` to lie on. That fades as one with the streets and would cover the
// wash, so there the wash goes on top of them.
pub view Layers(atlas: Atlas, has_card: Bool = false, paper_shown: F64 = 1.0, brush: F64 = 1.0) {
  if not has_card { <Paint atlas={atlas} coat={:wash} brush={brush}/> }
  <Fading shown={paper_shown}>
    if has_card { <rect width={sheet_width} height={sheet_height}/> }
    <paper.Barriers barriers={atlas.sketch.barriers} age={clock.age} are_open={true}/>
    <paper.Streets atlas={atlas}/>
  </Fading>
  if has_card { <Paint atlas={atlas} coat={:wash} brush={brush}/> }
  <Paint atlas={atlas} coat={:line} brush={brush}/>
  <paper.Medians atlas={atlas} age={clock.age} paper_shown={paper_shown} brush={brush}/>
  <Paint atlas={atlas} coat={:stripe} brush={brush}/>
  <Fading shown={paper_shown}>
    <paper.Barriers barriers={atlas.sketch.barriers} age={clock.age} are_open={false}/>
  </Fading>
}

view Paint(atlas: Atlas, coat: Coat, brush: F64) {
  <color.Territory atlas={atlas} coat={coat} age={clock.age} seeped={clock.seeped} brush={brush}/>
}

view Fading(shown: F64, children: view()) {
  if shown > 0.0 { <g opacity={shown}>children()</g> }
}
