// Draws a territory at one age, in a layer for each birthday.
import ./atlas { Atlas }
import ./outline
import ./paint { Coat }
import ./sketch { Age, all_ages }

// The filter moves a wash's edge by no more than this.
const ragged_edge = 15

// `seeped` is how much of this age's own growth to show, from 0 to 1. `brush` scales its width, and
// the ragged edge only suits a brush of about the usual size.
pub view Territory(atlas: Atlas, coat: Coat, age: Age, seeped: F64, brush: F64 = 1.0) {
  <g
    class={coat.name}
    class.ragged={coat is :wash and 0.6 <= brush <= 3.0}
    stroke-width={
      brush * F64(if coat is :wash { (paint.wash_radius - ragged_edge) * 2 } else { 10 })
    }
  >
    for birthday in all_ages.filter(it => it <= age).reversed() {
      <Layer
        atlas={atlas}
        coat={coat}
        birthday={birthday}
        age={age}
        seeped={if birthday == age { seeped } else { 1.0 }}
      />
    }
  </g>
}

view Layer(atlas: Atlas, coat: Coat, birthday: Age, age: Age, seeped: F64) {
  live wet = atlas.layer(coat, birthday, age, seeped)

  if not @wet.is_empty() {
    <path class="birthday" style.--age={birthday} d={outline.of_stretches(@wet)}/>
  }
}

// Gives a wash the ragged edge of wet paint. Draw it once in each picture.
pub view Watercolor() {
  <filter
    id="watercolor"
    filterUnits="userSpaceOnUse"
    x="-100"
    y="-100"
    width="1400"
    height="1000"
    color-interpolation-filters="sRGB"
  >
    <feTurbulence type="fractalNoise" baseFrequency="0.035" numOctaves="2" seed="4"/>
    <feDisplacementMap in="SourceGraphic" scale="21" xChannelSelector="R" yChannelSelector="G"/>
  </filter>
}
