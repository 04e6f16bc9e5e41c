// The scenery under the birds: the surf, the sand and the grid.
import ./colony { Colony }
import ./layout

const hexagon = "M0-92.4L80-46.2V46.2L0 92.4L-80 46.2V-46.2Z"

pub view Ground(flock: Colony) {
  live coast = layout.coast(flock)

  <g aria-hidden="true">
    <path class="shallows far" d={@coast}/>
    <path class="shallows" d={@coast}/>
    <path class="surf" d={@coast}/>
    <path class="sand" d={@coast}/>
    for i, pond in layout.ponds(flock) key i {
      <g transform="translate({pond.svg()})">
        <circle class="pond" r="62"/>
        <path class="ripples" d="M-34-14q8 8 16 0q8 8 16 0M0 16q8 8 16 0q8 8 16 0"/>
      </g>
    }
    for id in flock.ids() {
      <path
        class="plot"
        d={hexagon}
        transform="translate({layout.nest(flock, id).svg()}) scale(0.88)"
      />
    }
  </g>
}
