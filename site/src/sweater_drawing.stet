// A sweater laid flat. While it's being knitted, the parts that are still to come are faint.
import ../../share/chart { Chart }
import ../../share/colorway { Colorway }
import ../../share/progress { Stage }
import ./yoke { Fan }

// The origin is above the neck, at the point from which the yoke fans out.
const body = "M-58 88 A105 105 0 0 0 58 88 L60 212 Q0 217 -60 212Z"
const hem = "M-60 211 Q0 216 60 211 L57 225 Q0 229 -57 225Z"
const sleeve = "M81 68 Q94 82 99 104 L120 200 L96 207 L58 112 L57 88 A105 105 0 0 0 81 68Z"
const cuff = "M119 199 L120 214 L101 219 L97 206Z"
const collar = "M-23 17 Q0 33 23 17 L29 24 A38 38 0 0 1 -29 24Z"
const back_of_collar = "M-23 17 Q0 20 23 17 Q0 40 -23 17Z"

pub view SweaterDrawing(chart: Chart, colorway: Colorway, stage: Stage? = none) {
  <svg class="sweater" viewBox="-126 10 252 224" role="img" aria-label="The sweater">
    <g class="sleeves {state_of(:sleeves, stage)}">
      <Sleeve colorway={colorway}/>
      <g transform="scale(-1 1)"><Sleeve colorway={colorway}/></g>
    </g>
    <g class="body {state_of(:body, stage)}">
      <path class="fabric" d={body} fill={colorway.main}/>
      <path d="M-60 203 Q0 208 60 203" fill="none" stroke={colorway.first} class="dots"/>
      <path class="fabric" d={hem} fill={colorway.main}/>
      <path class="rib" d="M-57 218 Q0 223 57 218"/>
    </g>
    <g class="yoke {state_of(:yoke, stage)}">
      <path d={back_of_collar} fill={colorway.third}/>
      <Fan
        chart={chart}
        colorway={colorway}
        repeats={yoke.typical_repeats(chart) / 2}
        degrees={100.0}
        neck={37.0}
        chest={107.0}
      />
      <path class="fabric" d={collar} fill={colorway.main}/>
    </g>
  </svg>
}

view Sleeve(colorway: Colorway) {
  <path class="fabric" d={sleeve} fill={colorway.main}/>
  <path d="M94 199 L118 192" fill="none" stroke={colorway.first} class="dots"/>
  <path class="fabric" d={cuff} fill={colorway.main}/>
  <path class="rib" d="M100 212 L119 206"/>
}

// With no stage, the whole sweater is drawn, as it will be.
fn state_of(part: Stage, stage: Stage?) -> Literal {
  now = stage else return "whole"
  if Int(part) < Int(now) { "whole" } else if part == now { "on-needles" } else { "to-come" }
}
