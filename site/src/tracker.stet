// The steps from an order to a sweater, along a line.
import icons { Icon }
import ../../share/progress { Stage, Status }

const planning_steps: List<Text> = ["Knitter", "Gauge", "Size", "Cast on"]

pub view Tracker(status: Status, stage: Stage?) {
  live steps = planning_steps + Stage.all.map(it => Text(it.label))
  live done = steps_done(status, stage)

  <ol class="tracker" aria-label="Progress">
    for place, step in @steps key place {
      <li class.done={place < @done} aria-current={if place == @done { "step" }}>
        <span class="knot">
          if place < @done { <Icon name={icons.check}/> }
        </span>
        <span class="name">{step}</span>
      </li>
    }
  </ol>
}

fn steps_done(status: Status, stage: Stage?) -> Int {
  match stage {
    none => Int(status)
    some(:finished) => planning_steps.size + Stage.all.size
    some(current) => planning_steps.size + Int(current)
  }
}
