// A chart to paint on, by clicking its stitches or dragging across them.
import icons { Icon }
import extra/undo
import ../../share/chart { Chart, Yarn, max_rounds, min_rounds }
import ../../share/colorway { Colorway }

pub view ChartEditor(edit chart: Chart, colorway: Colorway) {
  var brush = Yarn.first
  var history = undo.History<Chart>.new()

  fn paint(place: Int) {
    @history.change(edit @chart, it => it.stitches[place] = @brush)
  }

  fn resize(repeat: Int, rounds: Int) {
    @history.change(edit @chart, it => it = it.resized(repeat, rounds))
  }

  <div class="columns">
    <label>
      "Stitches in a repeat: {@chart.repeat}"
      <input
        type="range"
        aria-label="Stitches in a repeat"
        min="2"
        max="24"
        value={Int(@chart.repeat)}
        on.input={resize(value, @chart.rounds())}
      />
    </label>
    <label>
      "Rounds: {@chart.rounds()}"
      <input
        type="range"
        aria-label="Rounds"
        min={min_rounds}
        max={max_rounds}
        value={@chart.rounds()}
        on.input={resize(@chart.repeat, value)}
      />
    </label>
  </div>
  <div class="row">
    <div class="segmented" role="group" aria-label="Yarn to paint with">
      for yarn in Yarn.all key yarn {
        <button
          type="button"
          aria-label="Paint with the {yarn.name} yarn"
          aria-pressed={yarn == @brush}
          on.click={@brush = yarn}
        >
          <span class="yarn" style.background-color={colorway.color_of(yarn)}></span>
        </button>
      }
    </div>
    <button
      type="button"
      class="ghost end"
      disabled={not @history.can_undo()}
      on.click={@history.undo(edit @chart)}
    >
      <Icon name={icons.undo_2}/>
      "Undo"
    </button>
  </div>
  <div class="grid" style.grid-template-columns="repeat({@chart.repeat}, minmax(0, 1.5rem))">
    for place, yarn in @chart.stitches key place {
      <button
        type="button"
        class="plain stitch"
        aria-label="Line {place / @chart.repeat + 1}, stitch {place % @chart.repeat + 1}"
        title="The {yarn.name} yarn"
        style.background-color={colorway.color_of(yarn)}
        on.click={paint(place)}
        on.pointerleave={if is_dragging(event) { paint(place) }}
        on.pointerenter={if is_dragging(event) { paint(place) }}
      ></button>
    }
  </div>
}

// A finger that's dragged is scrolling the page.
fn is_dragging(event: PointerEvent) -> Bool { event.pressure > 0.0 and not event.touch }
