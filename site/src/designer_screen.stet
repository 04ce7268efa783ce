// Where a coordinator draws a new pattern.
import router
import ../../share/chart { Chart }
import ../../share/colorway { Colorway }
import ../../src/patterns
import ./chart_editor { ChartEditor }
import ./colorway_picker { ColorwayPicker }
import ./form_fields { Field }
import ./layout { Shell }
import ./sweater_drawing { SweaterDrawing }
import ./yoke { YokeRing }

// `copy_of` is the id of a pattern to begin from.
view Designer(copy_of: Text? = none) at "/patterns/new" in Shell {
  live first_chart = await Server.patterns.chart_to_begin_from(copy_of)
  var chart: Chart = @first_chart
  var colorway = Colorway.ash
  var is_added = false

  task guard {
    run while @chart != @first_chart and not @is_added

    await router.ask_before_leaving("Leave without adding this pattern?")
  }

  <title>"Draw a pattern"</title>
  <main class="flow">
    <header>
      <hgroup>
        <h1>"Draw a pattern"</h1>
        <p>
          "Paint one repeat, with the neck at the top. Once it's in the book, it can't be redrawn."
        </p>
      </hgroup>
    </header>
    <div class="with-aside">
      <section class="card stack"><ChartEditor chart={edit @chart} colorway={@colorway}/></section>
      <aside class="card illustrated">
        <div class="picture pair">
          <YokeRing chart={@chart} colorway={@colorway} repeats={yoke.typical_repeats(@chart)}/>
          <SweaterDrawing chart={@chart} colorway={@colorway}/>
        </div>
        <div class="caption">
          <ColorwayPicker chosen={@colorway} on.choose={@colorway = value}/>
          <form
            on.submit={
              await Server.patterns.add(@chart, form)
              @is_added = true
              router.push("/patterns")
            }
          >
            <Field label="Name" name="name" autocomplete="off" required/>
            <div><label>"Description" <textarea name="description"></textarea></label></div>
            <button class="primary">"Add it to the book"</button>
          </form>
        </div>
      </aside>
    </div>
  </main>
}
