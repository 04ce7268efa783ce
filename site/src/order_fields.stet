// The fields of an order, with a picture of the sweater that they describe.
import editing { Draft }
import icons { Icon }
import ../../share/colorway { Colorway }
import ../../share/pattern { Pattern }
import ../../share/sizing { Measurements }
import ../../src/orders { Order }
import ./colorway_picker { ColorwayPicker }
import ./form_fields { Field }
import ./measurement_fields { ChestFields, TailoringFields }
import ./pattern_picker { KnownGauge, PatternPicker }
import ./sweater_drawing { SweaterDrawing }
import ./wording { cm }

// `children` go under the picture, and end with the form's buttons.
pub view OrderFields(
  edit order: Draft<Order>,
  book: List<Pattern>,
  known_gauge: KnownGauge? = none,
  children: view(),
) {
  live colorway = @order.colorway.value() else Colorway.ash
  live chosen =
    book.first_where(pattern => pattern.id == @order.pattern_id.text()).map(it => copy it)
  live wanted = round_the_chest(@order.measurements)

  <div class="with-aside">
    <div class="stack">
      <section class="card stack">
        <h2>"Measurements"</h2>
        <Field
          label="Who is it for?"
          value={edit @order.wearer}
          placeholder="Your own name, or theirs"
          autocomplete="off"
          required
        />
        <ChestFields measurements={edit @order.measurements}/>
        <TailoringFields tailoring={edit @order.measurements.tailoring}/>
        <p class="muted with-icon">
          <Icon name={icons.lock}/>
          "Only you and your knitter will see these."
        </p>
      </section>
      <section class="card stack">
        <h2>"Pattern and colors"</h2>
        <PatternPicker
          chosen_id={edit @order.pattern_id}
          book={book}
          colorway={@colorway}
          wanted={@wanted}
          known_gauge={known_gauge}
        />
        <ColorwayPicker chosen={@colorway} on.choose={@order.colorway.set(value)}/>
      </section>
    </div>
    <aside class="card illustrated">
      if @chosen is some(pattern) {
        <div class="picture"><SweaterDrawing chart={pattern.chart} colorway={@colorway}/></div>
      }
      <div class="caption">
        <h2>"{@chosen?.name else "A sweater"} in {@colorway.label.lower_ascii()}"</h2>
        if @wanted is some(wanted) {
          <p class="wish">
            "You're wishing for " <strong>{cm(wanted.wish())}</strong> " round the chest."
          </p>
        }
        children()
      </div>
    </aside>
  </div>
}

// The wish and its sizes stay in sight while the other four measurements are half entered.
fn round_the_chest(draft: Draft<Measurements>) -> Measurements? {
  Measurements { chest: try draft.chest.value(), looseness: try draft.looseness.value() }
}
