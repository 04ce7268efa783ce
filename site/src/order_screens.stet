// Ordering a sweater, and changing the order.
import editing { Draft }
import router
import ../../share/colorway { Colorway }
import ../../src/orders { Order }
import ../../src/patterns
import ./form_fields { AskBeforeLeaving }
import ./layout { Shell }
import ./order_fields { OrderFields }
import ./pattern_picker { KnownGauge }

// The pattern book links here with a pattern and colors already chosen.
view NewOrder(pattern: Text = "", colors: Colorway = :ash) at "/order" in Shell {
  live book = await Server.patterns.on_offer()
  live first_choice = @book.first_where(it => it.id == pattern)?.id else @book.first()?.id else ""
  var draft = Draft<Order>.blank().preset((edit order) => {
    order.pattern_id.set(@first_choice)
    order.colorway.set(colors)
  })

  <title>"Order a sweater"</title>
  <main class="flow">
    <header>
      <hgroup>
        <h1>"Order a sweater"</h1>
        <p>"Nothing is knitted until you've approved a size."</p>
      </hgroup>
    </header>
    <AskBeforeLeaving form_ids={["order"]}/>
    <form
      id="order"
      edits={edit @draft}
      key={1}
      on.submit={
        id = await Server.orders.place(form)
        router.push("/sweaters/{id}")
      }
    >
      <OrderFields order={edit @draft} book={@book}>
        <p class="muted">
          "Once a knitter has measured her gauge, you'll choose from the sizes that come nearest."
        </p>
        <button class="primary">"Place the order"</button>
      </OrderFields>
    </form>
  </main>
}

view ChangeOrder(id: Text) at "/sweaters/{id}/change" in Shell {
  live saved = await Server.orders.to_change(id)
  live offered = await Server.patterns.on_offer()
  live book = if @offered.has(@saved.pattern) { @offered } else { [copy @saved.pattern] + @offered }
  live known_gauge = @saved.gauge.map(gauge => KnownGauge { pattern_id: @saved.pattern.id, gauge })
  var draft = Draft.of(@saved.order)
  live changes_pattern = @draft.pattern_id.text() != @saved.order.pattern_id
  live changes_size = @changes_pattern or @draft.measurements.value() != @saved.order.measurements

  <title>"Change the order"</title>
  <main class="flow">
    <header>
      <hgroup>
        <h1>"Change the order"</h1>
        <p>"You can change anything until the knitting starts."</p>
      </hgroup>
    </header>
    <AskBeforeLeaving form_ids={["order"]}/>
    <form
      id="order"
      edits={edit @draft}
      key={id}
      on.submit={
        await Server.orders.change(id, form)
        router.push("/sweaters/{id}")
      }
    >
      <OrderFields order={edit @draft} book={@book} known_gauge={@known_gauge}>
        if @known_gauge is not none and @changes_pattern {
          <p class="alert warning">
            "{@saved.knitter else "Your knitter"} will have to swatch again for a new pattern, and you'll have no sizes until she has."
          </p>
        }
        if @saved.is_approved and @changes_size {
          <p class="alert warning">
            "Saving this cancels your approval, and you'll choose a size again."
          </p>
        }
        <button class="primary">"Save changes"</button>
        <button type="button" class="ghost" on.click={router.push("/sweaters/{id}")}>
          "Leave it as it was"
        </button>
      </OrderFields>
    </form>
  </main>
}
