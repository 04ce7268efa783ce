// Ordering a sweater.
import editing { Draft }
import router
import ../../share/colorway { Colorway }
import ../../src/orders { Order }
import ../../src/patterns
import ./layout { Shell }
import ./order_fields { OrderFields }

// The pattern book links here with a pattern and colors already chosen.
view NewOrder(pattern: Text = "", colors: Colorway = :ash) at "/order" in Shell {
  live book = await Server.patterns.on_offer()
  live first_choice = @book.first_where(it => it.id == pattern)?.id else @book.first()?.id else ""
  var draft = Draft<Order>.blank().preset((edit order) => {
    order.pattern_id.set(@first_choice)
    order.colorway.set(colors)
  })

  <title>"Order a sweater"</title>
  <main class="flow">
    <header>
      <hgroup>
        <h1>"Order a sweater"</h1>
        <p>"Nothing is knitted until you've approved a size."</p>
      </hgroup>
    </header>
    <form
      edits={edit @draft}
      key={1}
      on.submit={
        id = await Server.orders.place(form)
        router.push("/sweaters/{id}")
      }
    >
      <OrderFields order={edit @draft} book={@book}>
        <p class="muted">
          "Once a knitter has measured her gauge, you'll choose from the sizes that come nearest."
        </p>
        <button class="primary">"Place the order"</button>
      </OrderFields>
    </form>
  </main>
}
