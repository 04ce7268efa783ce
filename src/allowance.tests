// Anyone can join, and nothing is ever deleted, so there's a limit to what one account adds in a
// day.
import server/scenarios
import ./account { joined, signed_in }
import ./desk
import ./main { play }
import ./orders { usual_order }

with scenarios

test "a stranger can't bury the desk in orders" {
  play(() => {
    bo = joined("Bo")
    for _ in 0..100 { _ = bo.post_call(Server.orders.place(usual_order())) }
    expect signed_in("admin").send(Server.desk.count_waiting()) == 50
  })
}
