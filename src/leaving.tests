// Measurements and messages aren't kept on the device, so nothing can bring them back after a
// reload. The page asks first instead.
import test_tabs
import server/scenarios
import ./cast { assigned }
import ./main { play }

with scenarios, test_tabs

test "a reload doesn't throw away a half-written message without asking" {
  play(() => {
    scene = assigned()
    tab = scene.tab_of(scene.ann)
    tab.type("Write to Sif", "His arms are long, so")
    tab.reload()
    expect tab.browser_messages() == ["Leave site?"]
  })
}
