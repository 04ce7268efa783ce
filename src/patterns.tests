import test_tabs { css }
import server/scenarios { anonymous, kill, start }
import ../share/chart { Chart, Repeat, Yarn }
import ./account { joined }
import ./main { play }

// A pattern for tests that only care how wide its repeat is.
pub fn plaid(repeat: Repeat = 8) -> Pattern {
  chart = Chart { repeat, stitches: List.filled(repeat * 8, Yarn.first) }
  Pattern { id: "plaid-{repeat}", name: "Plaid", description: "", chart }
}

test "a new server has the house patterns, and a restart doesn't add them again" with scenarios {
  play(() => {
    ann = joined("ann")
    kill()
    start([])
    repeats = ann.send(Server.patterns.on_offer()).map(pattern => Int(pattern.chart.repeat))
    expect repeats == [4, 6, 8, 10, 12, 16]
    expect anonymous().send(Server.patterns.on_offer()) fails e and e.kind is :signed_out
  })
}

test "the pattern book gives each pattern's name and repeat" with scenarios, test_tabs {
  play(() => {
    tab = joined("ann").open_tab("/patterns")
    expect tab.texts(css("li h2")) == ["Snjór", "Alda", "Fjöll", "Lauf", "Tígull", "Áttablaðarós"]
    expect tab.texts(css("li .badge"))[2] == "8-stitch repeat"
  })
}

test "the book's yokes are drawn in the colors that are chosen" with scenarios, test_tabs {
  play(() => {
    tab = joined("ann").open_tab("/patterns")
    tab.click("Moss green")
    expect tab.count(css(".ring path[fill='#5b6b44']")) == 6
    expect tab.count(css(".ring path[fill='#9b9a96']")) == 0
  })
}
