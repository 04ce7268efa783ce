// The box that a knitter ticks to give a gauge to her other sweaters in its pattern.
import ../../share/sizing { Gauge }
import ../../src/knitting
import ../../src/sweaters { Sweater }

// Which other sweaters could take the gauge, and whether she has said that they should.
pub helper sharing(sweater: Sweater) {
  live pattern_id = sweater.design.pattern.id
  live alike = Server.knitting.to_gauge(@pattern_id)
  pub live others = (@alike else []).filter(it => it.id != sweater.id)
  pub live has_box = not @others.is_empty()
  pub var is_ticked = false
  var saves = 0

  // A tick is for one save, in one pattern, and lasts only while its box is there. It's erased and
  // not just hidden, so that it can't come back with the pattern or the box.
  task untick {
    restart on @saves, @pattern_id, @has_box

    @is_ticked = false
  }

  pub fn set_ticked(is_wanted: Bool) { @is_ticked = is_wanted }
  pub fn count_save() { @saves += 1 }
}

// `gauge` is the one that she has typed, if it can be read.
pub view SharingBox(choice: sharing, pattern_name: Str, gauge: Gauge?) {
  live lost_approvals = choice.others.count(it => it.is_approved and it.gauge != gauge)

  if choice.has_box {
    // This goes by clicks. After Back, the page would put an old tick back by `on.change`.
    <label>
      <input
        type="checkbox"
        autocomplete="off"
        data-never-store=""
        checked={choice.is_ticked}
        on.click={choice.set_ticked(checked)}
      />
      "Use it for my other {pattern_name} sweaters too"
    </label>
  }
  if choice.is_ticked and gauge is not none and @lost_approvals > 0 {
    <p class="alert warning">
      "Saving this cancels the approval of {other_sweaters(@lost_approvals)}."
    </p>
  }
}

pub fn how_many_took_it(count: Int) -> Text {
  if count == 0 { "No other sweater took it." } else { "{other_sweaters(count)} took it too." }
}

fn other_sweaters(count: Int) -> Text { count.with_noun("other sweater", "other sweaters") }
