// A commission's journal, and the form for writing in it.
import avatar { Avatar }
import ../../share/progress { Stage }
import ../../src/journal { Entry }
import ../../src/sweaters { Sweater }
import ./when { When }
import ./wording { cm }

pub view Journal(sweater: Sweater, entries: List<Entry>) {
  <section class="card stack">
    <h2>"Journal"</h2>
    if sweater.status is not :canceled { <MessageForm sweater={sweater}/> }
    <ol class="journal">
      for entry in entries { <JournalEntry entry={entry}/> }
    </ol>
  </section>
}

view MessageForm(sweater: Sweater) {
  live other = if sweater.party is :knitter {
    sweater.customer
  } else {
    sweater.knitter else "your knitter"
  }

  <form
    id="message"
    data-never-store=""
    on.submit={
      await Server.journal.write(sweater.id, form)
      form.reset()
    }
  >
    <div>
      <textarea
        name="text"
        aria-label="Write to {@other}"
        placeholder="Write to {@other}…"
        autocomplete="off"
        required
      ></textarea>
    </div>
    <button>"Send"</button>
  </form>
}

view JournalEntry(entry: Entry) {
  <li>
    if entry.news is :message(text) {
      <Avatar name={entry.author}/>
      <div class="message">
        <p class="said">{sentence(entry)}</p>
        <p class="text">{text}</p>
      </div>
    } else {
      <span class="dot"></span>
      <p class="said">{sentence(entry)}</p>
    }
    <small class="muted"><When at={entry.at}/></small>
  </li>
}

fn sentence(entry: Entry) -> Text {
  who = if entry.is_mine { "You" } else { entry.author }
  match entry.news {
    :ordered => "{who} placed the order."
    :redesigned => "{who} changed the order."
    :assigned(_) => "{who} gave it to {entry.knitter} to knit."
    :unassigned => "{who} sent it back to wait for a knitter."
    :gauged(gauge) => "{who} measured {wording.gauge(gauge)}."
    :approved(around) => "{who} approved {cm(around)}."
    :approval_taken_back => "{who} took back the approval."
    :approval_lapsed(lapse) => "The approval was canceled, because {wording.cause(lapse)}."
    :moved_on(stage) => "{who} {deed_at(stage)}."
    :canceled => "{who} canceled the commission."
    :message(_) => "{who} wrote:"
  }
}

table deed_at(stage: Stage) -> Str {
  :body     => "cast on the body"
  :sleeves  => "began the sleeves"
  :yoke     => "began the yoke"
  :washing  => "cast off, and washed the sweater"
  :finished => "finished the sweater"
}
