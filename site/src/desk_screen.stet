// The coordinators' list of every commission.
import fields
import extra/data_table { DataTable, FilterOption }
import ../../share/progress { Status }
import ../../src/desk { Line }
import ./assign_dialog { AssignDialog }
import ./layout { Shell }
import ./standing { StatusBadge }
import ./when { When }

// The table only searches a row's fields, so the words that its cells draw are fields too.
data Row { line: Line, sweater: Text, badge: Text, knitter: Text, warning: Text? }

Row is fields.Fields

fn Row.new(line: Line) -> Row {
  Row {
    line,
    sweater: "{line.pattern}, {line.colors.lower_ascii()}",
    badge: standing.badge_text(line.status, line.stage),
    knitter: line.knitter else "–",
    warning: if line.has_lost_knitter { "Has left" } else { none },
  }
}

view DeskScreen() at "/desk" in Shell {
  live overview = await Server.desk.overview()
  live statuses = Status.all.map(status => FilterOption { value: status.name, label: status.label })
  live columns = [
    data_table.column("line.customer", "Customer"),
    data_table.column("line.pattern", "Sweater", also_shows: ["sweater"]),
    data_table.column("line.status", "Status", options: @statuses, also_shows: ["badge"]),
    data_table.column("line.knitter", "Knitter", filter: true, also_shows: ["knitter", "warning"]),
    data_table.column("line.ordered_at", "Ordered"),
    data_table.column("line.changed_at", "Last change", cell_class: "wide-only"),
    data_table.actions_column("Choose a knitter", width: 112),
  ]
  live rows = @overview.lines.map(line => Row(line))
  live table = data_table.table(
    @rows,
    row => row.line.assignment.id,
    @columns,
    default_sort: "line.status,line.ordered_at",
  )
  var assigning: Text? = none

  <title>"The desk"</title>
  <main class="flow">
    <header>
      <hgroup>
        <h1>"The desk"</h1>
        <p>"Every commission is here. Measurements stay between a customer and their knitter."</p>
      </hgroup>
    </header>
    <Totals statuses={@overview.lines.map(line => line.status)}/>
    <DataTable table={@table} label="Commissions" empty="Nobody has ordered a sweater yet.">
      view cell(row, field) {
        <Cell row={row} field={field} on.assign={@assigning = row.line.assignment.id}/>
      }
    </DataTable>
    for line in @overview.lines if line.assignment.id == @assigning key line.assignment.id {
      <AssignDialog line={line} knitters={@overview.knitters} on.close={@assigning = none}/>
    }
  </main>
}

view Totals(statuses: List<Status>) {
  <dl class="stats">
    <div><dt>"Need a knitter"</dt><dd>"{statuses.count(it => it is :needs_knitter)}"</dd></div>
    <div>
      <dt>"Being planned"</dt>
      <dd>"{statuses.count(it => it is :needs_gauge | :needs_approval | :approved)}"</dd>
    </div>
    <div><dt>"On the needles"</dt><dd>"{statuses.count(it => it is :knitting)}"</dd></div>
    <div><dt>"Finished"</dt><dd>"{statuses.count(it => it is :finished)}"</dd></div>
  </dl>
}

view Cell(row: Row, field: Str, on.assign) {
  line = row.line

  match field {
    "line.customer" => "{line.customer}"
    "line.pattern" => "{row.sweater}"
    "line.knitter" => <span class="row">
      {row.knitter}
      if row.warning is some(warning) { <span class="badge danger">{warning}</span> }
    </span>
    "line.ordered_at" => <When at={line.ordered_at}/>
    "line.changed_at" => <When at={line.changed_at}/>
    "actions" => if line.status.is_planning() {
      verb = if line.knitter is none { "Assign" } else { "Reassign" }
      <button
        class="small"
        class.ghost={line.knitter is not none}
        aria-label="{verb} {line.customer}'s {line.pattern}"
        on.click={on.assign()}
      >
        {verb}
      </button>
    }
    else => <StatusBadge status={line.status} stage={line.stage}/>
  }
}
