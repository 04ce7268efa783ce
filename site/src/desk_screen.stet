// The coordinators' list of every commission.
import extra/data_table { DataTable, FilterOption }
import ../../share/progress { Status }
import ../../src/desk { Line }
import ./assign_dialog { AssignDialog }
import ./layout { Shell }
import ./standing { StatusBadge }
import ./when { When }

view DeskScreen() at "/desk" in Shell {
  live overview = await Server.desk.overview()
  live statuses = Status.all.map(status => FilterOption { value: status.name, label: status.label })
  live columns = [
    data_table.column("customer", "Customer"),
    data_table.column("pattern", "Sweater", also_shows: ["colors"]),
    data_table.column("status", "Status", options: @statuses),
    data_table.column("knitter", "Knitter", filter: true),
    data_table.column("ordered_at", "Ordered"),
    data_table.column("changed_at", "Last change", cell_class: "wide-only"),
    data_table.actions_column("Choose a knitter", width: 112),
  ]
  live table = data_table.table(
    @overview.lines,
    line => line.assignment.id,
    @columns,
    default_sort: "status,ordered_at",
  )
  var assigning: Text? = none

  <title>"The desk"</title>
  <main class="flow">
    <header>
      <hgroup>
        <h1>"The desk"</h1>
        <p>"Every commission is here. Measurements stay between a customer and their knitter."</p>
      </hgroup>
    </header>
    <Totals statuses={@overview.lines.map(line => line.status)}/>
    <DataTable table={@table} label="Commissions" empty="Nobody has ordered a sweater yet.">
      view cell(line, field) {
        <Cell line={line} field={field} on.assign={@assigning = line.assignment.id}/>
      }
    </DataTable>
    for line in @overview.lines if line.assignment.id == @assigning key line.assignment.id {
      <AssignDialog line={line} knitters={@overview.knitters} on.close={@assigning = none}/>
    }
  </main>
}

view Totals(statuses: List<Status>) {
  <dl class="stats">
    <div><dt>"Need a knitter"</dt><dd>"{statuses.count(it => it is :needs_knitter)}"</dd></div>
    <div>
      <dt>"Being planned"</dt>
      <dd>"{statuses.count(it => it is :needs_gauge | :needs_approval | :approved)}"</dd>
    </div>
    <div><dt>"On the needles"</dt><dd>"{statuses.count(it => it is :knitting)}"</dd></div>
    <div><dt>"Finished"</dt><dd>"{statuses.count(it => it is :finished)}"</dd></div>
  </dl>
}

view Cell(line: Line, field: Str, on.assign) {
  match field {
    "customer" => "{line.customer}"
    "pattern" => "{line.pattern}, {line.colors.lower_ascii()}"
    "knitter" => <span class="row">
      {line.knitter else "–"}
      if line.has_lost_knitter { <span class="badge danger">"Has left"</span> }
    </span>
    "ordered_at" => <When at={line.ordered_at}/>
    "changed_at" => <When at={line.changed_at}/>
    "actions" => if line.assignment.status.is_planning() {
      verb = if line.knitter is none { "Assign" } else { "Reassign" }
      <button
        class="small"
        class.ghost={line.knitter is not none}
        aria-label="{verb} {line.customer}'s {line.pattern}"
        on.click={on.assign()}
      >
        {verb}
      </button>
    }
    else => <StatusBadge status={line.status} stage={line.stage}/>
  }
}
