// Every relay and link, with switches for trying out an outage or a repair.
import fields
import extra/data_table { column }
import ../rules/network { Link, Relay, gateway }
import ../rules/prospect { Prospect }
import ../visit
import ../words

data RelayRow { relay: Relay, name: Text, distance: Int, path: Text, verdict: Text }
RelayRow is fields.Fields

fn row_for(prospect: Prospect) -> RelayRow {
  RelayRow {
    relay: prospect.relay,
    name: prospect.relay.label,
    distance: prospect.line.length(),
    path: onward_path(prospect),
    verdict: words.verdict(prospect),
  }
}

fn onward_path(prospect: Prospect) -> Text {
  if prospect.path.is_empty() { return "None" }
  if prospect.relay == gateway { "It’s the gateway" } else { words.path(prospect.path[1..]) }
}

pub view NetworkBoard() {
  live rows = visit.advice.prospects.map(row_for)
  live columns = [
    column("name", "Relay"),
    column("distance", "How far", cell_class: "card-top"),
    column("path", "Path to the gateway", sortable: false, cell_class: "wrap"),
    column("verdict", "For your roof"),
    column("power", "Power", cell_class: "card-top", has_data: false),
  ]
  live table =
    data_table.table(@rows, row => "{row.relay.name}", @columns, default_sort: "distance")

  <h2>
    if visit.flips.is_empty() { "The network today" } else { "The network as you have set it" }
  </h2>
  <p class="muted">
    "A relay is no use to you unless it can reach the gateway at the town hall. "
    "Flip a switch to see what an outage or a repair would mean for your roof."
  </p>
  <data_table.Table table={@table} label="Relays" id="relays" class="in-pane">
    view cell(row, field) { <RelayCell row={row} field={field}/> }
  </data_table.Table>
  <fieldset>
    <legend>"Links that are working"</legend>
    for link in Link.all {
      <label>
        <input
          type="checkbox"
          role="switch"
          checked={not visit.outages.links.has(link)}
          on.change={visit.set_link(link, checked)}
        />
        {words.link_name(link)}
      </label>
    }
  </fieldset>
}

view RelayCell(row: RelayRow, field: Str) {
  prospect = visit.advice.prospect(row.relay)

  match field {
    "name" => if visit.is_placed {
      <button class="link" aria-label="Look at {row.name}" on.click={look_at(row.relay)}>
        {row.name}
      </button>
    } else {
      <strong>{row.name}</strong>
    }
    "distance" => "{words.meters(row.distance)}"
    "path" => "{row.path}"
    "verdict" => <span
      class="badge"
      class.success={prospect.status == :works}
      class.warning={not prospect.is_offered()}
    >
      {row.verdict}
    </span>
    else => <input
      type="checkbox"
      role="switch"
      aria-label="Power at {row.name}"
      checked={not visit.outages.relays.has(row.relay)}
      on.change={visit.set_power(row.relay, checked)}
    />
  }
}

fn look_at(relay: Relay) {
  visit.open(relay)
  Window.scroll_into_view("side-view")
}
