// The count of rows with each status, and the table behind it.
import extra/data_table { DataTable, Query, column }
import ../desk
import ../place
import ../rules/accounting { Status, count_with }
import ../rules/register { register }
import ../rules/share { figure }

var query = Query {}

pub fn show_status(status: Status) { show_rows(Query {}.with_filter("status", status.name, true)) }

fn show_rows(wanted: Query) {
  @query = wanted
  place.go_to(:rows)
}

// It's set out as a sum, since the four counts always add up to the rows.
pub view Tally() {
  live total = desk.review.rows.size

  <div class="tally" role="group" aria-label="Pasted rows">
    <Count
      count={@total}
      label={if @total == 1 { "row" } else { "rows" }}
      on.click={show_rows(Query {})}
    />
    for i, status in Status.all key i {
      <span aria-hidden="true">
        if i == 0 { "=" } else { "+" }
      </span>
      <Count
        count={count_with(desk.review.rows, status)}
        label={status.name}
        on.click={show_status(status)}
      />
    }
  </div>
}

view Count(count: Int, label: Str, ...button) {
  <button class="plain" ...><b>{count.with_commas()}</b> " " <small>{label}</small></button>
}

pub view Rows() {
  live columns = [
    column("side", "List", filter: true),
    column("number", "Line"),
    column("person", "Person"),
    column("grant", "Grant"),
    column("months", "Months", sortable: false),
    column("share", "Percent"),
    column("status", "Status", filter: true, cell_class: "card-top"),
    column("remark", "Remark", sortable: false, cell_class: "wrap"),
  ]
  live rows = register(desk.review)
  live table = data_table.table(
    @rows,
    row => "{row.side.name} {row.number}",
    @columns,
    @query,
    on.query: @query = value,
  )

  <div class="toolbar">
    <p>
      "Every pasted row is here. One that covers several months is open until all of them agree. A fund’s row is open in a month that isn’t whole."
    </p>
  </div>
  <DataTable table={@table} label="Pasted rows" class="ruled" empty="Nothing has been pasted yet.">
    view cell(row, field) {
      match field {
        "number" => <button
          class="link"
          aria-label="Edit {row.side.name} line {row.number}"
          on.click={place.go_to_line(row.side, row.number)}
        >
          "{row.number}"
        </button>
        "share" => "{row.share.map(share => figure(share)) else ""}"
        "status" => <span class="is-{row.status.name}">{@table.cell_text(row, field)}</span>
        else => "{@table.cell_text(row, field)}"
      }
    }
  </DataTable>
}
