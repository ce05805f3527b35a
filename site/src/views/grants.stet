import time { Date }
import extra/data_table { column }
import ../desk
import ../rules/grants { grants_in }
import ../rules/period { day_label }
import ./dates_dialog { DatesButton }

pub view Grants() {
  live columns = [
    column("name", "Grant", cell_class: "wrap"),
    column("is_fund", "Department fund"),
    column("start", "First day"),
    column("end", "Last day"),
    column("open_months", "Months it can take", sortable: false),
    column("stopped", "Corrections stopped"),
    data_table.actions_column("Dates", width: 140),
  ]
  live grants = grants_in(desk.review, desk.dates)
  live table = data_table.table(@grants, grant => grant.name, @columns)

  <div class="toolbar">
    <p>
      "Salary is moved onto a grant only for months that lie wholly within its dates, and never onto one that has none. Mark a name as a department fund if it pays the rest of people’s salary. A fund needs no dates."
    </p>
  </div>
  <data_table.Table
    table={@table}
    label="Grants"
    class="ruled"
    empty="Grants appear here once a list names them."
  >
    view cell(grant, field) {
      match field {
        "is_fund" => <input
          type="checkbox"
          aria-label="{grant.name} is a department fund"
          checked={grant.is_fund}
          on.change={desk.set_fund(grant.name, checked)}
        />
        "start" => <Day day={grant.start} is_needed={not grant.is_fund}/>
        "end" => <Day day={grant.end} is_needed={not grant.is_fund}/>
        "stopped" => if grant.stopped == 0 { "–" } else { <b>"{grant.stopped}"</b> }
        "actions" => <DatesButton grant={grant.name}/>
        else => "{@table.cell_text(grant, field)}"
      }
    }
  </data_table.Table>
  if @grants.size > data_table.Query {}.page_size { <data_table.Footer table={@table}/> }
}

view Day(day: Date?, is_needed: Bool) {
  live absence = if is_needed { "Not entered" } else { "Not needed" }

  if day is some(known) { {day_label(known)} } else { <i class="muted">{@absence}</i> }
}
