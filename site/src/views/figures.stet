// The ledger's table for one person, with a row for each grant and three columns for each month.
import ../desk
import ../rules/correction { Correction }
import ../rules/period { month_label }
import ../rules/share { Share, figure, signed_figure }
import ../rules/sheet { Line, Sheet }
import ../rules/statement { Statement }
import ./arrows { Arrows }

// The differences that `pointed_at` would settle are highlighted.
pub view Figures(statement: Statement, sheets: [Sheet], pointed_at: Correction?) {
  live grants = Set.of(sheets.flat_map(sheet => statement.names_in(sheet))).keys()

  <table aria-label="{statement.person}, in percent of each month">
    <Headings sheets={sheets}/>
    <tbody>
      for row, grant in @grants key grant {
        <tr>
          <th scope="row">
            {grant}
            if desk.dates.is_fund(grant) { " " <small class="fund">"fund"</small> }
          </th>
          for i, sheet in sheets key i {
            line = sheet.lines.get(grant) else Line {}
            <td>{figure_or_dash(line.promised)}</td>
            <td><Charge line={line}/></td>
            <td class="difference" class.lit={pointed_at?.touches(grant, sheet.month) else false}>
              <Difference share={line.exact_difference()} is_rounding={line.is_rounding()}/>
              <Arrows statement={statement} month={sheet.month} grants={@grants} row={row}/>
            </td>
          }
        </tr>
      }
    </tbody>
    <Totals sheets={sheets}/>
  </table>
}

view Headings(sheets: [Sheet]) {
  <thead>
    <tr>
      <td class="corner" rowspan="2"></td>
      for i, sheet in sheets key i {
        <th class="month" colspan="3" scope="colgroup">{month_label(sheet.month)}</th>
      }
    </tr>
    <tr>
      for _ in 0..sheets.size {
        <th scope="col">"Promised"</th>
        <th scope="col">"Charged"</th>
        <th scope="col" class="difference" aria-label="Difference">"Diff."</th>
      }
    </tr>
  </thead>
}

view Totals(sheets: [Sheet]) {
  <tfoot>
    <tr>
      <th scope="row">"Total"</th>
      for i, sheet in sheets key i {
        <td>{figure(sheet.total_promised())}</td>
        <td>{figure(sheet.total_charged())}</td>
        <td class="difference">
          if sheet.total_difference() is some(share) {
            <Difference share={share} is_rounding={sheet.nets_to_rounding()}/>
          }
        </td>
      }
    </tr>
  </tfoot>
}

// As in a paper ledger, a corrected figure is struck through and never erased.
view Charge(line: Line) {
  if line.moved == 0 {
    {figure_or_dash(line.charged)}
  } else {
    <del>{figure(line.charged)}</del> " " <ins>{figure(line.corrected())}</ins>
  }
}

view Difference(share: Share, is_rounding: Bool) {
  if share == 0 {
    <span class="muted">"·"</span>
  } else if is_rounding {
    <span class="rounding">{signed_figure(share)}</span>
  } else {
    <b>{signed_figure(share)}</b>
  }
}

fn figure_or_dash(share: Share) -> Text {
  if share == 0 { "–" } else { figure(share) }
}
