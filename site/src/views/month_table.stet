// A star's mean for each month, under its light curve.
import fields
import extra/data_table
import ../rules/curve { Point }
import ../rules/months

data RowText { month: Text, mean: Text, count: Int }
RowText is fields.Fields

pub view MonthTable(points: [Point]) {
  live columns = [
    data_table.column("month", "Month", sortable: false, cell_class: "month"),
    data_table.column("mean", "Mean", sortable: false, numeric: true, cell_class: "mean"),
    data_table.column("count", "Lines", sortable: false, cell_class: "count"),
  ]
  live rows = months.rows_of(points)
    .map(row => RowText { month: row.name(), mean: row.mean_text(), count: row.count })

  // The months are there to be compared, so they're all on one page.
  live query = data_table.Query { page_size: @rows.size }
  live table = data_table.table(@rows, row => row.month, @columns, @query)

  <div id="months">
    <h3>"By month"</h3>
    <data_table.Table table={@table} label="By month" cards={false}/>
  </div>
}
