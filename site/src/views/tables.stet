// Our tables are already in order and are read whole, so they have no sorting, search or pages.
import fields { Fields }
import extra/data_table

pub view PlainTable<T: Fields + Owned + Copy>(
  label: Str,
  rows: List<T>,
  id_of: fn(T) -> Text,
  headings: [(Text, Text)],
) {
  live columns = headings.map(
    ((field, heading)) => data_table.column(field, heading, sortable: false, cell_class: "wrap")
  )

  // One page holds them all. A table without pages only draws the rows in view, so it can't be
  // printed.
  live query = data_table.Query { page_size: max(rows.size, 1) }
  live table = data_table.table(rows, id_of, @columns, @query)

  <data_table.Table table={@table} label={label}/>
}
