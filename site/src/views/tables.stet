// Our tables are short and already in order, so they have no sorting, search or pages.
import fields { Fields }
import extra/data_table

pub view PlainTable<T: Fields + Owned + Copy>(
  label: Str,
  rows: List<T>,
  id_of: fn(T) -> Text,
  headings: [(Text, Text)],
) {
  live columns = headings.map(
    ((field, heading)) => data_table.column(field, heading, sortable: false, cell_class: "wrap")
  )
  live table = data_table.table(rows, id_of, @columns)

  <data_table.Table table={@table} label={label}/>
}
