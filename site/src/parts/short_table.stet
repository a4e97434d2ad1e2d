import fields { Fields }
import extra/data_table

const usual_page_size = data_table.Query {}.page_size

// A table with no toolbar, which only has a footer once it needs a second page, at the chosen
// size or the usual one.
pub view ShortTable<T: Fields + Owned + Copy>(
  table: data_table.table<T>,
  label: Str,
  empty: Str,
  cell: view(T, Text),
) {
  <data_table.Table table={table} label={label} empty={empty} cell={cell}/>
  if table.page_count > 1 or table.records.size > usual_page_size {
    <data_table.Footer table={table}/>
  }
}
