// Paging for the tables, most of which fit on one page and don't need it.
import fields
import extra/data_table

pub view Pager<T: fields.Fields + Owned + Copy>(table: data_table.table<T>) {
  if table.page_count > 1 { <data_table.Footer table={table}/> }
}
