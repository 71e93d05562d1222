// Inputs that several routes take.
import sql
import server/http
import server/owned
import server/row_ids { Id }
import ./access { Accounts }

pub type Name = Text
  where not it.is_blank() and it.char_count() <= 200, "must have 1 to 200 characters"

pub type Reason = Text
  where not it.is_blank() and it.char_count() <= 1000, "must have 1 to 1000 characters"

// Reads a list's `after` and `limit` from the query string.
pub type Paging = owned.Wanted<100>

// Reads a list's `collector_id` from the query string.
pub data ByCollector is http.Query { collector_id: Id<Accounts>? = none }

// The rows need a column of that name.
pub fn ByCollector.narrow<T: sql.Named>(self, take rows: sql.Rows<T>) -> sql.Rows<T> {
  if @collector_id is some(id) { rows.where("collector_id = {id}") } else { rows }
}
