// The quotas keep the budget quick to work out.
import error
import sql { Rows }
import server/db { Tx }
import server/row

// Refuses another row, with that reason, if there are `limit` already.
pub fn check_room<T: sql.Named>(
  edit tx: Tx,
  rows: Rows<T>,
  limit: Int,
  take reason: error.Sentence,
) {
  if row.required(tx.one<Int>("select count(*) from {rows}")) >= limit {
    fail error.conflict(reason, code: "quota")
  }
}
