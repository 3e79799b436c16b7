// Why a reversal puts a list back. A proof can't see what a statement does, so this is about a
// model of one list's rows in `listing` or in `hold`. It allows any write that the triggers in
// database.stet do, so it doesn't depend on what `save` and `undo` send.
part of directory

// `values` stands for all the other columns, which access.stet lets no update set.
spec data Version { values: Int, opened_in: Int, closed_in: Int? }

spec type Write = insert(Version) | set_closed_in(Int, Int?) | delete(Int)

// A write that the database refuses changes nothing.
spec fn written(rows: [Version], latest: Int, write: Write) -> [Version] {
  match write {
    :insert(row) => if row.opened_in == latest { rows + [row] } else { rows }
    :set_closed_in(at, closed_in) => {
      row = rows.get(at) else return rows
      is_allowed = (row.closed_in else latest) == latest and (closed_in else latest) == latest
      if is_allowed { rows.with_item_at(at, Version { ..row, closed_in }) } else { rows }
    }
    :delete(at) => if rows.get(at)?.opened_in == latest { rows.without(at) } else { rows }
  }
}

spec fn all_written(rows: [Version], latest: Int, writes: [Write]) -> [Version] {
  last = writes.last() else return rows
  written(all_written(rows, latest, writes[..writes.size - 1]), latest, last)
}

// This is true before an upload, and the database checks that it's true after its reversal.
spec fn has_no_trace(rows: [Version], upload_id: Int) -> Bool {
  every row in rows { row.opened_in != upload_id and row.closed_in != upload_id }
}

// Whatever an upload, its decisions and its reversal write, the rows end up just as they began.
pub proof fn a_reversal_puts_the_list_back(rows: [Version], upload_id: Int, writes: [Write]) {
  require has_no_trace(rows, upload_id),
    has_no_trace(all_written(rows, upload_id, writes), upload_id)
  claim all_written(rows, upload_id, writes) == rows

  writes_keep_the_past(rows, upload_id, writes)
}

// The rows from before are still there, in order, and any others were opened by this upload.
spec fn extends(rows: [Version], later: [Version], upload_id: Int) -> Bool {
  rows.size <= later.size
    and (every at, row in rows {
      later[at] == row
        or (row.closed_in is none and later[at] == Version { ..row, closed_in: upload_id })
    })
    and every at in rows.size..later.size { later[at].opened_in == upload_id }
}

proof fn writes_keep_the_past(rows: [Version], upload_id: Int, writes: [Write]) {
  require has_no_trace(rows, upload_id)
  claim extends(rows, all_written(rows, upload_id, writes), upload_id)

  if writes.size > 0 {
    writes_keep_the_past(rows, upload_id, writes[..writes.size - 1])
  }
}
