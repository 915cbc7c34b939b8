// Changes are made one at a time, across all copies of the server. So what a handler has read is
// still true when it commits, and a long change never has to start again because of a short one.
import error
import server/db { Tx }
import server/row
import ./access

// A handler that writes takes this in place of its transaction, so it can't read out of turn.
pub type Queued { tx: Tx }

pub Queued is db.Wraps {
  fn wrap(take tx: Tx) -> Queued { Queued { tx } }
  fn unwrap(take self, _: db.Library<Queued>) -> Tx { @tx }
}

// Waits for the changes that are ahead of this one. Its turn then lasts until its transaction ends.
pub fn Queued.wait(edit self) -> edit Tx fails error.Error {
  lock(edit @tx)
  @tx
}

fn lock(edit tx: Tx) {
  _ = row.required(tx.one<Int>("select taken from {access.turn()} for update"))
}
