// Changes are made one at a time, across all copies of the server. So what a handler has read is
// still true when it commits, and a long change never has to start again because of a short one.
//
// However many changes are waiting, they leave reads their connections and their request slots.
import error
import json
import semaphore { Semaphore }
import tasks
import server/db { Tx }
import server/http { Input, Reply }
import server/marks
import server/row
import server/verbs { Caller, Route, Verbs }
import ./access

// A change waits here, in the server's memory, before it takes a connection to the database.
pub locked port Line = Semaphore

// One change can have the turn, and the next be ready for it.
pub fn new_line() -> Semaphore { Semaphore.new(2) }

// Adds a route whose handler is one transaction, which runs in its turn.
pub inline fn change<W: Caller<Text>, A: Copy + record of Input, R: Reply>(
  edit router: http.Router<Text>,
  route: Route<http.Writes, Text, W, A>,
  handler: pure fn(W, edit Tx, ..A) -> R fails error.Error | json.Error allowing marks.InTx,
) {
  from handler

  // A route that has a time limit of its own doesn't take the other routes' request slots.
  router.with(http.Options { time_limit: 30s }, group => {
    group.write(route, (caller, ..inputs) => {
      in_turn(tx => handler(caller, edit tx, ..inputs).respond())
    })
  })
}

// Nothing is saved if `run` fails or refuses.
fn in_turn<E>(run: marks.Change<Tx, http.Response, E>) -> http.Response fails E | error.Error {
  semaphore.with_permit(Line, () => db.transaction(tx => {
    lock(edit tx)
    response = run(edit tx)
    if response.status >= 400 { tx.rollback() }
    response
  })) catch tasks.CancelReason(_) {
    fail error.unavailable("its turn didn't come")
  }
}

// Waits for the changes that are ahead of this one. Its turn then lasts until its transaction ends.
fn lock(edit tx: Tx) {
  _ = row.required(tx.one<Int>("select taken from {access.turn()} for update"))
}
