// The store's allowed price endings.
import json { Json }
import server/db { Tx }
import server/http
import server/verbs { Verbs }
import ./access { Employee }

pub fn add_routes(edit router: http.Router<Text>) { router.query("GET /endings", show) }

data Allowed is Json { endings: List<Int> }

fn show(_: Employee, edit tx: Tx) -> Allowed {
  Allowed { endings: tx.all<Int>("select cents from {access.endings()} order by cents") }
}
