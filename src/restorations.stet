// A manager ends a markdown by proposing a restoration, which shows what would rise, and accepting
// it.
import error
import format
import json { Json }
import sql { Row }
import server/db { Page, Tx }
import server/http
import server/owned
import server/row
import server/verbs { Verbs }
import ./access { Manager }
import ./costing { Change }
import ./cover
import ./limits
import ./markdowns
import ./restoring { Plan, Reduced }
import ./turns { Queued }

pub fn add_routes(edit router: http.Router<Text>) {
  router.read("GET /restorations", list)

  router.with(limits.whole_store, group => {
    group.change("POST /restorations", add_proposal)
    group.query("GET /restorations/:id", show)
    group.change("DELETE /restorations/:id", withdraw)
  })
}

data Proposal is Json { markdown_id: Int }

data Summary is Row {
  id: Int,
  markdown_id: Int,
  value_restored_cents: Int,
  proposed_at: Moment,
  accepted_at: Moment?,
}

Summary is Json { writes_null = true }

data Restoration {
  summary: format.Flat<Summary>,
  changes: List<Change>,
  still_reduced: List<Reduced>,
}

Restoration is Json { writes_null = true }

data StoredRise is Row { restoration_id: Int, change: Change }
data StoredReduced is Row { restoration_id: Int, item: Reduced }

fn add_proposal(manager: Manager, edit queued: Queued, proposal: Proposal) -> http.Response {
  edit tx = queued.wait()
  plan = work_out(manager, edit tx, proposal.markdown_id)
  summary = row.required(tx.execute_one<Summary>("""
    insert into {access.restorations_for(manager)} (markdown_id, value_restored_cents)
    values ({proposal.markdown_id}, {plan.value_restored_cents}) returning *
    """))
  save_lists(manager, edit tx, summary.id, plan)
  reply(201, summary, plan.changes, plan.still_reduced)
}

fn work_out(manager: Manager, edit tx: Tx, markdown_id: Int) -> Plan {
  markdown = markdowns.find_running(manager, edit tx, markdown_id)
  restoring.judge(cover.load(manager, edit tx, markdown_id, markdown.sku))
}

fn withdraw(manager: Manager, edit queued: Queued, id: Int) {
  edit tx = queued.wait()
  proposed = find(manager, edit tx, id)
  if proposed.accepted_at is not none {
    fail error.conflict("It has been accepted.", code: "already_accepted")
  }

  tx.delete(access.restorations_for(manager), proposed)
}

fn list(manager: Manager, paging: owned.Wanted<100>) -> Page<Summary> {
  db.page<Summary>(access.restorations_for(manager), "id desc", paging.page())
}

fn show(manager: Manager, edit tx: Tx, id: Int) -> http.Response {
  summary = find(manager, edit tx, id)
  reply(200, summary, load_changes(manager, edit tx, id), load_reduced(manager, edit tx, id))
}

fn reply(status: u16, summary: Summary, changes: [Change], reduced: [Reduced]) -> http.Response {
  shown = Restoration {
    summary: format.Flat(summary),
    changes: copy changes,
    still_reduced: copy reduced,
  }

  http.json(status, json.encode(shown))
}

fn find(manager: Manager, edit tx: Tx, id: Int) -> Summary {
  error.found(tx.find<Summary>(access.restorations_for(manager), id))
}

// Both lists are in the order that a plan's are.
fn load_changes(manager: Manager, edit tx: Tx, id: Int) -> List<Change> {
  tx.all<Change>("""
    select * from {access.rises_for(manager)} where restoration_id = {id} order by sku collate "C"
    """)
}

fn load_reduced(manager: Manager, edit tx: Tx, id: Int) -> List<Reduced> {
  tx.all<Reduced>("""
    select * from {access.still_reduced_for(manager)} where restoration_id = {id}
    order by sku collate "C"
    """)
}

fn save_lists(manager: Manager, edit tx: Tx, id: Int, plan: Plan) {
  rises = plan.changes.map(change => StoredRise { restoration_id: id, change })
  _ = tx.insert_all(access.rises_for(manager), rises)
  reduced = plan.still_reduced.map(item => StoredReduced { restoration_id: id, item })
  _ = tx.insert_all(access.still_reduced_for(manager), reduced)
}
