// A manager ends a markdown by proposing a restoration, which shows what would rise, and accepting
// it.
import format
import json { Json }
import sql { Row }
import server/db { Tx }
import server/http
import server/row
import server/verbs { Verbs }
import ./access { Manager }
import ./costing { Change }
import ./cover
import ./limits
import ./markdowns
import ./restoring { Plan, Reduced }
import ./turns { Queued }

pub fn add_routes(edit router: http.Router<Text>) {
  router.with(limits.whole_store, group => { group.change("POST /restorations", add_proposal) })
}

data Proposal is Json { markdown_id: Int }

data Summary is Row {
  id: Int,
  markdown_id: Int,
  value_restored_cents: Int,
  proposed_at: Moment,
  accepted_at: Moment?,
}

Summary is Json { writes_null = true }

data Restoration {
  summary: format.Flat<Summary>,
  changes: List<Change>,
  still_reduced: List<Reduced>,
}

Restoration is Json { writes_null = true }

data StoredRise is Row { restoration_id: Int, change: Change }
data StoredReduced is Row { restoration_id: Int, item: Reduced }

fn add_proposal(manager: Manager, edit queued: Queued, proposal: Proposal) -> http.Response {
  edit tx = queued.wait()
  plan = work_out(manager, edit tx, proposal.markdown_id)
  summary = row.required(tx.execute_one<Summary>("""
    insert into {access.restorations_for(manager)} (markdown_id, value_restored_cents)
    values ({proposal.markdown_id}, {plan.value_restored_cents}) returning *
    """))
  save_lists(manager, edit tx, summary.id, plan)
  reply(201, summary, plan.changes, plan.still_reduced)
}

fn work_out(manager: Manager, edit tx: Tx, markdown_id: Int) -> Plan {
  markdown = markdowns.find_running(manager, edit tx, markdown_id)
  restoring.judge(cover.load(manager, edit tx, markdown_id, markdown.sku))
}

fn reply(status: u16, summary: Summary, changes: [Change], reduced: [Reduced]) -> http.Response {
  shown = Restoration {
    summary: format.Flat(summary),
    changes: copy changes,
    still_reduced: copy reduced,
  }

  http.json(status, json.encode(shown))
}

fn save_lists(manager: Manager, edit tx: Tx, id: Int, plan: Plan) {
  rises = plan.changes.map(change => StoredRise { restoration_id: id, change })
  _ = tx.insert_all(access.rises_for(manager), rises)
  reduced = plan.still_reduced.map(item => StoredReduced { restoration_id: id, item })
  _ = tx.insert_all(access.still_reduced_for(manager), reduced)
}
