// A manager proposes a markdown, and sees what it would change and cost.
import error
import format
import json { Json }
import sql { Row }
import server/db { Page, Tx }
import server/http
import server/owned
import server/row
import server/verbs { Verbs }
import ./access { Manager }
import ./costing { Change }
import ./fields { Code }
import ./money { Cents }
import ./planning
import ./reach

pub fn add_routes(edit router: http.Router<Text>) {
  router.read("GET /markdowns", list)

  // One markdown may reach the whole store.
  router.with(http.Options { cpu: 10s, memory: 1 << 30 }, group => {
    group.change("POST /markdowns", add_proposal)
    group.query("GET /markdowns/:id", show)
  })
}

data Proposal is Json { sku: Code, price_cents: Cents }

data Summary is Row {
  id: Int,
  sku: Code,
  asked_cents: Cents,
  total_cost_cents: Int,
  proposed_at: Moment,
  accepted_at: Moment?,
}

Summary is Json { writes_null = true }

data Markdown { summary: format.Flat<Summary>, changes: List<Change> }
Markdown is Json { writes_null = true }

data StoredChange is Row { markdown_id: Int, change: Change }

fn add_proposal(manager: Manager, edit tx: Tx, proposal: Proposal) -> http.Response {
  reached = reach.load(manager, edit tx, proposal.sku)
    else fail error.new(422, "There's no such item.", code: "unknown_item")
  plan = match planning.judge(reached, proposal.price_cents) {
    :possible(plan) => plan
    :refused(refusal) => return http.json(422, json.encode(refusal))
  }

  summary = row.required(tx.execute_one<Summary>("""
    insert into {access.markdowns_for(manager)} (sku, asked_cents, total_cost_cents)
    values ({proposal.sku}, {proposal.price_cents}, {plan.total_cost_cents}) returning *
    """))
  stored = plan.changes.map(change => StoredChange { markdown_id: summary.id, change })
  _ = tx.insert_all(access.changes_for(manager), stored)
  http.json(201, json.encode(Markdown { summary: format.Flat(summary), changes: plan.changes }))
}

fn list(manager: Manager, paging: owned.Wanted<100>) -> Page<Summary> {
  db.page<Summary>(access.markdowns_for(manager), "id desc", paging.page())
}

fn show(manager: Manager, edit tx: Tx, id: Int) -> Markdown {
  summary = error.found(tx.find<Summary>(access.markdowns_for(manager), id))
  changes = tx.all<Change>("""
    select * from {access.changes_for(manager)} where markdown_id = {id} order by sku collate "C"
    """)
  Markdown { summary: format.Flat(summary), changes }
}
