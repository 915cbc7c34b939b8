// A manager ends a markdown by proposing a restoration, which shows what would rise, and accepting
// it.
import error
import format
import json { Json }
import sql { Row }
import server/db { Page, Tx }
import server/http
import server/owned
import server/row
import server/verbs { Verbs }
import ./access { Manager }
import ./costing { Change }
import ./cover
import ./limits
import ./markdowns
import ./repricing
import ./restoring { Plan, Reduced }
import ./turns

pub fn add_routes(edit router: http.Router<Text>) {
  router.read("GET /restorations", list)

  router.with(limits.whole_store, group => {
    turns.change(edit group, "POST /restorations", add_proposal)
    group.query("GET /restorations/:id", show)
    turns.change(edit group, "POST /restorations/:id/accept", accept_proposal)
    turns.change(edit group, "DELETE /restorations/:id", withdraw)
  })
}

data Proposal is Json { markdown_id: Int }

data Summary is Row {
  id: Int,
  markdown_id: Int,
  value_restored_cents: Int,
  proposed_at: Moment,
  accepted_at: Moment?,
}

Summary is Json { writes_null = true }

data Restoration {
  summary: format.Flat<Summary>,
  changes: List<Change>,
  still_reduced: List<Reduced>,
}

Restoration is Json { writes_null = true }

data StoredRise is Row { restoration_id: Int, change: Change }
data StoredReduced is Row { restoration_id: Int, item: Reduced }

fn add_proposal(manager: Manager, edit tx: Tx, proposal: Proposal) -> http.Response {
  claim apply never called

  // What's kept as the proposal is what was worked out for it, and what the manager is shown.
  claim before save_lists(_, _, _, plan) {
    last work_out(_, _, proposal.markdown_id) returned found and found == plan
  }

  claim before reply(_, summary, changes, reduced) {
    any save_lists(_, _, saved, plan) returned _ {
      saved == summary.id and plan.changes == changes and plan.still_reduced == reduced
    }
  }

  plan = work_out(manager, edit tx, proposal.markdown_id)
  summary = row.required(tx.execute_one<Summary>("""
    insert into {access.restorations_for(manager)} (markdown_id, value_restored_cents)
    values ({proposal.markdown_id}, {plan.value_restored_cents}) returning *
    """))
  save_lists(manager, edit tx, summary.id, plan)
  reply(201, summary, plan.changes, plan.still_reduced)
}

// Prices, rules, holds and stock may all have moved since the proposal, so it's worked out afresh.
fn accept_proposal(manager: Manager, edit tx: Tx, id: Int) -> http.Response {
  // It only applies a proposal that's still waiting, and then just what it has worked out.
  claim before apply(_, _, applied, plan) {
    applied == id and any find(_, _, found) returned proposed {
      found == id
        and proposed.accepted_at is none
        and last work_out(_, _, markdown_id) returned fresh
        and markdown_id == proposed.markdown_id
        and fresh == plan
    }
  }

  // Those are the prices that the manager saw, both old and new.
  claim before apply(_, _, _, plan) {
    any repricing.load_changes(_, _, kind, found) returned shown {
      kind == :restoration and found == id and costing.has_same_prices(plan.changes, shown)
    }
  }

  claim apply.calls.size <= 1

  // It only says that a restoration is accepted if it was already, or has just been applied as
  // shown.
  claim before reply(_, _, changes, reduced) {
    (any apply(_, _, applied, plan) returned _ {
      applied == id and plan.changes == changes and plan.still_reduced == reduced
    }) or any find(_, _, _) returned proposed { proposed.accepted_at is not none }
  }

  proposed = find(manager, edit tx, id)
  shown = repricing.load_changes(manager, edit tx, :restoration, id)
  if proposed.accepted_at is not none {
    return reply(200, proposed, shown, load_reduced(manager, edit tx, id))
  }

  plan = work_out(manager, edit tx, proposed.markdown_id)
  if not costing.moves_as_shown(plan.changes, shown) {
    fail error.conflict("Its prices would now differ.", code: "stale")
  }

  apply(manager, edit tx, id, plan)
  accepted = row.required(tx.execute_one<Summary>("""
    update {access.restorations_for(manager)} set value_restored_cents = {plan.value_restored_cents},
      accepted_at = (select next.at from {repricing.next_date(manager)} next)
    where id = {id} returning *
    """))
  reply(200, accepted, plan.changes, plan.still_reduced)
}

// Both lists are saved again first, since they have today's figures.
fn apply(manager: Manager, edit tx: Tx, id: Int, plan: Plan) {
  claim if succeeds {
    save_lists(_, _, id, plan) returned _ and save_lists.calls.size == 1
  }

  claim if succeeds {
    repricing.set_prices(_, _, :restoration, id, plan.changes) returned _
  }

  tx.execute("delete from {access.rises_for(manager)} where restoration_id = {id}")
  tx.execute("delete from {access.still_reduced_for(manager)} where restoration_id = {id}")
  save_lists(manager, edit tx, id, plan)
  repricing.set_prices(manager, edit tx, :restoration, id, plan.changes)
}

fn work_out(manager: Manager, edit tx: Tx, markdown_id: Int) -> Plan {
  // The plan is for this markdown, which was read as running, and for the rows that were just
  // loaded.
  claim if succeeds {
    markdowns.find_running(_, _, markdown_id) returned _
      and last cover.load(_, _, markdown_id) returned loaded
      and last restoring.judge(judged) returned plan
      and judged == loaded
      and plan == result
  }

  _ = markdowns.find_running(manager, edit tx, markdown_id)
  restoring.judge(cover.load(manager, edit tx, markdown_id))
}

fn withdraw(manager: Manager, edit tx: Tx, id: Int) {
  repricing.check_can_withdraw(find(manager, edit tx, id).accepted_at)
  tx.must_change("delete from {access.restorations_for(manager)} where id = {id}")
}

fn list(manager: Manager, paging: owned.Wanted<100>) -> Page<Summary> {
  db.page<Summary>(access.restorations_for(manager), "id desc", paging.page())
}

fn show(manager: Manager, edit tx: Tx, id: Int) -> http.Response {
  summary = find(manager, edit tx, id)
  changes = repricing.load_changes(manager, edit tx, :restoration, id)
  reply(200, summary, changes, load_reduced(manager, edit tx, id))
}

fn reply(status: u16, summary: Summary, changes: [Change], reduced: [Reduced]) -> http.Response {
  shown = Restoration {
    summary: format.Flat(summary),
    changes: copy changes,
    still_reduced: copy reduced,
  }

  http.json(status, json.encode(shown))
}

fn find(manager: Manager, edit tx: Tx, id: Int) -> Summary {
  error.found(tx.find<Summary>(access.restorations_for(manager), id))
}

// These are in the order that a plan's are.
fn load_reduced(manager: Manager, edit tx: Tx, id: Int) -> List<Reduced> {
  tx.all<Reduced>("""
    select * from {access.still_reduced_for(manager)} where restoration_id = {id}
    order by sku collate "C"
    """)
}

fn save_lists(manager: Manager, edit tx: Tx, id: Int, plan: Plan) {
  claim before db.Tx.insert_all<access.Rises, sql.Everyone, StoredRise>(_, _, items) {
    items.size == plan.changes.size and every at, stored in items {
      stored.restoration_id == id and stored.change == plan.changes[at]
    }
  }

  claim if succeeds {
    db.Tx.insert_all<access.Rises, sql.Everyone, StoredRise> returned _
  }

  rises = plan.changes.map(change => StoredRise { restoration_id: id, change })
  _ = tx.insert_all(access.rises_for(manager), rises)
  reduced = plan.still_reduced.map(item => StoredReduced { restoration_id: id, item })
  _ = tx.insert_all(access.still_reduced_for(manager), reduced)
}
