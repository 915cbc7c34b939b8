// A manager proposes a markdown, sees what it would change and cost, and then accepts it.
import error
import format
import json { Json }
import sql { Row }
import server/db { Page, Tx }
import server/http
import server/owned
import server/row
import server/verbs { Verbs }
import ./access { Manager, MarkdownStatus }
import ./costing { Change }
import ./fields { Code }
import ./limits
import ./money { Cents }
import ./planning
import ./reach
import ./repricing
import ./turns

pub fn add_routes(edit router: http.Router<Text>) {
  router.read("GET /markdowns", list)

  router.with(limits.whole_store, group => {
    turns.change(edit group, "POST /markdowns", add_proposal)
    group.query("GET /markdowns/:id", show)
    turns.change(edit group, "POST /markdowns/:id/accept", accept_proposal)
    turns.change(edit group, "DELETE /markdowns/:id", withdraw)
  })
}

data Proposal is Json { sku: Code, price_cents: Cents }

data Summary is Row {
  id: Int,
  sku: Code,
  asked_cents: Cents,
  total_cost_cents: Int,
  proposed_at: Moment,
  accepted_at: Moment?,
  ended_at: Moment?,
}

Summary is Json { writes_null = true }

// What a write returns. The table has no `ended_at`, but a markdown that has only just been
// proposed or accepted can't have ended.
const new_summary: Sql = "*, null::timestamptz as ended_at"

data Markdown { summary: format.Flat<Summary>, changes: List<Change> }
Markdown is Json { writes_null = true }

data StoredChange is Row { markdown_id: Int, change: Change }

fn add_proposal(manager: Manager, edit tx: Tx, proposal: Proposal) -> http.Response {
  claim apply never called

  // What's kept as the proposal is what was worked out for it, and what the manager is shown.
  claim before save_changes(_, _, _, changes) {
    was_worked_out(changes, proposal.sku, proposal.price_cents)
  }

  claim before reply(_, summary, changes) { save_changes(_, _, summary.id, changes) returned _ }

  marked = reach.load_marked(manager, edit tx, proposal.sku)
    else fail error.new(422, "There's no such item.", code: "unknown_item")
  plan = match planning.judge(marked, proposal.price_cents) {
    :possible(plan) => plan
    :refused(refusal) => return http.json(422, json.encode(refusal))
  }

  summary = row.required(tx.execute_one<Summary>("""
    insert into {access.markdowns_for(manager)} (sku, asked_cents, total_cost_cents)
    values ({proposal.sku}, {proposal.price_cents}, {plan.total_cost_cents})
    returning {new_summary}
    """))
  save_changes(manager, edit tx, summary.id, plan.changes)
  reply(201, summary, plan.changes)
}

// Whether these changes are the latest verdict on this markdown, for the rows that were last
// loaded.
spec fn was_worked_out(changes: [Change], sku: Code, asked: Cents) -> Bool {
  last reach.load_marked(_, _, loaded_sku) returned some(loaded)
    and last planning.judge(judged, judged_price) returned :possible(plan)
    and loaded_sku == sku
    and judged == loaded
    and judged_price == asked
    and plan.changes == changes
}

// Prices, rules, floors and stock may all have moved since the proposal, so it's followed afresh.
fn accept_proposal(manager: Manager, edit tx: Tx, id: Int) -> http.Response {
  // It only applies a proposal that's still waiting, and then just what it has worked out.
  claim before apply(_, _, applied, changes) {
    applied == id and any find(_, _, found) returned proposed {
      found == id
        and proposed.accepted_at is none
        and was_worked_out(changes, proposed.sku, proposed.asked_cents)
    }
  }

  // Those are the prices that the manager saw, at no greater cost.
  claim before apply(_, _, _, changes) {
    any repricing.load_changes(_, _, kind, found) returned shown {
      kind == :markdown
        and found == id
        and costing.has_same_prices(changes, shown)
        and costing.cost_of(changes) <= costing.cost_of(shown)
    }
  }

  claim apply.calls.size <= 1

  // It only says that a markdown is accepted if it was already, or has just been applied as shown.
  claim before reply(_, _, changes) {
    apply(_, _, id, changes) returned _
      or any find(_, _, _) returned proposed { proposed.accepted_at is not none }
  }

  proposed = find(manager, edit tx, id)
  shown = repricing.load_changes(manager, edit tx, :markdown, id)
  if proposed.accepted_at is not none { return reply(200, proposed, shown) }

  marked = reach.load_marked(manager, edit tx, proposed.sku)
    else panic("a foreign key keeps a proposal's item")
  plan = match planning.judge(marked, proposed.asked_cents) {
    :possible(plan) => plan
    :refused(refusal) => return http.json(422, json.encode(refusal))
  }

  if not costing.is_as_promised(plan.changes, shown) {
    fail error.conflict("Its prices would now differ, or it would cost more.", code: "stale")
  }

  apply(manager, edit tx, id, plan.changes)

  accepted = row.required(tx.execute_one<Summary>("""
    update {access.markdowns_for(manager)} set total_cost_cents = {plan.total_cost_cents},
      accepted_at = (select next.at from {repricing.next_date(manager)} next)
    where id = {id} returning {new_summary}
    """))
  reply(200, accepted, plan.changes)
}

// The changes are saved again first, since they have today's stock.
fn apply(manager: Manager, edit tx: Tx, id: Int, changes: [Change]) {
  claim if succeeds {
    save_changes(_, _, id, changes) returned _ and save_changes.calls.size == 1
  }

  claim if succeeds {
    repricing.set_prices(_, _, :markdown, id, changes) returned _
  }

  tx.execute("delete from {access.changes_for(manager)} where markdown_id = {id}")
  save_changes(manager, edit tx, id, changes)
  repricing.set_prices(manager, edit tx, :markdown, id, changes)
}

fn withdraw(manager: Manager, edit tx: Tx, id: Int) {
  repricing.check_can_withdraw(find(manager, edit tx, id).accepted_at)
  tx.must_change("delete from {access.markdowns_for(manager)} where id = {id}")
}

// It's read as text, since a Bool would also take "1".
type Flag = Text where it == "true" or it == "false", "must be true or false"

data Filter { running: Flag? = none }
Filter is http.Query { null_is_none = false }

fn list(manager: Manager, filter: Filter, paging: owned.Wanted<100>) -> Page<Summary> {
  var rows = access.statuses_for(manager)
  if filter.running is some(flag) {
    rows = rows.where(if flag == "true" { "is_running" } else { "not is_running" })
  }

  db.page<Summary>(rows, "id desc", paging.page())
}

fn show(manager: Manager, edit tx: Tx, id: Int) -> http.Response {
  summary = find(manager, edit tx, id)
  reply(200, summary, repricing.load_changes(manager, edit tx, :markdown, id))
}

fn reply(status: u16, summary: Summary, changes: [Change]) -> http.Response {
  http.json(status, json.encode(Markdown { summary: format.Flat(summary), changes: copy changes }))
}

fn find(manager: Manager, edit tx: Tx, id: Int) -> Summary {
  error.found(tx.find<Summary>(access.statuses_for(manager), id))
}

pub fn find_running(manager: Manager, edit tx: Tx, id: Int) -> MarkdownStatus {
  claim if succeeds { result.accepted_at is not none and result.ended_at is none }

  markdown = tx.find<MarkdownStatus>(access.statuses_for(manager), id)
    else fail error.new(422, "There's no such markdown.", code: "unknown_markdown")
  if not markdown.is_running {
    fail error.conflict("The markdown isn't running.", code: "not_running")
  }

  markdown
}

fn save_changes(manager: Manager, edit tx: Tx, id: Int, changes: [Change]) {
  claim before db.Tx.insert_all<access.Changes, sql.Everyone, StoredChange>(_, _, items) {
    items.size == changes.size
      and every at, stored in items { stored.markdown_id == id and stored.change == changes[at] }
  }

  claim if succeeds { db.Tx.insert_all returned _ }

  rows = changes.map(change => StoredChange { markdown_id: id, change })
  _ = tx.insert_all(access.changes_for(manager), rows)
}
