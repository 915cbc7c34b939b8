// Who is calling, and which rows they may reach. A statement takes each table from one of these
// functions, and a handler can only call those that take the kind of caller it has admitted.

import json { Json }
import keys
import sql { Row }
import server/auth
import server/http { SignedIn, Staff }
import server/tables
import server/verbs

// ## Callers

// In order of rank, since the library knows a role by its number. Each may do all that the ones
// before it may.
pub type Role = back_room | buyer | manager | admin
pub Role is Json
pub Role is Row

const buyer_rank = 1
const manager_rank = 2
expect buyer_rank == Int(Role.buyer) and manager_rank == Int(Role.manager)

// A handler's first parameter is one of these, and names the lowest role that may call it.
pub type Employee = SignedIn<Text>
pub type Buyer = verbs.HasRole<Text, buyer_rank>
pub type Manager = verbs.HasRole<Text, manager_rank>
pub type Admin = Staff<Text>

// The first migration adds this account.
const admin_id: Str = "1"

data TokenOwner is Row { id: Int, role: Role }

// The admin's token is a setting. Every other is stored, as its hash.
pub fn sign_in(request: http.SignInRequest, admin_token: keys.Key) -> auth.SignIn<Text> {
  proof = auth.verify_key("ADMIN_TOKEN", request.bearer(), admin_token) catch e {
    return auth.key_unavailable(e)
  }

  if proof is not none {
    return auth.by_proof_lookup(proof, _ => :found(copy admin_id, Int(Role.admin)))
  }

  auth.by_hash(request.bearer(), hash => {
    owner = Accounts.whole().find_by_token<TokenOwner>("token_hash", hash) else return :unknown
    :found("{owner.id}", Int(owner.role))
  })
}

// ## Tables
// All of them are the one store's, so who may reach a table goes by role alone.

pub type Accounts {}

Accounts is tables.OfMember {
  name = "account"
  member_column = "id"
}

pub fn accounts_for(admin: Admin) -> sql.Writable<Accounts, sql.Everyone> {
  Accounts.whole().for_staff(admin)
}

pub type Turn {}
Turn is tables.Shared { name = "turn" }

pub fn turn() -> sql.Writable<Turn, sql.Everyone> { Turn.rows() }

pub type Endings {}
Endings is tables.Shared { name = "ending" }

pub fn endings() -> sql.Rows<Endings> { Endings.rows().read_only() }
pub fn endings_for(_: Buyer) -> sql.Writable<Endings, sql.Everyone> { Endings.rows() }

pub type Items {}

Items is tables.Shared {
  name = "item"
  fixed = ["sku"]
}

pub fn items_for(_: Buyer) -> sql.Rows<Items> { Items.rows().read_only() }
pub fn items_to_edit(_: Buyer) -> sql.Writable<Items, sql.Everyone> { Items.rows() }
pub fn catalog_for(_: Manager) -> sql.Writable<Items, sql.Everyone> { Items.rows() }

pub type Rules {}
Rules is tables.Shared { name = "rule" }

pub fn rules_for(_: Buyer) -> sql.Writable<Rules, sql.Everyone> { Rules.rows() }

pub type Parts {}
Parts is tables.Shared { name = "rule_part" }

pub fn parts_for(_: Buyer) -> sql.Writable<Parts, sql.Everyone> { Parts.rows() }

// Following a markdown reads the rules.
pub fn rules_to_follow(_: Manager) -> (sql.Rows<Rules>, sql.Rows<Parts>) {
  (Rules.rows().read_only(), Parts.rows().read_only())
}

pub type Markdowns {}
Markdowns is tables.Shared { name = "markdown" }

pub fn markdowns_for(_: Manager) -> sql.Writable<Markdowns, sql.Everyone> { Markdowns.rows() }

pub type Changes {}
Changes is tables.Shared { name = "price_change" }

pub fn changes_for(_: Manager) -> sql.Writable<Changes, sql.Everyone> { Changes.rows() }

pub type Corrections {}
Corrections is tables.Shared { name = "correction" }

pub fn corrections_for(_: Manager) -> sql.Writable<Corrections, sql.Everyone> { Corrections.rows() }

pub data PricedItem is Json, Row {
  sku: Text,
  name: Text,
  shelf: Text,
  price_cents: Int,
  regular_price_cents: Int,
}

// A price only falls by a markdown, which records what it fell from, so the highest that an item
// has had is today's or one of those. After a correction, only the markdowns that were accepted
// since then count. Without one, proposals needn't be left out, since their old prices were real
// too, and so never alter the answer.
pub fn priced_items(_: Employee) -> sql.Rows<PricedItem> {
  """
    select sku, name, shelf, price_cents, greatest(price_cents, coalesce(
      (select greatest(correction.regular_price_cents, (
          select max(change.old_price_cents) from {Changes.rows()} change
          where change.sku = correction.sku
            and change.old_price_cents > correction.regular_price_cents
            and correction.last_accepted_at < (
              select own.accepted_at from {Markdowns.rows()} own where own.id = change.markdown_id)))
        from {Corrections.rows()} correction where correction.sku = item.sku),
      (select max(change.old_price_cents) from {Changes.rows()} change where change.sku = item.sku)
    )) as regular_price_cents
    from {Items.rows()} item
    """
}

pub type Restorations {}
Restorations is tables.Shared { name = "restoration" }

pub fn restorations_for(_: Manager) -> sql.Writable<Restorations, sql.Everyone> {
  Restorations.rows()
}

pub type Rises {}
Rises is tables.Shared { name = "price_rise" }

pub fn rises_for(_: Manager) -> sql.Writable<Rises, sql.Everyone> { Rises.rows() }

pub type StillReduced {}
StillReduced is tables.Shared { name = "still_reduced" }

pub fn still_reduced_for(_: Manager) -> sql.Writable<StillReduced, sql.Everyone> {
  StillReduced.rows()
}

pub type Kind = markdown | restoration
pub Kind is Json
pub Kind is Row

// What the back room may know of a markdown or a restoration: not its cost or its value, and
// nothing until it's accepted.
pub data Heading is Json, Row { id: Int, kind: Kind, sku: Text, accepted_at: Moment }

// Each side is sorted as a page is, or Postgres would sort the whole union for each page. With
// `exists` in place of `min`, it may read every rise too.
pub fn list_headings(_: Employee) -> sql.Rows<Heading> {
  """
    select * from (
      (select id, 'markdown' as kind, sku, accepted_at from {Markdowns.rows()}
        where accepted_at is not null order by accepted_at desc, id desc)
      union all
      (select id, 'restoration',
          (select ended.sku from {Markdowns.rows()} ended where ended.id = restoration.markdown_id),
          accepted_at
        from {Restorations.rows()} restoration
        where accepted_at is not null and (
          select min(rise.sku) from {Rises.rows()} rise where rise.restoration_id = restoration.id
        ) is not null
        order by accepted_at desc, id desc)) either
    """
}

pub data Retagged is Row { sku: Text, old_price_cents: Int }

pub fn changes_and_items(_: Employee, list: Heading) -> (sql.Rows<Retagged>, sql.Rows<Items>) {
  changes: sql.Rows<Retagged> = match list.kind {
    :markdown => "select sku, old_price_cents from {Changes.rows()} where markdown_id = {list.id}"
    :restoration =>
      "select sku, old_price_cents from {Rises.rows()} where restoration_id = {list.id}"
  }

  (changes, Items.rows().read_only())
}

// What a price check may show of a markdown that hasn't ended. The prices are the checked item's,
// and the SKU is the marked item's.
pub data OpenMarkdown is Row {
  id: Int,
  sku: Text,
  accepted_at: Moment?,
  old_price_cents: Int,
  new_price_cents: Int,
}

pub OpenMarkdown is Json { writes_null = true }

// Only a manager is shown those that are still proposals.
//
// Each change looks up its own markdown and ending. Given a plain join or `exists`, Postgres may
// read every other item's too.
pub fn open_markdowns(employee: Employee, sku: Str) -> sql.Rows<OpenMarkdown> {
  sees_proposals = employee.role >= manager_rank
  """
    select own.id, own.sku, own.accepted_at, change.old_price_cents, change.new_price_cents
    from {Changes.rows()} change cross join lateral (
      select * from {Markdowns.rows()} markdown where markdown.id = change.markdown_id limit 1) own
    where change.sku = {sku} and (own.accepted_at is not null or {sees_proposals}) and (
      select ending.id from {Restorations.rows()} ending
      where ending.markdown_id = own.id and ending.accepted_at is not null
    ) is null
    """
}
