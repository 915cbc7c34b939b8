// Who is calling, and which rows they may reach. A statement takes each table from one of these
// functions, and a handler can only call those that take the kind of caller it has admitted.
//
// Below a manager, some tables are only reached through a view, which shows less than the table.
// The views are parts of this module, so that no other module needs the whole table:
// - `priced_items` gives any employee an item's name, shelf, price and regular price.
// - `open_markdowns` gives them the markdowns that a price check lists.
// - `list_headings` and `changes_and_items` give them the retagging lists.
part views/regular_prices, views/markdown_status, views/retag_lists

import json { Json }
import keys
import sql { Row }
import server/auth
import server/db
import server/http { SignedIn, Staff }
import server/tables
import server/verbs
import ./fields { Code, Kind }
import ./money { Cents }

// ## Callers

// In order of rank, since the library knows a role by its number. Each may do all that the ones
// before it may.
pub type Role = back_room | buyer | manager | admin
pub Role is Json
pub Role is Row

const buyer_rank = 1
const manager_rank = 2
expect buyer_rank == Int(Role.buyer) and manager_rank == Int(Role.manager)

// A handler's first parameter is one of these, and names the lowest role that may call it.
pub type Employee = SignedIn<Text>
pub type Buyer = verbs.HasRole<Text, buyer_rank>
pub type Manager = verbs.HasRole<Text, manager_rank>
pub type Admin = Staff<Text>

// The first migration adds this account.
const admin_id: Str = "1"

data TokenOwner is Row { id: Int, role: Role }

// The admin's token is a setting. Every other is stored, as its hash.
pub fn sign_in(request: http.SignInRequest, admin_token: keys.Key) -> auth.SignIn<Text> {
  proof = auth.verify_key("ADMIN_TOKEN", request.bearer(), admin_token) catch e {
    return auth.key_unavailable(e)
  }

  if proof is not none {
    return auth.by_proof_lookup(proof, _ => :found(copy admin_id, Int(Role.admin)))
  }

  auth.by_hash(request.bearer(), hash => {
    owner = Accounts.whole().find_by_token<TokenOwner>("token_hash", hash) else return :unknown
    :found("{owner.id}", Int(owner.role))
  })
}

// ## Tables
// All of them are the one store's, so who may reach a table goes by role alone.

pub type Accounts {}

Accounts is tables.OfMember {
  name = "account"
  member_column = "id"
}

pub fn accounts_for(admin: Admin) -> sql.Writable<Accounts, sql.Everyone> {
  Accounts.whole().for_staff(admin)
}

pub type Turn {}
Turn is tables.Shared { name = "turn" }

pub fn turn() -> sql.Writable<Turn, sql.Everyone> { Turn.rows() }

pub type Endings {}
Endings is tables.Shared { name = "ending" }

pub fn endings() -> sql.Rows<Endings> { Endings.rows().read_only() }
pub fn endings_for(_: Buyer) -> sql.Writable<Endings, sql.Everyone> { Endings.rows() }

pub type Items {}

Items is tables.Shared {
  name = "item"
  fixed = ["sku"]
}

// Each use of this table has its own function, so that the claims in src/main.stet can tell them
// apart. A buyer edits items only by adding or revising one. A manager also reprices and removes
// them.
pub fn items_to_read(_: Buyer) -> sql.Rows<Items> { Items.rows().read_only() }
pub fn items_to_edit(_: Buyer) -> sql.Writable<Items, sql.Everyone> { Items.rows() }
pub fn items_to_manage(_: Manager) -> sql.Writable<Items, sql.Everyone> { Items.rows() }

pub type Rules {}
Rules is tables.Shared { name = "rule" }

pub fn rules_for(_: Buyer) -> sql.Writable<Rules, sql.Everyone> { Rules.rows() }

pub type Parts {}
Parts is tables.Shared { name = "rule_part" }

pub fn parts_for(_: Buyer) -> sql.Writable<Parts, sql.Everyone> { Parts.rows() }

// Following a markdown reads the rules.
pub fn rules_to_follow(_: Manager) -> (sql.Rows<Rules>, sql.Rows<Parts>) {
  (Rules.rows().read_only(), Parts.rows().read_only())
}

pub type Markdowns {}
Markdowns is tables.Shared { name = "markdown" }

pub fn markdowns_for(_: Manager) -> sql.Writable<Markdowns, sql.Everyone> { Markdowns.rows() }

pub type Changes {}
Changes is tables.Shared { name = "price_change" }

pub fn changes_for(_: Manager) -> sql.Writable<Changes, sql.Everyone> { Changes.rows() }

pub type Corrections {}
Corrections is tables.Shared { name = "correction" }

// Only `save_correction` uses this, since a row has to be dated as `priced_items` expects.
fn corrections_for(_: Manager) -> sql.Writable<Corrections, sql.Everyone> { Corrections.rows() }

pub type Restorations {}
Restorations is tables.Shared { name = "restoration" }

pub fn restorations_for(_: Manager) -> sql.Writable<Restorations, sql.Everyone> {
  Restorations.rows()
}

pub type Rises {}
Rises is tables.Shared { name = "price_rise" }

pub fn rises_for(_: Manager) -> sql.Writable<Rises, sql.Everyone> { Rises.rows() }

pub type StillReduced {}
StillReduced is tables.Shared { name = "still_reduced" }

pub fn still_reduced_for(_: Manager) -> sql.Writable<StillReduced, sql.Everyone> {
  StillReduced.rows()
}
