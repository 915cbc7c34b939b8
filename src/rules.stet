// Buyers record the rules, each of which keeps one price below a sum of others.
import error
import json { Json }
import sql { Row }
import server/db { Page, Tx }
import server/http { Created }
import server/owned
import server/verbs { Verbs }
import ./access { Buyer }
import ./fields { Code }
import ./money { Cents }
import ./refusals
import ./spread { Count }
import ./turns

pub fn add_routes(edit router: http.Router<Text>) {
  turns.change(edit router, "POST /rules", add)
  router.query("GET /rules", list)
  turns.change(edit router, "DELETE /rules/:name", remove)
}

data Part is Json { sku: Code, count: Count = 1 }
type Parts = List<Part> where 1 <= it.size <= 100, "must have 1 to 100 items"
data Rule is Json { name: Code, sku: Code, below: Parts }

data RuleRow is Row { name: Code, sku: Code }
data PartRow is Row { rule_name: Code, sku: Code, count: Count }

fn add(buyer: Buyer, edit tx: Tx, rule: Rule) -> Created<Rule> {
  check_items(buyer, edit tx, [rule.sku] + rule.below.map(part => part.sku))
  rules = access.rules_for(buyer)
  if tx.one<Text>("select name from {rules} where name = {rule.name}") is not none {
    fail error.conflict("Another rule has that name.", code: "name_taken")
  }

  tx.insert(rules, RuleRow { name: rule.name, sku: rule.sku })
  parts = rule.below.map(part => PartRow { rule_name: rule.name, sku: part.sku, count: part.count })
  _ = tx.insert_all(access.parts_for(buyer), parts)
  check_limits_on(buyer, edit tx, rule.sku)
  Created(rule)
}

fn check_items(buyer: Buyer, edit tx: Tx, skus: [Code]) {
  known = tx.all<Code>("select sku from {access.items_to_read(buyer)} where sku = any({skus})")
  for at, sku in skus {
    if not known.has(sku) {
      refusal = error.new(422, "There's no such item.", code: "unknown_item")
      fail refusals.naming(refusal, "sku", sku)
    }

    if skus[..at].has(sku) {
      refusal = error.new(422, "A rule can only name an item once.", code: "repeated_item")
      fail refusals.naming(refusal, "sku", sku)
    }
  }
}

// Fails, and so undoes the change, if one of the item's rules doesn't allow its price, or the one
// that it's about to get.
pub fn check_limits_on(buyer: Buyer, edit tx: Tx, sku: Code, new_price: Cents? = none) {
  items = access.items_to_read(buyer)
  broken = tx.one<Text>("""
    select rule.name from {access.rules_for(buyer)} rule
    join {items} limited on limited.sku = rule.sku
    where rule.sku = {sku} and coalesce({new_price}, limited.price_cents) >= (
      select sum(part.count * piece.price_cents) from {access.parts_for(buyer)} part
      join {items} piece on piece.sku = part.sku
      where part.rule_name = rule.name)
    order by rule.name limit 1
    """)
    else return

  refusal = error.conflict("The rule doesn't hold at these prices.", code: "rule_broken")
  fail refusals.naming(refusal, "rule", broken)
}

// `sku` picks out the rules that name an item, on either side.
data Filter is http.Query { sku: Code? = none }

data Named is Row { name: Code }

// The names are paged first, so that only the page's rules have to be looked up.
fn list(buyer: Buyer, edit tx: Tx, filter: Filter, paging: owned.Wanted<100>) -> Page<Rule> {
  (all_rules, all_parts) = (access.rules_for(buyer), access.parts_for(buyer))

  // A rule only names an item once, so none is on both sides of the union. Given `or` instead,
  // Postgres may search all of the item's parts again for each rule in the store.
  listed: sql.Rows<Named> = match filter.sku {
    none => "select name from {all_rules}"
    some(sku) => """
      select name from {all_rules} where sku = {sku}
      union all select rule_name from {all_parts} where sku = {sku}
      """
  }

  page = tx.page<Named>(listed, "name", paging.page())
  names = page.items.map(rule => rule.name)
  rules = tx.all<RuleRow>("select * from {all_rules} where name = any({names}) order by name")
  parts = tx.all<PartRow>("select * from {all_parts} where rule_name = any({names}) order by sku")
  Page { items: rules.map(rule => with_parts(rule, parts)), next: page.next }
}

fn with_parts(rule: RuleRow, parts: [PartRow]) -> Rule {
  own = parts.filter(part => part.rule_name == rule.name)
  below = own.map(part => Part { sku: part.sku, count: part.count })
  Rule { name: rule.name, sku: rule.sku, below }
}

fn remove(buyer: Buyer, edit tx: Tx, name: Code) {
  tx.must_change("delete from {access.rules_for(buyer)} where name = {name}")
}
