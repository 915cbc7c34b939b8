// Loads the part of the store that a markdown of one item could touch.
import sql { Row }
import server/db { Tx }
import ./access { Manager }
import ./costing { Stock }
import ./endings
import ./fields { Code }
import ./spread { Count, Item, Part, Rule, Store }

// `stock` and `rule_names` are in the order of the store's items and rules. `marked` is a position.
pub data Reach { store: Store, stock: List<Stock>, rule_names: List<Code>, marked: Size }

data StoredRule is Row { name: Code, sku: Code, part_skus: List<Code>, counts: List<Count> }

// Returns none if there's no such item.
pub fn load(manager: Manager, edit tx: Tx, sku: Code) -> Reach? {
  var stored = rules_downstream(manager, edit tx, sku)
  var skus = Set.of([sku])
  for rule in stored {
    skus.add(rule.sku)
    skus.extend(rule.part_skus)
  }

  stock = tx.all<Stock>("""
    select sku, price_cents, floor_cents, on_hand from {access.catalog_for(manager)}
    where sku = any({skus.keys()}) order by sku collate "C"
    """)

  var positions = Map<Code, Size>()
  for at, item in stock { positions[item.sku] = at }
  marked = try positions.get(sku)

  // With the dearest first, a ladder of any length settles in one round.
  stored.sort_by_int(rule => -stock[position_of(rule.sku, positions)].price_cents)
  store = Store {
    items: stock.map(item => Item { price: item.price_cents, floor: item.floor_cents }),
    rules: stored.map(rule => by_position(rule, positions)),
    endings: endings.load(edit tx),
  }

  Reach { store, stock, rule_names: stored.map(rule => rule.name), marked }
}

// The rules that have the item as a part, then those that have any of their items as a part, and so
// on. No other rule's sum can fall, so no other rule can break.
//
// The recursive step uses subqueries, since Postgres may run a join by reading both tables again
// for each rung of a ladder.
fn rules_downstream(manager: Manager, edit tx: Tx, sku: Code) -> List<StoredRule> {
  (rules, parts) = access.rules_to_follow(manager)
  tx.all<StoredRule>("""
    with recursive reached (sku) as (
      select {sku}::text
      union
      select unnest(array(
        select (select rule.sku from {rules} rule where rule.name = part.rule_name)
        from {parts} part where part.sku = reached.sku))
      from reached)
    select rule.name, rule.sku,
      coalesce(array_agg(part.sku order by part.sku), '\{}') as part_skus,
      coalesce(array_agg(part.count order by part.sku), '\{}') as counts
    from {rules} rule join {parts} part on part.rule_name = rule.name
    where rule.name in (select hit.rule_name from {parts} hit join reached on reached.sku = hit.sku)
    group by rule.name, rule.sku order by rule.name
    """)
}

fn by_position(rule: StoredRule, positions: Map<Code, Size>) -> Rule {
  var parts = List<Part>()
  for at, sku in rule.part_skus {
    parts.push(Part { item: position_of(sku, positions), count: rule.counts[at] })
  }

  Rule { item: position_of(rule.sku, positions), parts }
}

fn position_of(sku: Code, positions: Map<Code, Size>) -> Size {
  positions.get(sku) else panic("a foreign key keeps every item that a rule names")
}
