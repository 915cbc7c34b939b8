// Loads the part of the store that a markdown or a restoration could touch.
import graph
import sql { Row }
import server/db { Tx }
import ./access { Manager }
import ./costing { Stock }
import ./endings
import ./fields { Code }
import ./money { Ending }
import ./spread { Count, Item, Part, Rule, Store }

pub data StoredRule is Row { name: Code, sku: Code, part_skus: List<Code>, counts: List<Count> }

// `store` is `stock` and `rules` with positions in place of SKUs.
pub type Reach {
  pub readonly stock: List<Stock>,
  pub readonly rules: List<StoredRule>,
  pub readonly store: Store,
}
  claim @store.items.size == @stock.size
  claim every at, item in @stock {
    @store.items.get(at) is some(same)
      and same.price == item.price_cents
      and same.floor == item.floor_cents
  }
  claim @store.rules.size == @rules.size
  claim every at, stored in @rules {
    @store.rules.get(at) is some(rule) and stands_for(rule, stored, @stock)
  }

// What a markdown reaches, and its own item's position there.
pub type Marked { pub readonly reached: Reach, pub readonly item: Size }
  claim @item < @reached.stock.size

pub spec fn Marked.sku(self) -> Code { @reached.stock[@item].sku }

// Whether the rule is about the same items as the stored one, each with its own count.
pub spec fn stands_for(rule: Rule, stored: StoredRule, stock: [Stock]) -> Bool {
  stock.get(rule.item)?.sku == stored.sku
    and rule.parts.size == stored.part_skus.size
    and every at, part in rule.parts {
      stock.get(part.item)?.sku == stored.part_skus[at] and stored.counts.get(at) == part.count
    }
}

// Returns none if there's no such item.
pub fn load_marked(manager: Manager, edit tx: Tx, sku: Code) -> Marked? {
  claim if succeeds and result is some(marked) { marked.sku() == sku }

  mark(load(manager, edit tx, [sku], rules_downstream(manager, edit tx, sku)), sku)
}

fn mark(take reached: Reach, sku: Code) -> Marked? {
  claim (result is none) == every item in old reached.stock { item.sku != sku }
  claim if result is some(marked) { marked.reached == old reached and marked.sku() == sku }

  item = try reached.stock.find_where(each => each.sku == sku)
  Marked { reached, item }
}

// Loads these items, and those that the rules name.
pub fn load(manager: Manager, edit tx: Tx, items: [Code], take stored: List<StoredRule>) -> Reach {
  var skus = Set.of(items)
  for rule in stored {
    skus.add(rule.sku)
    skus.extend(rule.part_skus)
  }

  stock = tx.all<Stock>("""
    select sku, price_cents, floor_cents, on_hand from {access.items_to_manage(manager)}
    where sku = any({skus.keys()}) order by sku collate "C"
    """)

  arrange(stock, stored, endings.load(edit tx))
}

fn arrange(
  take stock: List<Stock>,
  take rules: List<StoredRule>,
  take allowed: List<Ending>,
) -> Reach {
  // Nothing that was loaded is lost or altered.
  claim result.stock == old stock
    and is_permutation(result.rules, old rules)
    and result.store.endings == old allowed

  positions = positions_in(stock)

  // An item's rules come after those of its parts. Among items that form a loop the dearest come
  // first, so that a ladder of any length takes one round.
  ranks = dependency_ranks(rules, positions, stock.size)
  rules.sort_by(rule => {
    at = position_of(rule.sku, positions)
    (ranks[at], -stock[at].price_cents)
  })

  store = Store {
    items: stock.map(item => Item { price: item.price_cents, floor: item.floor_cents }),
    rules: rules.map(rule => by_position(rule, positions)),
    endings: allowed,
  }

  Reach { stock, rules, store }
}

// The rules that have the item as a part, then those that have any of their items as a part, and so
// on. No other rule's sum can fall, so no other rule can break.
fn rules_downstream(manager: Manager, edit tx: Tx, sku: Code) -> List<StoredRule> {
  (_, parts) = access.rules_to_follow(manager)
  rules_where(manager, edit tx, """
    name in (
      select hit.rule_name from {parts} hit
      join {downstream(manager, [sku])} reached on reached.sku = hit.sku)
    """)
}

pub fn rules_where(
  manager: Manager,
  edit tx: Tx,
  condition: sql.Where<access.Rules>,
) -> List<StoredRule> {
  (rules, parts) = access.rules_to_follow(manager)
  tx.all<StoredRule>("""
    select rule.name, rule.sku,
      coalesce(array_agg(part.sku order by part.sku), '\{}') as part_skus,
      coalesce(array_agg(part.count order by part.sku), '\{}') as counts
    from {rules.where(condition)} rule join {parts} part on part.rule_name = rule.name
    group by rule.name, rule.sku order by rule.name
    """)
}

pub data Reached is Row { sku: Code }

// These items, then any item with a rule that has one of them as a part, and so on.
//
// The recursive step uses subqueries, since Postgres may run a join by reading both tables again
// for each rung of a ladder.
pub fn downstream(manager: Manager, skus: [Code]) -> sql.Rows<Reached> {
  (rules, parts) = access.rules_to_follow(manager)
  """
    with recursive reached (sku) as (
      select unnest({skus}::text[])
      union
      select unnest(array(
        select (select rule.sku from {rules} rule where rule.name = part.rule_name)
        from {parts} part where part.sku = reached.sku))
      from reached)
    select sku from reached
    """
}

fn positions_in(stock: [Stock]) -> Map<Code, Size> {
  claim every sku, at in result { stock.get(at)?.sku == sku }
  claim every item in stock { result.has(item.sku) }

  var positions = Map<Code, Size>()
  for at, item in stock { positions[item.sku] = at }
  positions
}

// An item ranks above all those that can lower it, except that the items in a loop share one rank.
fn dependency_ranks(
  rules: [StoredRule],
  positions: Map<Code, Size>,
  item_count: Size,
) -> List<u32> {
  var needs = List<(Int, Int)>()
  for rule in rules {
    limited = position_of(rule.sku, positions)
    for sku in rule.part_skus { needs.push((limited, position_of(sku, positions))) }
  }

  items = graph.Graph.from_edges(item_count, needs) else panic("each position is an item's")
  items.strongly_connected_components().labels
}

fn by_position(rule: StoredRule, positions: Map<Code, Size>) -> Rule {
  claim positions.get(rule.sku) == result.item and result.parts.size == rule.part_skus.size
  claim every at, part in result.parts {
    positions.get(rule.part_skus[at]) == part.item and rule.counts.get(at) == part.count
  }

  var parts = List<Part>()
  for at, sku in rule.part_skus {
    parts.push(Part { item: position_of(sku, positions), count: rule.counts[at] })
  }

  Rule { item: position_of(rule.sku, positions), parts }
}

fn position_of(sku: Code, positions: Map<Code, Size>) -> Size {
  positions.get(sku) else panic("a foreign key keeps every item that a rule names")
}
