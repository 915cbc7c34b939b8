// Works out what a markdown would do at today's prices, and saves nothing.
import error
import json { Json }
import ./catalog
import ./chain { Chain }
import ./costing { Change }
import ./fields { Code }
import ./money { Cents }
import ./reach { Marked, Reach }
import ./spread { Drop, Effort, Markdown }

pub data Plan { changes: List<Change>, total_cost_cents: Int }
pub type Verdict = possible(Plan) | refused(Refusal)

pub table Obstacle | message: Str {
  below_floor      | "The last item in the chain would fall below its floor."
  unsettled        | "The rules in the chain kept lowering prices, and didn't settle within the work limit."
}

pub data Refusal { error: Text, code: Obstacle, chain: List<Link>, repeats_left_out: Size }
pub Refusal is Json { writes_null = true }

// `at_most_cents` is what the rule allows, or what was asked if there's no rule. The new price is
// that rounded down, and is null if no allowed price is so low.
pub data Link {
  sku: Code,
  rule: Code?,
  old_price_cents: Cents,
  at_most_cents: Int,
  new_price_cents: Cents?,
  floor_cents: Cents,
}

pub Link is Json { writes_null = true }

// This keeps a markdown's loops to about a second of work and 100 MB.
pub const effort = Effort { additions: 200_000_000, drops: 1_000_000 }

pub fn judge(marked: Marked, asked: Cents) -> Verdict {
  // After the changes, every rule in the whole store holds and every price is allowed. No other way
  // to mark the item down leaves anything dearer.
  claim if succeeds and result is :possible(plan) {
    catalog.is_valid_for_store(plan.changes, marked, asked)
      and catalog.is_highest_for_store(plan.changes, marked, asked)
  }

  claim if succeeds and result is :possible(plan) {
    catalog.is_true_account(plan.changes, plan.total_cost_cents, marked.reached)
  }

  // A floor is only blamed if there's no way to mark the item down.
  claim if succeeds and result is :refused(refusal) and refusal.code == :below_floor {
    catalog.is_impossible_for_store(marked, asked)
  }

  // Rules that have no loop and are in order are never given up on.
  claim if succeeds and spread.is_in_dependency_order(marked.reached.store.rules) {
    result is not :refused(Refusal { code: :unsettled, .. })
  }

  // The chain that's shown is the one responsible, with the right names and numbers.
  claim if succeeds
      and result is :refused(refusal)
      and refusal.code == :below_floor
      and catalog.was_in_order(marked.reached) {
    any found: Chain {
      shows(refusal, found, marked.reached)
        and chain.is_responsible(found, marked.reached.store, Markdown { item: marked.item, asked })
    }
  }

  // A lower price always gets a verdict, unless its cost could be too large for 64 bits.
  claim if asked < marked.reached.stock[marked.item].price_cents
      and marked.reached.stock.size <= 92_000 {
    succeeds
  }

  reached = marked.reached
  if asked >= reached.stock[marked.item].price_cents {
    fail error.conflict("That isn't below the item's price.", code: "not_lower")
  }

  match spread.follow(reached.store, Markdown { item: marked.item, asked }, effort) {
    :settled(prices) => {
      plan = plan_for(reached, prices)
      proof catalog.settled_prices_carry_over(marked, asked, prices, plan.changes)
      proof catalog.cost_carries_over(reached, prices, plan.changes)
      :possible(plan)
    }
    :below_floor(drops) => {
      proof catalog.loaded_rules_hold(reached)
      :refused(refusal_for(reached, :below_floor, drops))
    }
    :unsettled(drops) => :refused(refusal_for(reached, :unsettled, drops))
  }
}

fn plan_for(reached: Reach, prices: [Cents]) -> Plan {
  claim if succeeds {
    catalog.lists(result.changes, prices, reached)
      and result.total_cost_cents == costing.cost_of(result.changes)
      and result.total_cost_cents == costing.value_lost(reached.stock, prices, prices.size)
  }

  claim if reached.stock.size <= 92_000 and every at, item in reached.stock {
    prices.get(at) is some(price) and price <= item.price_cents
  } {
    succeeds
  }

  changes = costing.changes(reached.stock, prices)
  total_cost_cents = costing.total_cost(changes)
    else fail error.new(422, "The total cost is too large to record.", code: "cost_too_large")
  Plan { changes, total_cost_cents }
}

fn refusal_for(reached: Reach, code: Obstacle, drops: [Drop]) -> Refusal {
  claim result.code == code
    and shows(result, chain.leading_to_last(drops, reached.store.rules), reached)

  found = chain.leading_to_last(drops, reached.store.rules)
  links = found.links.map(drop => {
    item = reached.stock[drop.item]
    Link {
      sku: item.sku,
      rule: drop.rule.map(at => reached.rules[at].name),
      old_price_cents: item.price_cents,
      at_most_cents: drop.limit,
      new_price_cents: drop.price,
      floor_cents: item.floor_cents,
    }
  })

  Refusal { error: code.message, code, chain: links, repeats_left_out: found.repeats_left_out }
}

spec fn shows(refusal: Refusal, found: Chain, reached: Reach) -> Bool {
  refusal.repeats_left_out == found.repeats_left_out
    and refusal.chain.size == found.links.size
    and every at, link in refusal.chain { describes(link, found.links[at], reached) }
}

spec fn describes(link: Link, drop: Drop, reached: Reach) -> Bool {
  reached.stock.get(drop.item) is some(item)
    and link.sku == item.sku
    and link.old_price_cents == item.price_cents
    and link.floor_cents == item.floor_cents
    and link.at_most_cents == drop.limit
    and link.new_price_cents == drop.price
    and link.rule == if drop.rule is some(at) { reached.rules.get(at)?.name } else { none }
}
