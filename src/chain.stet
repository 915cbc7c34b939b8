// Explains a refusal, by picking out the drops that led to it.
part proofs/chain

import ./money { Cents }
import ./spread {
  Drop, Markdown, Rule, Store, adds_up, breaks_floor, ends_below_floor, holds, is_markdown,
  is_within_bounds, price_after, rules_hold,
}

// `links` runs from the markdown to the drop that was refused. A loop can use one rule thousands of
// times, so only each rule's first and last uses are links, and the rest are counted.
pub data Chain { links: List<Drop>, repeats_left_out: Size }

spec fn has_as_part(drop: Drop, item: Size, rules: [Rule]) -> Bool {
  drop.rule is some(at)
    and rules.get(at) is some(rule)
    and any part in rule.parts { part.item == item }
}

// Whether one of the later drops is worked out from the item's price before that changes again.
spec fn is_used_by(later: [Drop], item: Size, rules: [Rule]) -> Bool {
  opaque
  any at in 0..later.size {
    has_as_part(later[at], item, rules) and every between in 0..at { later[between].item != item }
  }
}

pub spec fn has_no_bystander(links: [Drop], rules: [Rule]) -> Bool {
  every at in 0..links.size - 1 { is_used_by(links[at + 1..], links[at].item, rules) }
}

// Whether these links lead from the markdown, by the rules, to a price that's below its floor.
pub spec fn is_whole_chain(links: [Drop], store: Store, markdown: Markdown) -> Bool {
  links.size > 0
    and is_markdown(links[0], markdown)
    and adds_up(links, store, markdown)
    and has_no_bystander(links, store.rules)
    and every at, link in links { breaks_floor(link, store) == (at == links.size - 1) }
}

spec fn is_first_or_last_use(links: [Drop], at: Int) -> Bool {
  link = links.get(at) else return false
  (every other in 0..at { links[other].rule != link.rule })
    or every other in at + 1..links.size { links[other].rule != link.rule }
}

// The first `count` links, less those that are between a rule's first and last uses.
spec fn abridged(links: [Drop], count: Int) -> [Drop] {
  link = links.get(count - 1) else return []
  abridged(links, count - 1) + if is_first_or_last_use(links, count - 1) { [link] } else { [] }
}

pub spec fn is_responsible(chain: Chain, store: Store, markdown: Markdown) -> Bool {
  any whole: List<Drop> {
    is_whole_chain(whole, store, markdown)
      and chain.links == abridged(whole, whole.size)
      and chain.links.size + chain.repeats_left_out == whole.size
  }
}

// What a manager is shown, even where a loop's repeats are left out.
pub proof fn links_explain_refusal(chain: Chain, store: Store, markdown: Markdown) {
  require is_responsible(chain, store, markdown)

  claim chain.links.first() is some(first) and is_markdown(first, markdown)
  claim chain.links.last() is some(last) and breaks_floor(last, store)
  claim if chain.repeats_left_out == 0 { is_whole_chain(chain.links, store, markdown) }

  // Nobody is sent to the wrong rules: any prices that keep to the floors break one that's shown.
  claim every prices: List<Cents> {
    if is_within_bounds(prices, store, markdown) { breaks_a_rule_of(chain.links, prices, store) }
  }

  prove every whole: List<Drop> {
    if is_whole_chain(whole, store, markdown) { survives_abridging(whole, store, markdown) }
  } by {
    whole_chain_survives(whole, store, markdown)
  }
}

pub spec fn breaks_a_rule_of(links: [Drop], prices: [Cents], store: Store) -> Bool {
  any link in links {
    link.rule is some(at) and store.rules.get(at) is some(rule) and not holds(rule, prices)
  }
}

pub fn leading_to_last(drops: [Drop], rules: [Rule]) -> Chain {
  claim every store: Store, markdown: Markdown {
    if store.rules == rules and rules_hold(store) and ends_below_floor(drops, store, markdown) {
      is_responsible(result, store, markdown)
    }
  }

  causes = causes_of_last(drops, rules)
  prove every store: Store, markdown: Markdown {
    if store.rules == rules and rules_hold(store) and ends_below_floor(drops, store, markdown) {
      is_whole_chain(causes, store, markdown)
    }
  } by {
    begins_with_markdown(causes, store, markdown)
  }

  links = first_and_last_uses(causes)
  Chain { links, repeats_left_out: causes.size - links.size }
}

fn first_and_last_uses(causes: [Drop]) -> List<Drop> {
  claim result == abridged(causes, causes.size)

  var last_use = Map<Size?, Size>()
  for at, drop in causes {
    invariant every seen in 0..at {
      last_use.get(causes[seen].rule) is some(last)
        and seen <= last < at
        and causes[last].rule == causes[seen].rule
    }

    last_use[drop.rule] = at
  }

  var links = List<Drop>(), used = Set<Size?>()
  for at, drop in causes {
    invariant links == abridged(causes, at)
    invariant every rule: Size? {
      used.has(rule) == any seen in 0..at { causes[seen].rule == rule }
    }

    prove (not used.has(drop.rule) or last_use.get(drop.rule) == at)
      == is_first_or_last_use(causes, at)
    if not used.has(drop.rule) or last_use.get(drop.rule) == at { links.push(drop) }
    used.add(drop.rule)
  }

  links
}

// A drop is caused by the latest earlier drop of each of its rule's parts.
fn causes_of_last(drops: [Drop], rules: [Rule]) -> List<Drop> {
  claim result.last() == drops.last()
  claim every cause in result[..max(result.size - 1, 0)] { drops[..drops.size - 1].has(cause) }
  claim has_no_bystander(result, rules)
  claim every store: Store, markdown: Markdown {
    if store.rules == rules and adds_up(drops, store, markdown) { adds_up(result, store, markdown) }
  }

  last = drops.last() else return []
  var causes = List<Drop>(), unexplained = Set<Size>()
  unexplained.add(last.item)
  spec var found: [Drop] = []
  for at, drop in reverse drops {
    invariant found == causes.reversed()
    invariant if at == drops.size { found.is_empty() } else { found.last() == last }
    invariant every item: Size {
      unexplained.has(item)
        == if at == drops.size { item == last.item } else { is_used_by(found, item, rules) }
    }

    // A drop is only kept if a later one uses it, and only left out if the rest add up without it.
    invariant has_no_bystander(found, rules)
    invariant every store: Store, markdown: Markdown {
      if store.rules == rules and adds_up(drops, store, markdown) {
        adds_up(drops[..at] + found, store, markdown)
      }
    }

    if not unexplained.has(drop.item) {
      prove every store: Store, markdown: Markdown {
        if store.rules == rules and adds_up(drops, store, markdown) {
          adds_up(drops[..at] + found, store, markdown)
        }
      } by {
        leave_out(drops[..at], drop, found, store, markdown)
      }

      continue
    }

    spec found = [drop] + found
    causes.push(drop)
    pass_to_parts(edit unexplained, drop, rules)
  }

  causes.reverse()
  causes
}

fn pass_to_parts(edit unexplained: Set<Size>, drop: Drop, rules: [Rule]) {
  claim every item: Size {
    unexplained.has(item)
      == (has_as_part(drop, item, rules) or (item != drop.item and (old unexplained).has(item)))
  }

  _ = unexplained.swap_remove(drop.item)
  if drop.rule is some(at) {
    for part in rules[at].parts { unexplained.add(part.item) }
  }
}
