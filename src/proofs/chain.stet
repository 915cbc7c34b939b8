part of chain

// A drop only shows in its own item's price, and only until that drops again.
proof fn prices_without(earlier: [Drop], drop: Drop, later: [Drop], store: Store, item: Size) {
  require item != drop.item or any next in later { next.item == item }
  claim price_after(earlier + [drop] + later, store, item)
    == price_after(earlier + later, store, item)
}

// The rest still add up without a drop that none of them uses.
proof fn leave_out(earlier: [Drop], drop: Drop, later: [Drop], store: Store, markdown: Markdown) {
  require adds_up(earlier + [drop] + later, store, markdown)
  require not is_used_by(later, drop.item, store.rules)
  claim adds_up(earlier + later, store, markdown)

  if later.last() is some(last) {
    rest = later[..later.size - 1]
    leave_out(earlier, drop, rest, store, markdown)
    if last.rule is some(at) and store.rules.get(at) is some(rule) {
      prove every part in rule.parts {
        price_after(earlier + [drop] + rest, store, part.item)
          == price_after(earlier + rest, store, part.item)
      } by {
        prices_without(earlier, drop, rest, store, part.item)
      }
    }
  }
}

// A rule that holds can't force the first drop.
proof fn begins_with_markdown(drops: [Drop], store: Store, markdown: Markdown) {
  require rules_hold(store) and adds_up(drops, store, markdown) and drops.size > 0
  claim is_markdown(drops[0], markdown)

  if drops.size > 1 {
    begins_with_markdown(drops[..drops.size - 1], store, markdown)
  }
}

spec fn survives_abridging(whole: [Drop], store: Store, markdown: Markdown) -> Bool {
  links = abridged(whole, whole.size)
  links.first() == whole.first()
    and links.last() == whole.last()
    and (if links.size == whole.size { links == whole })
    and every prices: List<Cents> {
      if is_within_bounds(prices, store, markdown) { breaks_a_rule_of(links, prices, store) }
    }
}

proof fn whole_chain_survives(whole: [Drop], store: Store, markdown: Markdown) {
  require is_whole_chain(whole, store, markdown)
  claim survives_abridging(whole, store, markdown)

  what_abridging_keeps(whole, whole.size)
  prove every prices: List<Cents> {
    if is_within_bounds(prices, store, markdown) { breaks_a_rule_of(whole, prices, store) }
  } by {
    rules_force_drops(whole, prices, store, markdown)
  }
}

proof fn what_abridging_keeps(links: [Drop], count: Int) {
  require 1 <= count <= links.size
  claim abridged(links, count).first() == links[0]
  claim if count == links.size { abridged(links, count).last() == links[count - 1] }
  claim abridged(links, count).size <= count
  claim if abridged(links, count).size == count { abridged(links, count) == links[..count] }
  claim every at in 0..count {
    any kept in abridged(links, count) { kept.rule == links[at].rule }
  }

  if count > 1 { what_abridging_keeps(links, count - 1) }
}

// Prices that keep these drops' rules are at least as low as the drops make them.
proof fn rules_force_drops(drops: [Drop], prices: [Cents], store: Store, markdown: Markdown) {
  require adds_up(drops, store, markdown) and is_within_bounds(prices, store, markdown)
  claim breaks_a_rule_of(drops, prices, store)
    or every item in 0..prices.size { prices[item] <= price_after(drops, store, item) }

  if drops.last() is some(last) and not breaks_a_rule_of(drops, prices, store) {
    earlier = drops[..drops.size - 1]
    rules_force_drops(earlier, prices, store, markdown)
    prove not breaks_a_rule_of(earlier, prices, store)
    prove last.item < prices.size and prices[last.item] <= last.limit
  }
}
