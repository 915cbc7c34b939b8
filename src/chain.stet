// Explains a refusal, by picking out the drops that led to it.
import ./spread { Drop, Rule }

// `links` runs from the markdown to the drop that was refused. A loop can use one rule thousands of
// times, so only each rule's first and last uses are links, and the rest are counted.
pub data Chain { links: List<Drop>, repeats_left_out: Size }

pub fn leading_to_last(drops: [Drop], rules: [Rule]) -> Chain {
  causes = causes_of_last(drops, rules)
  var last_use = Map<Size?, Size>()
  for at, drop in causes { last_use[drop.rule] = at }

  var links = List<Drop>(), used = Set<Size?>()
  for at, drop in causes {
    if not used.has(drop.rule) or last_use.get(drop.rule) == at { links.push(drop) }
    used.add(drop.rule)
  }

  Chain { links, repeats_left_out: causes.size - links.size }
}

// A drop is caused by the latest earlier drop of each of its rule's parts.
fn causes_of_last(drops: [Drop], rules: [Rule]) -> List<Drop> {
  last = drops.last() else return []
  var causes = List<Drop>(), unexplained = Set<Size>()
  unexplained.add(last.item)
  for drop in reverse drops {
    if not unexplained.has(drop.item) { continue }
    _ = unexplained.swap_remove(drop.item)
    causes.push(drop)
    if drop.rule is some(at) {
      for part in rules[at].parts { unexplained.add(part.item) }
    }
  }

  causes.reverse()
  causes
}
