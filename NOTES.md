# Notes

## Open questions about the spec
None.

## Rules that must always hold
1. Every rule that a buyer has recorded holds, in whole cents.
2. Every price has one of the store's allowed endings.
3. No price drops further than the rules require, and a markdown never raises one.
4. Nothing is priced below its floor. A markdown that needs that changes nothing, and shows the
   chain responsible. No other markdown is blamed on a floor.
5. A markdown or a restoration is applied whole and once, at the prices that the manager saw. A
   markdown never costs more than they were told.
6. A markdown's or a restoration's retagging list has every item that it changed and no other, under
   the shelf where it is, and never has the back room put an outdated price on a tag.
7. Nothing that buyers do without a manager leaves a SKU at a lower price than it had. An item's price
   only falls by a markdown that a manager accepts, and only a manager or the admin can remove an item.
8. Only a manager is shown a proposal, a markdown's total cost or a restoration's value, and the back
   room changes nothing. The cost isn't a secret, though: until prices or stock move, a retagging
   list has all its terms.
9. A price only rises at the request of someone who named the price that it replaces, whatever their
   role. Accepting a restoration counts as naming the prices that it replaces.
10. A floor only falls at the request of someone who named the floor that it replaces, whatever their
    role.
11. A new retagging list always appears above every earlier one, since the back room reads from the
    top and stops at a list that it has seen. That holds across markdowns and restorations, which
    never share an id.
12. A restoration never lowers a price, never takes one above its regular price or another running
    markdown's hold, and leaves no covered item cheaper than it has to be. Nothing else moves.
13. If a store starts at its regular prices, only markdowns and restorations happen, and no
    restoration is refused, ending every markdown, in any order, puts every price back.
14. A price check changes nothing, and never shows half of an acceptance.
15. An item has one regular price, which a price check shows and a restoration goes by. It's never
    below the item's price, and only falls by a manager's correction.
16. Reads don't wait for changes, however many are waiting for their turn.

## Other rules
- "Below" allows no tie: a price has to be at least one cent lower.
- A markdown's total cost is each price's drop times the units on hand, added up. The labor of
  retagging isn't counted.
- A price's ending is its cents, 0 to 99. One list of endings covers the whole store.
- The price that a manager asks for is rounded down to an allowed ending too.
- A loop of rules may take the marked item under the price that was asked. The manager sees that
  price before accepting it.
- A price may equal its floor. Every item has a floor, of at least one cent.
- A raise by a revision doesn't spread, makes no retagging list and ends no markdown.
- What a restoration covers goes by today's rules, and not those that its markdown followed.
- An item that a restoration leaves reduced stays so until a revision raises it or another
  restoration covers it, even once the rule or the ending that kept it down has changed.
- Regular prices and holds count every sale, even one from before there were restorations.
- A regular price may be corrected to one that its item's rules don't allow yet. That corrects no
  other item's, so those that are below it may stay reduced.
- A manager's price check lists a proposal until it's withdrawn, even if it has gone stale.
- A markdown's `ended_at` is its restoration's `accepted_at`.
- An item can't be removed while a rule, a proposal or an accepted markdown names it.
- Once a manager has removed an item, a buyer may add its SKU again at any price, lower or higher.
  That's a new item, so it replaces no price or floor, and makes no retagging list.
- A refused markdown or restoration isn't kept. A proposal that can't be accepted stays, and can be
  tried again.
- An accepted markdown records the stock and the cost as they were at its acceptance.
- An acceptance is dated when it has its turn. If the database's clock has gone back, it's dated a
  microsecond after the last one instead, until the clock catches up.
- A retagging list shows today's price, shelf and stock, so an old one never undoes a later change.
  It includes items with no stock, whose shelf still has a tag.
- Shelves and SKUs are compared and, in a retagging list, sorted by their bytes. So A10 comes before
  A2, and "a1" is listed apart from "A1", as is "A1" with an invisible character after it.
- A chain through a sum has every part of it that had dropped. If several items would break their
  floors, it leads to the first that's found.
- In a chain, a rule that was used more than twice, as in a loop, appears at its first and last uses,
  and `repeats_left_out` counts the rest. The links that remain may then not add up by themselves.
- A loop that reaches the work limit isn't followed to a floor, though one that has broken by then is
  still shown.
