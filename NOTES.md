# Notes

## Open questions about the spec
- **Does "below" allow a tie?** Here it doesn't: a price has to be at least one cent lower.
- **What is a markdown's "total cost"?** Here it's each price's drop times the units on hand, added
  up. The labor of retagging isn't counted.
- **What is a "price ending"?** Here it's the cents, 0 to 99, and one list covers the whole store.
- **May the rules push the marked item below the price that was asked?** Here they may, when they
  form a loop. The manager sees that price before accepting it.

## Rules that must always hold
1. Every rule that a buyer has recorded holds, in whole cents.
2. Every price has one of the store's allowed endings.
3. No price drops further than the rules require, and a markdown never raises one.
4. Nothing is priced below its floor. A markdown that needs that changes nothing, and shows the
   chain responsible. No other markdown is blamed on a floor.
5. A markdown is applied whole and once, at the prices that the manager saw, and never costs more
   than they were told.
6. The back room's list has every item whose price changed and no other, under the shelf where it
   is, and never has them put an outdated price on a tag.
7. Only a manager marks prices down or sees the cost, and the back room changes nothing.
