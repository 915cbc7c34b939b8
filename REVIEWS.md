# Reviews

## 2027-01-09, of ff9f3fa
One bug was found, and it's a wait. No wrong price, lost change or panic was found.

### Bug: reads wait for a large acceptance once 13 changes are waiting too
- **Input.** With the default settings and the endings 49 and 99, add `s0` at 5099, and 100,000 items
  at 4999 that each have a rule below `s0`, as `load` in test/large_store.py does. Add a kettle that
  no rule names. Propose `s0` at 4099, and accept it. While that runs, send 13 stock updates at once,
  such as `PATCH /items/s1 {"on_hand": 1}`, and then `GET /items/kettle/price-check`.
- **Right answer.** The check replies at once. NOTES.md says that while a large markdown is being
  accepted, other changes wait, but "Reads don't wait."
- **What it did.** The check waited until the acceptance was over, and took 4.7 s. So did
  `GET /items/kettle` and `GET /endings`, though not `GET /items` or `GET /retag-lists`. It was the
  same with 14, 16, 20 and 40 updates, and with 0 or 8 the check took under 20 ms. The replies were right.
- **It needs no burst.** With a steady ten stock updates a second, price checks and
  `GET /retag-lists/:id` stopped about 1.5 s into a 4 s acceptance, and all waited for its end.

### For the owner to decide
Each of these follows from README.md or NOTES.md, and was seen.
1. **A mistyped raise becomes the regular price for good.** A buyer raises a kettle from 4999 to 49999,
   and a manager marks it back down to 4999. The back room's price check then gives "was $499.99, now
   $49.99", and lists the correction as a running markdown. Ending that takes the kettle back to 49999,
   and the item can't be removed and added again. Should a manager be able to correct a regular price?
2. **A buyer's raise makes no retagging list.** After a markdown to 2999 and a raise to 3999, there's no
   new list. If the back room has done the old one, the tag says $10 less than the price.
3. **A token for account 1 outlasts a change of ADMIN_TOKEN.** After the change, the old setting got
   401, but a token made with it could still add an admin. Changing a leaked setting isn't enough.
4. **The work limit can refuse what's possible.** Take 1,500 sizes that are $9 apart, each below the
   next, and below the size before plus a $9.99 unit. Marking the unit down to 899 gets `unsettled` in
   0.1 s, though with 1,000 sizes it succeeds. If that markdown was accepted before the rules formed a
   loop, its restoration is refused too, so it stays running. And with every ending allowed, a loop of
   two $12,000 items that has to break a floor gets `unsettled` in place of `below_floor`.
5. **The back room can add up a markdown's cost.** Its list gave 37850, exactly the manager's total.
6. **Shelves that look the same can be listed apart,** as "B2" is from "B2" with a zero-width space.
7. **A buyer's or the back room's price check leaves out proposals,** though the ticket makes no such
   exception. That's the open question in NOTES.md.

### What else was tried
- 450 random stores of 90 steps each against a model written for this review, six at a time, under
  three lists of endings. They had loops, sums, raises, removed rules, late acceptances, restorations
  and price checks. All agreed, and paging each list gave every row once.
- Strangers and lower roles, odd JSON, paths and cursors, and SKUs such as `NULL`. None got a 500.
- Killing the server at three moments in an acceptance of 40,000 changes, which saved nothing. Then
  four acceptances of it at once through two servers, with price checks meanwhile, and two rival
  restorations. Each was applied once and whole.
- 300,000 changes, which took 14 s to accept and 15 s to restore. A restoration of 100,000 after
  300,000 other markdowns, and large acceptances after many small ones, were no slower than usual.
- A price check of an item that had all of the store's 60 changes went from 1 ms to 10 ms when 100,000
  other items were marked down, and back to 1 ms after ANALYZE. That's too small to count as a bug.
