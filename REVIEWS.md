# Reviews

## 2027-01-09, of ff9f3fa
One bug was found, and it's a wait. No wrong price, lost change or panic was found.

### Bug: reads wait for a large acceptance once 13 changes are waiting too
- **Input.** With the default settings and the endings 49 and 99, add `s0` at 5099, and 100,000 items
  at 4999 that each have a rule below `s0`, as `load` in test/large_store.py does. Add a kettle that
  no rule names. Propose `s0` at 4099, and accept it. While that runs, send 13 stock updates at once,
  such as `PATCH /items/s1 {"on_hand": 1}`, and then `GET /items/kettle/price-check`.
- **Right answer.** The check replies at once. NOTES.md says that while a large markdown is being
  accepted, other changes wait, but "Reads don't wait."
- **What it did.** The check waited until the acceptance was over, and took 4.7 s. So did
  `GET /items/kettle` and `GET /endings`, though not `GET /items` or `GET /retag-lists`. It was the
  same with 14, 16, 20 and 40 updates, and with 0 or 8 the check took under 20 ms. The replies were right.
- **It needs no burst.** With a steady ten stock updates a second, price checks and
  `GET /retag-lists/:id` stopped about 1.5 s into a 4 s acceptance, and all waited for its end.

### For the owner to decide
Each of these follows from README.md or NOTES.md, and was seen.
1. **A mistyped raise becomes the regular price for good.** A buyer raises a kettle from 4999 to 49999,
   and a manager marks it back down to 4999. The back room's price check then gives "was $499.99, now
   $49.99", and lists the correction as a running markdown. Ending that takes the kettle back to 49999,
   and the item can't be removed and added again. Should a manager be able to correct a regular price?
2. **A buyer's raise makes no retagging list.** After a markdown to 2999 and a raise to 3999, there's no
   new list. If the back room has done the old one, the tag says $10 less than the price.
3. **A token for account 1 outlasts a change of ADMIN_TOKEN.** After the change, the old setting got
   401, but a token made with it could still add an admin. Changing a leaked setting isn't enough.
4. **The work limit can refuse what's possible.** Take 1,500 sizes that are $9 apart, each below the
   next, and below the size before plus a $9.99 unit. Marking the unit down to 899 gets `unsettled` in
   0.1 s, though with 1,000 sizes it succeeds. If that markdown was accepted before the rules formed a
   loop, its restoration is refused too, so it stays running. And with every ending allowed, a loop of
   two $12,000 items that has to break a floor gets `unsettled` in place of `below_floor`.
5. **The back room can add up a markdown's cost.** Its list gave 37850, exactly the manager's total.
6. **Shelves that look the same can be listed apart,** as "B2" is from "B2" with a zero-width space.
7. **A buyer's or the back room's price check leaves out proposals,** though the ticket makes no such
   exception. That's the open question in NOTES.md.

### What else was tried
- 450 random stores of 90 steps each against a model written for this review, six at a time, under
  three lists of endings. They had loops, sums, raises, removed rules, late acceptances, restorations
  and price checks. All agreed, and paging each list gave every row once.
- Strangers and lower roles, odd JSON, paths and cursors, and SKUs such as `NULL`. None got a 500.
- Killing the server at three moments in an acceptance of 40,000 changes, which saved nothing. Then
  four acceptances of it at once through two servers, with price checks meanwhile, and two rival
  restorations. Each was applied once and whole.
- 300,000 changes, which took 14 s to accept and 15 s to restore. A restoration of 100,000 after
  300,000 other markdowns, and large acceptances after many small ones, were no slower than usual.
- A price check of an item that had all of the store's 60 changes went from 1 ms to 10 ms when 100,000
  other items were marked down, and back to 1 ms after ANALYZE. That's too small to count as a bug.

## 2027-01-09, second review, of 5772f56
The code is the same as above, so that review's bug is still open. This one found one more, which is
minor and takes a very large store. No wrong price, lost change or panic was found.

### Bug: the rules that name an item can't be listed once there are very many
- **Input.** With the endings 49 and 99, add `s0` at 5099, and 300,000 items at 4999 that each have a
  rule below `s0`, named `s1` to `s300000`, as `load` in test/large_store.py does. Add a ladder of
  10,000 unrelated rules, named `a1` to `a10000`, and run ANALYZE. Then call `GET /rules?sku=s0`.
- **Right answer.** The first page of those rules, as README.md says, in well under a second. With
  100,000 rules below `s0` it took 0.07 s, and the review above accepted a markdown of 300,000.
- **What it did.** It replied 504 after 30 s, and so did a second try with `&limit=1`. In the same
  store, `GET /rules` and `GET /rules?sku=s5` took under 0.1 s.
- **Longer names bring it on sooner.** With only 2,000 unrelated rules, it took 23 s. With those, and
  150,000 rules whose names had about 47 characters, it took 14 s. This was on Postgres 15, with its
  default `work_mem`.

### For the owner to decide
Each of these was seen, breaks no stated rule, and isn't in the list above.
1. **Sending back an item that was read earlier undoes a new floor.** A wok is read with a floor of
   1000 and 10 units. Its floor is then set to 4000, and its stock to 50. The first copy is sent back
   with a new shelf, and gets 200 even with `replaces_price_cents`. The floor and the stock are 1000 and
   10 again, and a markdown to 1999 is accepted. Only the price is guarded, and `If-Match` is ignored.
2. **Shutting someone out takes an id that's shown only once.** No route lists or shows accounts, and
   adding the name again gets a 409 with no id. So an admin who didn't note it needs SQL, or has to
   replace tokens blindly. A role can't be changed either.
3. **A sale can end and leave its price on.** A kettle goes from 4999 to 2999, and a buyer adds a rule
   that it's below a toaster at 3049. The restoration changes nothing, though it does list the kettle
   in `still_reduced`. Once the rule is removed, the kettle is still 2999, with no markdown to end. A
   buyer's raise would mend that, but makes no retagging list.
4. **Ending one sale can raise the price of another that's still running.** A mug at 4999 is marked to
   3999, and then to 3048, which rounds to 2999. A buyer allows the ending 29. Ending the first sale
   takes the mug to 3029, since a hold goes by the price asked, and not the price on the tag.
5. **A proposal that's sent twice can restart a sale that has ended.** A retry makes a twin, even with
   the same `Idempotency-Key`. The twin is refused while the first is running, and is accepted once
   that has ended. Proposals never expire.
6. **One more unit in stock makes a markdown stale,** as NOTES.md says. So a single return or delivery
   while a manager reads a large proposal means proposing it, and reading it, again.

### What else was tried
- **Upgrades.** Databases written by the builds of 3a76aab and 526f6bf, with overlapping sales, a raise,
  a waiting proposal and 100,000 changes. Each upgrade was killed partway, once leaving an invalid
  index, and then two new copies were started at once beside the old one. Price checks were right, and
  ending the old sales put the prices back.
- **A backup.** After pg_dump and pg_restore, the lists were the same, a large sale could be made and
  ended, and the database still refused a price that broke a rule.
- **Faults during an acceptance of 40,000 changes.** Its database connection was cut at four moments,
  its caller hung up, its server got SIGTERM, its server was frozen while another served, and it raced
  a withdrawal in both orders. Each was whole or absent, as any reply said. A change that waited 30 s
  for its turn got 503, and wasn't saved later.
- **A long history.** 12,000 items and their rules were added by HTTP, and then had 101 storewide sales
  among some 3,500 small ones, for a million changes. No call after loading took over 1.6 s, and
  ending every sale put every price back.
- **Old query plans.** 17 stores whose statistics and plans dated from when their tables were small,
  and which then had a large sale. None was slow.
- **The limits.** 100,000 changes with the longest SKUs, names and shelves, the largest pages of items
  and rules, a loop of 50,000 rules with every ending allowed, large acceptances while 30 callers read
  a large list, and totals on both sides of 64 bits.
- Odd revisions and account names, and a restoration's id on a markdown's routes. None got a 500.
