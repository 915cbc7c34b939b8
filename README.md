# Markdowns That Spread

An HTTP service on Postgres that follows one markdown through a department store's price rules.
Buyers record rules that keep a price below another, or below a sum of others. A manager proposes a
markdown, sees every price that has to follow it and the total cost, and accepts it. The back room
then gets a retagging list, grouped by shelf. When the sale ends, a manager proposes and accepts a
restoration, which puts the prices back and makes another list. All money is in whole cents.

## Running it
Build it with `stet build`, which writes tmp/main. It needs Postgres 14 or later, at the address in
DATABASE_URL, and creates its own tables. Without that setting, this starts a development database:

    export ADMIN_TOKEN=$(openssl rand -hex 16)
    kit/bin/with-database tmp/main &

It uses up to 16 of the database's connections, unless SQL_POOL says otherwise. With fewer than five,
reads may have to wait for changes.

It listens on 127.0.0.1:8080, unless HOST or PORT says otherwise. Once it's ready, try it as the
admin, who may do everything:

    api() { path=$1; shift; curl -s "127.0.0.1:8080$path" -H "Authorization: Bearer $ADMIN_TOKEN" "$@"; echo; }

    api /endings -X PUT --json '{"endings": [49, 99]}'
    api /items --json '{"sku": "large", "name": "Large saucepan", "shelf": "B2", "price_cents": 4999, "floor_cents": 1500, "on_hand": 10}'
    api /items --json '{"sku": "small", "name": "Small saucepan", "shelf": "A1", "price_cents": 3499, "floor_cents": 1000, "on_hand": 20}'
    api /items --json '{"sku": "set", "name": "Boxed set", "shelf": "B2", "price_cents": 7999, "floor_cents": 4000, "on_hand": 3}'
    api /rules --json '{"name": "small-under-large", "sku": "small", "below": [{"sku": "large"}]}'
    api /rules --json '{"name": "set-under-pieces", "sku": "set", "below": [{"sku": "large"}, {"sku": "small"}]}'

    # Refused: the chain runs from large to small to the set, whose $38.99 is under its $40 floor.
    api /markdowns --json '{"sku": "large", "price_cents": 1999}'

    # Large goes to $29.99, small to $29.49 and the set to $58.99, at a cost of $373.
    api /markdowns --json '{"sku": "large", "price_cents": 3000}'
    api /markdowns/1/accept -X POST
    api /retag-lists/1

    # Small is $29.49, its regular price is $34.99, and markdown 1 is why.
    api /items/small/price-check

    # A raise names the price that it replaces.
    api /items/large -X PATCH --json '{"price_cents": 3499, "replaces_price_cents": 2999}'

    # Ending the sale takes all three back to their regular prices.
    api /restorations --json '{"markdown_id": 1}'
    api /restorations/2/accept -X POST
    api /retag-lists/2

    # Give someone an account, and then their bearer token.
    api /accounts --json '{"name": "rob", "role": "back_room"}'
    api /accounts/2/token -X POST

## Routes
The roles are `back_room`, `buyer`, `manager` and `admin`. Each may do all that those before it may.

| Route | Lowest role | What it does |
|-|-|-|
| `GET /retag-lists`, `/retag-lists/:id` | back_room | Lists the retagging lists, latest first, or shows one. Each has the id of its markdown or restoration, and a `kind` that says which |
| `GET /items/:sku/price-check` | back_room | Shows an item's price, its regular price and the markdowns that touch it |
| `PUT /items/:sku/regular-price` | manager | Corrects its regular price, and replies with its price check |
| `GET /endings` | back_room | Shows the allowed endings. A new store has only 99 |
| `PUT /endings` | buyer | Replaces them |
| `POST`, `GET /items` | buyer | Adds an item, or lists them |
| `GET`, `PATCH /items/:sku` | buyer | Shows or revises one |
| `DELETE /items/:sku` | manager | Removes one |
| `POST`, `GET /rules` | buyer | Adds a rule, or lists them. `?sku=` picks those that name an item. Each part in `below` may have a `count`, as for a set of four plates |
| `DELETE /rules/:name` | buyer | Removes one |
| `POST`, `GET /markdowns` | manager | Proposes a markdown, which moves no price, or lists them. `?running=true` picks those that are running, and `false` the rest |
| `GET`, `DELETE /markdowns/:id` | manager | Shows one with its changes, cost and `ended_at`, or withdraws a proposal |
| `POST /markdowns/:id/accept` | manager | Applies it. A repeat changes nothing |
| `POST`, `GET /restorations` | manager | Proposes ending a markdown, which moves no price, or lists them |
| `GET`, `DELETE /restorations/:id` | manager | Shows one with its `changes`, `value_restored_cents` and what's `still_reduced`, or withdraws a proposal |
| `POST /restorations/:id/accept` | manager | Applies it, and ends its markdown. A repeat changes nothing. If it changes no price, it makes no retagging list |
| `POST /accounts`, `/accounts/:id/token` | admin | Adds an account, or gives it a new token and ends its last |
| `GET /accounts` | admin | Lists every account's `id`, `name` and `role`, lowest id first |
| `GET /healthz` | anyone | Says whether the server is ready. It doesn't check the database |

A list has `items` and, if there are more, a `next` to pass as `?after=`. An error has an `error`
message, and the store's own refusals have a `code`. These are a markdown's:

| Status and code | Meaning |
|-|-|
| 422 `below_floor` | `chain` runs from the marked item to one that would fall below its floor. Each link has the `rule` that forced it, the most that the rule allows, the rounded price and the floor |
| 422 `unsettled` | A loop of rules was still lowering prices at the work limit. `chain` leads to it |
| 422 `unknown_item` | There's no such item |
| 422 `cost_too_large` | The total cost doesn't fit in 64 bits |
| 409 `not_lower` | The price asked isn't below the item's |
| 409 `stale` | Since it was proposed, its changes have come to differ or its cost has risen. Propose it again |

A revision has any of an item's fields. Raising the price also needs `replaces_price_cents`, and
lowering the floor needs `replaces_floor_cents`. Each is from 1 to 100000000, and isn't stored. A refused
revision saves nothing. After 400, 403 and 404, these are its refusals, in order:

| Status and code | Meaning |
|-|-|
| 409 `price_changed` | `replaces_price_cents` isn't the item's price now, even if the revision has no price |
| 409 `unconfirmed_raise` | It raises the price without `replaces_price_cents`, as an item that was read before a markdown would |
| 409 `floor_changed` | `replaces_floor_cents` isn't the item's floor now, even if the revision has no floor |
| 409 `unconfirmed_floor` | It lowers the floor without `replaces_floor_cents` |
| 409 `needs_markdown` | It lowers the price |
| 422 `below_floor` | The price would be below the floor |
| 422 `ending_not_allowed` | The price doesn't have an allowed ending |
| 409 `rule_broken` | The price is too high for the `rule` that's named |

Send only the fields that you want to change. An old copy of an item can still overwrite a newer name,
shelf or stock count, or raise a floor that has since been lowered.

## Shutting someone out
An account can't be removed. Find its id with `GET /accounts`, and then give it a new token with
`POST /accounts/:id/token`, which ends the old one. Don't hand the new one out.

Account 1 is the admin's, and a token that's made for it works beside ADMIN_TOKEN. Changing ADMIN_TOKEN
ends no account's token, not even account 1's. So if that setting has leaked, or an admin has left,
change it and then replace every account's token, since an admin can make one for any account.

## Ending a markdown
- An item's *regular price* is the highest that it has had, unless a manager has corrected it (below).
- A markdown is *running* from its acceptance until it's ended. Meanwhile it *holds* its marked item
  to the price asked, or to the highest that a revision has since given it, if that's more.
- A restoration *covers* the items that its markdown changed, then any item with a rule that has a
  covered item as a part, and so on. Nothing else moves.
- Covered items get the highest prices, with today's endings, that keep today's rules and are within
  their regular prices and the holds of the other running markdowns.

| Status and code | Meaning |
|-|-|
| 422 `unknown_markdown` | There's no such markdown |
| 409 `not_running` | The markdown is only proposed, or has ended |
| 422 `unsettled`, `cost_too_large` | As for a markdown, but with no chain |
| 409 `stale` | Since it was proposed, an item, an old price or a new price in its changes has come to differ. Stock doesn't count |
| 409 `already_accepted` | It can't be withdrawn |

A refused restoration leaves its markdown running, and there's no other way to end it.

## Checking a price
A price check has the item's `sku`, `name`, `shelf` and `price_cents` as they are today, its
`regular_price_cents`, and `markdowns`. An unknown SKU gets 404.
- `markdowns` lists those that have the item among their changes and haven't ended, highest id first.
  It isn't paged.
- A manager's or the admin's check includes proposals, whose `accepted_at` is null. Only they are shown
  a proposal, so a buyer or the back room gets just the running markdowns.
- An entry has the markdown's `id`, `sku` and `accepted_at`, and the checked item's `old_price_cents`
  and `new_price_cents`, as the markdown itself shows them. So its `sku` is the marked item's, and its
  new price may no longer be the one for the tag.
- An item can be below its regular price with no markdown listed, as when a restoration has left it
  reduced.

## Correcting a regular price
A mistyped raise becomes the regular price. To undo one, a manager marks the item down, and then sends
`{"regular_price_cents": 4999}` to `PUT /items/:sku/regular-price`. From then on, the regular price is
the highest of that value and the prices that the item has afterwards, until another correction.

A correction moves no price, makes no retagging list, ends no markdown, and alters no hold or recorded
change. A waiting restoration that would go above it becomes stale. After 400, 403 and 404, these are
its refusals, in order:

| Status and code | Meaning |
|-|-|
| 422 `out_of_range` | The value is below today's price, or above today's regular price |
| 422 `ending_not_allowed` | It doesn't have an allowed ending |

## What's proved, checked and tested
**Proved of working out a markdown,** even where the rules form a loop:
- After the changes, every rule in the whole store holds, every ending is allowed, the marked item
  costs at most what was asked, and nothing has risen or is below its floor.
- No price drops further than that requires.
- Each change lowers an item from its real price, and the total cost is exactly the value that the
  stock loses.
- A floor is only blamed if the markdown is impossible.
- A `below_floor` chain starts at the markdown and ends below a floor, and its rules alone are enough
  to make the markdown impossible.
- Each link's numbers follow from the links before it, and each link but the last is used by a later
  one. If a loop's repeats are left out, that's true of the full chain, and may not be of what's shown.

**Proved of working out a restoration:**
- Each change raises a covered item, and never above its regular price or another markdown's hold.
- After the changes, every rule in the whole store holds and every ending is allowed.
- No covered item is left cheaper than those limits require.
- The value is exactly what the stock gains, and `still_reduced` has just the covered items that
  stay below their regular prices.

**What those proofs leave out:**
- Reading the store is only tested. That includes finding every rule that matters, and a restoration's
  covered items, regular prices and holds.
- They suppose that the store was in order beforehand: its rules held, its endings were allowed, and
  no price was below its floor, or above its regular price or a hold. src/catalog.stet has the exact
  conditions.
- Where rules form a loop, even a possible markdown or restoration may be refused as `unsettled`.
  It's proved that this can't happen without a loop, once the rules are sorted so that an item's come
  after those of its parts. That sorting is only tested.
- A total that doesn't fit in 64 bits is refused. It's proved that this takes over 92,000 items.

**Proved of saving either:**
- A proposal records and shows the changes that were worked out for it.
- An acceptance only applies a proposal that's still waiting. It works the changes out afresh, and
  only records them if they have the proposal's items and prices, and for a markdown no greater cost.
  That comparison never calls an unchanged proposal stale.
- Only a running markdown can be restored.
- Revising an item never lowers its price. It only raises it if the request named the current price,
  and only lowers the floor if it named the current floor. It saves nothing if the request named
  another price or floor. Reading those from the request's JSON is only tested.
- A correction is only saved if it's between the item's price and its regular price, or equal to one.
- No change writes until it has waited for its turn.

These are about what the program reads from the database and sends to it. What the SQL then does is
only tested, or checked as below.

**Checked by the compiler:**
- Only the handlers that src/main.stet lists can write, so a price check changes nothing.
- A buyer's handlers can only change items by adding or revising one. They can also change the rules
  and the endings. That a buyer is kept out of a manager's handlers is only tested.

**Checked at run time:**
- By the database, before any change is committed: every rule holds, every price has an allowed
  ending, and none is below its floor. A markdown's total cost never rises, and once it's accepted,
  its own row can't be changed or removed. Nor can an accepted restoration's, and a markdown has at
  most one of those.
- By each acceptance: the database has to report that just the changed items were updated, each to
  its new price. Otherwise it's undone.

**Only tested:**
- The queries, the saved total cost, value and `still_reduced`, the replies' JSON and the retagging
  lists. Generated days of markdowns, restorations, late acceptances, raises, corrections, and changes
  to rules, floors, stock, shelves and endings are compared with a plain model. The lists' order is also
  tested under a dictionary's collation.
- That ending every markdown, in any order, puts every price back if no restoration is refused, and
  that markdowns from before there were restorations can be ended.
- What a price check shows, against the same model, and that it never shows half of an acceptance. It
  and a restoration take the regular price from one query, `access.priced_items`. That this is never
  below the price, and only falls by a correction, is tested in the same way.
- That a new retagging list appears above every earlier one, even if its acceptance had to wait or
  the clock was set back. test/large_store.py watches the first page while eight callers accept
  1,200 markdowns.
- That only a loop reaches the work limit, and the chain that's shown then.
- What each role may call, and that no reply to a buyer or the back room depends on a markdown's
  recorded cost, a proposed price, which items a proposal names or whether a restoration is proposed.
  A gap in the lists' ids does show that something was proposed.
- That the admin's list has every account, and that a new token ends the last.
- That buyers never leave a SKU cheaper, or dearer without naming its price, in generated series of
  their calls.
- That taking turns keeps changes from overlapping, and that an acceptance is whole and happens once,
  through races, crashes and lost replies.
- That reads don't wait for changes, with crowds of every kind of change waiting. test/busy_store.py
  times reads while 100,000 changes are accepted and 100 revisions wait. A read can still share a
  processor core with the acceptance, so the slowest took about 0.1 seconds.
- Size. test/large_store.py changes 10,000 prices in under a second, and 60,000 while other changes
  keep arriving. With 100,000, a proposal took about 2 seconds and its acceptance 4. A restoration of
  as many took 2 to 4 seconds, and its acceptance 4 to 6.
- That each page of an item's rules comes in under a second. test/many_rules.py has 300,000 that name
  one item, and a page of those took under 0.1 seconds. That grows in step with the item's rules.
- That a price check doesn't slow down as other items are marked down. test/long_history.py gives
  another item 300,000 markdowns. With 3 million, a check still took under a millisecond. An item's own
  markdowns add about 2 ms a thousand, whether or not they've ended, and up to twice that once it
  has been corrected.
