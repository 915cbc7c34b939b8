# Markdowns That Spread

Marking down a large saucepan can leave the small one costing more, and the boxed set dearer than its
pieces. This HTTP service keeps a department store's related prices in order, and tells the back room
what to retag.

Buyers record *rules*, each of which keeps one price below another, or below a sum of others. A
manager proposes a *markdown*, sees every price that has to follow it and the total cost, and accepts
it. New prices are rounded down to one of the store's *endings*, such as 49 or 99 cents. If an item
would fall below its *floor*, which is the least that it may cost, nothing changes and the manager is
shown why. The back room gets a retagging list, grouped by shelf. When the sale is over, a manager
proposes and accepts a *restoration*, which puts the prices back and makes another list.

## Running a markdown
You need Stet, Postgres 14 or later, and curl 7.82 or later. ADMIN_TOKEN is the admin's bearer token.
It needs at least 16 bytes, or the program won't start. These commands build the program, start it on
a development database in data/, and wait until it's ready:

    stet build
    export ADMIN_TOKEN=$(openssl rand -hex 16)
    kit/bin/with-database tmp/main &
    curl -s --retry 60 --retry-delay 1 --retry-connrefused 127.0.0.1:8080/healthz

Then stock a small store and put it on sale, as the admin, who may do everything. All money is in whole
cents, and the ids are those that a new database gives.

    api() { route=$1; shift; curl -s "127.0.0.1:8080$route" -H "Authorization: Bearer $ADMIN_TOKEN" "$@"; echo; }

    api /endings -X PUT --json '{"endings": [49, 99]}'
    api /items --json '{"sku": "large", "name": "Large saucepan", "shelf": "B2", "price_cents": 4999, "floor_cents": 1500, "on_hand": 10}'
    api /items --json '{"sku": "small", "name": "Small saucepan", "shelf": "A1", "price_cents": 3499, "floor_cents": 1000, "on_hand": 20}'
    api /items --json '{"sku": "set", "name": "Boxed set", "shelf": "B2", "price_cents": 7999, "floor_cents": 4000, "on_hand": 3}'
    api /rules --json '{"name": "small-under-large", "sku": "small", "below": [{"sku": "large"}]}'
    api /rules --json '{"name": "set-under-pieces", "sku": "set", "below": [{"sku": "large"}, {"sku": "small"}]}'

    # This is refused. The chain runs from large to small to the set, whose $38.99 is under its $40 floor.
    api /markdowns --json '{"sku": "large", "price_cents": 1999}'

    # Large goes to $29.99, small to $29.49 and the set to $58.99, at a cost of $373.
    api /markdowns --json '{"sku": "large", "price_cents": 3000}'
    api /markdowns/1/accept -X POST
    api /retag-lists/1

    # Small is $29.49, its regular price is $34.99, and markdown 1 is why.
    api /items/small/price-check

    # A raise names the price that it replaces.
    api /items/large -X PATCH --json '{"price_cents": 3499, "replaces_price_cents": 2999}'

    # Ending the sale takes all three back to their regular prices.
    api /restorations --json '{"markdown_id": 1}'
    api /restorations/2/accept -X POST
    api /retag-lists/2

    # Give someone an account, and then their bearer token.
    api /accounts --json '{"name": "rob", "role": "back_room"}'
    api /accounts/2/token -X POST

To use a database of your own, set DATABASE_URL and run tmp/main, which creates its own tables. It
listens on 127.0.0.1:8080, unless HOST or PORT says otherwise. It uses up to 16 of the database's
connections, unless SQL_POOL says otherwise. With fewer than five, reads may have to wait for changes.

## Routes
The roles are `back_room`, `buyer`, `manager` and `admin`. Each may do all that those before it may.

| Route | Lowest role | What it does |
|-|-|-|
| `GET /retag-lists`, `/retag-lists/:id` | back_room | Lists the retagging lists, latest first, or shows one. Each has the id of its markdown or restoration, and a `kind` that says which |
| `GET /items/:sku/price-check` | back_room | Shows an item's price, its regular price and the markdowns that touch it |
| `PUT /items/:sku/regular-price` | manager | Corrects its regular price, and replies with its price check |
| `GET /endings` | back_room | Shows the allowed endings. A new store has only 99 |
| `PUT /endings` | buyer | Replaces them |
| `POST`, `GET /items` | buyer | Adds an item, or lists them |
| `GET`, `PATCH /items/:sku` | buyer | Shows or revises one |
| `DELETE /items/:sku` | manager | Removes one |
| `POST`, `GET /rules` | buyer | Adds a rule, or lists them. `?sku=` picks those that name an item. Each part in `below` may have a `count`, as for a set of four plates |
| `DELETE /rules/:name` | buyer | Removes one |
| `POST`, `GET /markdowns` | manager | Proposes a markdown, which moves no price, or lists them. `?running=true` picks those that are running, and `false` the rest |
| `GET`, `DELETE /markdowns/:id` | manager | Shows one with its changes, cost and `ended_at`, or withdraws a proposal |
| `POST /markdowns/:id/accept` | manager | Applies it. A repeat changes nothing |
| `POST`, `GET /restorations` | manager | Proposes ending a markdown, which moves no price, or lists them |
| `GET`, `DELETE /restorations/:id` | manager | Shows one with its `changes`, `value_restored_cents` and what's `still_reduced`, or withdraws a proposal |
| `POST /restorations/:id/accept` | manager | Applies it, and ends its markdown. A repeat changes nothing. If it changes no price, it makes no retagging list |
| `POST /accounts`, `/accounts/:id/token` | admin | Adds an account, or gives it a new token and ends its last |
| `GET /accounts` | admin | Lists every account's `id`, `name` and `role`, lowest id first |
| `GET /healthz` | anyone | Says whether the server is ready. It doesn't check the database |

A list has `items` and, if there are more, a `next` to pass as `?after=`. An error has an `error`
message, and the store's own refusals have a `code`. Those come after 400, 403 and 404, and each table
below has them in the order that they're checked.

## Marking down
A markdown is worked out when it's proposed, and again when it's accepted.

| Status and code | Meaning |
|-|-|
| 422 `unknown_item` | There's no such item |
| 409 `not_lower` | The price asked isn't below the item's |
| 422 `below_floor` | `chain` runs from the marked item to one that would fall below its floor. Each link has the `rule` that forced it, the most that the rule allows, the rounded price and the floor |
| 422 `unsettled` | A loop of rules was still lowering prices at the work limit. `chain` leads to it |
| 422 `cost_too_large` | The total cost doesn't fit in 64 bits |
| 409 `stale` | Since it was proposed, its changes have come to differ or its cost has risen. Propose it again |

Withdrawing a markdown or a restoration that has been accepted gets 409 `already_accepted`.

## Keeping items, rules and endings
| Request | Its refusals |
|-|-|
| A new item | 409 `sku_taken`, 422 `below_floor`, and then 422 `ending_not_allowed` |
| A new rule | 422 `unknown_item` or `repeated_item` with the first such `sku`, 409 `name_taken`, and then 409 `rule_broken` with the `rule`, since a rule has to hold already |
| New endings | 409 `ending_in_use`, with the `sku` of an item whose ending is left out |

A revision has any of an item's fields. Raising the price also needs `replaces_price_cents`, and
lowering the floor needs `replaces_floor_cents`. Each is from 1 to 100000000, and isn't stored. A refused
revision saves nothing.

| Status and code | Meaning |
|-|-|
| 409 `price_changed` | `replaces_price_cents` isn't the item's price now, even if the revision has no price |
| 409 `unconfirmed_raise` | It raises the price without `replaces_price_cents`, as an item that was read before a markdown would |
| 409 `floor_changed` | `replaces_floor_cents` isn't the item's floor now, even if the revision has no floor |
| 409 `unconfirmed_floor` | It lowers the floor without `replaces_floor_cents` |
| 409 `needs_markdown` | It lowers the price |
| 422 `below_floor` | The price would be below the floor |
| 422 `ending_not_allowed` | The price doesn't have an allowed ending |
| 409 `rule_broken` | The price is too high for the `rule` that's named |

Send only the fields that you want to change. An old copy of an item can still overwrite a newer name,
shelf or stock count, or raise a floor that has since been lowered.

## Ending a markdown
- An item's *regular price* is the highest that it has had, unless a manager has corrected it (below).
- A markdown is *running* from its acceptance until it's ended. Meanwhile it *holds* its marked item
  to the price asked, or to the highest that a revision has since given it, if that's more.
- A restoration *covers* the items that its markdown changed, then any item with a rule that has a
  covered item as a part, and so on. Nothing else moves.
- Covered items get the highest prices, with today's endings, that keep today's rules and are within
  their regular prices and the holds of the other running markdowns.

| Status and code | Meaning |
|-|-|
| 422 `unknown_markdown` | There's no such markdown |
| 409 `not_running` | The markdown is only proposed, or has ended |
| 422 `unsettled`, `cost_too_large` | As for a markdown, but with no chain |
| 409 `stale` | Since it was proposed, an item, an old price or a new price in its changes has come to differ. Stock doesn't count |

A refused restoration leaves its markdown running, and there's no other way to end it.

## Checking a price
A price check has the item's `sku`, `name`, `shelf` and `price_cents` as they are today, its
`regular_price_cents`, and `markdowns`. An unknown SKU gets 404.
- `markdowns` lists those that have the item among their changes and haven't ended, highest id first.
  It isn't paged.
- A manager's or the admin's check includes proposals, whose `accepted_at` is null. Only they are shown
  a proposal, so a buyer or the back room gets just the running markdowns.
- An entry has the markdown's `id`, `sku` and `accepted_at`, and the checked item's `old_price_cents`
  and `new_price_cents`, as the markdown itself shows them. So its `sku` is the marked item's, and its
  new price may no longer be the one for the tag.
- An item can be below its regular price with no markdown listed, as when a restoration has left it
  reduced.

## Correcting a regular price
A mistyped raise becomes the regular price. To undo one, a manager marks the item down, and then sends
`{"regular_price_cents": 4999}` to `PUT /items/:sku/regular-price`. From then on, the regular price is
the highest of that value and the prices that the item has afterwards, until another correction.

A correction moves no price, makes no retagging list, ends no markdown, and alters no hold or recorded
change. A waiting restoration that would go above it becomes stale.

| Status and code | Meaning |
|-|-|
| 422 `out_of_range` | The value is below today's price, or above today's regular price |
| 422 `ending_not_allowed` | It doesn't have an allowed ending |

## Shutting someone out
An account can't be removed. Find its id with `GET /accounts`, and then give it a new token with
`POST /accounts/:id/token`, which ends the old one. Don't hand the new one out.

Account 1 is the admin's, and a token that's made for it works beside ADMIN_TOKEN. Changing ADMIN_TOKEN
ends no account's token, not even account 1's. So if that setting has leaked, or an admin has left,
change it and then replace every account's token, since an admin can make one for any account.

## Limits
- A price is at most $1,000,000, and an item's stock at most 1,000,000 units. A total cost or value has
  to fit in 64 bits.
- A SKU or a rule's name has 1 to 64 letters, digits, hyphens or underscores. An item's name or shelf
  has 1 to 200 characters, and an account's name 1 to 100. A request's body is at most 64 KiB.
- A rule has up to 100 different parts, each counted up to 1,000 times.
- The work limit on a markdown or a restoration is a million price drops, or 200 million additions of a
  rule's parts. Only a loop of rules that keeps lowering its own prices is stopped by it.
- Changes *take turns*, which means that the service makes one at a time, even if several copies of it
  are running. A markdown of 100,000 items keeps the others waiting for some seconds. A change that has
  waited 30 seconds gets 503, and isn't saved. Reads don't wait.

## What's proved
`stet prove` proves these for every input:
- After a markdown, every rule in the store holds, every ending is allowed, and the marked item costs at
  most what was asked. No price has risen, is below its floor, or has dropped further than it had to.
  The total cost is exactly what the stock loses.
- A floor is only blamed if the markdown is impossible, and the chain's rules alone make it so. Each
  link follows from those before it and leads to the last, before any repeats of a loop are left out.
- A restoration only raises covered items, and never above a regular price or another markdown's hold.
  Afterwards every rule holds, every ending is allowed, and no covered item is cheaper than it has to
  be. The value and `still_reduced` are worked out exactly. Only a running markdown can be restored.
- A proposal records and shows the changes that were worked out for it. Only one that's still waiting
  is applied, at the prices that the manager saw, and for a markdown at no greater cost.
- A revision never lowers a price. It only raises a price, or lowers a floor, if it named the current
  one. A correction is only saved if it's from the item's price to its regular price.
- A price check writes nothing, and no change writes until it has its turn. A buyer's routes only
  change an item by adding or revising it.

These proofs are about the rows that the program reads and sends, and not about what its SQL does. They
suppose that the store was in order beforehand, as src/catalog.stet spells out. They also allow a
possible markdown or restoration to be refused as `unsettled`, or if it reaches over 92,000 items, as
`cost_too_large`.

The database checks every change as well. It refuses one that breaks a rule, an ending or a floor, ends
a markdown twice, or alters an accepted markdown's or restoration's own row. An acceptance is undone
unless the database reports just the new prices that were worked out.

## What's only tested
`stet test --scripts` tests the rest:
- The SQL finds the right rules, covered items, regular prices and holds. Requests are read correctly,
  and the saved totals, replies, price checks and retagging lists are right. To test those, generated
  days at the store are compared with a plain model.
- Ending every markdown, in any order, puts every price back, so long as no restoration is refused.
- Only a loop reaches the work limit. That's proved once the rules are sorted, but the sorting isn't.
- Each role is kept to its routes, and only a manager is shown a proposal or a recorded cost, though a
  gap in the ids shows that something was proposed. A new token ends the account's last.
- Nothing that buyers send leaves a SKU cheaper, or dearer without naming its price.
- Changes never overlap, and an acceptance happens whole and once, through races, crashes and lost
  replies. A price check never shows half of one, and a new retagging list is always at the top.
- Reads don't wait for changes, and data from earlier releases still works.
- The built program copes with a markdown of 100,000 items, and with 300,000 rules that name one item.
  A price check doesn't slow down as other items are marked down. The scripts in test/ print the times.
