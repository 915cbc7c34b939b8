# Markdowns That Spread

An HTTP service on Postgres that follows one markdown through a department store's price rules.
Buyers record rules that keep a price below another, or below a sum of others. A manager proposes a
markdown, sees every price that has to follow it and the total cost, and accepts it. The back room
then gets a retagging list, grouped by shelf. All money is in whole cents.

## Running it
Build it with `stet build`, which writes tmp/main. It needs Postgres 14 or later, at the address in
DATABASE_URL, and creates its own tables. Without that setting, this starts a development database:

    export ADMIN_TOKEN=$(openssl rand -hex 16)
    kit/bin/with-database tmp/main &

It listens on 127.0.0.1:8080, unless HOST or PORT says otherwise. Once it's ready, try it as the
admin, who may do everything:

    api() { path=$1; shift; curl -s "127.0.0.1:8080$path" -H "Authorization: Bearer $ADMIN_TOKEN" "$@"; echo; }

    api /endings -X PUT --json '{"endings": [49, 99]}'
    api /items --json '{"sku": "large", "name": "Large saucepan", "shelf": "B2", "price_cents": 4999, "floor_cents": 1500, "on_hand": 10}'
    api /items --json '{"sku": "small", "name": "Small saucepan", "shelf": "A1", "price_cents": 3499, "floor_cents": 1000, "on_hand": 20}'
    api /items --json '{"sku": "set", "name": "Boxed set", "shelf": "B2", "price_cents": 7999, "floor_cents": 4000, "on_hand": 3}'
    api /rules --json '{"name": "small-under-large", "sku": "small", "below": [{"sku": "large"}]}'
    api /rules --json '{"name": "set-under-pieces", "sku": "set", "below": [{"sku": "large"}, {"sku": "small"}]}'

    # Refused: the chain runs from large to small to the set, whose $38.99 is under its $40 floor.
    api /markdowns --json '{"sku": "large", "price_cents": 1999}'

    # Large goes to $29.99, small to $29.49 and the set to $58.99, at a cost of $373.
    api /markdowns --json '{"sku": "large", "price_cents": 3000}'
    api /markdowns/1/accept -X POST
    api /retag-lists/1

    # Give someone an account, and then their bearer token.
    api /accounts --json '{"name": "rob", "role": "back_room"}'
    api /accounts/2/token -X POST

## Routes
The roles are `back_room`, `buyer`, `manager` and `admin`. Each may do all that those before it may.

| Route | Lowest role | What it does |
|-|-|-|
| `GET /retag-lists`, `/retag-lists/:id` | back_room | Lists accepted markdowns, latest first, or shows what one needs retagged |
| `GET /endings` | back_room | Shows the allowed endings. A new store has only 99 |
| `PUT /endings` | buyer | Replaces them |
| `POST`, `GET /items` | buyer | Adds an item, or lists them |
| `GET`, `PATCH`, `DELETE /items/:sku` | buyer | Shows, revises or removes one |
| `POST`, `GET /rules` | buyer | Adds a rule, or lists them. `?sku=` picks those that name an item. Each part in `below` may have a `count`, as for a set of four plates |
| `DELETE /rules/:name` | buyer | Removes one |
| `POST`, `GET /markdowns` | manager | Proposes a markdown, which moves no price, or lists them |
| `GET`, `DELETE /markdowns/:id` | manager | Shows one with its changes and cost, or withdraws a proposal |
| `POST /markdowns/:id/accept` | manager | Applies it. A repeat changes nothing |
| `POST /accounts`, `/accounts/:id/token` | admin | Adds an account, or gives it a new token and ends its last |
| `GET /healthz` | anyone | Says whether the server is ready |

A list has `items` and, if there are more, a `next` to pass as `?after=`. An error has an `error`
message, and the store's own refusals have a `code`. These are a markdown's:

| Status and code | Meaning |
|-|-|
| 422 `below_floor` | `chain` runs from the marked item to one that would fall below its floor. Each link has the `rule` that forced it, the most that the rule allows, the rounded price and the floor |
| 422 `unsettled` | The rules were still lowering prices at the work limit. `chain` shows which |
| 409 `not_lower` | The price asked isn't below the item's |
| 409 `stale` | Since it was proposed, its changes have come to differ or its cost has risen. Propose it again |

## What's proved, checked and tested
**Proved,** for any items, rules and endings that the calculation is given, even rules in a loop:
- In the prices that it works out, every rule holds, every ending is allowed, the marked item costs
  at most what was asked, and nothing has risen or is below its floor.
- No other prices that meet those conditions leave any item dearer.
- It only blames a floor if no such prices exist.
- The changes that it lists are exactly the prices that moved, and the total cost is exactly the
  value that the stock loses.
- The test that an acceptance has to pass only lets through the same items at the same new prices as
  were shown, at no greater cost.

**Checked by the database** at every commit: every rule holds, every price has an allowed ending, and
none is below its floor.

**Only tested:**
- Loading the items and rules that a markdown can reach, saving its prices, and writing the replies.
  Generated sequences of rules and markdowns are compared with a plain model.
- That a markdown finishes within the work limit, and that an unchanged proposal can be accepted.
- The chain that's shown, the retagging lists, and what each role may call.
- That an acceptance is whole and happens once, through races, crashes and lost replies.
- Size. test/large_store.py runs markdowns that change 10,000 prices, which take under a second.
  With 100,000, a proposal took about 2 seconds and its acceptance about 10.
