#!/usr/bin/env python3
"""Runs markdowns and restorations that reach a whole large store through the built program.

SIZE sets how large it is.
"""
import os
import sys
from concurrent.futures import ThreadPoolExecutor, wait

sys.dont_write_bytecode = True
from harness import call, load_ladder, load_star, server, sql

SIZE = int(os.environ.get("SIZE", 10_000))


def mark_down_all(sku, price, drop):
    proposal = call("POST", "/markdowns", {"sku": sku, "price_cents": price}, 201)
    assert proposal["total_cost_cents"] == (SIZE + 1) * drop * 2
    accepted = call("POST", f"/markdowns/{proposal['id']}/accept")
    assert accepted["changes"] == proposal["changes"]
    shelves = call("GET", f"/retag-lists/{proposal['id']}")["shelves"]
    tags = [tag for shelf in shelves for tag in shelf["items"]]
    assert len(shelves) == 100 and len(tags) == SIZE + 1
    assert all(tag["old_price_cents"] - tag["price_cents"] == drop for tag in tags)
    return proposal["id"]


def end(markdown_id):
    proposal = call("POST", "/restorations", {"markdown_id": markdown_id}, 201)
    accepted = call("POST", f"/restorations/{proposal['id']}/accept")
    assert accepted == {**proposal, "accepted_at": accepted["accepted_at"]}
    assert call("GET", f"/restorations/{proposal['id']}") == accepted
    shelves = call("GET", f"/retag-lists/{proposal['id']}")["shelves"]
    tags = {tag["sku"]: tag["price_cents"] for shelf in shelves for tag in shelf["items"]}
    assert tags == {change["sku"]: change["new_price_cents"] for change in accepted["changes"]}
    return accepted


def everything_below_one_item():
    load_star("star", SIZE)
    mark_down_all("star0", 4099, drop=1000)

    # Every item rises, and is still reduced too.
    ended = end(mark_down_all("star0", 3099, drop=1000))
    assert ended["value_restored_cents"] == (SIZE + 1) * 1000 * 2
    assert len(ended["changes"]) == len(ended["still_reduced"]) == SIZE + 1


def one_long_ladder():
    load_ladder("rung", SIZE)
    refused = call("POST", "/markdowns", {"sku": "rung0", "price_cents": SIZE * 100 - 1}, 422)
    assert [link["sku"] for link in refused["chain"]] == [f"rung{n}" for n in range(SIZE + 1)]
    ended = end(mark_down_all("rung0", SIZE * 100 + 99, drop=100))
    assert ended["value_restored_cents"] == (SIZE + 1) * 100 * 2 and ended["still_reduced"] == []


def every_item_on_a_sale_of_its_own():
    load_star("held", SIZE, price=2999)
    sql(f"""
        with added as (
          insert into markdown (sku, asked_cents, total_cost_cents, accepted_at)
          select 'held' || n, 2999, 4000, now() from generate_series(1, {SIZE}) n returning id, sku)
        insert into price_change (markdown_id, sku, old_price_cents, new_price_cents, on_hand)
          select id, sku, 4999, 2999, 2 from added
        """)
    sale = call("POST", "/markdowns", {"sku": "held0", "price_cents": 2099}, 201)["id"]
    call("POST", f"/markdowns/{sale}/accept")
    still_reduced = end(sale)["still_reduced"]
    assert [item["price_cents"] for item in still_reduced] == [2999] * SIZE
    assert call("GET", "/markdowns?running=false")["items"][0]["id"] == sale


def the_widest_rule():
    below = [{"sku": f"star{n}", "count": 1000} for n in range(1, 101)]
    item = {"name": "\N{PACKAGE}" * 200, "shelf": "S" * 200, "floor_cents": 1, "on_hand": 1_000_000}
    call("POST", "/items", {**item, "sku": "p" * 64, "price_cents": 99_999_999}, 201)
    call("POST", "/rules", {"name": "pallet", "sku": "p" * 64, "below": below}, 201)
    proposal = call("POST", "/markdowns", {"sku": "star0", "price_cents": 299}, 201)
    assert proposal["changes"][0]["new_price_cents"] == 199 * 100 * 1000 - 1


def many_sets_of_the_most_pieces():
    load_star("piece", 2000)
    sql("""
        insert into item (sku, name, shelf, price_cents, floor_cents, on_hand)
          select 'set' || n, 'Set ' || n, 'Sets', 490099, 99, 1 from generate_series(1, 3000) n;
        insert into rule (name, sku) select 'set' || n, 'set' || n from generate_series(1, 3000) n;
        insert into rule_part (rule_name, sku, count)
          select 'set' || n, 'piece' || 1 + (7 * n + at) % 2000, 1
          from generate_series(1, 3000) n, generate_series(1, 100) at;
        analyze item, rule, rule_part
        """)
    proposal = call("POST", "/markdowns", {"sku": "piece0", "price_cents": 4099}, 201)
    assert len(proposal["changes"]) == 5001
    assert call("POST", f"/markdowns/{proposal['id']}/accept")["changes"] == proposal["changes"]
    assert call("GET", "/items/set3000")["price_cents"] == 100 * 3999 - 1
    assert end(proposal["id"])["value_restored_cents"] == proposal["total_cost_cents"]


def a_loop_that_never_settles():
    # The loop takes 500,000 rounds to reach its floor, and everything below star0 depends on it.
    for sku, price in [("ring", 49_999_999), ("boxed", 50_000_099), ("box", 999)]:
        item = {"name": sku, "shelf": "J1", "floor_cents": 1, "on_hand": 1}
        call("POST", "/items", {**item, "sku": sku, "price_cents": price}, 201)
    for sku, below in [("ring", ["boxed"]), ("boxed", ["ring", "box"]), ("star0", ["ring"])]:
        rule = {"name": f"loop-{sku}", "sku": sku, "below": [{"sku": part} for part in below]}
        call("POST", "/rules", rule, 201)
    refused = call("POST", "/markdowns", {"sku": "box", "price_cents": 99}, 422)
    assert refused["code"] == "below_floor"
    assert {link["sku"] for link in refused["chain"]} == {"box", "ring", "boxed"}

    # At twice the price, it would take twice as many.
    call("DELETE", "/rules/loop-boxed", status=204)
    call("PATCH", "/items/boxed", {"price_cents": 99_999_999, "replaces_price_cents": 50_000_099})
    call("PATCH", "/items/ring", {"price_cents": 99_999_899, "replaces_price_cents": 49_999_999})
    below = [{"sku": "ring"}, {"sku": "box"}]
    call("POST", "/rules", {"name": "loop-boxed", "sku": "boxed", "below": below}, 201)
    refused = call("POST", "/markdowns", {"sku": "box", "price_cents": 99}, 422)
    assert refused["code"] == "unsettled"
    assert {link["sku"] for link in refused["chain"]} == {"box", "ring", "boxed"}


def accept_during(sku, price, other_write):
    """Calls other_write(1), other_write(2) and so on until the markdown has been accepted."""
    proposal = call("POST", "/markdowns", {"sku": sku, "price_cents": price}, 201)
    writes = 0
    with ThreadPoolExecutor() as pool:
        accepting = pool.submit(call, "POST", f"/markdowns/{proposal['id']}/accept")
        while wait([accepting], timeout=0.5).not_done:
            writes += 1
            other_write(writes)
    assert len(accepting.result()["changes"]) == len(proposal["changes"])
    return writes


def markdowns_while_the_store_is_open():
    # An acceptance has to take seconds, since the database library helps a quick one past conflicts.
    size = 60_000
    load_star("open", size)
    item = {"name": "New", "shelf": "N1", "price_cents": 999, "floor_cents": 1, "on_hand": 1}
    accept_during("open0", 4099, lambda n: call("POST", "/items", {**item, "sku": f"new{n}"}, 201))

    sales = accept_during("open0", 3099,
                          lambda n: call("PATCH", f"/items/open{size - n}", {"on_hand": 1}))
    for n in range(1, sales + 1):
        sold = call("GET", f"/items/open{size - n}")
        assert (sold["price_cents"], sold["on_hand"]) == (2999, 1)


def acceptances_side_by_side():
    size = 1200
    sql(f"""
        insert into item (sku, name, shelf, price_cents, floor_cents, on_hand)
          select 'lone' || n, 'Item ' || n, 'L1', 999, 1, 1 from generate_series(1, {size}) n
        """)
    ids = [call("POST", "/markdowns", {"sku": f"lone{n}", "price_cents": 799}, 201, True)["id"]
           for n in range(1, size + 1)]
    seen, readings = set(), 0
    with ThreadPoolExecutor(8) as pool:
        accepting = [pool.submit(call, "POST", f"/markdowns/{id}/accept", is_quiet=True) for id in ids]
        while not all(each.done() for each in accepting):
            page = [each["id"] for each in call("GET", "/retag-lists", is_quiet=True)["items"]]
            were_seen = [id in seen for id in page]
            assert were_seen == sorted(were_seen), f"a new list is below an old one in {page}"
            seen.update(page)
            readings += 1
    assert all(each.result()["accepted_at"] for each in accepting)
    print(f"{size} acceptances during {readings} readings", flush=True)


with server():
    acceptances_side_by_side()
    everything_below_one_item()
    one_long_ladder()
    every_item_on_a_sale_of_its_own()
    the_widest_rule()
    many_sets_of_the_most_pieces()
    a_loop_that_never_settles()
    markdowns_while_the_store_is_open()
