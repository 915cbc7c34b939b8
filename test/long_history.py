#!/usr/bin/env python3
"""Times price checks in the built program, before and after another item has many markdowns.

It has a database to itself, so that one item has nearly all of the changes. SALES sets how many.
"""
import os
import sys
import time

sys.dont_write_bytecode = True
from harness import call, server, sql

SALES = int(os.environ.get("SALES", 300_000))


def add_item(sku, sales, running):
    """Adds an item with this many markdowns, of which all but the last `running` have ended."""
    sql(f"""
        insert into item (sku, name, shelf, price_cents, floor_cents, on_hand)
          values ('{sku}', 'Item', 'A1', 999, 1, 1);
        with added as (
          insert into markdown (sku, asked_cents, total_cost_cents, accepted_at)
          select '{sku}', 999, 100, now() from generate_series(1, {sales}) returning id, sku)
        insert into price_change (markdown_id, sku, old_price_cents, new_price_cents, on_hand)
          select id, sku, 1099, 999, 1 from added;
        insert into restoration (markdown_id, value_restored_cents, accepted_at)
          select id, 0, now() from markdown where sku = '{sku}' order by id limit {sales - running};
        analyze item, markdown, price_change, restoration
        """)


def quickest_check(sku, running, regular=1099):
    """The quickest of several says the least about what else the machine is doing."""
    times = []
    for _ in range(15):
        began = time.monotonic()
        checked = call("GET", f"/items/{sku}/price-check", is_quiet=True)
        times.append(time.monotonic() - began)
        ids = [entry["id"] for entry in checked["markdowns"]]
        assert len(ids) == running and ids == sorted(ids, reverse=True)
        assert checked["regular_price_cents"] == regular
    print(f"{min(times) * 1000:7.1f} ms to check {sku}, with {running} running", flush=True)
    return min(times)


def before_the_other_item():
    """Returns how long each item's check takes, by SKU."""
    times = {}
    for sku, sales in [("seldom", 3), ("often", 3000)]:
        add_item(sku, sales, running=2)
        times[sku] = quickest_check(sku, 2)
    return times


def after_the_other_item(before):
    # Checking this one first, on a new server, tempts Postgres to keep its plan for the others.
    add_item("always", SALES, running=SALES // 3)
    quickest_check("always", SALES // 3)
    for sku, earlier in before.items():
        assert quickest_check(sku, 2) < 3 * earlier + 0.003, f"checking {sku} has slowed down"


def after_corrections(before):
    for sku, running in [("always", SALES // 3), ("seldom", 2), ("often", 2)]:
        corrected = call("PUT", f"/items/{sku}/regular-price", {"regular_price_cents": 999})
        assert len(corrected["markdowns"]) == running
    assert quickest_check("seldom", 2, 999) < 3 * before["seldom"] + 0.003, "it has slowed down"


with server():
    first_times = before_the_other_item()

with server():
    after_the_other_item(first_times)
    after_corrections(first_times)
