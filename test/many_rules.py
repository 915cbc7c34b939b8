#!/usr/bin/env python3
"""Times the pages of an item's rules in the built program, when very many rules name it.

SIZE sets how many do.
"""
import itertools
import os
import sys
import time

sys.dont_write_bytecode = True
from harness import call, load_ladder, load_star, server, sql

SIZE = int(os.environ.get("SIZE", 300_000))


def page(query, is_quiet=False):
    began = time.monotonic()
    found = call("GET", f"/rules?{query}", is_quiet=is_quiet)
    assert time.monotonic() - began < 1, f"?{query} was slow"
    return [rule["name"] for rule in found["items"]], found.get("next")


def everything_below_one_item():
    # Nothing here is changed, and checking each row as it's loaded would take most of a minute.
    sql("alter table item disable trigger user; alter table rule disable trigger user")
    load_star("s", SIZE)
    load_ladder("a", 10_000)
    names = sorted(f"s{n}" for n in range(1, SIZE + 1))
    first, after = page("sku=s0&limit=3")
    assert first == names[:3] and page(f"sku=s0&limit=3&after={after}")[0] == names[3:6]
    assert page("sku=s5") == (["s5"], None)
    assert page("sku=s0")[0] == names[:100]


def add_rules(hub, names, is_part):
    """Adds an item, and rules with these names. It's a part of those that `is_part` picks."""
    sql(f"""
        insert into item (sku, name, shelf, price_cents, floor_cents, on_hand) values
          ('{hub}', 'Item', 'A1', 499, 1, 1), ('{hub}-dear', 'Item', 'A1', 999, 1, 1),
          ('{hub}-cheap', 'Item', 'A1', 99, 1, 1);
        create temporary table named as
          select name, {is_part} as is_part from unnest(array{names}) with ordinality listed (name, n);
        insert into rule (name, sku)
          select name, case when is_part then '{hub}-cheap' else '{hub}' end from named;
        insert into rule_part (rule_name, sku, count)
          select name, case when is_part then '{hub}' else '{hub}-dear' end, 1 from named
        """)


def all_pages(sku):
    names, after = page(f"sku={sku}")
    while after is not None:
        more, after = page(f"sku={sku}&after={after}", is_quiet=True)
        names += more
    return names


def every_page_however_an_item_is_named():
    # An item is a part of its rules, is limited by them, or both. Their names come before the
    # others', among them or after them. They're listed before Postgres has analyzed them, and after.
    shapes = itertools.product(["true", "false", "n % 2 = 0"], ["0", "s", "z"])
    for at, (is_part, prefix) in enumerate(shapes):
        names = sorted(f"{prefix}{n:05}hub{at}" for n in range(5000))
        add_rules(f"hub{at}", names, is_part)
        assert all_pages(f"hub{at}") == names
        sql("analyze rule, rule_part")
        assert all_pages(f"hub{at}") == names


with server():
    everything_below_one_item()

# With the least memory that Postgres allows, a few thousand rules do what very many would.
sql("select format('alter database %I set work_mem = 64', current_database()) \\gexec")
with server():
    every_page_however_an_item_is_named()
