#!/usr/bin/env python3
"""Times the pages of an item's rules in the built program, when very many rules name it.

SIZE sets how many do.
"""
import os
import sys
import time

sys.dont_write_bytecode = True
from large_store import call, load, run, sql

SIZE = int(os.environ.get("SIZE", 300_000))


def page(query):
    began = time.monotonic()
    found = call("GET", f"/rules?{query}")
    assert time.monotonic() - began < 1, f"?{query} was slow"
    return [rule["name"] for rule in found["items"]], found.get("next")


def everything_below_one_item():
    # Nothing here is changed, and checking each row as it's loaded would take most of a minute.
    sql("alter table item disable trigger user; alter table rule disable trigger user")
    load("s", "case when n = 0 then 5099 else 4999 end", "0", SIZE)
    load("a", "(10000 - n) * 100 + 199", "(n - 1)", 10_000)
    names = sorted(f"s{n}" for n in range(1, SIZE + 1))
    first, after = page("sku=s0&limit=3")
    assert first == names[:3] and page(f"sku=s0&limit=3&after={after}")[0] == names[3:6]
    assert page("sku=s5") == (["s5"], None)
    assert page("sku=s0")[0] == names[:100]


run(everything_below_one_item)
