#!/usr/bin/env python3
"""Times reads in the built program while a large markdown is accepted and other changes wait for it.

SIZE sets how many items the markdown reaches.
"""
import os
import sys
import time
from concurrent.futures import ThreadPoolExecutor, wait

sys.dont_write_bytecode = True
from harness import call, load_star, server

SIZE = int(os.environ.get("SIZE", 100_000))


def slowest_read(path, accepting):
    """Reads the path again and again, until the acceptance is over."""
    times = []
    while wait([accepting], timeout=0.02).not_done:
        began = time.monotonic()
        call("GET", path, is_quiet=True)
        times.append(time.monotonic() - began)
    return max(times)


def reads_during_acceptances():
    call("PUT", "/endings", {"endings": [49, 99]})
    load_star("s", SIZE)
    kettle = {"name": "Kettle", "shelf": "A1", "price_cents": 4999, "floor_cents": 1, "on_hand": 1}
    call("POST", "/items", {**kettle, "sku": "kettle"}, 201)
    earlier = call("POST", "/markdowns", {"sku": "kettle", "price_cents": 3999}, 201)["id"]
    call("POST", f"/markdowns/{earlier}/accept")
    paths = ["/items/kettle/price-check", "/items/kettle", "/endings", "/rules",
             f"/markdowns/{earlier}", f"/retag-lists/{earlier}"]

    for price, revisions in [(4099, 13), (3099, 40), (2099, 100)]:
        sale = call("POST", "/markdowns", {"sku": "s0", "price_cents": price}, 201)["id"]
        with ThreadPoolExecutor(1 + revisions + len(paths)) as pool:
            accepting = pool.submit(call, "POST", f"/markdowns/{sale}/accept")
            reading = [pool.submit(slowest_read, path, accepting) for path in paths]
            time.sleep(0.3)
            # Less stock can't make the markdown stale, even if a revision gets in first.
            revising = [pool.submit(call, "PATCH", f"/items/s{n}", {"on_hand": 1}, is_quiet=True)
                        for n in range(1, revisions + 1)]

        assert len(accepting.result()["changes"]) == SIZE + 1
        assert all(each.result()["on_hand"] == 1 for each in revising)
        slowest = max(each.result() for each in reading)
        print(f"{slowest:6.2f}s for the slowest read, with {revisions} revisions waiting", flush=True)
        assert slowest < 1, "a read waited for the acceptance"


with server():
    reads_during_acceptances()
