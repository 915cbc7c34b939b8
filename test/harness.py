"""What the scripts in this folder share. It has no #! line, so it isn't run as one of them."""
import contextlib
import http.client
import json
import os
import subprocess
import time

TOKEN = "a token for this script only"


def call(method, path, body=None, status=200, is_quiet=False):
    connection = http.client.HTTPConnection("127.0.0.1", int(os.environ["PORT"]), timeout=120)
    headers = {"authorization": f"Bearer {TOKEN}", "content-type": "application/json"}
    began = time.monotonic()
    connection.request(method, path, None if body is None else json.dumps(body), headers)
    response = connection.getresponse()
    text = response.read()
    if not is_quiet:
        print(f"{time.monotonic() - began:6.2f}s {method} {path} {response.status}", flush=True)
    assert response.status == status, text[:500]
    return json.loads(text) if text else None


def wait_until_ready():
    for _ in range(600):
        try:
            return call("GET", "/endings")
        except ConnectionError:
            time.sleep(0.1)
    raise TimeoutError("the server didn't start")


@contextlib.contextmanager
def server():
    """Runs the built program for as long as the block does."""
    process = subprocess.Popen([os.environ["PROGRAM"]], env={**os.environ, "ADMIN_TOKEN": TOKEN})
    try:
        wait_until_ready()
        yield
    finally:
        process.terminate()
        process.wait()


def sql(statements):
    subprocess.run(["psql", "-q", "-1", "-v", "ON_ERROR_STOP=1", os.environ["DATABASE_URL"]],
                   input=statements, text=True, check=True)


def load(family, size, price, parent):
    """Adds items family0 to family{size}, each but the first with a rule that it's below another.

    `price` and `parent` are SQL for item n's price and the other item's number. This uses psql,
    since adding them by HTTP would take minutes.
    """
    sql(f"""
        insert into item (sku, name, shelf, price_cents, floor_cents, on_hand)
          select '{family}' || n, 'Item ' || n, 'Shelf ' || n % 100, {price}, 99, 2
          from generate_series(0, {size}) n;
        insert into rule (name, sku)
          select '{family}' || n, '{family}' || n from generate_series(1, {size}) n;
        insert into rule_part (rule_name, sku, count)
          select '{family}' || n, '{family}' || {parent}, 1 from generate_series(1, {size}) n;
        """)
    # Postgres would do this at some moment of its own, and its plans depend on the result.
    sql("analyze item, rule, rule_part")


def load_star(family, size, price=4999):
    """Adds family0 at 5099, and `size` more items that each have to be below it."""
    load(family, size, f"case when n = 0 then 5099 else {price} end", parent="0")


def load_ladder(family, size):
    """Adds family0, and `size` more items that each have to be below the last, and are $1 less."""
    load(family, size, f"({size} - n) * 100 + 199", parent="(n - 1)")
