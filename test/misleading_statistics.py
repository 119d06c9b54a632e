#!/usr/bin/env python3
"""Uses the largest demo while Postgres's statistics are those of other demos."""
import os
import subprocess
import time

from service import ADMIN, MASTER_DAY, add_account, call, key, put_story, running, slowest

TABLES = ["master_record", "story", "story_record", "demo", "demo_story", "demo_record"]
LARGE = [f"large-{n}" for n in range(7)]
MAX_SECONDS = 1.5

# Unlike the time, this is the same on any machine. A good plan reads about 25 rows for each of the
# demo's records in a request, and a bad one hundreds or thousands.
MAX_ROWS_PER_RECORD = 60

# The server's tables go in a schema that's made again for each history.
DATABASE = os.environ["DATABASE_URL"]
os.environ["DATABASE_URL"] += ("&" if "?" in DATABASE else "?") + "schema=history"


def sql(*statements):
    command = ["psql", DATABASE, "-XqAt", "-v", "ON_ERROR_STOP=1"]
    statements = ["set search_path = history", "set client_min_messages = warning", *statements]
    return subprocess.check_output(command + [f"--command={each}" for each in statements], text=True)


def record(key, parent=None):
    return {"key": key, "parent": parent, "title": "A record", "opened_on": str(MASTER_DAY)}


def fill_master():
    """The large stories need 1,666 chains of an order, an invoice and a case, and their customer."""
    call(ADMIN, "PUT", "/master", {"day": str(MASTER_DAY)}, 204)
    records = [record("customer-acme"), record("customer-bolt"), record("order-x", "customer-bolt")]
    call(ADMIN, "POST", "/master/records", {"records": records})
    put_story(ADMIN, "bolt", ["customer-bolt"])
    put_story(ADMIN, "pair", ["order-x"])
    for at, name in enumerate(LARGE):
        numbers = range(at * 238, (at + 1) * 238)
        records = [record(key("order", n), "customer-acme") for n in numbers]
        records += [record(key("invoice", n), key("order", n)) for n in numbers]
        records += [record(key("case", n), key("invoice", n)) for n in numbers]
        call(ADMIN, "POST", "/master/records", {"records": records})
        put_story(ADMIN, name, [key("case", n) for n in numbers])


def make_demo(presenter, stories, label=None):
    body = {"name": "A demo", "size_limit": 5000, "stories": stories}
    return f"/demos/{call(presenter, 'POST', '/demos', body, 201, label)['id']}"


def use_largest_demo(presenter):
    demo = make_demo(presenter, LARGE, "make")
    for _ in range(2):
        assert call(presenter, "POST", f"{demo}/reset", label="reset")["size"] == 4999
    assert call(presenter, "PATCH", demo, {"stories": LARGE[:1]}, label="drop stories")["size"] == 715
    assert call(presenter, "PATCH", demo, {"stories": LARGE}, label="add stories")["size"] == 4999
    call(presenter, "DELETE", demo, expect=204, label="delete")


def use_small_demo(presenter):
    """Postgres settles on one plan for a statement once it has run it a few times."""
    demo = make_demo(presenter, ["pair"])
    for _ in range(10):
        call(presenter, "PATCH", demo, {"stories": ["bolt"]})
        call(presenter, "PATCH", demo, {"stories": ["pair"]})
        call(presenter, "POST", f"{demo}/reset")
    call(presenter, "DELETE", demo, expect=204)


def rows_read():
    """A connection reports what it has read as it ends, so the server has to be stopped."""
    others = "select count(*) from pg_stat_activity where usename = user and datname = current_catalog"
    for _ in range(100):
        if int(sql(others)) == 1:
            break
        time.sleep(0.1)
    return int(sql("""
        select (select sum(seq_tup_read) from pg_stat_user_tables)
          + (select sum(idx_tup_read) from pg_stat_user_indexes)
        """))


def add_demos(count, stories):
    for number in range(count):
        if number % 60 == 0:
            presenter = add_account("bo", "presenter")
        make_demo(presenter, stories)


def one_record_after_a_large_demo():
    """Leaves a table of many empty pages."""
    demo = make_demo(ADMIN, LARGE)
    call(ADMIN, "POST", f"{demo}/reset")
    add_demos(1, ["bolt"])
    call(ADMIN, "DELETE", demo, expect=204)
    sql("vacuum demo_record")


HISTORIES = {
    "no demos": lambda: None,
    "one demo of one record": lambda: add_demos(1, ["bolt"]),
    "60 demos of one record": lambda: add_demos(60, ["bolt"]),
    "those and one of two": lambda: (add_demos(60, ["bolt"]), add_demos(1, ["pair"])),
    "250 demos of two records": lambda: add_demos(250, ["pair"]),
    "one large demo": lambda: add_demos(1, LARGE),
    "one record, after a large demo": one_record_after_a_large_demo,
}


def is_quick_after(make_demos, is_warm):
    sql("drop schema if exists history cascade", "create schema history")
    with running():
        sql(*[f"alter table {table} set (autovacuum_enabled = false)" for table in TABLES])
        fill_master()
        ann = add_account("ann", "presenter")
        make_demos()
        sql(f"analyze {', '.join(TABLES)}")

    before = rows_read()
    with running():
        if is_warm:
            use_small_demo(ann)
        use_largest_demo(ann)
        seconds = max(slowest.values())
    per_record = (rows_read() - before) // (6 * 4999)
    print(f"{per_record:6}    rows for each record in a request")
    return seconds < MAX_SECONDS and 0 < per_record < MAX_ROWS_PER_RECORD


def main():
    slow = []
    for name, make_demos in HISTORIES.items():
        for is_warm in [False, True]:
            case = f"Analyzed with {name}, on a {'used' if is_warm else 'new'} connection"
            print(case)
            if not is_quick_after(make_demos, is_warm):
                slow.append(case)
    assert not slow, slow


main()
