#!/usr/bin/env python3
"""Uses the largest demo while Postgres's statistics are those of other demos."""
import os
import subprocess

from service import ADMIN, MASTER_DAY, add_account, call, running, slowest

TABLES = ["master_record", "story", "story_record", "demo", "demo_story", "demo_record"]
LARGE = [f"large-{n}" for n in range(7)]
MAX_SECONDS = 1.5


def sql(*statements):
    command = ["psql", os.environ["DATABASE_URL"], "-XqAt", "-v", "ON_ERROR_STOP=1"]
    return subprocess.check_output(command + [f"--command={each}" for each in statements], text=True)


def record(key, parent=None):
    return {"key": key, "parent": parent, "title": key, "opened_on": str(MASTER_DAY)}


def put_story(name, keys):
    call(ADMIN, "PUT", f"/stories/{name}", {"title": name, "records": keys}, 204)


def fill_master():
    """The large stories need 1,666 chains of an order, an invoice and a case, and their customer."""
    call(ADMIN, "PUT", "/master", {"day": str(MASTER_DAY)}, 204)
    customers = [record("customer-acme"), record("customer-bolt")]
    call(ADMIN, "POST", "/master/records", {"records": customers})
    put_story("bolt", ["customer-bolt"])
    for at, name in enumerate(LARGE):
        numbers = range(at * 238, (at + 1) * 238)
        records = [record(f"order-{n}", "customer-acme") for n in numbers]
        records += [record(f"invoice-{n}", f"order-{n}") for n in numbers]
        records += [record(f"case-{n}", f"invoice-{n}") for n in numbers]
        call(ADMIN, "POST", "/master/records", {"records": records})
        put_story(name, [f"case-{n}" for n in numbers])


def make_demo(presenter, stories, label=None):
    body = {"name": "A demo", "size_limit": 5000, "stories": stories}
    return f"/demos/{call(presenter, 'POST', '/demos', body, 201, label)['id']}"


def use_largest_demo(presenter):
    demo = make_demo(presenter, LARGE, "make")
    for _ in range(2):
        assert call(presenter, "POST", f"{demo}/reset", label="reset")["size"] == 4999
    assert call(presenter, "PATCH", demo, {"stories": LARGE[:1]}, label="drop stories")["size"] == 715
    assert call(presenter, "PATCH", demo, {"stories": LARGE}, label="add stories")["size"] == 4999
    call(presenter, "DELETE", demo, expect=204, label="delete")
    assert max(slowest.values()) < MAX_SECONDS, dict(slowest)


def main():
    with running():
        sql(*[f"alter table {table} set (autovacuum_enabled = false)" for table in TABLES])
        fill_master()
        ann = add_account("ann", "presenter")
        for _ in range(60):
            make_demo(ann, ["bolt"])
        sql(f"analyze {', '.join(TABLES)}")
        use_largest_demo(ann)


main()
