#!/usr/bin/env python3
"""Runs the built server at each of its limits, and then with many callers at once."""
import concurrent.futures
import datetime
import time

from service import MASTER_DAY, add_account, call, key, put_story, running

KINDS = ["customer", "order", "invoice", "case"]


def chain(number, is_long):
    """A customer with an order, an overdue invoice and a case."""
    return [
        {
            "key": key(kind, number),
            "parent": key(KINDS[at - 1], number) if at else None,
            "title": "\U0001f9fe" * 200 if is_long else "Short",
            "notes": "n" * 2000 if is_long else "",
            "opened_on": str(MASTER_DAY - datetime.timedelta(40 - at)),
            "due_on": str(MASTER_DAY - datetime.timedelta(10)) if kind == "invoice" else None,
        }
        for at, kind in enumerate(KINDS)
    ]


def batch(number):
    """1,000 records. Those of the first 20 batches are as long as they can be."""
    chains = range(number * 250, (number + 1) * 250)
    return {"records": [record for each in chains for record in chain(each, number < 20)]}


def cases_of(chains):
    return [key("case", number) for number in chains]


def all_records(presenter, demo):
    records, after = [], ""
    while after is not None:
        page = call(presenter, "GET", f"{demo}/records?limit=200&after={after}", label="list")
        records += page["items"]
        after = page.get("next")
    return records


def fill_master(curator):
    call(curator, "PUT", "/master", {"day": str(MASTER_DAY)}, 204)
    for number in range(100):
        call(curator, "POST", "/master/records", batch(number), label="save a batch")
    call(curator, "POST", "/master/records", batch(100), 409)

    for number in range(20):
        put_story(curator, f"large-{number}", cases_of(range(number * 250, (number + 1) * 250)))
    for number in range(980):
        put_story(curator, f"small-{number}", cases_of(range(5000 + number * 5, 5005 + number * 5)))
    put_story(curator, "one-too-many", cases_of([0]), 409)


def longest_bodies(curator):
    """Sends each kind of body at its quotas, in the characters whose escapes in JSON are longest."""
    title = "\U0001f9fe" * 200
    presenter = add_account(title[:100], "presenter")
    for notes in ["é" * 1000, "\x01" * 2000]:
        fields = {"title": title, "notes": notes, "cents": 1 - 10**15}
        fields |= {"due_on": str(MASTER_DAY), "closed_on": str(MASTER_DAY)}
        records = [record | fields for record in batch(19)["records"]]
        saved = call(curator, "POST", "/master/records", {"records": records}, label="save a batch")
        assert saved["changed"] == 1000

        cases = [record["key"] for record in records[3::4]]
        story = {"title": title, "description": notes, "records": cases}
        call(curator, "PUT", "/stories/large-19", story, 204)

        body = {"name": title, "size_limit": 1001, "stories": ["large-19"]}
        demo = f"/demos/{call(presenter, 'POST', '/demos', body, 201)['id']}"
        call(presenter, "POST", f"{demo}/records", records[3] | {"key": key("case", "own")}, 201)
        call(presenter, "PATCH", f"{demo}/records/{cases[0]}", records[3], 204)
        assert [record["notes"] for record in all_records(presenter, demo)] == [notes] * 1001
        call(presenter, "DELETE", demo, expect=204)


def wait_out_midnight():
    """A demo's dates move at midnight UTC, which mustn't fall between two reads that are compared."""
    left = 86_400 - time.time() % 86_400
    if left < 30:
        time.sleep(left + 1)


def largest_demo(curator, presenter):
    body = {"name": "Large", "size_limit": 5000, "stories": [f"large-{n}" for n in range(20)]}
    made = call(presenter, "POST", "/demos", body, 201, "make the largest demo")
    assert [story["status"] for story in made["stories"]] == ["included"] * 5 + ["too_large"] * 15
    demo = f"/demos/{made['id']}"

    pinned = cases_of(range(0, 1250, 5))
    for each in pinned:
        call(presenter, "PUT", f"{demo}/records/{each}/pin", expect=204, label="pin")

    changed = batch(0)
    for record in changed["records"]:
        record["cents"] = 1
    call(curator, "POST", "/master/records", changed, label="change a batch")
    assert call(curator, "GET", "/stale-demos")["items"][0]["changed_stories"] == ["large-0"]

    after = call(presenter, "POST", f"{demo}/reset", label="reset the largest demo")
    records = all_records(presenter, demo)
    assert len(records) == after["size"] == 5000
    assert {record["key"] for record in records if record["is_pinned"]} == set(pinned)
    assert sum("cents" in record for record in records) == 800  # The other 200 were kept.
    due = str(datetime.date.fromisoformat(after["day"]) - datetime.timedelta(10))
    assert sum(record["is_overdue"] and record["due_on"] == due for record in records) == 1250
    assert call(curator, "GET", "/stale-demos")["items"][0]["changed_stories"] == ["large-0"]

    # Now every record is kept, and the last story has old copies too.
    for number in range(1250):
        call(presenter, "PUT", f"{demo}/records/{key('case', number)}/pin", expect=204)
    changed = {"records": [record | {"cents": 2} for record in batch(4)["records"]]}
    call(curator, "POST", "/master/records", changed, label="change a batch")
    before = all_records(presenter, demo)
    call(presenter, "POST", f"{demo}/reset", label="reset the largest demo, all kept")
    assert all_records(presenter, demo) == before
    stale = call(curator, "GET", "/stale-demos")
    assert stale["items"][0]["changed_stories"] == ["large-0", "large-4"]
    call(presenter, "DELETE", demo, expect=204, label="delete the largest demo")


def largest_change(presenter):
    """Swaps all 5,000 records for others, and then tries 15 stories against those."""
    names = [f"large-{n}" for n in range(20)]
    body = {"name": "Large", "size_limit": 5000, "stories": names[:5]}
    demo = f"/demos/{call(presenter, 'POST', '/demos', body, 201)['id']}"
    before = all_records(presenter, demo)

    body = {"stories": names[5:]}
    previewed = call(presenter, "POST", f"{demo}/preview", body, label="preview the largest change")
    assert all_records(presenter, demo) == before
    changed = call(presenter, "PATCH", demo, body, label="make the largest change")
    after = all_records(presenter, demo)
    assert changed == previewed and changed["size"] == 5000
    assert changed["removed"] == [record["key"] for record in before]
    assert changed["added"] == [record["key"] for record in after]

    changed = call(presenter, "PATCH", demo, {"stories": names}, label="change the largest demo's list")
    statuses = [story["status"] for story in changed["stories"]]
    assert statuses == ["too_large"] * 5 + ["included"] * 5 + ["too_large"] * 10
    assert all_records(presenter, demo) == after
    call(presenter, "PATCH", demo, {"size_limit": 4999}, 409)
    call(presenter, "DELETE", demo, expect=204)


def largest_restore(curator, presenter):
    """Restores the longest record in a full demo, whose 20 stories each needed 1,000 records."""
    names = [f"small-{n}" for n in range(960, 980)]  # There's no room for new stories.
    for at, name in enumerate(names):
        put_story(curator, name, cases_of(range(at // 4 * 250, (at // 4 + 1) * 250)))
    body = {"name": "Large", "size_limit": 5000, "stories": names}
    made = call(presenter, "POST", "/demos", body, 201)
    assert made["size"] == 5000 and all(story["status"] == "included" for story in made["stories"])
    demo = f"/demos/{made['id']}"
    before = all_records(presenter, demo)
    case = f"{demo}/records/{key('case', 1249)}"
    fresh = call(presenter, "GET", case)

    call(presenter, "PATCH", case, {"notes": "", "cents": 7}, 204)
    assert call(presenter, "POST", f"{case}/restore", label="restore an edited record") == fresh
    call(presenter, "DELETE", case, expect=204)
    assert call(presenter, "POST", f"{case}/restore", label="restore a deleted record") == fresh
    unneeded = f"{demo}/records/{key('case', 1250)}/restore"
    call(presenter, "POST", unneeded, expect=404, label="refuse a restore")
    assert all_records(presenter, demo) == before
    call(presenter, "DELETE", demo, expect=204)


def keep_editing(presenter, others):
    """Edits a small demo until the others' requests are done."""
    body = {"name": "Small", "size_limit": 100, "stories": ["small-0"]}
    demo = f"/demos/{call(presenter, 'POST', '/demos', body, 201)['id']}"
    invoice = f"{demo}/records/{key('invoice', 5000)}"
    cents = 0
    while concurrent.futures.wait(others, timeout=0.05).not_done:
        cents += 1
        call(presenter, "PATCH", invoice, {"cents": cents}, 204, "edit beside the largest demos")
    call(presenter, "DELETE", demo, expect=204)


def use_largest_demo(presenter):
    body = {"name": "Large", "size_limit": 5000, "stories": [f"large-{n}" for n in range(20)]}
    made = call(presenter, "POST", "/demos", body, 201, "make the largest demo among many")
    demo = f"/demos/{made['id']}"
    after = call(presenter, "POST", f"{demo}/reset", label="reset the largest demo among many")
    body = {"stories": body["stories"][5:]}
    changed = call(presenter, "PATCH", demo, body, label="make the largest change among many")
    assert made["size"] == after["size"] == len(changed["added"]) == 5000
    call(presenter, "DELETE", demo, expect=204)


def largest_demos_at_once():
    presenters = [add_account(f"large {n}", "presenter") for n in range(10)]
    editors = [add_account(f"small {n}", "presenter") for n in range(3)]
    with concurrent.futures.ThreadPoolExecutor(len(presenters) + len(editors)) as pool:
        large = [pool.submit(use_largest_demo, presenter) for presenter in presenters]
        small = [pool.submit(keep_editing, editor, large) for editor in editors]
        for each in large + small:
            each.result()


def hold_meetings(presenter):
    """Makes as many demos as a presenter may have, and checks that resets keep their pins."""
    body = {"name": "Small", "size_limit": 100, "stories": [f"small-{n}" for n in range(5)]}
    for number in range(100):
        made = call(presenter, "POST", "/demos", body, 201, "make a demo among many")
        if number % 5 == 0:
            demo = f"/demos/{made['id']}"
            invoice = f"{demo}/records/{key('invoice', 5000)}"
            call(presenter, "PATCH", invoice, {"cents": number}, 204)
            call(presenter, "PUT", f"{invoice}/pin", expect=204)
            call(presenter, "POST", f"{demo}/reset", label="reset a demo among many")
            assert call(presenter, "GET", invoice)["cents"] == number
    call(presenter, "POST", "/demos", body, 409)


def many_at_once(curator):
    presenters = [add_account(f"presenter {n}", "presenter") for n in range(8)]
    with concurrent.futures.ThreadPoolExecutor(len(presenters)) as pool:
        meetings = [pool.submit(hold_meetings, presenter) for presenter in presenters]
        for cents in range(20):
            change = {"records": [chain(5000, False)[0] | {"cents": cents}]}
            call(curator, "POST", "/master/records", change, label="change a record among many")
            time.sleep(0.1)
        for meeting in meetings:
            meeting.result()

    call(curator, "DELETE", "/stories/small-1", expect=204)
    stale = call(curator, "GET", "/stale-demos?limit=200&story=small-1", label="list stale demos")
    assert len(stale["items"]) == 200


def main():
    with running():
        curator = add_account("cy", "curator")
        fill_master(curator)
        longest_bodies(curator)
        wait_out_midnight()
        largest_demo(curator, add_account("ann", "presenter"))
        wait_out_midnight()
        largest_change(add_account("bo", "presenter"))
        wait_out_midnight()
        largest_restore(curator, add_account("di", "presenter"))
        largest_demos_at_once()
        many_at_once(curator)


main()
