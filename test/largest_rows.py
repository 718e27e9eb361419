#!/usr/bin/env python3
"""Checks that a clerk can't shut anyone out of a screen of the built server, by handing in many
corrections that are each as large as they may be. None is ever deleted, so it would be for good."""
from datetime import datetime, timezone
from support.plan import new_plan

COUNT = 32_000
ORDERS = ["details.member_name", "employer", "id.number", "details.missed", "quote.cost.growth", "owed"]

with new_plan() as (admin, clerk):
    mill, this_month = clerk.employer_id, f"{datetime.now(timezone.utc):%Y-%m}"
    admin.call("prices/add_batch", batch=[dict(month=it, price="10") for it in ["2020-01", this_month]])
    details = dict(member_name="𠮷" * 100, note="𠮷" * 500, month="2020-01", missed="5.00")
    clerk.hand_in([dict(details, member_number=f"M{i}") for i in range(COUNT + 1)])
    first = admin.call("corrections/get", employer_id=mill, number=1)["row"]
    admin.call("review/accept", seen=[{"version": first["version"], "quote": first["quote"]}])

    for person in [admin, clerk]:
        [summary] = person.call("statements/list")
        assert len(person.call("statements/get", employer_id=mill, month=summary["month"])["rows"]) == 1
        for stage, count in [("waiting", COUNT), ("returned", 0), ("accepted", 1), ("withdrawn", 0)]:
            assert person.call("ledger/list", stage=stage, query={})["page"]["total"] == count

    for order in ORDERS:
        query = {"sort": order, "search": "𠮷", "page_size": 1000}
        assert len(admin.call("ledger/list", stage="waiting", query=query)["page"]["rows"]) == 1000

    assert len(clerk.call("filing/members")) == COUNT + 1
