#!/usr/bin/env python3
"""Checks that a clerk can't shut anyone out of a screen of the built server, by handing in all the
corrections that a month allows, each as large as it may be. None is ever deleted, so it would be
for good."""
from datetime import datetime, timezone
from support.plan import new_plan

COUNT = 50_000
NAME = "𠮷" * 100
ORDERS = [
    "details.member_name", "employer", "id.number", "details.month", "details.missed", "quote.cost.growth", "owed"
]


def accept(admin, count):
    rows = admin.call("ledger/list", stage="waiting", query={"page_size": count})["page"]["rows"]
    admin.call("review/accept", seen=[{"version": it["version"], "quote": it["quote"]} for it in rows])


def check_screens(admin, clerk, accepted):
    counts = {"waiting": COUNT - accepted, "returned": 0, "accepted": accepted, "withdrawn": 0}
    for person in [admin, clerk]:
        [summary] = person.call("statements/list")
        statement = person.call("statements/get", employer_id=clerk.employer_id, month=summary["month"])
        assert summary["count"] == len(statement["rows"]) == accepted
        assert summary["total"] == {"shortfall": f"{accepted * 1_000_000}.00", "growth": f"{accepted * 200_000}.00"}
        for stage, count in counts.items():
            assert person.call("ledger/list", stage=stage, query={})["page"]["total"] == count

    fullest = max(counts, key=counts.get)
    for order in ORDERS:
        for query in [{"sort": order, "search": "𠮷"}, {"sort": f"-{order}"}]:
            page = admin.call("ledger/list", stage=fullest, query=dict(query, page_size=1000))["page"]
            assert len(page["rows"]) == 1000

    assert len(clerk.call("filing/members")) == COUNT


with new_plan() as (admin, clerk):
    prices = {"2020-01": "10", f"{datetime.now(timezone.utc):%Y-%m}": "12"}
    admin.call("prices/add_batch", batch=[dict(month=month, price=price) for month, price in prices.items()])
    admin.call("employers/rename", id=clerk.employer_id, name={"was": "Mill", "now": NAME})
    details = dict(member_name=NAME, note="𠮷" * 500, month="2020-01", missed="1000000.00")
    clerk.hand_in([dict(details, member_number=f"M{i:019}") for i in range(COUNT)])

    accept(admin, 1)
    check_screens(admin, clerk, accepted=1)
    for _ in range(COUNT // 1000):
        accept(admin, 1000)
    check_screens(admin, clerk, accepted=COUNT)
