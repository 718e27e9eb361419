#!/usr/bin/env python3
"""Checks that a clerk can't shut anyone out of a screen of the built server, by handing in all the
corrections that a month allows, each as large as it may be. None is ever deleted, so it would be
for good."""
from support.plan import LONGEST_NAME, largest_corrections, new_plan

COUNT = 50_000
ORDERS = [
    "details.member_name", "employer", "id.number", "details.month", "details.missed", "quote.cost.growth", "owed"
]


def accept(admin, count):
    admin.accept(admin.call("ledger/list", stage="waiting", query={"page_size": count})["page"]["rows"])


def check_screens(admin, clerk, accepted):
    counts = {"waiting": COUNT - accepted, "returned": 0, "accepted": accepted, "withdrawn": 0}
    for person in [admin, clerk]:
        [summary] = person.call("statements/list")
        statement = person.call("statements/get", employer_id=clerk.employer_id, month=summary["month"])
        assert summary["count"] == len(statement["rows"]) == accepted
        assert summary["total"] == {"shortfall": f"{accepted * 1_000_000}.00", "growth": f"{accepted * 200_000}.00"}
        for stage, count in counts.items():
            assert person.call("ledger/list", stage=stage, query={})["page"]["total"] == count

    fullest = max(counts, key=counts.get)
    for order in ORDERS:
        for query in [{"sort": order, "search": "𠮷"}, {"sort": f"-{order}"}]:
            page = admin.call("ledger/list", stage=fullest, query=dict(query, page_size=1000))["page"]
            assert len(page["rows"]) == 1000

    assert len(clerk.call("filing/members")) == COUNT


with new_plan() as (admin, clerk):
    admin.enter_two_prices()
    admin.call("employers/rename", id=clerk.employer_id, name={"was": "Mill", "now": LONGEST_NAME})
    clerk.hand_in(largest_corrections(COUNT))

    accept(admin, 1)
    check_screens(admin, clerk, accepted=1)
    for _ in range(COUNT // 1000):
        accept(admin, 1000)
    check_screens(admin, clerk, accepted=COUNT)
