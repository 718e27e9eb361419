#!/usr/bin/env python3
"""Has the built server share one payment among 50,000 corrections of the largest size, each for a
different member, and then reverse it. Each screen that shows it has to open before and after."""
from decimal import Decimal
from support.plan import LONGEST_NAME, LONGEST_NOTE, TODAY, largest_corrections, new_plan

COUNT = 50_000


def charge(admin, clerk):
    admin.enter_two_prices()
    admin.call("employers/rename", id=clerk.employer_id, name={"was": "Mill", "now": LONGEST_NAME})
    clerk.hand_in(largest_corrections(COUNT, missed="100.00"))

    quote = admin.call("corrections/get", employer_id=clerk.employer_id, number=1)["row"]["quote"]
    ids = [{"employer_id": clerk.employer_id, "number": i + 1} for i in range(COUNT)]
    previews = [{"version": {"id": it, "revision": 1}, "quote": quote} for it in ids]
    for start in range(0, COUNT, 1000):
        admin.call("review/accept", seen=previews[start : start + 1000])


def check_balances(person, employer_id, is_paid):
    figures = ("6000000.00", "0.00") if is_paid else ("0.00", "6000000.00")
    [summary], [balance] = person.call("statements/list"), person.call("balances/list")
    statement = person.call("statements/get", employer_id=employer_id, month=summary["month"])
    listed = person.call("payments/list", employer_id=employer_id)
    for shown in [summary, balance, statement["summary"], listed["balance"]]:
        assert (shown["paid"], shown["outstanding"]) == figures
    assert len(statement["rows"]) == COUNT

    shares = person.call("corrections/get", employer_id=employer_id, number=COUNT)["shares"]
    assert [share["units"] for share in shares] == (["10.0000"] if is_paid else [])


def check_credits(person, payment, is_reversed):
    receipt = person.call("payments/get", **payment)
    assert len(receipt["credits"]) == COUNT and bool(receipt["row"].get("reversed")) == is_reversed
    assert sum(Decimal(credit["units"]) for credit in receipt["credits"]) == 500_000
    assert receipt["row"]["units"] == "500000.0000"
    assert receipt["row"]["total"] == {"shortfall": "5000000.00", "growth": "1000000.00"}


with new_plan() as (admin, clerk):
    charge(admin, clerk)
    transfer = dict(amount="6000000.00", arrived=TODAY, reference=LONGEST_NAME)
    preview = admin.call("recording/preview", employer_id=clerk.employer_id, transfer=transfer)
    payment = admin.call("recording/record", seen=preview)
    for is_reversed in [False, True]:
        if is_reversed:
            admin.call("recording/reverse", reason=LONGEST_NOTE, **payment)
        for person in [admin, clerk]:
            check_credits(person, payment, is_reversed)
            check_balances(person, clerk.employer_id, is_paid=not is_reversed)
