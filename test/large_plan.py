#!/usr/bin/env python3
"""Gives the built server the largest import that it allows, and then 20,000 more corrections.
Its totals are compared with ones that are worked out here, in exact fractions."""
import math
from fractions import Fraction
from support.plan import LARGEST_AMOUNT, LONGEST_NAME, LONGEST_NOTE, THIS_MONTH, new_plan


def check_totals(admin, clerk):
    months = [f"{2000 + i // 12}-{i % 12 + 1:02}" for i in range(240)]
    prices = {month: f"{5 + i % 31}.{i * 3571 % 10000:04}" for i, month in enumerate(months)}
    prices[THIS_MONTH] = "27.1828"
    admin.enter_prices(prices)

    def owed(row):
        missed = Fraction(row["missed"])
        units = missed / Fraction(prices[row["month"]])
        return max(missed, Fraction(math.ceil(units * Fraction(prices[THIS_MONTH]) * 100), 100))

    rows = [
        {
            "member_number": f"M{i // 20}",
            "member_name": f"Member {i // 20}",
            "month": months[i % 240],
            "missed": f"{1 + i * 37 % 2000}.{i % 100:02}",
        }
        for i in range(20_500)
    ]
    for row in rows[:500]:
        row.update(member_name=LONGEST_NAME, note=LONGEST_NOTE, missed=LARGEST_AMOUNT)
    clerk.hand_in(rows)

    waiting = admin.call("ledger/list", stage="waiting", query={"page_size": 1000})
    assert waiting["page"]["total"] == len(rows)
    assert sum(map(Fraction, waiting["total"].values())) == sum(map(owed, rows))

    page = waiting["page"]["rows"]
    admin.accept(page)
    [statement] = clerk.call("statements/list")
    assert statement["count"] == 1000
    assert sum(map(Fraction, statement["total"].values())) == sum(owed(r["details"]) for r in page)


with new_plan() as (admin, clerk):
    check_totals(admin, clerk)
