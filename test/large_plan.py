#!/usr/bin/env python3
"""Gives the built server the largest import that it allows, and then 20,000 more corrections.
Its totals are compared with ones that are worked out here, in exact fractions."""
import math
from datetime import datetime, timezone
from fractions import Fraction
from support.plan import new_plan


def check_totals(admin, clerk):
    months = [f"{2000 + i // 12}-{i % 12 + 1:02}" for i in range(240)]
    prices = {month: f"{5 + i % 31}.{i * 3571 % 10000:04}" for i, month in enumerate(months)}
    this_month = f"{datetime.now(timezone.utc):%Y-%m}"
    prices[this_month] = "27.1828"
    admin.call("prices/add_batch", batch=[{"month": m, "price": p} for m, p in prices.items()])

    def owed(row):
        missed = Fraction(row["missed"])
        units = missed / Fraction(prices[row["month"]])
        return max(missed, Fraction(math.ceil(units * Fraction(prices[this_month]) * 100), 100))

    rows = [
        {
            "member_number": f"M{i // 20}",
            "member_name": f"Member {i // 20}",
            "month": months[i % 240],
            "missed": f"{1 + i * 37 % 2000}.{i % 100:02}",
        }
        for i in range(20_500)
    ]
    for row in rows[:500]:
        row.update(member_name="𠮷" * 100, note="𠮷" * 500, missed="1000000.00")
    clerk.hand_in(rows)

    waiting = admin.call("ledger/list", stage="waiting", query={"page_size": 1000})
    assert waiting["page"]["total"] == len(rows)
    assert sum(map(Fraction, waiting["total"].values())) == sum(map(owed, rows))

    page = waiting["page"]["rows"]
    previews = [{"version": row["version"], "quote": row["quote"]} for row in page]
    admin.call("review/accept", seen=previews)
    [statement] = clerk.call("statements/list")
    assert statement["count"] == 1000
    assert sum(map(Fraction, statement["total"].values())) == sum(owed(r["details"]) for r in page)


with new_plan() as (admin, clerk):
    check_totals(admin, clerk)
