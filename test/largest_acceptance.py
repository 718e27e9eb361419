#!/usr/bin/env python3
"""Has the built server accept all of 10,000 corrections of the largest size, at the largest sums."""
from datetime import datetime, timezone
from support.plan import Refusal, new_plan

COUNT = 10_000

with new_plan() as (admin, clerk):
    prices = {"2020-01": "0.01", f"{datetime.now(timezone.utc):%Y-%m}": "10000"}
    admin.call("prices/add_batch", batch=[dict(month=month, price=price) for month, price in prices.items()])
    details = dict(member_name="𠮷" * 100, note="𠮷" * 500, month="2020-01", missed="1000000.00")
    clerk.hand_in([dict(details, member_number=f"M{i:019}") for i in range(COUNT)])
    clerk.hand_in([dict(details, member_number="B1")])

    try:
        admin.call("review/preview_all", query={})
        raise SystemExit("It took one too many.")
    except Refusal as refusal:
        assert refusal.status == 400 and "Narrow the list" in str(refusal)

    shown = admin.call("review/preview_all", query={"search": "M0"})
    admin.call("review/accept", seen=shown["previews"])
    [summary] = clerk.call("statements/list")
    assert summary["count"] == COUNT
    assert summary["total"] == {"shortfall": f"{COUNT * 10**6}.00", "growth": f"{COUNT * (10**12 - 10**6)}.00"}
    assert clerk.call("ledger/list", stage="waiting", query={})["page"]["total"] == 1
