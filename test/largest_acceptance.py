#!/usr/bin/env python3
"""Has the built server accept all of 10,000 corrections of the largest size, at the largest sums."""
from support.plan import Refusal, largest_correction, largest_corrections, new_plan

COUNT = 10_000

with new_plan() as (admin, clerk):
    admin.enter_two_prices(then="0.01", now="10000")
    clerk.hand_in(largest_corrections(COUNT))
    clerk.hand_in([largest_correction("B1")])

    try:
        admin.call("review/preview_all", query={})
        raise SystemExit("It took one too many.")
    except Refusal as refusal:
        assert refusal.status == 400 and "Narrow the list" in str(refusal)

    shown = admin.call("review/preview_all", query={"search": "M0"})
    admin.call("review/accept", seen=shown["previews"])
    [summary] = clerk.call("statements/list")
    assert summary["count"] == COUNT
    assert summary["total"] == {"shortfall": f"{COUNT * 10**6}.00", "growth": f"{COUNT * (10**12 - 10**6)}.00"}
    assert clerk.call("ledger/list", stage="waiting", query={})["page"]["total"] == 1
