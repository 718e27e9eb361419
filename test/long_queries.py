#!/usr/bin/env python3
"""Checks that nothing which a clerk puts in the list's query keeps the built server busy."""
from support.plan import check_quick, new_plan

with new_plan() as (_, clerk):
    search = " ".join(map(str, range(100_000)))
    check_quick(
        "a search for 100,000 words, with no corrections to search",
        lambda: clerk.call("ledger/list", stage="waiting", query={"search": search}),
    )
