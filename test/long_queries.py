#!/usr/bin/env python3
"""Checks that nothing which a clerk puts in the list's query keeps the built server busy."""
from support.plan import check_quick, new_plan

# Each of its pieces is a different word that every row has, so none of them ends a search early.
NAME = "".join(chr(0x4E00 + i) for i in range(100))
PIECES = [NAME[at : at + size] for size in range(1, 101) for at in range(101 - size)]

TEXTS = {
    "different words": " ".join(map(str, range(100_000))),
    "words that all match": " ".join(PIECES),
    "months": "jan 2020 " * 100_000,
    "years after other words": "a 2020 " * 100_000,
    "one word": "é" * 500_000,
    "employers": ",".join(f"employer:{i}" for i in range(100_000)),
    "columns": ",".join(f"{i}:1" for i in range(100_000)),
}

with new_plan() as (_, clerk):
    details = {"member_name": NAME, "month": "2020-01", "missed": "5.00"}
    clerk.hand_in([dict(details, member_number=f"M{i}") for i in range(5_000)])

    # The reply has the whole query, so a field that's added to it is tried too.
    usual = clerk.call("ledger/list", stage="waiting", query={})["page"]["query"]
    for size in [200, 500, 5_000, 20_000, 100_000, 600_000]:
        for field in [field for field, value in usual.items() if isinstance(value, str)]:
            for kind, text in TEXTS.items():
                check_quick(
                    f"a {field} with {size:,} characters of {kind}",
                    lambda: clerk.call("ledger/list", stage="waiting", query={field: text[:size]}),
                )
