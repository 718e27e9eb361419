#!/usr/bin/env python3
"""Checks that the built server hands in quickly, however an employer's corrections have piled up.
Everyone else's changes wait for it."""
from itertools import count
from support.plan import check_quick, new_plan

MONTHS = (f"{year:04}-{month:02}" for year in count(1) for month in range(1, 13))


def details(member, month):
    return dict(member_number=member, member_name="Ida", month=month, missed="5.00", note="𠮷" * 500)


with new_plan() as (_, clerk):
    for _ in range(10):
        check_quick(
            "importing more months for one member",
            lambda: clerk.hand_in([details("M1", next(MONTHS)) for _ in range(500)]),
        )
