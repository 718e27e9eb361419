#!/usr/bin/env python3
"""Checks that the built server hands in quickly, however an employer's corrections have piled up.
Everyone else's changes wait for it."""
from itertools import count
from support.plan import LONGEST_NOTE, check_quick, new_plan

MONTHS = (f"{year:04}-{month:02}" for year in count(1) for month in range(1, 13))
MEMBERS = (f"M{number}" for number in count(2))


def details(member, month):
    return dict(member_number=member, member_name="Ida", month=month, missed="5.00", note=LONGEST_NOTE)


def check_handing_in(clerk, pile, new_row):
    """Tries each call that looks for a clash, with rows that belong on the pile."""

    def hand_in_amend_and_withdraw():
        row = new_row()
        id = clerk.call("filing/hand_in", employer_id=clerk.employer_id, details=row)
        clerk.call("filing/amend", **id, change={"was": row, "now": dict(row, missed="6.00")})
        clerk.call("filing/withdraw", seen={"id": id, "revision": 2})

    def batch():
        return [new_row() for _ in range(500)]

    check_quick(f"checking an import beside {pile}", lambda: clerk.call("filing/check_batch", batch=batch()))
    check_quick(f"importing beside {pile}", lambda: clerk.hand_in(batch()))
    check_quick(f"changing one beside {pile}", hand_in_amend_and_withdraw)


with new_plan() as (_, clerk):
    same = details("M0", "2020-01")
    for _ in range(1_500):
        id = clerk.call("filing/hand_in", employer_id=clerk.employer_id, details=same)
        clerk.call("filing/withdraw", seen={"id": id, "revision": 1})
    check_handing_in(clerk, "withdrawn ones for the same member and month", lambda: same)

    # Each round adds 500 to its pile.
    for _ in range(10):
        check_handing_in(clerk, "a member's other months", lambda: details("M1", next(MONTHS)))
        check_handing_in(clerk, "a month's other members", lambda: details(next(MEMBERS), "2020-01"))
