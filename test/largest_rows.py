#!/usr/bin/env python3
"""Checks that a clerk can't shut anyone out of a screen of the built server, by handing in many
corrections that are each as large as they may be. None is ever deleted, so it would be for good."""
from support.plan import new_plan

COUNT = 20_000

with new_plan() as (admin, clerk):
    details = dict(member_name="𠮷" * 100, note="𠮷" * 500, month="2020-01", missed="5.00")
    clerk.hand_in([dict(details, member_number=f"M{i}") for i in range(COUNT)])
    assert admin.call("ledger/list", stage="waiting", query={})["page"]["total"] == COUNT
