#!/usr/bin/env python3
"""Gives the built server the largest import that it allows, and then 20,000 more corrections.
Its totals are compared with ones that are worked out here, in exact fractions."""
import json, math, os, re, subprocess, tempfile, time, urllib.error, urllib.request, uuid
from datetime import datetime, timezone
from fractions import Fraction
from pathlib import Path

URL = os.environ["URL"]
PASSWORD = "a-long-test-password"


class Person:
    def __init__(self):
        self.cookie = ""

    def call(self, export, **arguments):
        body = json.dumps(arguments, ensure_ascii=False).encode()
        headers = {
            "content-type": "application/json",
            "cookie": self.cookie,
            "idempotency-key": str(uuid.uuid4()),
            "origin": URL,
        }
        request = urllib.request.Request(f"{URL}/_calls/{export}", body, headers)
        try:
            reply = urllib.request.urlopen(request, timeout=60)
        except urllib.error.HTTPError as refusal:
            raise SystemExit(f"{export}: {refusal.code} {refusal.read().decode()}")
        if cookies := reply.headers.get_all("set-cookie"):
            self.cookie = "; ".join(cookie.split(";")[0] for cookie in cookies)
        return json.loads(reply.read() or "null", parse_float=str)


def wait_for(log, pattern):
    for _ in range(600):
        if found := re.search(pattern, log.read_text()):
            return found
        time.sleep(0.1)
    raise SystemExit(f"The server never logged {pattern}:\n{log.read_text()}")


def set_up_people(log):
    admin, clerk = Person(), Person()
    admin.call("account/sign_in", email="admin@example.com", password=PASSWORD)
    position = {"clerk": admin.call("employers/add", name="Mill")}
    invitation = {"name": "Ann", "email": "ann@example.com", "position": position}
    admin.call("people/invite", invitation=invitation)
    clerk.call("reset/set_password", code=wait_for(log, r"/reset#([\w.-]+)")[1], password=PASSWORD)
    clerk.call("account/sign_in", email="ann@example.com", password=PASSWORD)
    return admin, clerk


def check_totals(admin, clerk):
    months = [f"{2000 + i // 12}-{i % 12 + 1:02}" for i in range(240)]
    prices = {month: f"{5 + i % 31}.{i * 3571 % 10000:04}" for i, month in enumerate(months)}
    this_month = f"{datetime.now(timezone.utc):%Y-%m}"
    prices[this_month] = "27.1828"
    admin.call("prices/add_batch", batch=[{"month": m, "price": p} for m, p in prices.items()])

    def owed(row):
        missed = Fraction(row["missed"])
        units = missed / Fraction(prices[row["month"]])
        return max(missed, Fraction(math.ceil(units * Fraction(prices[this_month]) * 100), 100))

    rows = [
        {
            "member_number": f"M{i // 20}",
            "member_name": f"Member {i // 20}",
            "month": months[i % 240],
            "missed": f"{1 + i * 37 % 2000}.{i % 100:02}",
        }
        for i in range(20_500)
    ]
    for row in rows[:500]:
        row.update(member_name="𠮷" * 100, note="𠮷" * 500, missed="1000000.00")
    employer_id = clerk.call("account/me")["employer_id"]
    for start in range(0, len(rows), 500):
        clerk.call("filing/hand_in_batch", employer_id=employer_id, batch=rows[start : start + 500])

    waiting = admin.call("ledger/list", stage="waiting", query={"page_size": 1000})
    assert waiting["page"]["total"] == len(rows)
    assert sum(map(Fraction, waiting["total"].values())) == sum(map(owed, rows))

    page = waiting["page"]["rows"]
    previews = [{"version": row["version"], "quote": row["quote"]} for row in page]
    admin.call("review/accept", seen=previews)
    [statement] = clerk.call("statements/list")
    assert statement["count"] == 1000
    assert sum(map(Fraction, statement["total"].values())) == sum(owed(r["details"]) for r in page)


with tempfile.TemporaryDirectory() as folder:
    log = Path(folder, "log")
    settings = dict(os.environ, ADMIN_EMAIL="admin@example.com", ADMIN_PASSWORD=PASSWORD, SMTP="log")
    with log.open("w") as out:
        server = subprocess.Popen(
            [os.environ["PROGRAM"]], cwd=folder, env=settings, stdout=out, stderr=out
        )
    try:
        wait_for(log, "listening")
        check_totals(*set_up_people(log))
    finally:
        server.terminate()
        server.wait()
