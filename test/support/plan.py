"""Starts the built server, and calls it as the page would."""
import contextlib, json, os, re, subprocess, tempfile, time, urllib.error, urllib.request, uuid
from datetime import datetime, timezone
from pathlib import Path

URL = os.environ["URL"]
PASSWORD = "a-long-test-password"
TODAY = f"{datetime.now(timezone.utc):%Y-%m-%d}"
THIS_MONTH = TODAY[:7]
MISSED_MONTH = "2020-01"

# Each of these characters takes four bytes.
LONGEST_NAME = "𠮷" * 100
LONGEST_NOTE = "𠮷" * 500
LARGEST_AMOUNT = "1000000.00"


def largest_correction(member_number, missed=LARGEST_AMOUNT):
    return dict(
        member_number=member_number, member_name=LONGEST_NAME, note=LONGEST_NOTE, month=MISSED_MONTH, missed=missed
    )


def largest_corrections(count, missed=LARGEST_AMOUNT):
    """Each is for a different member, whose number is as long as it may be."""
    return [largest_correction(f"M{i:019}", missed) for i in range(count)]


class Refusal(Exception):
    def __init__(self, export, status, body):
        super().__init__(f"{export}: {status} {body}")
        self.status = status


class Person:
    def __init__(self):
        self.cookie = ""

    def call(self, export, **arguments):
        body = json.dumps(arguments, ensure_ascii=False).encode()
        headers = {
            "content-type": "application/json",
            "cookie": self.cookie,
            "idempotency-key": str(uuid.uuid4()),
            "origin": URL,
        }
        request = urllib.request.Request(f"{URL}/_calls/{export}", body, headers)
        try:
            reply = urllib.request.urlopen(request, timeout=60)
        except urllib.error.HTTPError as refusal:
            raise Refusal(export, refusal.code, refusal.read().decode()) from None
        if cookies := reply.headers.get_all("set-cookie"):
            self.cookie = "; ".join(cookie.split(";")[0] for cookie in cookies)
        return json.loads(reply.read() or "null", parse_float=str)


def wait_for(log, pattern):
    for _ in range(600):
        if found := re.search(pattern, log.read_text()):
            return found
        time.sleep(0.1)
    raise SystemExit(f"The server never logged {pattern}:\n{log.read_text()}")


class Administrator(Person):
    def enter_prices(self, prices):
        self.call("prices/add_batch", batch=[dict(month=month, price=price) for month, price in prices.items()])

    def enter_two_prices(self, then="10", now="12"):
        self.enter_prices({MISSED_MONTH: then, THIS_MONTH: now})

    def accept(self, rows):
        self.call("review/accept", seen=[{"version": row["version"], "quote": row["quote"]} for row in rows])


class Clerk(Person):
    def hand_in(self, rows):
        for start in range(0, len(rows), 500):
            batch = rows[start : start + 500]
            self.call("filing/hand_in_batch", employer_id=self.employer_id, batch=batch)


def set_up_people(log):
    admin, clerk = Administrator(), Clerk()
    admin.call("account/sign_in", email="admin@example.com", password=PASSWORD)
    clerk.employer_id = admin.call("employers/add", name="Mill")
    invitation = {"name": "Ann", "email": "ann@example.com", "position": {"clerk": clerk.employer_id}}
    admin.call("people/invite", invitation=invitation)
    clerk.call("reset/set_password", code=wait_for(log, r"/reset#([\w.-]+)")[1], password=PASSWORD)
    clerk.call("account/sign_in", email="ann@example.com", password=PASSWORD)
    return admin, clerk


@contextlib.contextmanager
def new_plan():
    """Gives the administrator, and the clerk of the only employer."""
    with tempfile.TemporaryDirectory() as folder:
        log = Path(folder, "log")
        settings = dict(os.environ, ADMIN_EMAIL="admin@example.com", ADMIN_PASSWORD=PASSWORD, SMTP="log")
        with log.open("w") as out:
            server = subprocess.Popen(
                [os.environ["PROGRAM"]], cwd=folder, env=settings, stdout=out, stderr=out
            )
        try:
            wait_for(log, "listening")
            yield set_up_people(log)
        finally:
            server.terminate()
            server.wait()


def check_quick(what, request):
    """Fails unless the request is answered or refused within a second. It should take a small part
    of that, and gets three tries, so that a busy machine doesn't fail it."""
    for _ in range(3):
        start = time.monotonic()
        try:
            request()
        except Refusal as refusal:
            if refusal.status != 400:
                raise
        if (taken := time.monotonic() - start) < 1:
            return
    raise SystemExit(f"{what} took {taken:.1f} s")
