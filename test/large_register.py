#!/usr/bin/env python3
"""Runs the built server with 1,000 suppliers, one of which has a chain of 60 changes that each
relied on the one before. Denying one in the middle, and then marking the first fraudulent, has to
put all the others back on hold, along with the other suppliers' changes to the fraud's account.
Payment runs of the largest size are checked before and after that, and then read in Activity."""
import json
import os
import re
import subprocess
import time
import urllib.request
import uuid

URL = os.environ["URL"].rstrip("/")
PASSWORD = "a-long-test-password"
SUPPLIERS, CHAIN, SHARING, PAYMENTS = 1000, 60, 200, 5000


def client():
    opener = urllib.request.build_opener(
        urllib.request.ProxyHandler({}), urllib.request.HTTPCookieProcessor())

    def call(export, /, file=None, **arguments):
        kind, body = "application/json", json.dumps(arguments)
        if file:
            part = "--part\r\ncontent-disposition: form-data; name="
            kind = "multipart/form-data; boundary=part"
            body = (f'{part}"arguments"\r\n\r\n{{"file": 1}}\r\n'
                    f'{part}"file"; filename="run.csv"\r\n\r\n{file}\r\n--part--\r\n')
        headers = {"content-type": kind, "origin": URL, "idempotency-key": str(uuid.uuid4())}
        request = urllib.request.Request(f"{URL}/_calls/{export}", body.encode(), headers)
        try:
            return json.load(opener.open(request, timeout=60))
        except urllib.error.HTTPError as refusal:
            raise SystemExit(f"{export}: {refusal.code} {refusal.read().decode()}")

    call.download = lambda path: opener.open(f"{URL}{path}", timeout=60).read().decode()
    return call


def wait_for(find):
    for _ in range(600):
        if found := find():
            return found
        time.sleep(0.1)
    raise SystemExit("the server took over a minute")


def is_up():
    try:
        return urllib.request.urlopen(f"{URL}/healthz", timeout=5)
    except OSError:
        return False


def mailed_codes():
    with open("server.log") as log:
        return re.findall(r"/reset#([\w.~-]+)", log.read())


def signed_in(name):
    call = client()
    call("account/sign_in", email=f"{name}@example.com", password=PASSWORD)
    return call


def invited(admin, name, role):
    sent = len(mailed_codes())
    admin("people/invite", name=name, email=f"{name}@example.com", role=role)
    code = wait_for(lambda: mailed_codes()[sent:])[0]
    client()("reset/set_password", code=code, password=PASSWORD)
    return signed_in(name)


def account(number):
    return {"holder": "Acme", "bank": "Westbank", "account_number": f"{number:012}"}


def person(number):
    return {"name": f"Contact {number}", "job_title": "", "phone": f"020 {number:08}", "note": "p4"}


def add_supplier(clerk, number):
    profile = {"name": f"Supplier {number}", "vendor_number": f"V-{number}"}
    return clerk("suppliers/add", profile=profile, account=account(number))


def largest_file(payees):
    """Pays these suppliers and accounts in turn, in 5,000 lines and exactly 2 MB."""
    text = "Vendor number,Account,Amount,Note\r\n"
    for at in range(PAYMENTS):
        supplier, number = payees[at % len(payees)]
        text += f"V-{supplier},{number:012},999999999.99,".ljust(397, "x") + "\r\n"
    return text[:-2].ljust(2_000_000 - 2, "x") + "\r\n"


def timed(what, work):
    started = time.monotonic()
    result = work()
    print(f"{what} took {time.monotonic() - started:.2f} s.")
    return result


def counts(page):
    return {it["result"]: it["count"] for it in page["totals"] if it["count"]}


def approve_run(cleo, file):
    run = timed("Loading a run", lambda: cleo("runs/load", file=file))
    page = timed("Reading it", lambda: cleo("run_review/one", number=run))
    assert counts(page) == {"pay": PAYMENTS}
    timed("Approving it", lambda: cleo("runs/approve", seen=page["results"]))
    assert timed("Its download", lambda: cleo.download(f"/runs/{run}/approved.csv")) == file


def activity(user):
    entries, before = [], None
    while True:
        page = user("activity/all", before=before)
        entries += page["entries"]
        if not (before := page.get("next")):
            return entries


def check():
    admin = signed_in("admin")
    ann, bo = invited(admin, "ann", "clerk"), invited(admin, "bo", "clerk")
    cleo = invited(admin, "cleo", "controller")
    acme, *others = [add_supplier(ann, number) for number in range(SUPPLIERS)]
    ann("contacts/add", supplier_id=acme, source={"independent": "contract"}, contact=person(0))

    def seen(number):
        return cleo("review/of_request", number=number)["case"]

    arrival = {"channel": "email", "sender": "Mal", "received": "2020-01-01",
               "is_urgent": False, "note": ""}
    for number in range(1, CHAIN + 1):
        new = account(SUPPLIERS + number)
        ann("requests/enter", supplier_id=acme, new_account=new, arrival=arrival,
            contact=person(number))
        bo("callbacks/record", number=number, contact=number - 1,
           answer={"read_out": new["account_number"]}, note="")
        cleo("decisions/release", seen=seen(number), note="")

    shared = account(SUPPLIERS + 1)
    for other in others[:SHARING]:
        ann("contacts/add", supplier_id=other, source={"independent": "contract"}, contact=person(0))
        number = ann("requests/enter", supplier_id=other, new_account=shared, arrival=arrival,
                     contact=None)
        bo("callbacks/record", number=number, contact=0,
           answer={"read_out": shared["account_number"]}, note="")
        cleo("decisions/release", seen=seen(number), note="They share a factor.")

    # One run pays every supplier, and the other only the one with the longest register.
    everyone = largest_file([(number, SUPPLIERS + 1 if number <= SHARING else number)
                             for number in range(1, SUPPLIERS)] + [(0, SUPPLIERS + CHAIN)])
    approve_run(cleo, everyone)
    approve_run(cleo, largest_file([(0, SUPPLIERS + CHAIN)]))

    def queue(user):
        return [it["request"]["number"] for it in user("queue/open")["mine"]]

    started, denied = time.monotonic(), CHAIN // 2
    ann("callbacks/record", number=denied, contact=0, answer="denied", note="")
    assert queue(cleo) == [denied] and queue(bo) == [*range(denied + 1, CHAIN + 1)]
    cleo("decisions/rule_against", seen=seen(1), verdict="fraud", reason="The bank told us.")
    assert queue(bo) == [number for number in range(2, CHAIN + SHARING + 1) if number != denied]
    on_hold = [row["id"] for row in bo("suppliers/list") if row["is_on_hold"]]
    assert on_hold == [acme, *others[:SHARING]]
    print(f"The denial, the verdict and the lists took {time.monotonic() - started:.2f} s.")

    for run, stopped in [(1, 5 * (SHARING + 1)), (2, PAYMENTS)]:
        page = timed("Reading a stopped run", lambda: cleo("run_review/one", number=run))
        assert counts(page) == {"pay": PAYMENTS} and len(page["now_stopped"]) == stopped
    for number, paid in [(1, 5 * SHARING), (CHAIN, 5 + PAYMENTS)]:
        page = timed("A recall", lambda: cleo("review/of_request", number=number))
        assert len(page["recall"]["payments"]) == paid
    page = cleo("run_review/one", number=cleo("runs/load", file=everyone))
    assert counts(page) == {"fraud": 5 * SHARING, "on_hold": 5, "pay": PAYMENTS - 5 * SHARING - 5}
    timed("Cancelling a run", lambda: cleo(
        "runs/cancel", seen={"number": 3, "stage": "open"}, reason="It never went."))

    # These fill Activity's first page with steps of the largest runs.
    unheld = largest_file([(SUPPLIERS - 1, SUPPLIERS - 1)])
    for run in [cleo("runs/load", file=unheld) for _ in range(50)]:
        cleo("runs/approve", seen=cleo("run_review/one", number=run)["results"])
    page = timed("A page of Activity", lambda: cleo("activity/all", before=None))
    assert [it["text"] for it in page["entries"]] == [
        f"approved PR-{run}: 5,000 payments, for 4,999,999,999,950.00" for run in range(53, 3, -1)]
    cleos, anns = timed("All of Activity", lambda: activity(cleo)), activity(ann)
    assert len({it["id"] for it in cleos}) == len(cleos) == len(anns) + 2 * 53
    assert [it for it in cleos if "run" not in it["subject"]] == anns


settings = {"ADMIN_EMAIL": "admin@example.com", "ADMIN_PASSWORD": PASSWORD, "SMTP": "log"}
with open("server.log", "w") as log:
    server = subprocess.Popen(
        [os.environ["PROGRAM"]], env=os.environ | settings, stdout=log, stderr=log)
try:
    wait_for(is_up)
    check()
finally:
    server.terminate()
    server.wait()
