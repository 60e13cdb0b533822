#!/usr/bin/env python3
"""Runs the built server with 1,000 suppliers, one of which has a chain of 60 changes that each
relied on the one before. Marking the first fraudulent has to put all the others back on hold."""
import json
import os
import re
import subprocess
import time
import urllib.request
import uuid

URL = os.environ["URL"].rstrip("/")
PASSWORD = "a-long-test-password"
SUPPLIERS, CHAIN = 1000, 60


def client():
    opener = urllib.request.build_opener(
        urllib.request.ProxyHandler({}), urllib.request.HTTPCookieProcessor())

    def call(export, /, **arguments):
        headers = {"content-type": "application/json", "origin": URL,
                   "idempotency-key": str(uuid.uuid4())}
        request = urllib.request.Request(
            f"{URL}/_calls/{export}", json.dumps(arguments).encode(), headers)
        try:
            return json.load(opener.open(request, timeout=60))
        except urllib.error.HTTPError as refusal:
            raise SystemExit(f"{export}: {refusal.code} {refusal.read().decode()}")

    return call


def wait_for(find):
    for _ in range(600):
        if found := find():
            return found
        time.sleep(0.1)
    raise SystemExit("the server took over a minute")


def is_up():
    try:
        return urllib.request.urlopen(f"{URL}/healthz", timeout=5)
    except OSError:
        return False


def mailed_codes():
    with open("server.log") as log:
        return re.findall(r"/reset#([\w.~-]+)", log.read())


def signed_in(name):
    call = client()
    call("account/sign_in", email=f"{name}@example.com", password=PASSWORD)
    return call


def invited(admin, name, role):
    sent = len(mailed_codes())
    admin("people/invite", name=name, email=f"{name}@example.com", role=role)
    code = wait_for(lambda: mailed_codes()[sent:])[0]
    client()("reset/set_password", code=code, password=PASSWORD)
    return signed_in(name)


def account(number):
    return {"holder": "Acme", "bank": "Westbank", "account_number": f"{number:012}"}


def person(number):
    return {"name": f"Contact {number}", "job_title": "", "phone": f"020 {number:08}", "note": "p4"}


def add_supplier(clerk, number):
    profile = {"name": f"Supplier {number}", "vendor_number": f"V-{number}"}
    return clerk("suppliers/add", profile=profile, account=account(number))


def check():
    admin = signed_in("admin")
    ann, bo = invited(admin, "ann", "clerk"), invited(admin, "bo", "clerk")
    cleo = invited(admin, "cleo", "controller")
    acme = [add_supplier(ann, number) for number in range(SUPPLIERS)][0]
    ann("contacts/add", supplier_id=acme, source={"independent": "contract"}, contact=person(0))

    def seen(number):
        return cleo("review/of_request", number=number)["case"]

    arrival = {"channel": "email", "sender": "Mal", "received": "2020-01-01",
               "is_urgent": False, "note": ""}
    for number in range(1, CHAIN + 1):
        new = account(SUPPLIERS + number)
        ann("requests/enter", supplier_id=acme, new_account=new, arrival=arrival,
            contact=person(number))
        bo("callbacks/record", number=number, contact=number - 1,
           answer={"read_out": new["account_number"]}, note="")
        cleo("decisions/release", seen=seen(number), note="")

    started = time.monotonic()
    cleo("decisions/rule_against", seen=seen(1), verdict="fraud", reason="The bank told us.")
    assert [it["request"]["number"] for it in bo("queue/open")["mine"]] == [*range(2, CHAIN + 1)]
    assert [row["id"] for row in bo("suppliers/list") if row["is_on_hold"]] == [acme]
    print(f"The verdict and both lists took {time.monotonic() - started:.2f} s.")


settings = {"ADMIN_EMAIL": "admin@example.com", "ADMIN_PASSWORD": PASSWORD, "SMTP": "log"}
with open("server.log", "w") as log:
    server = subprocess.Popen(
        [os.environ["PROGRAM"]], env=os.environ | settings, stdout=log, stderr=log)
try:
    wait_for(is_up)
    check()
finally:
    server.terminate()
    server.wait()
