#!/usr/bin/env python3
"""Runs the built server for a club of 200, in a case that takes it long to work out.

Everyone needs the next person in one long ring, so each withdrawal unravels it a person at a time.
"""
import json, os, re, subprocess, time, urllib.error, urllib.request, uuid

SIZE = 200
PASSWORD = "a-long-password"


class Client:
    cookie = ""

    def call(self, export, **arguments):
        headers = {"content-type": "application/json", "cookie": self.cookie,
                   "origin": os.environ["URL"], "idempotency-key": str(uuid.uuid4())}
        address = f"{os.environ['URL']}/_calls/{export}"
        try:
            reply = urllib.request.urlopen(
                urllib.request.Request(address, json.dumps(arguments).encode(), headers), timeout=60)
        except urllib.error.HTTPError as refusal:
            raise SystemExit(f"{export}: {refusal.code} {refusal.read()}")
        self.cookie = reply.headers.get("set-cookie", self.cookie).split(";")[0]
        return json.loads(reply.read() or "null")

    def timed(self, export, **arguments):
        began = time.monotonic()
        result = self.call(export, **arguments)
        print(f"{export} took {time.monotonic() - began:.2f} s")
        return result


def signed_in(email):
    client = Client()
    client.call("account/sign_in", email=email, password=PASSWORD)
    return client


def wait_for(pattern, count):
    for _ in range(600):
        found = re.findall(pattern, open("server.log").read())
        if len(found) >= count:
            return found
        time.sleep(0.1)
    raise SystemExit(f"the log has only {len(found)} of {pattern}")


def invite_everyone(secretary):
    emails = [f"m{n}@example.com" for n in range(SIZE)]
    for email in emails:
        secretary.call("people/invite", name=email, email=email, role="member")
    for code in wait_for(r"/reset#([\w.-]+)", SIZE):
        Client().call("reset/set_password", code=code, password=PASSWORD)
    ids = {person["email"]: person["id"] for person in secretary.call("people/list")}
    return [(signed_in(email), ids[email]) for email in emails]


def run_outing():
    wait_for("listening", 1)
    secretary = signed_in("admin@example.com")
    members = invite_everyone(secretary)
    details = {"title": "Everyone", "day": "2099-06-01", "departure": "08:00",
               "meeting_place": "The hall", "cost": 99999.99}
    outing = secretary.call("planning/post", zone_name="UTC", details=details)
    for n, (member, _) in enumerate(members):
        answer = {"yes": {"companion": members[(n + 1) % SIZE][1], "limit": 100000}}
        member.call("replies/give", seen={"outing_id": outing, "details": details},
                    change={"was": None, "now": answer})

    later = details | {"day": "2099-06-08"}
    secretary.timed("planning/update", id=outing, change={"was": details, "now": later})
    assert len(secretary.timed("desk/overview", id=outing)["to_reply_again"]) == SIZE
    wait_for("The day has moved", SIZE)
    secretary.call("planning/update", id=outing, change={"was": later, "now": details})

    desk = secretary.timed("desk/overview", id=outing)
    assert [it["others_lost"] for it in desk["knock_ons"].values()] == [SIZE - 1] * SIZE
    assert sum(round(share * 100) for share in desk["proposal"]["shares"].values()) == 9999999
    secretary.call("deciding/confirm", seen=desk["proposal"])
    wait_for("Your place is confirmed", SIZE)

    secretary.timed("people/remove", seen=secretary.timed("people/removal", id=members[0][1]))
    summary = secretary.call("desk/overview", id=outing)["summary"]
    assert (summary["stage"], summary["head_count"]) == ("open", 0)
    wait_for("reopened the list", SIZE - 1)


settings = {"ADMIN_EMAIL": "admin@example.com", "ADMIN_PASSWORD": PASSWORD, "SMTP": "log", "DATA": "data"}
with open("server.log", "w") as log:
    server = subprocess.Popen([os.environ["PROGRAM"]], env=os.environ | settings, stdout=log, stderr=log)
    try:
        run_outing()
    finally:
        server.terminate()
        server.wait()
