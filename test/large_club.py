#!/usr/bin/env python3
"""Runs the built server for a club of 500, in cases that take it long to work out.

First, 200 each need the next in one long ring, so each withdrawal unravels it a person at a time.
Then everyone says yes to a bus that has too few seats, and last to one that seats them all.
Each confirmed list has its cost corrected, and one correction would have left out half the club.
"""
import json, os, re, subprocess, time, urllib.error, urllib.request, uuid

CLUB = 500
RING = 200
PASSWORD = "a-long-password"


class Client:
    cookie = ""

    def call(self, export, is_refused=False, **arguments):
        headers = {"content-type": "application/json", "cookie": self.cookie,
                   "origin": os.environ["URL"], "idempotency-key": str(uuid.uuid4())}
        address = f"{os.environ['URL']}/_calls/{export}"
        try:
            reply = urllib.request.urlopen(
                urllib.request.Request(address, json.dumps(arguments).encode(), headers), timeout=60)
        except urllib.error.HTTPError as refusal:
            if is_refused:
                return json.loads(refusal.read())["message"]
            raise SystemExit(f"{export}: {refusal.code} {refusal.read()}")
        assert not is_refused
        self.cookie = reply.headers.get("set-cookie", self.cookie).split(";")[0]
        return json.loads(reply.read() or "null")

    def timed(self, export, **arguments):
        began = time.monotonic()
        result = self.call(export, **arguments)
        print(f"{export} took {time.monotonic() - began:.2f} s")
        return result


def signed_in(email):
    client = Client()
    client.call("account/sign_in", email=email, password=PASSWORD)
    return client


def wait_for(pattern, count):
    for _ in range(600):
        found = re.findall(pattern, open("server.log").read())
        if len(found) >= count:
            return found
        time.sleep(0.1)
    raise SystemExit(f"the log has only {len(found)} of {pattern}")


def invite_everyone(secretary):
    emails = [f"m{n}@example.com" for n in range(CLUB)]
    for email in emails:
        secretary.call("people/invite", name=email, email=email, role="member")
    for code in wait_for(r"/reset#([\w.-]+)", CLUB):
        Client().call("reset/set_password", code=code, password=PASSWORD)
    ids = {person["email"]: person["id"] for person in secretary.call("people/list")}
    return [(signed_in(email), ids[email]) for email in emails]


def run_full_bus(secretary, members, title, seats, conditions_of):
    """Posts a bus that's $30 a seat. Returns who goes, by their place in the queue, and the desk."""
    details = {"title": title, "day": "2099-07-01", "departure": "08:00",
               "meeting_place": "The hall", "cost": 30 * seats, "seats": seats}
    outing = secretary.call("planning/post", zone_name="UTC", details=details)
    for n, (member, _) in enumerate(members):
        member.call("replies/give", seen={"outing_id": outing, "details": details},
                    change={"was": None, "now": {"yes": conditions_of(n)}})

    print(title)
    desk = secretary.timed("desk/overview", id=outing)
    going = [n for n, (_, id) in enumerate(members) if id in desk["proposal"]["shares"]]
    secretary.timed("desk/preview", id=outing, member_ids=[members[going[0]][1]])
    members[going[0]][0].timed("outings/one", id=outing)
    secretary.timed("deciding/confirm", seen=desk["proposal"])
    correct_cost(secretary, outing, 25 * len(going) - 0.01)
    return going, desk


def correct_cost(secretary, outing, cost):
    def waiting(desk):
        return [(who["id"], who["place"]) for who in desk["respondents"] if "waiting" in who["place"]]

    before = secretary.call("desk/overview", id=outing)
    secretary.timed("deciding/correct_cost", seen=before["proposal"], cost=round(cost, 2))
    after = secretary.timed("desk/overview", id=outing)
    shares = after["proposal"]["shares"]
    assert list(shares) == list(before["proposal"]["shares"]) and waiting(after) == waiting(before)
    assert sum(round(share * 100) for share in shares.values()) == round(cost * 100)


def run_full_buses(secretary, members):
    def partner(n):
        return members[n ^ 1][1]

    # In each ten, two are a couple, one won't pay for a seat, one will just, and the rest are plain.
    def ordinary(n):
        return [{"companion": partner(n)}, {"companion": partner(n)}, {"limit": 25}, {"limit": 30},
                *[{}] * 6][n % 10]

    going, desk = run_full_bus(secretary, members, "Ordinary replies", 50, ordinary)
    assert going == [n for n in range(56) if n % 10 != 2] and desk["could_go"] == CLUB
    wait_for("number 400 on the waiting list", 1)

    # Couples can't fill an odd number of seats, so those who need a full bus are each tried in vain.
    def couples(n):
        return {"companion": partner(n)} | ({"limit": 30} if n < 400 else {})

    going, _ = run_full_bus(secretary, members, "Couples with tight limits", 49, couples)
    assert going == list(range(400, 448))

    going, _ = run_full_bus(secretary, members, "A seat for everyone", CLUB, lambda n: {"limit": 40})
    assert len(going) == CLUB
    wait_for("The bus costs \\$12,499.99", CLUB)

    going, desk = run_full_bus(secretary, members, "Half left out", CLUB, lambda n: {"limit": 10} if n % 2 else {})
    seen = secretary.call("desk/overview", id=desk["proposal"]["outing_id"])["proposal"]
    refusal = secretary.timed("deciding/correct_cost", is_refused=True, seen=seen, cost=10 * CLUB)
    assert sorted(map(int, re.findall(r"m(\d+)@", refusal))) == list(range(1, CLUB, 2))


def run_ring(secretary, members):
    details = {"title": "Everyone", "day": "2099-06-01", "departure": "08:00",
               "meeting_place": "The hall", "cost": 99999.99}
    outing = secretary.call("planning/post", zone_name="UTC", details=details)
    for n, (member, _) in enumerate(members):
        answer = {"yes": {"companion": members[(n + 1) % RING][1], "limit": 100000}}
        member.call("replies/give", seen={"outing_id": outing, "details": details},
                    change={"was": None, "now": answer})

    later = details | {"day": "2099-06-08"}
    secretary.timed("planning/update", id=outing, change={"was": details, "now": later})
    assert len(secretary.timed("desk/overview", id=outing)["to_reply_again"]) == RING
    wait_for("The day has moved", RING)
    secretary.call("planning/update", id=outing, change={"was": later, "now": details})

    desk = secretary.timed("desk/overview", id=outing)
    assert [it["others_lost"] for it in desk["knock_ons"].values()] == [RING - 1] * RING
    assert sum(round(share * 100) for share in desk["proposal"]["shares"].values()) == 9999999
    secretary.call("deciding/confirm", seen=desk["proposal"])
    wait_for("Your place is confirmed", RING)
    correct_cost(secretary, outing, 50000)
    wait_for("your share is now", RING)

    secretary.timed("people/remove", seen=secretary.timed("people/removal", id=members[0][1]))
    summary = secretary.call("desk/overview", id=outing)["summary"]
    assert (summary["stage"], summary["head_count"]) == ("open", 0)
    wait_for("reopened the list", RING - 1)


settings = {"ADMIN_EMAIL": "admin@example.com", "ADMIN_PASSWORD": PASSWORD, "SMTP": "log", "DATA": "data"}
with open("server.log", "w") as log:
    server = subprocess.Popen([os.environ["PROGRAM"]], env=os.environ | settings, stdout=log, stderr=log)
    try:
        wait_for("listening", 1)
        admin = signed_in("admin@example.com")
        everyone = invite_everyone(admin)
        run_ring(admin, everyone[:RING])
        admin.call("people/welcome_back", id=everyone[0][1])
        everyone[0] = (signed_in("m0@example.com"), everyone[0][1])
        run_full_buses(admin, everyone)
    finally:
        server.terminate()
        server.wait()
