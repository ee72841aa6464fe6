#!/usr/bin/env python3
"""Gives the built server a year of runs, and then the longest and dearest run that it allows.

That run is shared by 40 members. Its bill is compared with one worked out in exact fractions.
Every run is then reopened and settled again, and that one many times. The reopenings happen with
the generator on and a timer on every machine, whose starts have been moved back 11 hours.
"""
import datetime
import http.client
import json
import os
import subprocess
import time
import uuid
from fractions import Fraction

MEMBERS, LONGEST, DEAREST, IDLING_PERCENT = 40, 1439, 10_000_000, 37
REOPENINGS, MOVED_BACK = 100, 11 * 60


class Steward:
    def __init__(self):
        self.connection = http.client.HTTPConnection("127.0.0.1", int(os.environ["PORT"]), timeout=60)
        self.cookie = ""
        for _ in range(300):
            try:
                self.connection.connect()
                break
            except ConnectionRefusedError:
                time.sleep(0.1)
        self.call("account/sign_in", email="admin@example.com", password="a-long-password")

    def call(self, path, **arguments):
        headers = {
            "Content-Type": "application/json",
            "Cookie": self.cookie,
            "Idempotency-Key": str(uuid.uuid4()),
            "Origin": os.environ["URL"],
        }
        self.connection.request("POST", f"/_calls/{path}", json.dumps(arguments), headers)
        reply = self.connection.getresponse()
        body = reply.read()
        assert reply.status < 300, (path, reply.status, body)
        cookies = [cookie.split(";")[0] for cookie in reply.headers.get_all("Set-Cookie", [])]
        self.cookie = "; ".join(cookies) or self.cookie
        return json.loads(body) if body else None

    def record(self, when, fuel_cost):
        details = {"times": when, "fuel_cost": fuel_cost, "idling_percent": IDLING_PERCENT}
        return self.call("runs/record", details=details)

    def log(self, member, machine, when):
        self.call("entries/log", details={"member_id": member, "machine_id": machine, "times": when})

    def settle(self, run):
        report = self.call("reports/of_run", id=run)
        self.call("settling/settle", id=run, seen={"span": report["span"], "bill": report["bill"]})
        return report["bill"]

    def reopen(self, run):
        settled_at = self.call("reports/of_run", id=run)["settled"]["at"]
        self.call("settling/reopen", id=run, settled_at=settled_at)


def times(day, start, end):
    def clock(minute):
        return f"{minute // 60:02}:{minute % 60:02}"

    date = datetime.date(2020, 1, 1) + datetime.timedelta(days=day)
    return {"date": str(date), "from": clock(start), "to": clock(end)}


def watts(machine):
    return 100_000 - 2_000 * machine


def check_largest_run(steward, members, machines):
    crews, energy = [set() for _ in range(LONGEST)], dict.fromkeys(members, 0)
    for number, machine in enumerate(machines):
        for start in range(number, LONGEST - 50, 60):
            member = members[(number * 7 + start) % MEMBERS]
            steward.log(member, machine, times(400, start, start + 50))
            energy[member] += watts(number) * 50
            for crew in crews[start : start + 50]:
                crew.add(member)

    bill = steward.settle(steward.record(times(400, 0, LONGEST), DEAREST))
    idling = DEAREST * IDLING_PERCENT // 100
    claimed = sum(1 for crew in crews if crew)
    members_load = (DEAREST - idling) * claimed // LONGEST
    assert len(bill["charges"]) == sum(used > 0 for used in energy.values())
    for charge in bill["charges"]:
        member = charge["member_id"]
        exact = idling * sum(Fraction(1, len(crew)) for crew in crews if member in crew) / LONGEST
        # A crew of over 16 may not divide a minute's parts, which loses under 1/720,720 of it.
        assert 0 <= exact - charge["idling"] < 1 + Fraction(idling, 720_720), (charge, float(exact))
        assert charge["load"] == members_load * energy[member] // sum(energy.values())

    charged = sum(charge["idling"] + charge["load"] for charge in bill["charges"])
    assert charged + bill["makerspace_idling"] + bill["makerspace_load"] == DEAREST
    assert claimed < LONGEST and charged * LONGEST <= DEAREST * claimed
    return charged


def check_year(steward, members, machines):
    for day in range(366):
        steward.record(times(day, 540, 900), 15_000)
        for i in range(4):
            steward.log(members[(day + i) % MEMBERS], machines[i], times(day, 500 + 60 * i, 700 + 50 * i))

    runs = steward.call("reports/open_runs")
    assert len(runs) == 366
    for run in runs:
        steward.settle(run["id"])
    return sum(run["members_idling"] + run["members_load"] for run in runs)


def check_reopenings(steward, members):
    months = [f"2020-{month:02}" for month in range(1, 13)] + ["2021-02"]
    runs = [run["id"] for month in months for run in steward.call("reports/of_month", month=month)["runs"]]
    largest = runs[-1]
    before = [steward.call("balances/statement", member_id=member) for member in members]
    for run in runs + [largest] * (REOPENINGS - 1):
        steward.reopen(run)
        steward.settle(run)

    report = steward.call("reports/of_run", id=largest)
    totals = {charge["member_id"]: charge["idling"] + charge["load"] for charge in report["bill"]["charges"]}
    earlier = [{share["member_id"]: share["total"] for share in it["shares"]} for it in report["earlier"]]
    assert earlier == [totals] * REOPENINGS
    for member, old in zip(members, before):
        new = steward.call("balances/statement", member_id=member)
        assert new["account"] == old["account"]
        assert len(new["lines"]) == 2 * len(old["lines"]) + (REOPENINGS - 1) * (member in totals)


def move_start_back(steward, path, timer, **arguments):
    def clock(minute):
        return f"{(minute // 60 + 1) % 24:02}:{minute % 60:02}"

    change = {"was": clock(timer["start"]), "now": clock(timer["start"] - MOVED_BACK)}
    steward.call(path, id=timer["id"], change=change, **arguments)
    return timer | {"start": timer["start"] - MOVED_BACK}


def start_everything(steward, members, machines):
    steward.call("generator/mark_on")
    for member, machine in zip(members, machines):
        steward.call("timers/start", member_id=member, machine_id=machine)
    timers = steward.call("timers/going")
    assert sorted(timer["machine_id"] for timer in timers) == sorted(machines)
    running = move_start_back(steward, "generator/change_start", steward.call("generator/running"))
    assert steward.call("generator/running") == running
    return [move_start_back(steward, "timers/change_start", it, machine_id=it["machine_id"]) for it in timers]


def stop_everything(steward, timers):
    assert steward.call("timers/going") == timers
    for timer in timers:
        saved = steward.call("timers/stop", machine_id=timer["machine_id"], id=timer["id"])
        assert saved["start"] == timer["start"]
    saved = steward.call("generator/mark_off", id=steward.call("generator/running")["id"])
    assert steward.call("timers/going") == [] and steward.call("generator/running") is None
    assert [run["span"] for run in steward.call("generator/waiting")] == [saved]
    assert saved["end"] - saved["start"] >= MOVED_BACK


def check(steward):
    for i in range(1, MEMBERS):
        steward.call("people/invite", name=f"Member {i}", email=f"m{i}@example.com", role="member")
    members = [member["id"] for member in steward.call("entries/choices")["members"]]
    machines = [
        steward.call("machines/add", details={"name": f"Machine {i}", "watts": watts(i)})
        for i in range(MEMBERS)
    ]
    charged = check_year(steward, members, machines) + check_largest_run(steward, members, machines)
    timers = start_everything(steward, members, machines)
    check_reopenings(steward, members)
    stop_everything(steward, timers)
    assert sum(account["owed"] for account in steward.call("balances/everyone")) == charged


settings = {"ADMIN_EMAIL": "admin@example.com", "ADMIN_PASSWORD": "a-long-password", "SMTP": "log"}
with open("server.log", "w") as log:
    server = subprocess.Popen([os.environ["PROGRAM"]], env=os.environ | settings, stdout=log, stderr=log)
    try:
        check(Steward())
    finally:
        server.terminate()
        server.wait()
