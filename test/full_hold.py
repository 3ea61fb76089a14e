#!/usr/bin/env python3
"""Sells a far busier hold than any trawler's through the built server, and then lands it.

It has eight grades, which is the most that a species can have, and 2,000 orders for that species.
A second such trip is recounted, with a cut to every order.
"""
import datetime
import http.client
import json
import os
import random
import re
import subprocess
import time

ORDERS = 2000
FROZEN = [9000, 3000, 12000, 500, 7000, 0, 15000, 4000]
PASSWORD = "a-long-password"
PORT = int(os.environ["PORT"])


class Client:
    def __init__(self):
        self.cookie = ""

    def call(self, export, **arguments):
        connection = http.client.HTTPConnection("127.0.0.1", PORT, timeout=30)
        headers = {"content-type": "application/json", "cookie": self.cookie, "origin": os.environ["URL"]}
        connection.request("POST", f"/_calls/{export}", json.dumps(arguments), headers)
        reply = connection.getresponse()
        body = reply.read()
        connection.close()
        assert reply.status == 200, (export, reply.status, body)
        self.cookie = (reply.getheader("set-cookie") or self.cookie).split(";")[0]
        return json.loads(body)


def eventually(attempt):
    for _ in range(300):
        try:
            if result := attempt():
                return result
        except ConnectionError:
            pass
        time.sleep(0.1)
    raise TimeoutError


def signed_in(email):
    client = Client()
    client.call("account/sign_in", email=email, password=PASSWORD)
    return client


def invited_buyer(office):
    office.call("people/invite", name="Ann", email="ann@example.com", role="buyer")
    link = eventually(lambda: re.search(r"/reset#([\w-]+)", open("server.log").read()))
    Client().call("reset/set_password", code=link[1], password=PASSWORD)
    return signed_in("ann@example.com")


def tally_of(blank, lot, counts):
    grades = [{"id": f"{lot}/{grade}", "cartons": cartons} for grade, cartons in enumerate(counts)]
    return {"lots": [{"id": lot, "grades": grades} if it["id"] == lot else it for it in blank["tally"]["lots"]]}


def stocked_trip(office, species):
    details = {"vessel": "Havbris", "port": "Tromsø", "expected_on": str(datetime.date.today() + datetime.timedelta(9))}
    trip = office.call("trips/open", details=details)
    lot = office.call("hold/add_species", trip_id=trip, name=species, carton_kg=25, grades="\n".join("ABCDEFGH"))
    blank = office.call("reports/blank", trip_id=trip)
    change = {"was": blank["tally"], "now": tally_of(blank, lot, FROZEN)}
    office.call("reports/enter", trip_id=trip, change=change, day=blank["today"], note="")
    return trip, lot


def sell(buyer, trip, lot):
    """Places orders that each fit the room that's shown, and returns the cartons sold."""
    draw, sold, placed = random.Random(1), 0, 0
    while placed < ORDERS:
        room = buyer.call("hold/lots", trip_id=trip)[-1]["room"]
        ticked = draw.choice([number for number, cartons in enumerate(room) if cartons > 0])
        for _ in range(min(20, ORDERS - placed)):
            cartons = min(draw.randint(1, 45), room[ticked])
            if cartons == 0:
                break
            terms = {"cartons": cartons, "grades": [g for g in range(8) if ticked >> g & 1]}
            buyer.call("orders/place", trip_id=trip, lot_id=lot, terms=terms)
            room[ticked] -= cartons
            sold += cartons
            placed += 1
    return sold


def recount(office, trip, lot):
    """Halves every grade and cuts every order to a carton, in one report."""
    blank = office.call("reports/blank", trip_id=trip)
    counts = [cartons // 2 for cartons in FROZEN]
    tally = tally_of(blank, lot, counts)
    [shortage] = office.call("reports/shortages", trip_id=trip, tally=tally)
    orders = office.call("orders/for_office", trip_id=trip)
    assert shortage["missing"] >= sum(it["terms"]["cartons"] for it in orders) - sum(counts) > 0

    cuts = [{"order": {"id": it["id"], "terms": it["terms"]}, "cartons": 1} for it in orders]
    change = {"was": blank["tally"], "now": tally}
    office.call("reports/enter", trip_id=trip, change=change, day=blank["today"], note="", reason="Thawed", cuts=cuts)
    assert [grade["frozen"] for grade in office.call("hold/lots", trip_id=trip)[-1]["grades"]] == counts
    orders = office.call("orders/for_office", trip_id=trip)
    assert len(orders) == ORDERS and all(it["terms"]["cartons"] == 1 for it in orders)


def main():
    office = eventually(lambda: signed_in("office@example.com"))
    buyer = invited_buyer(office)
    trip, lot = stocked_trip(office, "Cod")
    sold = sell(buyer, trip, lot)

    started = time.monotonic()
    plan = office.call("unloading/plan", trip_id=trip)
    office.call("landing/fix", seen=plan["stamp"])
    orders = office.call("orders/for_office", trip_id=trip)
    print(f"Landing {len(orders)} orders for {sold} cartons took {time.monotonic() - started:.2f} s")

    assert len(orders) == ORDERS
    assert all(sum(share["cartons"] for share in it["shares"]) == it["terms"]["cartons"] for it in orders)
    lines = buyer.call("unloading/mine", trip_id=trip)["lines"]
    assert sum(line["cartons"] for line in lines) == sold
    for grade, frozen in zip("ABCDEFGH", FROZEN):
        assert sum(line["cartons"] for line in lines + plan["unsold"] if line["grade"] == grade) == frozen

    trip, lot = stocked_trip(office, "Ling")
    sell(buyer, trip, lot)
    recount(office, trip, lot)


settings = {"ADMIN_EMAIL": "office@example.com", "ADMIN_PASSWORD": PASSWORD, "SMTP": "log"}
with open("server.log", "w") as log:
    server = subprocess.Popen([os.environ["PROGRAM"]], env=os.environ | settings, stdout=log, stderr=log)
    try:
        main()
    finally:
        server.terminate()
        server.wait()
