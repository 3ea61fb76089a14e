#!/usr/bin/env python3
"""Sells a far busier hold than any trawler's through the built server, and then lands it.

It has eight grades, which is the most that a species can have, and 2,000 orders for that species.
Their prices change as they come, and their weight is then corrected. A second such trip has no
prices, and is recounted, with a cut to every order.
"""
import datetime
import decimal
import http.client
import json
import os
import random
import re
import subprocess
import time

ORDERS = 2000
FROZEN = [9000, 3000, 12000, 500, 7000, 0, 15000, 4000]
LISTED_KG = decimal.Decimal("25.0")
CARTON_KG = decimal.Decimal("22.5")
ORE = decimal.Decimal("0.01")
PASSWORD = "a-long-password"
PORT = int(os.environ["PORT"])


class Client:
    def __init__(self):
        self.cookie = ""

    def call(self, export, status=200, **arguments):
        connection = http.client.HTTPConnection("127.0.0.1", PORT, timeout=30)
        headers = {"content-type": "application/json", "cookie": self.cookie, "origin": os.environ["URL"]}
        connection.request("POST", f"/_calls/{export}", json.dumps(arguments, default=float), headers)
        reply = connection.getresponse()
        body = reply.read()
        connection.close()
        assert reply.status == status, (export, reply.status, body)
        self.cookie = (reply.getheader("set-cookie") or self.cookie).split(";")[0]
        return json.loads(body, parse_float=decimal.Decimal)


def eventually(attempt):
    for _ in range(300):
        try:
            if result := attempt():
                return result
        except ConnectionError:
            pass
        time.sleep(0.1)
    raise TimeoutError


def signed_in(email):
    client = Client()
    client.call("account/sign_in", email=email, password=PASSWORD)
    return client


def invited_buyer(office):
    office.call("people/invite", name="Ann", email="ann@example.com", role="buyer")
    link = eventually(lambda: re.search(r"/reset#([\w-]+)", open("server.log").read()))
    Client().call("reset/set_password", code=link[1], password=PASSWORD)
    return signed_in("ann@example.com")


def tally_of(blank, lot, counts):
    grades = [{"id": f"{lot}/{grade}", "cartons": cartons} for grade, cartons in enumerate(counts)]
    return {"lots": [{"id": lot, "grades": grades} if it["id"] == lot else it for it in blank["tally"]["lots"]]}


def stocked_trip(office, species):
    details = {"vessel": "Havbris", "port": "Tromsø", "expected_on": str(datetime.date.today() + datetime.timedelta(9))}
    trip = office.call("trips/open", details=details)
    lot = office.call("hold/add_species", trip_id=trip, name=species, carton_kg=LISTED_KG, grades="\n".join("ABCDEFGH"))
    blank = office.call("reports/blank", trip_id=trip)
    change = {"was": blank["tally"], "now": tally_of(blank, lot, FROZEN)}
    office.call("reports/enter", trip_id=trip, change=change, day=blank["today"], note="")
    return trip, lot


def price_list(prices):
    return [{"grade": grade, "price": price} for grade, price in enumerate(prices)]


def sell(buyer, trip, lot, pricing_office=None):
    """Places orders that each fit the room that's shown, and returns the cartons sold and each order's prices."""
    draw, sold, placed = random.Random(1), 0, 0
    prices, agreed = [None] * 8, []
    while placed < ORDERS:
        if pricing_office:
            was, prices = prices, [draw.randint(1, 99_999) * ORE for _ in range(8)]
            change = {"was": price_list(was), "now": price_list(prices)}
            pricing_office.call("prices/set", trip_id=trip, lot_id=lot, change=change)
        room = buyer.call("hold/lots", trip_id=trip)[-1]["room"]
        ticked = draw.choice([number for number, cartons in enumerate(room) if cartons > 0])
        for _ in range(min(20, ORDERS - placed)):
            cartons = min(draw.randint(1, 45), room[ticked])
            if cartons == 0:
                break
            terms = {"cartons": cartons, "grades": [g for g in range(8) if ticked >> g & 1]}
            agreed.append([prices[g] if ticked >> g & 1 else None for g in range(8)])
            buyer.call("orders/place", trip_id=trip, lot_id=lot, terms=terms, shown_prices=agreed[-1], shown_kg=LISTED_KG)
            room[ticked] -= cartons
            sold += cartons
            placed += 1
    return sold, agreed


def amount_of(order, prices):
    amounts = [it["cartons"] * CARTON_KG * prices["ABCDEFGH".index(it["grade"])] for it in order["shares"]]
    return sum(amount.quantize(ORE, decimal.ROUND_DOWN) for amount in amounts)


def correct_weight(office, trip, lot):
    """Makes the cartons lighter and then heavier again, which has to look at every order."""
    lightest, too_heavy = decimal.Decimal("0.1"), decimal.Decimal("1000.0")
    where = {"trip_id": trip, "lot_id": lot}
    office.call("hold/correct_weight", **where, change={"was": LISTED_KG, "now": lightest})
    refusal = office.call("hold/correct_weight", 400, **where, change={"was": lightest, "now": too_heavy})
    reason, *named, more = refusal["message"].split("\n")
    assert f"{ORDERS:,} orders could" in reason and more == f"And {ORDERS - 20:,} more.", refusal
    assert len(named) == 20 and all(line.startswith("Ann (ann@example.com): ") for line in named), refusal
    office.call("hold/correct_weight", **where, change={"was": lightest, "now": CARTON_KG})


def recount(office, trip, lot):
    """Halves every grade and cuts every order to a carton, in one report."""
    blank = office.call("reports/blank", trip_id=trip)
    counts = [cartons // 2 for cartons in FROZEN]
    tally = tally_of(blank, lot, counts)
    [shortage] = office.call("reports/shortages", trip_id=trip, tally=tally)
    orders = office.call("orders/for_office", trip_id=trip)
    assert shortage["missing"] >= sum(it["terms"]["cartons"] for it in orders) - sum(counts) > 0

    cuts = [{"order": {"id": it["id"], "terms": it["terms"]}, "cartons": 1} for it in orders]
    change = {"was": blank["tally"], "now": tally}
    office.call("reports/enter", trip_id=trip, change=change, day=blank["today"], note="", reason="Thawed", cuts=cuts)
    assert [grade["frozen"] for grade in office.call("hold/lots", trip_id=trip)[-1]["grades"]] == counts
    orders = office.call("orders/for_office", trip_id=trip)
    assert len(orders) == ORDERS and all(it["terms"]["cartons"] == 1 for it in orders)


def main():
    office = eventually(lambda: signed_in("office@example.com"))
    buyer = invited_buyer(office)
    trip, lot = stocked_trip(office, "Cod")
    sold, agreed = sell(buyer, trip, lot, office)
    correct_weight(office, trip, lot)

    started = time.monotonic()
    plan = office.call("unloading/plan", trip_id=trip)
    office.call("landing/fix", seen=plan["stamp"])
    orders = office.call("orders/for_office", trip_id=trip)
    print(f"Landing {len(orders)} orders for {sold} cartons took {time.monotonic() - started:.2f} s")

    assert len(orders) == ORDERS
    assert all(sum(share["cartons"] for share in it["shares"]) == it["terms"]["cartons"] for it in orders)
    lines = buyer.call("unloading/mine", trip_id=trip)["lines"]
    assert sum(line["cartons"] for line in lines) == sold
    for grade, frozen in zip("ABCDEFGH", FROZEN):
        assert sum(line["cartons"] for line in lines + plan["unsold"] if line["grade"] == grade) == frozen

    amounts = [amount_of(order, prices) for order, prices in zip(orders, agreed)]
    assert [it["prices"] for it in orders] == agreed and [it["amount"] for it in orders] == amounts
    assert sum(line["amount"] for line in lines) == sum(amounts)

    trip, lot = stocked_trip(office, "Ling")
    sell(buyer, trip, lot)
    recount(office, trip, lot)


settings = {"ADMIN_EMAIL": "office@example.com", "ADMIN_PASSWORD": PASSWORD, "SMTP": "log"}
with open("server.log", "w") as log:
    server = subprocess.Popen([os.environ["PROGRAM"]], env=os.environ | settings, stdout=log, stderr=log)
    try:
        main()
    finally:
        server.terminate()
        server.wait()
