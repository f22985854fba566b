#!/usr/bin/env python3
"""Fills the built server with a large neighborhood, and prices a list of every staple.

It takes that list on 51 trips, marks it all for later and back on one more, and then prices it with
one shelf that's far over its limit."""
import http.client
import json
import os
import subprocess
import time
from concurrent.futures import ThreadPoolExecutor
from contextlib import contextmanager

STORES, STAPLES, TRAYS = 15, 80, 2000
ADMIN, MAL, PASSWORD = "admin@example.com", "mal@example.com", "a-long-test-password"
headers = {"content-type": "application/json", "origin": os.environ["URL"]}

def call(name, **arguments):
    connection = http.client.HTTPConnection("127.0.0.1", int(os.environ["PORT"]), timeout=60)
    connection.request("POST", f"/_calls/{name}", json.dumps(arguments), headers)
    reply = connection.getresponse()
    body = reply.read()
    connection.close()
    assert reply.status < 300, (name, reply.status, body)
    if cookie := reply.getheader("set-cookie"):
        headers["cookie"] = cookie.split(";")[0]
    return json.loads(body or "null")

def sign_in(email):
    """Returns the session's cookie."""
    for _ in range(300):
        try:
            call("account/sign_in", email=email, password=PASSWORD)
            return headers.pop("cookie")
        except ConnectionRefusedError:
            time.sleep(0.1)
    raise SystemExit("The server didn't start.")

def pounds(quantity):
    return {"quantity": quantity, "unit": "lb"}

def stock(number, stores):
    """Lists 101 lb of a staple. That costs $62, or $31 at one of the first two stores."""
    details = {"name": f"Staple {number}", "aisle": "pantry", "usual": pounds(1)}
    staple = call("staples/add", details=details)
    call("lists/add", staple_id=staple, amount=pounds(101))
    for store in stores:
        share = 0.5 if store == stores[number % 2] else 1
        for size, price in [(1, 2), (2, 3), (5, 3)]:
            sighting = {"pack": pounds(size), "price": price * share}
            call("reports/add", store_id=store, staple_id=staple, sighting=sighting)

def timed(name, **arguments):
    started = time.monotonic()
    reply = call(name, **arguments)
    print(f"{name} took {time.monotonic() - started:.3f} s.")
    return reply

def compare():
    return timed("comparison/mine")

def check():
    headers["cookie"] = sign_in(ADMIN)
    stores = [call("stores/add", details={"name": f"Store {n}", "address": ""}) for n in range(STORES)]
    with ThreadPoolExecutor(8) as pool:
        list(pool.map(lambda number: stock(number, stores), range(STAPLES)))

    compared = compare()
    assert compared["one_stop"]["total"] == STAPLES // 2 * (31 + 62)
    assert compared["two_stops"]["total"] == STAPLES * 31
    assert {stop["store"]["id"] for stop in compared["two_stops"]["stops"]} == set(stores[:2])

def take_trip(route, send):
    """Closes one stop, buys everything at the other, and lists it all again."""
    trip = send("shopping/start", seen=route)
    send("shopping/done_here", trip_id=trip, store_id=route["stops"][0]["store"]["id"])
    items = [pick["item"] for pick in send("shopping/mine")["stops"][1]["picks"]]

    def check_off(item):
        call("lists/set_in_cart", staple_id=item["staple"]["id"], seen=item["amount"], is_in_cart=True)

    with ThreadPoolExecutor(8) as pool:
        list(pool.map(check_off, items))
    send("past_trips/finish", trip_id=trip, seen={item["staple"]["id"]: item["amount"] for item in items})
    send("past_trips/buy_again", trip_id=trip)

def check_trips():
    route = call("comparison/mine")["two_stops"]
    for send in [call] * 50 + [timed]:
        take_trip(route, send)
    assert [trip["paid"] for trip in timed("past_trips/mine")] == [STAPLES // 2 * (31 + 62)] * 50

def check_later():
    """Marks each stop's items in turn, eight at a time, and then unmarks them."""
    route = call("comparison/mine")["two_stops"]
    trip = call("shopping/start", seen=route)
    started = call("shopping/mine")
    first, second = ([pick["item"]["staple"]["id"] for pick in stop["picks"]] for stop in route["stops"])

    def set_for_later(staples, to):
        with ThreadPoolExecutor(8) as pool:
            list(pool.map(lambda staple: call("lists/set_for_later", staple_id=staple, is_for_later=to), staples))

    set_for_later(first, True)
    compared = compare()
    assert compared["later_count"] == STAPLES // 2 and compared["one_stop"]["standing"] == "cheapest"
    assert compared["one_stop"]["total"] == call("shopping/mine")["total"] == STAPLES // 2 * 31
    set_for_later(second, True)
    assert compare() is None and call("shopping/mine")["total"] == 0
    set_for_later(first + second, False)
    assert call("shopping/mine") == started
    call("shopping/cancel", trip_id=trip)

def check_undoing_a_removal():
    listed = call("lists/mine")
    staple = listed[0]["staple"]["id"]
    timed("lists/restore", staple_id=staple, need=timed("lists/remove", staple_id=staple))
    assert call("lists/mine") == listed

def check_overfull_shelf(mal):
    """Mal marks each tray gone, and removing Mal's reports brings them all back, at $1 a pound."""
    admin, store = headers["cookie"], call("stores/list")[0]["id"]
    chicken = call("staples/add", details={"name": "Chicken", "aisle": "meat", "usual": pounds(1)})
    call("lists/add", staple_id=chicken, amount=pounds(199.37))
    for cents in range(101, 101 + TRAYS):
        sighting = {"pack": pounds(cents / 100), "price": cents / 100}
        call("reports/add", store_id=store, staple_id=chicken, sighting=sighting)
        headers["cookie"] = mal
        call("reports/mark_gone", store_id=store, staple_id=chicken, pack=sighting["pack"])
        headers["cookie"] = admin

    mal_id = next(person["id"] for person in call("people/list") if person["email"] == MAL)
    call("people/set_disabled", id=mal_id, is_disabled=True)
    call("reports/remove_all_by", reporter_id=mal_id)
    assert round(compare()["one_stop"]["total"] - STAPLES // 2 * (31 + 62), 2) == 199.37

@contextmanager
def running(admin_email):
    settings = {"ADMIN_EMAIL": admin_email, "ADMIN_PASSWORD": PASSWORD}
    with open("server.log", "a") as log:
        server = subprocess.Popen([os.environ["PROGRAM"]], env=os.environ | settings, stdout=log, stderr=log)
        try:
            yield
        finally:
            server.terminate()
            server.wait()

# There's no mail here, so Mal's account comes from starting the server with that address.
with running(MAL):
    mal = sign_in(MAL)
with running(ADMIN):
    check()
    check_trips()
    check_later()
    check_undoing_a_removal()
    check_overfull_shelf(mal)
