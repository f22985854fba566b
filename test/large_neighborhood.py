#!/usr/bin/env python3
"""Fills the built server with a large neighborhood, and prices a list of every staple."""
import http.client
import json
import os
import subprocess
import time
from concurrent.futures import ThreadPoolExecutor

STORES, STAPLES = 15, 80
LOGIN = {"email": "admin@example.com", "password": "a-long-test-password"}
headers = {"content-type": "application/json", "origin": os.environ["URL"]}


def call(name, **arguments):
    connection = http.client.HTTPConnection("127.0.0.1", int(os.environ["PORT"]), timeout=60)
    connection.request("POST", f"/_calls/{name}", json.dumps(arguments), headers)
    reply = connection.getresponse()
    body = reply.read()
    connection.close()
    assert reply.status < 300, (name, reply.status, body)
    if cookie := reply.getheader("set-cookie"):
        headers["cookie"] = cookie.split(";")[0]
    return json.loads(body or "null")


def sign_in():
    for _ in range(300):
        try:
            return call("account/sign_in", **LOGIN)
        except ConnectionRefusedError:
            time.sleep(0.1)
    raise SystemExit("The server didn't start.")


def pounds(quantity):
    return {"quantity": quantity, "unit": "lb"}


def stock(number, stores):
    """Lists 101 lb of a staple. That costs $62, or $31 at one of the first two stores."""
    details = {"name": f"Staple {number}", "aisle": "pantry", "usual": pounds(1)}
    staple = call("staples/add", details=details)
    call("lists/add", staple_id=staple, amount=pounds(101))
    for store in stores:
        share = 0.5 if store == stores[number % 2] else 1
        for size, price in [(1, 2), (2, 3), (5, 3)]:
            sighting = {"pack": pounds(size), "price": price * share}
            call("reports/add", store_id=store, staple_id=staple, sighting=sighting)


def check():
    sign_in()
    stores = [call("stores/add", details={"name": f"Store {n}", "address": ""}) for n in range(STORES)]
    with ThreadPoolExecutor(8) as pool:
        list(pool.map(lambda number: stock(number, stores), range(STAPLES)))

    started = time.monotonic()
    compared = call("comparison/mine")
    print(f"The comparison took {time.monotonic() - started:.3f} s.")
    assert compared["one_stop"]["total"] == STAPLES // 2 * (31 + 62)
    assert compared["two_stops"]["total"] == STAPLES * 31
    assert {stop["store"]["id"] for stop in compared["two_stops"]["stops"]} == set(stores[:2])


settings = {"ADMIN_EMAIL": LOGIN["email"], "ADMIN_PASSWORD": LOGIN["password"]}
with open("server.log", "w") as log:
    server = subprocess.Popen([os.environ["PROGRAM"]], env=os.environ | settings, stdout=log, stderr=log)
    try:
        check()
    finally:
        server.terminate()
        server.wait()
