#!/usr/bin/env python3
# Runs a shift against two copies of the built server, which share one database. It needs the
# program's path in PROGRAM, a free port in PORT, and an empty database in DATABASE_URL.
import csv
import http.client
import io
import json
import os
import random
import socket
import subprocess
import threading
import time
import uuid
from concurrent.futures import ThreadPoolExecutor
from datetime import datetime, timedelta, timezone

PORTS = [int(os.environ["PORT"]), int(os.environ["PORT"]) + 1]
PASSWORD = "a long password for the admin"
MAX_GRAMS, MAX_PARCELS, MAX_BARCODE = 1_000_000_000, 2_000, 200


def start(port):
    settings = {"PORT": str(port), "ADMIN_NAME": "admin", "ADMIN_PASSWORD": PASSWORD}
    with open(f"server-{port}.log", "a") as log:
        server = subprocess.Popen([os.environ["PROGRAM"]], env=os.environ | settings, stderr=log)
    servers.append(server)
    while server.poll() is None:
        try:
            return socket.create_connection(("127.0.0.1", port)).close()
        except ConnectionRefusedError:
            time.sleep(0.05)
    raise AssertionError("the server didn't start")


def send(token, method, path, body=None, key=None):
    """Calls either copy, and returns the status and the body's text."""
    headers = {"Content-Type": "application/json"}
    if token:
        headers["Authorization"] = f"Bearer {token}"
    if key:
        headers["Idempotency-Key"] = key
    connection = http.client.HTTPConnection("127.0.0.1", random.choice(PORTS), timeout=60)
    connection.request(method, path, None if body is None else json.dumps(body), headers)
    response = connection.getresponse()
    text = response.read().decode("utf-8-sig")
    connection.close()
    return response.status, text


def call(token, method, path, body=None):
    status, text = send(token, method, path, body)
    assert status in (200, 201), (path, status, text)
    return json.loads(text)


def put_route(code, max_grams, max_parcels, leaves_in=timedelta(hours=12)):
    time_of_day = (datetime.now(timezone.utc) + leaves_in).strftime("%H:%M:%S.%f")[:-3]
    caps = {"max_grams": max_grams, "max_parcels": max_parcels}
    settings = caps | {"departure_time": time_of_day, "time_zone": "UTC"}
    return call(admin, "PUT", f"/routes/{code}", settings)


def scan(barcode, grams, route):
    return call(scanner, "POST", "/scans", {"barcode": barcode, "grams": grams, "route": route})


def correct(barcode, grams):
    return send(scanner, "POST", "/weights", {"barcode": barcode, "grams": grams})


def when(text):
    return datetime.fromisoformat(text.replace("Z", "+00:00"))


def bring_truck_forward(code):
    """Sets the route's departure a moment ahead, and returns its time."""
    # On a busy machine the time may have passed before it's saved, and would then mean tomorrow.
    for seconds in [1, 5, 30]:
        route = put_route(code, 1, 1, leaves_in=timedelta(seconds=seconds))
        leaves_at = when(route["next_departure"])
        if leaves_at < datetime.now(timezone.utc) + timedelta(hours=1):
            return leaves_at
    raise AssertionError("the truck wasn't brought forward")


def depart(code):
    """Brings the route's truck forward, and waits until it has left."""
    bring_truck_forward(code)
    deadline = time.monotonic() + 120
    while call(admin, "GET", f"/routes/{code}/cages?status=open&limit=1")["items"]:
        assert time.monotonic() < deadline, "the departure left a cage open"
        time.sleep(0.2)


def manifests(code):
    newest = call(admin, "GET", f"/routes/{code}/cages?limit=1")["items"][0]["cage"]
    return [call(admin, "GET", f"/routes/{code}/cages/{n}/manifest") for n in range(1, newest + 1)]


def at_once(work, count):
    with ThreadPoolExecutor(12) as pool:
        return list(pool.map(work, range(count)))


def scans_moves_and_seals_race():
    codes = ["north", "south", "east"]
    for code in codes:
        put_route(code, 20_000, 8)

    def sort_parcel(n):
        dice = random.Random(n)
        place = scan(f"race-{n}", dice.randint(1, 5_000), dice.choice(codes))
        if n % 10 == 0:
            call(admin, "POST", f"/routes/{place['route']}/cages/{place['cage']}/seal")
        if n % 3 == 0:
            wanted = {"barcode": place["barcode"], "route": dice.choice(codes)}
            status, text = send(scanner, "POST", "/moves", wanted)
            if status == 200:
                place = json.loads(text)
            else:
                assert (status, json.loads(text)["code"]) == (409, "sealed"), text
        return place["barcode"], place["grams"], place["route"], place["cage"]

    told = at_once(sort_parcel, 600)
    listed = []
    for code in codes:
        depart(code)
        for manifest in manifests(code):
            parcels = manifest["parcels"]
            assert manifest["total_grams"] == sum(parcel["grams"] for parcel in parcels) <= 20_000
            assert manifest["parcel_count"] == len(parcels) <= 8
            listed += [(p["barcode"], p["grams"], code, manifest["cage"]) for p in parcels]
    assert sorted(listed) == sorted(told)


def largest_cage():
    put_route("largest", MAX_GRAMS, MAX_PARCELS)
    grams = MAX_GRAMS // MAX_PARCELS
    # The CSV marks those that have four digits, and not those that have five.
    barcodes = [f"P{n:0{4 + n % 2}}".ljust(MAX_BARCODE, "x") for n in range(MAX_PARCELS)]
    cells = {barcode: barcode if n % 2 else f"'{barcode}" for n, barcode in enumerate(barcodes)}
    places = at_once(lambda n: scan(barcodes[n], grams, "largest"), MAX_PARCELS)
    assert {place["cage"] for place in places} == {1}
    assert scan("one-more", 1, "largest")["cage"] == 2

    # The cage is at both caps. One parcel makes room for ten grams, and thirty others want one each.
    assert correct(barcodes[0], MAX_GRAMS)[0] == 422
    assert correct(barcodes[0], grams - 10)[0] == 200
    statuses = at_once(lambda n: correct(barcodes[n + 1], grams + 1)[0], 30)
    assert sorted(statuses) == [200] * 10 + [422] * 20

    assert call(scanner, "POST", "/moves", {"barcode": barcodes[0], "route": "largest"})["cage"] == 1
    assert len(call(admin, "GET", "/routes/largest/cages/1")["parcels"]) == MAX_PARCELS
    assert call(admin, "POST", "/routes/largest/cages/1/seal")["total_grams"] == MAX_GRAMS
    status, text = send(admin, "GET", "/routes/largest/cages/1/manifest.csv")
    *rows, total = csv.DictReader(io.StringIO(text))
    assert status == 200 and [row["barcode"] for row in rows] == [cells[b] for b in sorted(barcodes)]
    assert (int(total["parcels"]), int(total["grams"])) == (MAX_PARCELS, MAX_GRAMS)


def largest_cage_comes_back():
    paths = [f"/routes/largest/cages/1{end}" for end in ["", "/manifest", "/manifest.csv"]]
    depart("largest")
    went = [send(admin, "GET", path) for path in paths]
    barcodes = [parcel["barcode"] for parcel in json.loads(went[0][1])["parcels"]]

    # Each parcel is checked in twice at once, as by two scanners.
    def check_in(n):
        reason = "refused" if n // 2 % 2 else "not_home"
        return call(scanner, "POST", "/returns", {"barcode": barcodes[n // 2], "reason": reason})

    views = at_once(check_in, 2 * MAX_PARCELS)
    assert views[::2] == views[1::2]
    listed, after = [], ""
    while after is not None:
        page = call(admin, "GET", f"/returns?after={after}")
        listed, after = listed + page["items"], page.get("next")
    assert listed == sorted(views[::2], key=lambda v: (when(v["returns"][0]["returned_at"]), v["barcode"]))

    put_route("again", MAX_GRAMS, 100)

    def send_out(n):
        if n % 2:
            assert views[2 * n]["status"] == "held"
            call(admin, "POST", "/releases", {"barcode": barcodes[n]})
        scan(barcodes[n], 1, "again")

    at_once(send_out, MAX_PARCELS)
    assert call(admin, "GET", "/returns")["items"] == []
    assert [send(admin, "GET", path) for path in paths] == went


def many_cages_leave_together():
    put_route("singles", 1_000, 1)
    at_once(lambda n: scan(f"single-{n}", 1_000, "singles"), 2_000)
    depart("singles")
    assert call(admin, "GET", "/routes/singles/cages/2000/manifest")["sealed_by"] == "departure"


def depart_amid_refusals(code, path, rest_of_body, has_keys):
    """Sends off 50 cages, while two clients keep being refused over the first one's parcel."""
    put_route(code, 100, 1)
    at_once(lambda n: scan(f"{code}-{n}", 5, code), 50)
    body = {"barcode": f"{code}-0"} | rest_of_body
    has_looked = threading.Event()

    def pester():
        while not has_looked.is_set():
            status, text = send(scanner, "POST", path, body, str(uuid.uuid4()) if has_keys else None)
            assert (status, json.loads(text)["code"]) == (409, "sealed"), text

    leaves_at = bring_truck_forward(code)
    while datetime.now(timezone.utc) < leaves_at:
        time.sleep(0.001)
    with ThreadPoolExecutor(2) as pool:
        clients = [pool.submit(pester) for _ in range(2)]
        try:
            view = call(scanner, "GET", f"/parcels?barcode={code}-0")
            cages = call(admin, "GET", f"/routes/{code}/cages")["items"]
            delay = datetime.now(timezone.utc) - leaves_at
        finally:
            has_looked.set()
    for client in clients:
        client.result()
    assert view["status"] == "left" and delay < timedelta(seconds=3), (code, view["status"], delay)
    assert [(cage["is_sealed"], when(cage["left_at"])) for cage in cages] == [(True, leaves_at)] * 50


def refusals_hold_up_no_departure():
    for has_keys in [False, True]:
        code = f"rush-{int(has_keys)}"
        depart_amid_refusals(f"{code}-a", "/weights", {"grams": 6}, has_keys)
        depart_amid_refusals(f"{code}-b", "/scans", {"grams": 5, "route": f"{code}-b"}, has_keys)
        depart_amid_refusals(f"{code}-c", "/removals", {}, has_keys)


servers = []
try:
    for port in PORTS:
        start(port)
    admin = call(None, "POST", "/login", {"name": "admin", "password": PASSWORD})["token"]
    scanner = call(admin, "POST", "/scanners", {"name": "dock 1", "password": PASSWORD})["key"]
    parts = [
        scans_moves_and_seals_race,
        largest_cage,
        largest_cage_comes_back,
        many_cages_leave_together,
        refusals_hold_up_no_departure,
    ]
    for part in parts:
        began = time.monotonic()
        part()
        print(f"{part.__name__}: {time.monotonic() - began:.1f} s")
finally:
    for server in servers:
        server.kill()
