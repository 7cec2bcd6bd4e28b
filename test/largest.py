#!/usr/bin/env python3
"""Runs the built server with the largest map that it allows, and then kills it and starts it again."""
import http.client
import json
import os
import subprocess
import threading
import time
from concurrent.futures import ThreadPoolExecutor

STATIONS, ROADS, ENGINES = 1000, 5000, 5000
PASSWORD = "a long password"
connections = threading.local()
slowest = {}


def start():
    settings = dict(os.environ, ADMIN_NAME="admin", ADMIN_PASSWORD=PASSWORD)
    server = subprocess.Popen(
        [os.environ["PROGRAM"]], env=settings, stdout=subprocess.PIPE, stderr=open("log", "a")
    )
    assert server.stdout.readline(), open("log").read()
    return server


def call(token, method, path, body=None, status=200):
    if not hasattr(connections, "open"):
        connections.open = http.client.HTTPConnection("127.0.0.1", int(os.environ["PORT"]))
    headers = {"content-type": "application/json"}
    if token:
        headers["authorization"] = f"Bearer {token}"
    began = time.monotonic()
    connections.open.request(method, path, body and json.dumps(body), headers)
    response = connections.open.getresponse()
    text = response.read()
    route = method + " " + "/".join("*" if any(map(str.isdigit, p)) else p for p in path.split("/"))
    slowest[route] = max(slowest.get(route, 0), time.monotonic() - began)
    assert response.status == status, (method, path, response.status, text)
    return json.loads(text) if text else None


def log_in(name):
    return call(None, "POST", "/login", {"name": name, "password": PASSWORD})["token"]


def enroll(admin, name, role):
    call(admin, "POST", "/people", {"name": name, "password": PASSWORD, "role": role}, 201)
    return log_in(name)


def each(count, work):
    with ThreadPoolExecutor(16) as pool:
        list(pool.map(work, range(count)))


def set_minimum(admin, area, minimum):
    call(admin, "PUT", f"/areas/a{area}", {"district": f"d{area // 10}", "minimum_cover": minimum})


def road_ends(r):
    start = r % STATIONS
    return start, (start + 1 + 7 * (r // STATIONS)) % STATIONS


def draw_largest_map(admin):
    """Area 0 has half of the stations, and station 0 has half of the engines."""

    def add_station(s):
        call(admin, "POST", "/stations", {"name": f"s{s}", "area": f"a{s * (s % 2)}"}, 201)

    def add_road(r):
        start, end = road_ends(r)
        call(admin, "PUT", f"/roads/s{start}/s{end}", {"minutes": 5 + r % 30})

    def add_engine(e):
        call(admin, "POST", "/engines", {"name": f"e{e}", "home": f"s{e % 2}"}, 201)

    each(1000, lambda area: set_minimum(admin, area, 0))
    each(STATIONS, add_station)
    each(ROADS, add_road)
    each(ENGINES, add_engine)
    call(admin, "PUT", "/areas/one-more", {"district": "d0", "minimum_cover": 0}, 409)
    call(admin, "POST", "/stations", {"name": "one-more", "area": "a0"}, 409)
    call(admin, "PUT", "/roads/s0/s500", {"minutes": 5}, 409)
    call(admin, "POST", "/engines", {"name": "one-more", "home": "s0"}, 409)


def arrive(chiefs, e):
    call(chiefs[e % 2], "POST", f"/engines/e{e}/arrival", {"at": {"station": f"s{e % 2}"}})


def resize(token, fire, engines, status=200):
    return call(token, "PUT", f"/requests/{fire}/engines", {"engines": engines}, status)


def share_one_engine(admin, chiefs):
    """Each fire is at its own station in area 0, which has only e0. The next ring has station 1."""
    commanders = [enroll(admin, f"commander-{c}", "commander") for c in range(3)]

    def ask(f):
        order = {"incident": "Elk Fire", "near": f"s{2 * f}", "engines": 1, "max_travel_minutes": 9999}
        return call(commanders[f // 100], "POST", "/requests", order, 201)["id"]

    def rings(fires):
        return [call(admin, "GET", f"/requests/{fire}")["open_to"] for fire in fires]

    def close(fires):
        for fire in fires:
            call(admin, "POST", f"/requests/{fire}/close")

    def start_over(fires):
        close(fires)
        arrive(chiefs, 0)
        call(chiefs[0], "PUT", "/engines/e0/rest", {"minutes": 0})

    # Cover jobs are open too, and mustn't use up the fires' 200 places.
    set_minimum(admin, 3, 50)
    fires = [ask(f) for f in range(200)]
    assert rings(fires) == ["area"] * 200
    call(chiefs[0], "POST", f"/requests/{fires[0]}/claims", {"engines": ["e0"]}, 201)
    assert rings(fires) == ["area"] + ["district"] * 199
    assert call(admin, "GET", "/board/overdue")["items"] == []
    call(admin, "POST", "/engines/e0/turn-back")
    assert rings(fires) == ["district"] * 200
    start_over(fires)

    # They all widen when station 0 loses its only chief, too.
    fires = [ask(f) for f in range(200)]
    assert rings(fires) == ["area"] * 200
    call(admin, "PUT", "/people/chief-0/role", {"role": "commander"})
    assert rings(fires) == ["district"] * 200
    call(admin, "PUT", "/people/chief-0/role", {"role": {"chief": "s0"}})
    close(fires)

    # With more than 200, those that have waited longest go first.
    fires = [ask(f) for f in range(300)]
    call(chiefs[0], "POST", "/engines/e0/out-of-service")
    assert rings(fires) == ["district"] * 200 + ["area"] * 100

    # One that's left waiting keeps its ring and its time when its number changes.
    waiting = call(admin, "GET", f"/requests/{fires[-1]}")
    assert resize(admin, fires[-1], 100) == dict(waiting, engines=100, unfilled=100)
    call(chiefs[1], "PUT", "/engines/e1/rest", {"minutes": 60})
    assert rings(fires) == ["district"] * 300
    start_over(fires)


def work_the_board(admin, chiefs):
    def ask(status=201):
        order = {"incident": "Elk Fire", "near": "s0", "engines": 100}
        return call(admin, "POST", "/requests", order, status).get("id")

    def send(first, status):
        engines = [f"e{2 * e}" for e in range(first, first + 100)]
        return call(chiefs[0], "POST", f"/requests/{ask()}/claims", {"engines": engines}, status)

    set_minimum(admin, 0, 50)
    call(chiefs[0], "GET", "/stations/s0/requests?limit=200")
    for first in range(0, 2400, 100):
        send(first, 201)

    # The last hundred engines leave, and one override posts the most jobs that an area can have.
    # Every other crew is resting, so each job has to look at all of them.
    each(2500, lambda e: call(chiefs[1], "PUT", f"/engines/e{2 * e + 1}/rest", {"minutes": 60}))
    waiting = send(2400, 202)
    assert call(admin, "GET", "/board/waiting-claims")["items"][0]["cover_left"] == 0
    call(admin, "POST", f"/claims/{waiting['id']}/override", {"reason": "test", "cover_left": 0})
    assert call(admin, "GET", "/board/thin-areas")["items"][0]["open_jobs"] == 50
    set_minimum(admin, 0, 0)
    set_minimum(admin, 0, 50)

    # Station 1 has the only spare engines. Once it's joined to station 2 alone, every job moves there.
    for one, other in {tuple(sorted(road_ends(r))) for r in range(ROADS)}:
        if {one, other} & {1, 2}:
            call(admin, "DELETE", f"/roads/s{one}/s{other}", status=204)
    call(admin, "PUT", "/roads/s1/s2", {"minutes": 5})
    jobs = call(admin, "GET", "/board/unfilled?limit=200")["items"]
    assert [job["station"] for job in jobs if job["area"] == "a0"] == ["s2"] * 50
    call(admin, "PUT", "/roads/s0/s1", {"minutes": 5})

    # Someone who has 100 requests open can't post another, but can open a filled one again.
    filled = ask()
    call(chiefs[1], "PUT", "/engines/e3/rest", {"minutes": 0})
    call(chiefs[1], "POST", f"/requests/{filled}/claims", {"engines": ["e3"]}, 201)
    assert resize(admin, filled, 1)["status"] == "filled"
    for _ in range(100):
        last = ask()
    ask(409)
    assert resize(admin, filled, 100)["unfilled"] == 99
    ask(409)
    call(admin, "POST", f"/requests/{filled}/close")
    call(admin, "POST", "/engines/e3/turn-back")
    arrive(chiefs, 3)

    call(chiefs[1], "POST", f"/requests/{last}/decline")
    assert len(call(chiefs[1], "GET", "/stations/s1/requests?limit=200")["items"]) > 0
    assert len(call(admin, "GET", "/board/unfilled?limit=200")["items"]) == 200
    assert len(call(admin, "GET", "/stations/s0/travel-times")["minutes"]) == STATIONS
    assert len(call(admin, "GET", "/board/release-order")["items"]) == 2500


def divert_engines(admin, chiefs):
    """Station 0's engines are on the road already, and station 1's go to fires or to a cover job."""

    def ask(near, priority):
        order = {"incident": "Elk Fire", "near": near, "engines": 100, "priority": priority}
        return call(admin, "POST", "/requests", order, 201)["id"]

    def divert(engine, fire, start=None):
        order = {"request": fire, "reason": "test", "from": start}
        return call(admin, "POST", f"/engines/{engine}/divert", order, 201)

    for fire in call(admin, "GET", "/board/unfilled?limit=100")["items"]:
        call(admin, "POST", f"/requests/{fire['id']}/close")
    each(2500, lambda e: call(chiefs[1], "PUT", f"/engines/e{2 * e + 1}/rest", {"minutes": 0}))
    jobs = call(admin, "GET", "/board/unfilled?limit=200")["items"]
    job = next(job["id"] for job in jobs if job["area"] == "a0")
    call(chiefs[1], "POST", f"/requests/{job}/claims", {"engines": ["e1"]}, 201)
    for first in range(0, 2500, 100):
        fire = ask("s1", "property")
        engines = [f"e{2 * e + 1}" for e in range(max(first, 1), first + 100)]
        call(chiefs[1], "POST", f"/requests/{fire}/claims", {"engines": engines}, 201)
        arrival = {"at": {"fire": fire}}
        each(len(engines), lambda e: call(chiefs[1], "POST", f"/engines/{engines[e]}/arrival", arrival))

    worst = ask("s500", "wildland")
    assert len(call(admin, "GET", f"/requests/{worst}/divertible")["items"]) == 1
    call(admin, "PUT", f"/requests/{worst}/priority", {"priority": "life"})
    listed = call(admin, "GET", f"/requests/{worst}/divertible")["items"]
    assert ["travel_minutes" in item for item in listed] == [True] * 2499 + [False] * 2501
    assert divert("e1", worst, "s2")["diverted_from"] == job
    for e in range(2, 101):
        divert(f"e{e}", worst, None if e % 2 else "s999")
    call(admin, "GET", f"/requests/{worst}/divertible", status=409)
    assert resize(admin, worst, 99, 409)["error"] == "below_filled"


server = start()
try:
    admin = log_in("admin")
    draw_largest_map(admin)
    chiefs = [enroll(admin, f"chief-{s}", {"chief": f"s{s}"}) for s in range(2)]
    arrive(chiefs, 0)
    each(ENGINES // 2, lambda e: arrive(chiefs, 2 * e + 1))
    share_one_engine(admin, chiefs)

    # An arrival reads the whole map if a cover job is open, so the jobs come back for the last 100.
    set_minimum(admin, 3, 0)
    each(ENGINES // 2 - 101, lambda e: arrive(chiefs, 2 * e + 202))
    set_minimum(admin, 3, 50)
    each(100, lambda e: arrive(chiefs, 2 * e + 2))
    work_the_board(admin, chiefs)
    divert_engines(admin, chiefs)
    before = call(admin, "GET", "/board/release-order")

    server.kill()
    server.wait()
    del connections.open
    server = start()
    assert call(admin, "GET", "/board/release-order") == before
    assert len(call(admin, "GET", "/overrides")["items"]) == 1

    server.terminate()
    assert server.wait(30) == 0
finally:
    server.kill()
    for route, seconds in sorted(slowest.items(), key=lambda item: -item[1]):
        print(f"{seconds * 1000:6.0f} ms  {route}")
