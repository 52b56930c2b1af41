#!/usr/bin/env python3
# Fills two years of the built server's calendar with the smallest books there can be, and then
# takes a week off that moves them all. Some of them are then canceled and restored.
import concurrent.futures, http.client, json, os, re, subprocess, threading, time, uuid

PORT = int(os.environ["PORT"])
connections = threading.local()


def post(cookie, export, **arguments):
    if not hasattr(connections, "own"):
        connections.own = http.client.HTTPConnection("127.0.0.1", PORT, timeout=120)
    headers = {"Content-Type": "application/json", "Idempotency-Key": str(uuid.uuid4())}
    if cookie:
        headers["Cookie"] = cookie
    connections.own.request("POST", "/_calls/" + export, json.dumps(arguments), headers)
    reply = connections.own.getresponse()
    return reply, reply.read()


def call(cookie, export, **arguments):
    reply, body = post(cookie, export, **arguments)
    assert reply.status == 200, (export, reply.status, body[:500])
    return json.loads(body)


def timed(cookie, export, **arguments):
    started = time.monotonic()
    result = call(cookie, export, **arguments)
    print(f"{export} took {time.monotonic() - started:.1f} s", flush=True)
    return result


def sign_in(email):
    reply, body = post(None, "account/sign_in", email=email, password="a-password")
    assert reply.status == 200, body
    return reply.getheader("Set-Cookie").split(";")[0]


def logged(pattern):
    for _ in range(600):
        with open("server.log", errors="replace") as log:
            found = re.search(pattern, log.read())
        if found:
            return found
        time.sleep(0.1)
    raise TimeoutError(pattern)


# Books until there's no room. Dates that were offered are taken again for as long as they last.
def book_all(author, ready):
    request = {"words": 1000, "ready": ready, "rewrite_weeks": 1}
    count = 0
    while plan := call(author, "offers/preview", request=request).get("dates"):
        details = {"title": "W" * 200, "note": ""}
        while post(author, "offers/book", seen=plan, details=details)[0].status == 200:
            count += 1
    return count


def play():
    logged("listening")
    editor = sign_in("editor@example.com")
    call(editor, "people/invite", name="Ann", email="ann@example.com", role="author")
    call(None, "reset/set_password", code=logged(r"/\S*#([\w.-]+)")[1], password="a-password")
    author = sign_in("ann@example.com")

    now = call(editor, "offers/availability")["this_week"]
    run = {"from": now + 2, "through": now + 102, "words": 500_000}
    call(editor, "capacity/fill", **run, only_blank=False)
    call(editor, "capacity/set_second_percent", change={"was": 50, "now": 10})
    with concurrent.futures.ThreadPoolExecutor(8) as pool:
        count = sum(pool.map(book_all, [author] * 8, [now + 2] * 8))
    print(f"booked {count} books", flush=True)
    assert count > 44_000

    week_off = {"from": now + 2, "through": now + 2, "words": 0}
    assert "Enter more weeks" in timed(editor, "time_off/preview", run=week_off)["refused"]
    call(editor, "capacity/fill", **{**run, "through": now + 104}, only_blank=True)
    outcome, labels = timed(editor, "time_off/preview", run=week_off)["ready"]
    assert len(outcome["books"]) == len(labels) == count

    timed(editor, "time_off/accept", seen=outcome)
    for book in [outcome["books"][0], outcome["books"][-1]]:
        assert call(author, "books/one", id=book["id"])["plan"] == book["to"]

    some = outcome["books"][::50]
    for export in ["books/cancel", "books/restore"]:
        for book in some[:-1]:
            call(author, export, id=book["id"], seen=book["to"])
        timed(author, export, id=some[-1]["id"], seen=some[-1]["to"])
    assert sum(week["booked"] for week in call(editor, "capacity/coming_weeks")) == count * 1100


settings = {"ADMIN_EMAIL": "editor@example.com", "ADMIN_PASSWORD": "a-password", "SMTP": "log"}
with open("server.log", "w") as log:
    server = subprocess.Popen(
        [os.environ["PROGRAM"]], env={**os.environ, **settings}, stdout=log, stderr=log
    )
try:
    play()
finally:
    server.kill()
    server.wait()
