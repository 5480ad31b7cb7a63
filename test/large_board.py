#!/usr/bin/env python3
"""Times the built server's board and a sign-in, with twenty plans that each rig and ask for all 60
ropes of six branches."""
import contextlib, datetime, json, os, subprocess, tempfile, time, urllib.request, uuid

PASSWORD = "a-long-password"


@contextlib.contextmanager
def signed_in(email, data):
    """Starts the server, which adds that admin, and gives a function that calls it as them."""
    settings = {"DATA": data, "ADMIN_EMAIL": email, "ADMIN_PASSWORD": PASSWORD}
    server = subprocess.Popen([os.environ["PROGRAM"]], env=os.environ | settings)
    headers = {"content-type": "application/json", "origin": os.environ["URL"]}

    def call(name, **arguments):
        request = urllib.request.Request(
            f"{os.environ['URL']}/_calls/{name}",
            json.dumps(arguments).encode(),
            headers | {"idempotency-key": str(uuid.uuid4())},
        )
        with urllib.request.urlopen(request, timeout=30) as reply:
            if reply.headers["set-cookie"]:
                headers["cookie"] = reply.headers["set-cookie"].split(";")[0]
            return json.loads(reply.read() or "null")

    try:
        for _ in range(300):
            with contextlib.suppress(OSError):
                urllib.request.urlopen(f"{os.environ['URL']}/healthz", timeout=5).close()
                break
            time.sleep(0.1)
        call("account/sign_in", email=email, password=PASSWORD)
        yield call
    finally:
        server.terminate()
        server.wait()


def survey(call):
    entrance, drops = call("survey/add", details={"name": "Entrance"}), []
    for number in range(60):
        details = {"name": f"Room {number}", "drop": {"name": f"Pitch {number}", "meters": 20}}
        parent = drops[-1] if number % 10 else entrance
        drops.append(call("survey/add", parent_id=parent, details=details))
    return drops


def plan_ten(call, leader, drops):
    due_out = datetime.datetime.now(datetime.timezone.utc) + datetime.timedelta(hours=9)
    for number in range(10):
        call("plans/add", plan={
            "name": f"{leader} {number}",
            "destinations": drops[9::10],
            "due_out": due_out.isoformat(timespec="seconds"),
            "to_remove": drops,
            "to_rig": drops,
        })


with tempfile.TemporaryDirectory() as folder:
    with signed_in("ann@example.com", f"{folder}/data") as call:
        drops = survey(call)
        plan_ten(call, "Ann", drops)
    with signed_in("bo@example.com", f"{folder}/data") as call:
        plan_ten(call, "Bo", drops)
        start = time.monotonic()
        board = call("board/parties")
        seconds = time.monotonic() - start
        start = time.monotonic()
        call("control/sign_in", seen=board[0]["terms"], own_ropes=board[0]["own_ropes"])
        sign_in_seconds = time.monotonic() - start
        approved = [party["terms"]["approved"] for party in call("board/parties")]

assert [[rope["id"] for rope in party["ropes"]] for party in board] == [drops] * 20
assert seconds < 1, f"The board took {seconds:.2f} s."
assert approved == [drops] + [[]] * 19
assert sign_in_seconds < 1, f"The sign-in took {sign_in_seconds:.2f} s."
