#!/usr/bin/env python3
# Has one account save all that it may, at the largest sizes, on the built server. Every screen's
# queries then have to work, and a keeper has to be able to publish.
import http.client, json, os, subprocess, tempfile, time, uuid

EMAIL, PASSWORD = "admin@example.com", "a-long-password"
connection = http.client.HTTPConnection("127.0.0.1", int(os.environ["PORT"]), timeout=60)
headers = {"content-type": "application/json", "origin": os.environ["URL"]}


def call(name, status=200, **arguments):
    once = {"idempotency-key": uuid.uuid4().hex}
    connection.request("POST", "/_calls/" + name, json.dumps(arguments), headers | once)
    reply = connection.getresponse()
    body = reply.read()
    assert reply.status == status, (name, reply.status, body[:200])
    if cookie := reply.getheader("set-cookie"):
        headers["cookie"] = cookie.split(";")[0]
    return json.loads(body)


def wait_until_listening():
    for _ in range(300):
        try:
            return connection.connect()
        except ConnectionRefusedError:
            time.sleep(0.1)


def fill_and_read():
    call("account/sign_in", email=EMAIL, password=PASSWORD)
    common = call("catalog/list")
    kind_id = common["kinds"][0]["entry"]["id"]
    ticks = [it["id"] for it in common["kinds"][0]["abilities"] + common["for_every_kind"]]
    listed = common["for_every_kind"] + [it for kind in common["kinds"] for it in kind["abilities"]]
    shown = [{"ability_id": it["id"]} | it["wording"] for it in listed]
    profile = {"name": "🐦" * 60, "project": "🐦" * 200}
    link = "https://example.com/".ljust(2000, "x")
    details = {"name": "🐦" * 60, "notes": "🐦" * 2000, "link": link, "abilities": ticks, "spare": ticks}

    for number in range(1, 21):
        team_id = call("teams/start", profile=profile)
        for status in [200] * 100 + [400]:
            call("components/register", status, team_id=team_id, kind_id=kind_id, details=details, shown=shown)
        for kind in common["kinds"][1:]:
            for it in kind["abilities"] + common["for_every_kind"]:
                need = {"kind_id": kind["entry"]["id"], "ability_id": it["id"], "is_needed": True}
                call("switching/set_need", team_id=team_id, shown=shown, **need)
        if number < 20:
            call("teams/leave", seen=call("teams/get", id=team_id)["roster"])

    for i, status in enumerate([200] * 50 + [400]):
        wording = {"name": str(i).ljust(60, "🐦"), "description": "🐦" * 200}
        call("proposals/propose", status, place="kinds", wording=wording)

    assert call("overview/get")["kinds"][0]["component_count"] == 100
    holdings = call("overview/of_team", team_id=team_id)
    assert [len(it["components"]) for it in holdings] == [100, 0, 0, 0, 0, 0]
    assert [len(call(it + "/list")) for it in ["components", "teams", "proposals"]] == [100, 20, 50]
    assert len(call("catalog/fixed_abilities")) == len(listed)
    assert call("membership/lead", team_id=team_id)["name"] == "Admin"
    stakes = call("survey/get", kind_id=kind_id)["stakes"]
    call(
        "versions/publish",
        seen={"kind_id": kind_id, "latest_number": 0, "stakes": stakes},
        release={"abilities": ticks, "announcement": {"notes": "", "link": None}},
        shown=shown,
    )

    # The team needs every ability, switches, and removes all its components.
    for ability_id in ticks:
        need = {"kind_id": kind_id, "ability_id": ability_id, "is_needed": True}
        call("switching/set_need", team_id=team_id, shown=shown, **need)
    call("switching/declare", seen={"team_id": team_id, "kind_id": kind_id, "number": 1, "given_up": []})
    for it in holdings[0]["components"]:
        call("components/remove", seen=call("components/get", id=it["id"])["component"])
    found = call("survey/get", kind_id=kind_id)
    assert [it["team_count"] for it in found["abilities"]] == [1] * len(ticks)
    assert [it["standing"]["verdict"] for it in found["teams"]] == ["switched"]

    # The last ten come back as they were removed, when the team needed all that they had.
    removed = call("removals/list", team_id=team_id)
    assert len(removed) == 10
    for it in removed:
        call("removals/bring_back", team_id=team_id, id=it["id"])
    assert call("removals/list", team_id=team_id) == []
    for it in holdings[0]["components"][-10:]:
        assert call("components/get", id=it["id"])["component"]["details"] == details | {"spare": []}


with tempfile.TemporaryDirectory() as folder:
    settings = {"DATA": folder + "/data", "ADMIN_EMAIL": EMAIL, "ADMIN_PASSWORD": PASSWORD}
    settings["JOIN_DOMAINS"] = "school.example"  # The admin is added whatever this says.
    server = subprocess.Popen([os.environ["PROGRAM"]], env=os.environ | settings)
    try:
        wait_until_listening()
        fill_and_read()
    finally:
        server.terminate()
        server.wait()
