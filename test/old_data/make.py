# Wrote the data beside it, on which src/upgrade.tests starts the server. Its first argument is a
# build of commit 189bfce, which let names look alike or be blank, let any address join, and didn't
# save the order in which a team's members joined.
#
# With a build of 60ae01a, which had no stated needs, and then "switched", it wrote that folder.
import http.client, json, os, re, shutil, subprocess, sys, tempfile, time, uuid

PORT, PASSWORD, BLANK = 8097, "a-password", "\u200b"


def call(cookie, export, **arguments):
    connection = http.client.HTTPConnection("127.0.0.1", PORT, timeout=60)
    headers = {
        "content-type": "application/json",
        "origin": f"http://127.0.0.1:{PORT}",
        "idempotency-key": uuid.uuid4().hex,
        "cookie": cookie,
    }
    connection.request("POST", "/_calls/" + export, json.dumps(arguments), headers)
    reply = connection.getresponse()
    body = reply.read()
    assert reply.status == 200, (export, reply.status, body)
    return (reply.getheader("set-cookie") or "").split(";")[0] or json.loads(body)


def join(name, email):
    form = {"name": name, "email": email, "password": PASSWORD}
    call("", "account/join", **form, code=None)
    codes = (re.search(r"\b\w{4}-\w{4}-\w{4}\b", line) for line in server.stdout)
    return call("", "account/join", **form, code=next(filter(None, codes))[0])


def start_team(name, founder, *others):
    team_id = call(founder, "teams/start", profile={"name": name, "project": ""})
    for other in others:
        call(other, "membership/ask", team_id=team_id)
        call(founder, "membership/let_in", team_id=team_id, person_id=call(other, "account/me")["id"])
    return team_id


def fill():
    ann, bo, cy, di, ed, fay = [join(it, it + "@example.com") for it in "ann bo cy di ed fay".split()]
    nameless = join("\u00ad", "nameless@example.com")
    join("ann two", "ann+2@other.example")
    admin = call("", "account/sign_in", email="admin@example.com", password=PASSWORD)

    start_team("Team Wren", cy, bo, ann)
    second = start_team("Team  Wren", di, fay, ed)
    call(di, "teams/leave", seen=call(di, "teams/get", id=second)["roster"])
    third = start_team(BLANK, nameless)

    picker = call(admin, "catalog/list")["kinds"][0]
    kind_id, ticks = picker["entry"]["id"], [picker["abilities"][0]["id"]]
    details = {"name": BLANK, "notes": "", "link": None, "abilities": ticks, "spare": []}
    call(nameless, "components/register", team_id=third, kind_id=kind_id, details=details)
    for place, name in [("kinds", "Data  table"), ("kinds", BLANK), ("every_kind", "Dark  mode")]:
        call(admin, "catalog/add", place=place, wording={"name": name, "description": ""})
    call(di, "proposals/propose", place="every_kind", wording={"name": BLANK, "description": ""})


def fill_switched():
    wren = join("wren", "wren@example.com")
    admin = call("", "account/sign_in", email="admin@example.com", password=PASSWORD)
    team_id, common = start_team("Wren", wren), call(admin, "catalog/list")
    kind_id = common["kinds"][0]["entry"]["id"]
    ids = {it["wording"]["name"]: it["id"] for it in common["kinds"][0]["abilities"] + common["for_every_kind"]}
    details = {"name": "Trip dates", "notes": "", "link": None, "abilities": [ids["Date ranges"]], "spare": []}
    call(wren, "components/register", team_id=team_id, kind_id=kind_id, details=details)

    def publish(latest_number, *names):
        builds = call(admin, "survey/get", kind_id=kind_id)["builds"]
        seen = {"kind_id": kind_id, "latest_number": latest_number, "builds": builds}
        release = {"abilities": [ids[it] for it in names], "announcement": {"notes": "", "link": None}}
        call(admin, "versions/publish", seen=seen, release=release)

    publish(0, "Date ranges", "Dark mode")
    call(wren, "switching/declare", seen={"team_id": team_id, "kind_id": kind_id, "number": 1, "given_up": []})
    publish(1, "Time of day")
    assert call(wren, "survey/get", kind_id=kind_id)["teams"][0]["standing"]["verdict"] == "blocked"


with tempfile.TemporaryDirectory() as folder:
    settings = {"PORT": str(PORT), "DATA": folder + "/data", "SMTP": "log"}
    settings |= {"ADMIN_EMAIL": "admin@example.com", "ADMIN_PASSWORD": PASSWORD}
    output = {"stdout": subprocess.PIPE, "stderr": subprocess.STDOUT, "text": True}
    server = subprocess.Popen([sys.argv[1]], env=settings, **output)
    try:
        time.sleep(2)
        fill_switched() if sys.argv[2:] == ["switched"] else fill()
    finally:
        server.terminate()
        server.wait()
    for name in ["state.0", "state.1", "state.end"]:
        shutil.copyfile(f"{folder}/data/{name}", os.path.join(os.path.dirname(__file__), *sys.argv[2:], name))
