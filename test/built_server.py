"""Starts the built server and calls it, for largest_survey.py and slow/flood.py.
It has no #! line, so `stet test --scripts` doesn't run it as a test."""
import contextlib, csv, io, json, os, subprocess, time, urllib.request, uuid

QUESTIONS = 12
ADMIN = {"email": "admin@example.com", "password": "a-long-test-password"}
PATIENCE_SECONDS = 30


class Client:
    """Keeps its own cookies, so it's a stranger until it signs in."""

    def __init__(self, url):
        self.url = url
        self.opener = urllib.request.build_opener(urllib.request.HTTPCookieProcessor())

    def call(self, name, /, **arguments):
        headers = {"content-type": "application/json", "idempotency-key": str(uuid.uuid4()), "origin": self.url}
        request = urllib.request.Request(f"{self.url}/_calls/{name}", json.dumps(arguments).encode(), headers)
        with self.opener.open(request, timeout=PATIENCE_SECONDS) as reply:
            return json.loads(reply.read() or "null")

    def spreadsheet(self, survey):
        """Gives the rows one at a time, beginning with the headings."""
        with self.opener.open(f"{self.url}/surveys/{survey}/visits.csv", timeout=PATIENCE_SECONDS) as reply:
            yield from csv.reader(io.TextIOWrapper(reply, "utf-8-sig", newline=""))


@contextlib.contextmanager
def server(program, port, data, log=None):
    """Runs the server on the folder `data`, and gives a signed-in admin and a stranger.
    Only the first start adds the admin, so a later one has to have saved them."""
    settings = {"PORT": str(port), "DATA": str(data)}
    if not os.path.exists(data):
        settings |= {"ADMIN_EMAIL": ADMIN["email"], "ADMIN_PASSWORD": ADMIN["password"]}
    url = f"http://127.0.0.1:{port}"
    process = subprocess.Popen([program], env={**os.environ, **settings}, stderr=log)
    try:
        for _ in range(PATIENCE_SECONDS * 10):
            with contextlib.suppress(OSError), urllib.request.urlopen(f"{url}/healthz"):
                break
            time.sleep(0.1)
        admin = Client(url)
        admin.call("account/sign_in", **ADMIN)
        yield admin, Client(url)
    finally:
        process.terminate()
        process.wait()


def open_largest_survey(admin):
    """Opens a survey of twelve written questions that have the longest prompts, and returns its id."""
    survey = admin.call("surveys/add", title="The largest")
    for _ in range(QUESTIONS):
        admin.call("questions/add", survey_id=survey, asked={"prompt": "?" * 200, "format": "written"})
    admin.call("surveys/open", seen=admin.call("surveys/one", id=survey))
    return survey


def visit(visitor, survey, answers):
    """Has a visitor write these answers, and then leave."""
    ticket = visitor.call("gallery/begin", survey_id=survey)["ticket"]
    for position, answer in enumerate(answers):
        visitor.call("gallery/answer", ticket=ticket, position=position, given={"wrote": answer})
    visitor.call("gallery/leave", ticket=ticket)
