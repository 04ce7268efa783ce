# Starts the built server on data that an earlier release saved, and calls it as a page would.
import contextlib, json, os, pathlib, subprocess, tarfile, time, urllib.request

URL = os.environ["URL"]


class Person:
    def __init__(self, name):
        self.cookie = ""
        self.call("account/sign_in", email=f"{name}@example.com", password="a-password")

    def call(self, export, **arguments):
        headers = {"content-type": "application/json", "origin": URL, "cookie": self.cookie}
        request = urllib.request.Request(f"{URL}/_calls/{export}", json.dumps(arguments).encode(), headers)
        with urllib.request.urlopen(request, timeout=30) as reply:
            self.cookie = (reply.headers["set-cookie"] or self.cookie).split(";")[0]
            return json.loads(reply.read() or "null")

    def sweater(self, id):
        return self.call("sweaters/one", id=id)


def wait_for_server():
    for _ in range(300):
        try:
            return urllib.request.urlopen(f"{URL}/healthz", timeout=5).close()
        except OSError:
            time.sleep(0.1)
    raise AssertionError("the server didn't start")


@contextlib.contextmanager
def server_on(archive):
    os.mkdir("data", 0o700)
    with tarfile.open(pathlib.Path(__file__).parent.parent / "saved" / archive) as saved:
        saved.extractall("data")

    server = subprocess.Popen([os.environ["PROGRAM"]], env=dict(os.environ, DATA="data", SMTP="log"))
    try:
        wait_for_server()
        yield
    finally:
        server.terminate()
        server.wait()
