# What the scripts here share: the built server on an empty book, and an admin who calls it.
import contextlib, datetime, http.client, json, os, subprocess, tempfile, time, uuid

PORT = int(os.environ["PORT"])
DAY = datetime.datetime.now(datetime.timezone.utc).date() + datetime.timedelta(days=2)  # still to come


class Admin:
    def __init__(self):
        self.connection = http.client.HTTPConnection("127.0.0.1", PORT, timeout=30)
        self.cookie = ""
        self.call("account/sign_in", email="admin@example.com", password="a-password")

    def call(self, route, **arguments):
        self.connection.request("POST", f"/_calls/{route}", json.dumps(arguments), {
            "content-type": "application/json",
            "origin": f"http://127.0.0.1:{PORT}",
            "idempotency-key": str(uuid.uuid4()),
            "cookie": self.cookie,
        })
        reply = self.connection.getresponse()
        body = reply.read()
        assert reply.status < 300, (route, reply.status, body)
        self.cookie = reply.getheader("set-cookie", self.cookie).split(";")[0]
        return json.loads(body or "null")


@contextlib.contextmanager
def running_server():
    with tempfile.TemporaryDirectory() as data:
        settings = {"DATA": data, "ADMIN_EMAIL": "admin@example.com", "ADMIN_PASSWORD": "a-password"}
        server = subprocess.Popen(
            [os.environ["PROGRAM"]],
            env=os.environ | settings,
            stdout=subprocess.DEVNULL,
            stderr=subprocess.DEVNULL,
        )
        try:
            for tries_left in reversed(range(200)):
                try:
                    admin = Admin()
                    break
                except ConnectionError:
                    assert tries_left, "the server didn't start"
                    time.sleep(0.1)
            yield admin
        finally:
            server.kill()
            server.wait()
