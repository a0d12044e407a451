"""What the scripts share: running the built server, and calling it as the page would."""
import json
import os
import re
import subprocess
import time
import urllib.request

URL, PASSWORD, LOG = os.environ["URL"], "a-long-password", "server.log"


def wait_for(find):
    for _ in range(1200):
        if found := find():
            return found
        time.sleep(0.05)
    raise TimeoutError(open(LOG).read()[-2000:])


def is_serving():
    try:
        return urllib.request.urlopen(f"{URL}/healthz").status == 200
    except OSError:
        return False


class Server:
    """Serves inside a `with` block, and is killed when that ends."""

    def __enter__(self):
        self.start()
        return self

    def __exit__(self, *_):
        self.kill()

    def start(self):
        settings = {"ADMIN_EMAIL": "admin@example.com", "ADMIN_PASSWORD": PASSWORD, "SMTP": "log"}
        with open(LOG, "a") as log:
            self.process = subprocess.Popen(os.environ["PROGRAM"], env=os.environ | settings, stdout=log, stderr=log)
        try:
            wait_for(is_serving)
        except BaseException:
            self.kill()
            raise

    def kill(self):
        self.process.kill()
        self.process.wait()

    def restart(self):
        """As after a crash."""
        self.kill()
        self.start()


class Client:
    cookie = ""

    def call(self, export, **arguments):
        headers = {"Content-Type": "application/json", "Origin": URL, "Cookie": self.cookie}
        body = json.dumps(arguments).encode()
        reply = urllib.request.urlopen(urllib.request.Request(f"{URL}/_calls/{export}", body, headers))
        if cookies := reply.headers.get_all("Set-Cookie"):
            self.cookie = "; ".join(cookie.split(";")[0] for cookie in cookies)
        return json.loads(reply.read() or "null")


def signed_in(email):
    client = Client()
    client.call("account/sign_in", email=email, password=PASSWORD)
    return client


def joined(admin, number):
    email = f"member{number}@example.com"
    admin.call("people/invite", name=f"Member {number}", email=email, role="member")
    codes = wait_for(lambda: re.findall(r"/reset#([\w.-]+)", open(LOG).read())[number:])
    Client().call("reset/set_password", code=codes[0], password=PASSWORD)
    return signed_in(email)
