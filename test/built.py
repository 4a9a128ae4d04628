"""Starts the built server and calls it, for the scripts beside this."""
import contextlib, http.cookiejar, json, os, re, subprocess, tempfile, time, urllib.error, urllib.request, uuid, zipfile
from pathlib import Path

URL = os.environ["URL"]


def wait_for(find):
    for _ in range(6000):
        if found := find():
            return found
        time.sleep(0.01)
    raise TimeoutError


def new_client():
    browser = urllib.request.build_opener(
        urllib.request.ProxyHandler({}),
        urllib.request.HTTPCookieProcessor(http.cookiejar.CookieJar()),
    )

    def call(export, **arguments):
        headers = {"Content-Type": "application/json", "Origin": URL, "Idempotency-Key": str(uuid.uuid4())}
        request = urllib.request.Request(f"{URL}/_calls/{export}", json.dumps(arguments).encode(), headers)
        return json.loads(browser.open(request, timeout=60).read() or "null")

    return call


def sign_in(name):
    """For the accounts in saved/."""
    call = new_client()
    call("account/sign_in", email=f"{name}@example.com", password="a-long-password")
    return call


def refusal(call, export, **arguments):
    try:
        call(export, **arguments)
    except urllib.error.HTTPError as error:
        return error.read().decode()


def reminded_addresses(log):
    return sorted(re.findall(r'to "(\S+)": "A reminder', log.read_text()))


@contextlib.contextmanager
def server(saved=None):
    """Gives the path of its log. `saved` is a zip of the data folder to start from."""
    with tempfile.TemporaryDirectory() as folder:
        if saved:
            zipfile.ZipFile(saved).extractall(Path(folder, "data"))
        log = Path(folder, "log")
        os.environ["SMTP"] = "log"
        process = subprocess.Popen([os.environ["PROGRAM"]], cwd=folder, stdout=log.open("w"), stderr=subprocess.STDOUT)
        try:
            wait_for(lambda: "ready" in log.read_text())
            yield log
        except Exception:
            print(log.read_text()[-2000:])
            raise
        finally:
            process.kill()
            process.wait()
