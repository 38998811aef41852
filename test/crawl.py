#!/usr/bin/env python3
# Serves a looping mirror on the loopback address, and downloads it with wget.
import functools, http.server, os, shutil, subprocess, sys, threading, urllib.request

if not shutil.which("wget"):
    open(os.environ["SKIP_FILE"], "w").write("wget isn't installed")
    sys.exit(0)

FILES = ["docs/index.txt", "releases/v1/app.tar", "releases/v2/app.tar", "c++ libs/lib.a"]
LINKS = {
    "latest": "releases/v2",
    "docs/download": "../releases",
    "releases/v2/manual": "../../docs",
    "c++ libs/docs": "../docs",
    "c++ libs/all+": ".",
    "releases/v1/site": "../../..",
}
REQUEST_LIMIT = 300  # The server refuses any more, so a trapped crawl ends too.

for path in FILES:
    os.makedirs(os.path.dirname(f"www/pub/{path}"), exist_ok=True)
    open(f"www/pub/{path}", "w").write(path)
for path, target in LINKS.items():
    os.symlink(target, f"www/pub/{path}")

requests = []


class Handler(http.server.SimpleHTTPRequestHandler):
    def do_GET(self):
        requests.append(self.path)
        if len(requests) > REQUEST_LIMIT:
            self.send_error(403)
        else:
            super().do_GET()

    def log_message(self, *_):
        pass


server = http.server.HTTPServer(("127.0.0.1", 0), functools.partial(Handler, directory="www"))
threading.Thread(target=server.serve_forever, daemon=True).start()
site = f"http://127.0.0.1:{server.server_port}"


def survey(*options):
    command = [os.environ["PROGRAM"], "www/pub", "--base", "/pub/", *options]
    run = subprocess.run(command, capture_output=True, text=True, timeout=60)
    assert (run.returncode, run.stderr) == (1, ""), run
    return run.stdout


def crawl_finishes(into):
    requests.clear()
    command = ["wget", "-q", "--no-proxy", "-r", "-l", "inf", "-np", "-nH", "-P", into]
    subprocess.run([*command, f"{site}/pub/"], timeout=60)
    return len(requests) <= REQUEST_LIMIT


report = survey().splitlines()
paths = [line.split()[-1].removesuffix("...") for line in report if "Endless path:" in line]
laps = [line.split()[-1] for line in report if "It repeats:" in line]
assert len(paths) == len(laps) == 1, report
client = urllib.request.build_opener(urllib.request.ProxyHandler({}))
assert client.open(site + paths[0] + laps[0] * 8, timeout=60).status == 200

assert not crawl_finishes("trapped")

open("www/robots.txt", "w").write(survey("--robots"))
assert crawl_finishes("copy"), requests
for path in FILES:
    assert open(f"copy/pub/{path}").read() == path
