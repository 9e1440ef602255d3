#!/usr/bin/env python3
"""Runs sound/cases.js against the built site in Chromium, whose audio engine renders the notes.

Another file of cases may be given as the argument.
"""
import http.server
import json
import os
import pathlib
import queue
import shutil
import signal
import subprocess
import sys
import tempfile
import threading

SITE = pathlib.Path(os.environ["SITE"])
HERE = pathlib.Path(__file__).parent / "sound"
CASES = pathlib.Path(sys.argv[1]) if len(sys.argv) > 1 else HERE / "cases.js"
SECONDS_ALLOWED = 240

# The site has to work in any folder, so it's served from one, and the top of the host has no page.
FOLDER = "/garden"

reports = queue.Queue()


class Handler(http.server.SimpleHTTPRequestHandler):
    def __init__(self, *args):
        super().__init__(*args, directory=SITE)

    def do_GET(self):
        path = self.path.partition("?")[0]
        if path in (f"{FOLDER}/", f"{FOLDER}/index.html"):
            # The rig has to replace the clocks before the page's own script reads them.
            page = (SITE / "index.html").read_text()
            self.reply("text/html", page.replace("<script", '<script src="/rig.js"></script><script', 1))
        elif path == "/cases":
            self.reply("text/html", '<body><script type="module" src="cases.js"></script>')
        elif path in ("/rig.js", "/cases.js"):
            self.reply("text/javascript", (CASES if path == "/cases.js" else HERE / "rig.js").read_text())
        elif path.startswith(f"{FOLDER}/"):
            self.path = self.path.removeprefix(FOLDER)
            super().do_GET()
        else:
            self.send_error(404)

    def do_POST(self):
        body = self.rfile.read(int(self.headers["Content-Length"]))
        self.reply("text/plain", "")
        reports.put(json.loads(body))

    def reply(self, kind, text):
        self.send_response(200)
        self.send_header("Content-Type", f"{kind}; charset=utf-8")
        self.end_headers()
        self.wfile.write(text.encode())

    def log_message(self, *args):
        pass


def find_chromium():
    names = [os.environ.get("CHROME"), os.environ.get("CHROME_PATH"), "chromium", "google-chrome"]
    found = [shutil.which(name) for name in names if name]
    return next(filter(None, found), None) or sys.exit("Chromium wasn't found. Set CHROME_PATH.")


def run_cases():
    server = http.server.ThreadingHTTPServer(("127.0.0.1", 0), Handler)
    threading.Thread(target=server.serve_forever, daemon=True).start()
    with tempfile.TemporaryDirectory(ignore_cleanup_errors=True) as profile:
        # Chromium's sandbox won't start as root, and it only loads this project's own files.
        flags = ["--headless", "--no-sandbox", "--disable-gpu", "--disable-background-networking"]
        address = f"http://127.0.0.1:{server.server_port}/cases"
        browser = subprocess.Popen(
            [find_chromium(), *flags, f"--user-data-dir={profile}", address],
            stdout=subprocess.DEVNULL,
            stderr=subprocess.DEVNULL,
            start_new_session=True,
        )
        try:
            return reports.get(timeout=SECONDS_ALLOWED)
        except queue.Empty:
            sys.exit(f"The cases didn't finish in {SECONDS_ALLOWED} s.")
        finally:
            os.killpg(browser.pid, signal.SIGKILL)
            browser.wait()


results = run_cases()
for title, failure in results:
    print(f"FAILED: {title}\n  {failure}" if failure else f"passed: {title}")
sys.exit(not results or any(failure for _, failure in results))
