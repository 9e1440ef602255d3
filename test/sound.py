#!/usr/bin/env python3
"""Runs sound/cases.js against the built site in Chromium, whose audio engine renders the notes.

Another file of cases may be given as the argument.
"""
import json
import pathlib
import queue
import sys

import harness

HERE = pathlib.Path(__file__).parent / "sound"
CASES = pathlib.Path(sys.argv[1]) if len(sys.argv) > 1 else HERE / "cases.js"

# The site has to work in any folder, so it's served from one, and the top of the host has no page.
FOLDER = "/garden"

reports = queue.Queue()


class Handler(harness.SiteHandler):
    def do_GET(self):
        path = self.path.partition("?")[0]
        if path in (f"{FOLDER}/", f"{FOLDER}/index.html"):
            # The rig has to replace the clocks before the page's own script reads them.
            page = (harness.SITE / "index.html").read_text()
            self.reply("text/html", page.replace("<script", '<script src="/rig.js"></script><script', 1))
        elif path == "/cases":
            self.reply("text/html", '<body><script type="module" src="cases.js"></script>')
        elif path in ("/rig.js", "/cases.js"):
            self.reply("text/javascript", (CASES if path == "/cases.js" else HERE / "rig.js").read_text())
        elif path.startswith(f"{FOLDER}/"):
            self.path = self.path.removeprefix(FOLDER)
            super().do_GET()
        else:
            self.send_error(404)

    def do_POST(self):
        body = self.rfile.read(int(self.headers["Content-Length"]))
        self.reply("text/plain", "")
        reports.put(json.loads(body))

    def reply(self, kind, text):
        self.send_response(200)
        self.send_header("Content-Type", f"{kind}; charset=utf-8")
        self.end_headers()
        self.wfile.write(text.encode())


def main():
    harness.limit_time()
    with harness.chromium(f"{harness.serve(Handler)}/cases"):
        results = reports.get()
    harness.report(results)


main()
