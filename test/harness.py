"""What the scripts share: a server for the built site, a Chromium to open it in, and their report."""
import contextlib
import http.server
import os
import pathlib
import shutil
import signal
import subprocess
import sys
import tempfile
import threading

SITE = pathlib.Path(os.environ["SITE"])
SECONDS_ALLOWED = 240


class SiteHandler(http.server.SimpleHTTPRequestHandler):
    def __init__(self, *args):
        super().__init__(*args, directory=SITE)

    def log_message(self, *args):
        pass


def serve(handler=SiteHandler):
    """Serves the site until the script ends, and returns its address."""
    server = http.server.ThreadingHTTPServer(("127.0.0.1", 0), handler)
    threading.Thread(target=server.serve_forever, daemon=True).start()
    return f"http://127.0.0.1:{server.server_port}"


def find_chromium():
    names = [os.environ.get("CHROME"), os.environ.get("CHROME_PATH"), "chromium", "google-chrome"]
    found = [shutil.which(name) for name in names if name]
    return next(filter(None, found), None) or sys.exit("Chromium wasn't found. Set CHROME_PATH.")


@contextlib.contextmanager
def chromium(*arguments):
    """Runs a Chromium that has nothing saved. The process's stdin and stdout are its debugging pipes."""
    with tempfile.TemporaryDirectory(ignore_cleanup_errors=True) as profile:
        # Chromium's sandbox won't start as root, and it only loads this project's own files.
        flags = ["--headless", "--no-sandbox", "--disable-gpu", "--disable-background-networking"]
        command = [find_chromium(), *flags, f"--user-data-dir={profile}", *arguments]
        process = subprocess.Popen(
            ["sh", "-c", 'exec "$@" 3<&0 4>&1 >/dev/null 2>&1', "sh", *command],
            stdin=subprocess.PIPE,
            stdout=subprocess.PIPE,
            start_new_session=True,
        )
        try:
            yield process
        finally:
            os.killpg(process.pid, signal.SIGKILL)
            process.wait()


def limit_time():
    signal.signal(signal.SIGALRM, lambda *_: sys.exit(f"The cases didn't finish in {SECONDS_ALLOWED} s."))
    signal.alarm(SECONDS_ALLOWED)


def report(results):
    """Prints each case's title and any failure as it comes, and exits. It's a failure to have no cases."""
    failures = []
    for title, failure in results:
        print(f"FAILED: {title}\n  {failure}" if failure else f"passed: {title}")
        failures.append(failure)
    sys.exit(not failures or any(failures))
