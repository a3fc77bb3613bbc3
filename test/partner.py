# A partner on a real socket, and a way to run the built program, $PROGRAM, against it.
import contextlib
import http.server
import json
import os
import subprocess
import threading
import urllib.parse

port = int(os.environ["PORT"])


@contextlib.contextmanager
def serving(notices, page_size):
    class Feed(http.server.BaseHTTPRequestHandler):
        def do_GET(self):
            query = urllib.parse.parse_qs(urllib.parse.urlsplit(self.path).query)
            start = int(query.get("cursor", ["0"])[0])
            end = start + page_size
            page = {"notices": notices[start:end], "next": str(end) if end < len(notices) else None}
            body = json.dumps(page).encode()
            self.send_response(200)
            self.send_header("Content-Length", str(len(body)))
            self.end_headers()
            self.wfile.write(body)

        def log_message(self, *_):
            pass

    with http.server.ThreadingHTTPServer(("127.0.0.1", port), Feed) as server:
        threading.Thread(target=server.serve_forever, daemon=True).start()
        yield
        server.shutdown()


def run_program(inventory, since="2027-03-01T00:00:00Z"):
    command = [os.environ["PROGRAM"], inventory, "--from", since]
    settings = {"PARTNER_URL": f"http://127.0.0.1:{port}"}
    return subprocess.run(command, env=settings, capture_output=True, text=True, timeout=120)
