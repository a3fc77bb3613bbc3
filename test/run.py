#!/usr/bin/env python3
# Runs the built program, $PROGRAM, against a partner on a real socket.
import http.server
import json
import os
import pathlib
import subprocess
import threading
import urllib.parse

example = pathlib.Path(__file__).resolve().parent.parent / "example"
pages = []


class Partner(http.server.BaseHTTPRequestHandler):
    def do_GET(self):
        query = urllib.parse.parse_qs(urllib.parse.urlsplit(self.path).query)
        at = int(query.get("cursor", ["0"])[0])
        following = str(at + 1) if at + 1 < len(pages) else None
        body = json.dumps({"notices": pages[at], "next": following}).encode()
        self.send_response(200)
        self.send_header("Content-Length", str(len(body)))
        self.end_headers()
        self.wfile.write(body)

    def log_message(self, *_):
        pass


def run(inventory, notices, page_size):
    pages[:] = [notices[at : at + page_size] for at in range(0, len(notices), page_size)]
    command = [os.environ["PROGRAM"], inventory, "--from", "2027-03-01T00:00:00Z"]
    settings = {"PARTNER_URL": f"http://127.0.0.1:{server.server_port}"}
    return subprocess.run(command, env=settings, capture_output=True, text=True, timeout=120)


server = http.server.ThreadingHTTPServer(("127.0.0.1", int(os.environ["PORT"])), Partner)
threading.Thread(target=server.serve_forever, daemon=True).start()

notices = json.loads((example / "partner" / "notices").read_text())["notices"]
result = run(example / "inventory.json", notices, page_size=2)
assert (result.returncode, result.stdout) == (1, (example / "report.txt").read_text()), result

server.shutdown()
server.server_close()
result = run(example / "inventory.json", notices, page_size=2)
assert (result.returncode, result.stdout) == (3, ""), result
