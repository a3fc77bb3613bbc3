#!/usr/bin/env python3
# Runs the built program on the example, and then again once the partner has gone away.
import json
import pathlib

import partner

example = pathlib.Path(__file__).resolve().parent.parent / "example"
notices = json.loads((example / "partner" / "notices").read_text())["notices"]

with partner.serving(notices, page_size=2):
    result = partner.run_program(example / "inventory.json")
assert (result.returncode, result.stdout) == (1, (example / "report.txt").read_text()), result

result = partner.run_program(example / "inventory.json")
assert (result.returncode, result.stdout) == (3, ""), result
