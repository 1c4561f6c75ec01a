#!/usr/bin/env python3
# Gives the built server one person's 500 commands, each with the longest notes, and expects a
# search to be sent them all within two seconds.
import sys, time

sys.dont_write_bytecode = True
from built_server import DAY, running_server

with running_server() as admin:
    written = {}
    for at in range(500):
        notes = f"CDM-{at}".rjust(2000, "🛰")
        details = {"satellite": "SAT", "date": str(DAY), "clock": "23:59", "in_view": [], "notes": notes}
        written[admin.call("commands/add", choice=None, details=details)] = notes
    began = time.monotonic()
    sent = admin.call("commands/readable_notes", is_searching=True)
    took = time.monotonic() - began

print(f"{len(sent)} notes in {took:.2f} s")
assert {it["id"]: it["text"] for it in sent} == written and took < 2
