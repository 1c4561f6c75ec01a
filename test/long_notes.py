#!/usr/bin/env python3
# Gives the built server one person's 500 commands, each with the longest notes, and expects a
# search to be sent them all within two seconds.
import sys, time

sys.dont_write_bytecode = True
from busy_books import DAY, empty_book

with empty_book() as book:
    written = {}
    for at in range(500):
        notes = f"CDM-{at}".rjust(2000, "🛰")
        details = {"satellite": "SAT", "date": str(DAY), "clock": "23:59", "in_view": [], "notes": notes}
        written[book.call("commands/add", choice=None, details=details)] = notes
    began = time.monotonic()
    sent = book.call("commands/readable_notes", is_searching=True)
    took = time.monotonic() - began

print(f"{len(sent)} notes in {took:.2f} s")
assert {it["id"]: it["text"] for it in sent} == written and took < 2
