#!/usr/bin/env python3
# Fills the built server with up to 200 commands of 20 ticks, in ways that make a plan hard to find,
# and expects "Make room" to answer within two seconds. A far larger book makes it give up.
import random, sys, time

sys.dont_write_bytecode = True
from built_server import DAY, running_server


class Book:
    def __init__(self, admin):
        self.call = admin.call
        self.stations, self.slots, self.commands = {}, [], []

    # Each slot has an antenna of its own, whose name stands for it until the commands are entered.
    def slot(self, station, minute):
        if station not in self.stations:
            self.stations[station] = self.call("stations/add", name=f"Station {station}")
        antenna = str(len(self.slots))
        start = f"{minute // 60:02}:{minute % 60:02}"
        series = {"antenna": antenna, "date": str(DAY), "start": start, "minutes": 10}
        self.call("slots/add", station_id=self.stations[station], series=series)
        self.slots.append(antenna)
        return antenna

    def command(self, ticks, main=None, backup=None):
        self.commands.append((ticks, main, backup))

    # Enters the commands, and times the search for the last of them.
    def find_plan(self):
        ids = {slot["antenna"]: slot["id"] for slot in self.call("board/current")["slots"]}
        for ticks, main, backup in self.commands:
            in_view = [ids[tick] for tick in ticks]
            details = {"satellite": "SAT", "date": str(DAY), "clock": "23:59", "in_view": in_view}
            choice = main and {"main_id": ids[main], "backup_id": ids[backup]}
            last = self.call("commands/add", choice=choice, details=details)
        began = time.monotonic()
        outcome = self.call("room/find_plan", id=last)["outcome"]
        return outcome, time.monotonic() - began


# Gives each backup a sharer from each station. Any of their pairs then displaces just one command,
# which has as many pairs again. Returns a free main slot at each station, and the backups.
def fill_backups(book, backup_count, stations=10, ticks=20):
    rng = random.Random(1)
    backups = [book.slot("late", 600) for _ in range(backup_count)]
    free = [[book.slot(at % stations, 60) for at in range(ticks // 2)] for _ in range(12)]
    for backup in backups:
        for station in range(stations):
            mains = [rng.choice(free)[at] for at in range(ticks // 2)]
            mains[station] = book.slot(station, 60)
            others = rng.sample([it for it in backups if it != backup], ticks // 2 - 1)
            book.command(mains + [backup] + others, mains[station], backup)
    return free[0], backups


# Any two of these make a pair.
def spare_slots(book):
    return [book.slot(f"spare {at}", 300 + 10 * at) for at in range(20)]


def roamer(book, spare, main, backup):
    book.command([main, backup] + spare[:18], main, backup)


def needy(book, ticks):
    while len(book.commands) < 200:
        book.command(ticks)


def long_chains(book):
    mains, backups = fill_backups(book, 19)
    needy(book, mains + backups[:10])


# Each pair displaces a command that can go anywhere, as well as starting a chain.
def chains_beside_a_roamer(book):
    _, backups = fill_backups(book, 18)
    spare, mains = spare_slots(book), [book.slot(station, 60) for station in range(10)]
    for main in mains:
        roamer(book, spare, main, book.slot("late", 900))
    needy(book, mains + backups[:10])


# Each pair displaces two commands that can go anywhere, and a third that either can too, or has to
# have the main slot that was taken from it.
def three_at_once(book, is_stuck):
    spare, late = spare_slots(book), [book.slot("late", 900) for _ in range(19)]
    mains = [book.slot("shared", 30) for _ in range(10)]
    for main in mains:
        for station in range(2):
            roamer(book, spare, book.slot(station, 10), main)
    backups = [book.slot("third", 100) for _ in range(10)]
    for at, backup in enumerate(backups):
        if is_stuck:
            book.command([backup] + late, backup, late[at])
        else:
            roamer(book, spare, backup, late[at])
    needy(book, mains + backups)


# Each of 60 commands ticks the 18 backups before its own, so nearly every pair displaces just one
# command. If there's a `way_out`, #59 ticks that slot in place of the earliest of those. Returns
# their main slots and their backups.
def backups_in_a_row(book, way_out=None):
    backups = [book.slot(1 + at % 10, 120 + 10 * at) for at in range(60)]
    mains = [book.slot(0, 60) for _ in backups]
    for at, (main, backup) in enumerate(zip(mains, backups)):
        earlier = backups[max(0, at - 18):at]
        if way_out and at + 1 == 59:
            earlier = [way_out] + earlier[1:]
        book.command([main] + earlier + [backup], main, backup)
    return mains, backups


# The command that needs room ticks the row's last 20 backups.
def row_of_61(book):
    _, backups = backups_in_a_row(book)
    book.command(backups[40:])


def row_of_200(book):
    _, backups = backups_in_a_row(book)
    needy(book, backups[40:])


# The row has one way out. #59 can take the backup of #61, which can take that of #62, which can take
# a free slot.
def expect_a_hidden_plan():
    with running_server() as admin:
        book = Book(admin)
        backup_61, backup_62, free = book.slot(1, 100), book.slot(2, 90), book.slot(3, 70)
        mains, backups = backups_in_a_row(book, way_out=backup_61)
        main_61, main_62 = book.slot(0, 60), book.slot(0, 60)
        book.command([main_61, backup_61, backup_62], main_61, backup_61)
        book.command([main_62, backup_62, free], main_62, backup_62)
        book.command(backups[40:])
        outcome, took = book.find_plan()
    print(f"a hidden plan: {said(outcome)} in {took:.2f} s")
    assert said(outcome) == "3 moves" and took < 2
    moves = [outcome["found"]["for_room"]] + outcome["found"]["others"]
    assert [(it["command"]["id"], it["to"]["main"]["antenna"], it["to"]["backup"]["antenna"]) for it in moves] == [
        (63, backups[58], backups[59]),
        (59, mains[58], backup_61),
        (61, main_61, backup_62),
        (62, main_62, free),
    ]


# Each of `count` commands ticks any 18 of the others' backups, so it has all 190 pairs that it could.
# The fewer commands there are, the more of those pairs are at slots that the plan has already used.
def tangle(book, count):
    rng = random.Random(count)
    backups = [book.slot(1 + at % 20, 120 + 10 * (at % 100)) for at in range(count)]
    for backup in backups:
        main = book.slot(0, 60)
        book.command([main, backup] + rng.sample([it for it in backups if it != backup], 18), main, backup)
    needy(book, rng.sample(backups, 20))


def too_many_ticks(book):
    mains, backups = fill_backups(book, 60, stations=8, ticks=100)
    book.command(mains + backups[:50])


def said(outcome):
    return outcome if isinstance(outcome, str) else f"{len(outcome['found']['others'])} moves"


def expect(name, fill, answer, seconds=2, is_full=True):
    with running_server() as admin:
        book = Book(admin)
        fill(book)
        assert not is_full or len(book.commands) >= 200 and all(len(it[0]) >= 20 for it in book.commands)
        outcome, took = book.find_plan()
    print(f"{name}: {said(outcome)} in {took:.2f} s")
    assert said(outcome) == answer and took < seconds


if __name__ == "__main__":
    expect("long chains", long_chains, "no_plan")
    expect("chains beside a roamer", chains_beside_a_roamer, "no_plan")
    expect("three at once", lambda book: three_at_once(book, is_stuck=False), "3 moves")
    expect("three, with one stuck", lambda book: three_at_once(book, is_stuck=True), "no_plan")
    expect("a row of 61", row_of_61, "no_plan", is_full=False)
    expect("a row of 200", row_of_200, "no_plan", is_full=False)
    expect_a_hidden_plan()
    for count in [20, 40, 199]:
        expect(f"a tangle of {count}", lambda book: tangle(book, count), "no_plan")

    # It has to give up before it reaches a request's limit on time or on memory.
    expect("too many ticks", too_many_ticks, "gave_up", seconds=10)
