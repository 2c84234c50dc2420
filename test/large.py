#!/usr/bin/env python3
"""Runs the built program, $PROGRAM, on a list that uses every carton number, with the heaviest and
largest cartons that it allows. Checks the exported totals against Python's exact arithmetic. Then
builds as many pallets as it allows."""
import csv
import fcntl
import json
import os
import pty
import struct
import subprocess
import termios
import threading
import time
from fractions import Fraction
from math import ceil, floor

CARTONS, PER_ROW, PALLETS, PRODUCTS = 999_999, 200, 500, 1000


def size(length, width, height, unit):
    sides = {"length": length, "width": width, "height": height}
    return {name: {"amount": amount, "unit": unit} for name, amount in sides.items()}


rows, invoice = [], []
for index, first in enumerate(range(1, CARTONS + 1, PER_ROW)):
    last = min(first + PER_ROW - 1, CARTONS)
    codes = [f"A-{index % PRODUCTS}", f"B-{index % PRODUCTS}"]
    carton = {
        "contents": [{"product": code, "quantity": 4_999_999} for code in codes],
        "size": size(20, 20, 20, "meter"),
        "gross": {"amount": 50_000, "unit": "kilogram"},
    }
    rows.append({"numbers": {"first": first, "last": last}, "carton": carton, "pallet": index % PALLETS + 1})
    for code in codes:
        invoice.append({"product": code, "description": "", "quantity": 4_999_999 * (last - first + 1)})

base, tare = size(120, 100, 15, "centimeter"), {"amount": 20, "unit": "kilogram"}
pallets = [{"number": number, "base": base, "tare": tare} for number in range(1, PALLETS + 1)]
os.mkdir("job")
with open("job/shipment.json", "w") as file:
    json.dump({"is_final": False, "shipment": {"invoice": invoice, "rows": rows, "pallets": pallets}}, file)


def run(keys, seconds=120, once_open=lambda: None, exit_code=0):
    """Types the keys and then q, and returns all that was drawn."""
    keyboard, terminal = pty.openpty()
    fcntl.ioctl(terminal, termios.TIOCSWINSZ, struct.pack("4H", 40, 120, 0, 0))
    started = time.monotonic()
    program = subprocess.Popen([os.environ["PROGRAM"], "job"], stdin=terminal, stdout=terminal)
    os.close(terminal)
    watchdog = threading.Timer(seconds, program.kill)
    watchdog.daemon = True
    watchdog.start()

    screen = b""
    while b"Product" not in screen:
        screen += os.read(keyboard, 65536)

    once_open()
    os.write(keyboard, keys + b"q")
    try:
        while drawn := os.read(keyboard, 65536):
            screen += drawn
    except OSError:
        pass  # On Linux, this is how a read says that the program has closed the terminal.

    assert program.wait() == exit_code
    print(f"{len(rows)} rows in {time.monotonic() - started:.1f} s")
    return screen


FIELDS = {
    "c": "divisor rate breaks minimum currency step basis max_height max_weight",
    "m": "numbers to",
    "b": "numbers base tare",
}
CLEAR, SAVE = "\x15", "\x13"  # Ctrl-U and Ctrl-S


def fill(opening, **answers):
    """The keys that open a form, type over the fields that are named, and save it."""
    fields = FIELDS[opening].split()
    visited = fields[: max(map(fields.index, answers)) + 1]
    typed = [CLEAR + answers[field] if field in answers else "" for field in visited]
    return (opening + "\r".join(typed) + SAVE).encode()


def exported():
    with open("job/packing-list.csv", encoding="utf-8-sig", newline="") as file:
        return list(csv.reader(file))


# Enter the costliest terms, take some cartons off their pallets, mark it final and export.
run(fill("c", divisor="1 cm3/kg", rate="10000000") + b"3" + fill("m", numbers="101-300", to="loose") + b"fx")
lines = exported()
assert lines[0] == ["PACKING LIST (FINAL)"], lines[0]

# Each carton is a layer of its own, and overhangs a base that's 15 cm high.
kilograms = CARTONS * 50_000 + PALLETS * 20
cubic_meters = CARTONS * 8_000 + PALLETS * 60
quantity = str(CARTONS * 2 * 4_999_999)
cartons, shipped, products = [line for line in lines if line[:1] == ["Total"]]
assert (cartons[3], cartons[6]) == (str(CARTONS), quantity), cartons
assert shipped[6:] == [f"{kilograms}.000", f"{cubic_meters}.000000"], shipped
assert products[2:] == [quantity, quantity, str(CARTONS), f"{CARTONS * 50_000}.000"], products
assert ["Mixed cartons", "", "", "", *products[4:]] in lines
assert ["loose", "No. 101-300", "200"] in [line[:3] for line in lines]
assert lines[-2][-1] == f"{cubic_meters * 1_000_000}.000", lines[-2]
assert "unrounded figures" in lines[-1][0], lines[-1]

# The export is up to date at the next start. A named pipe in a file's place isn't waited for.
assert b"out of date" not in run(b"")
os.remove("job/packing-list.txt")
os.mkfifo("job/packing-list.txt")
assert b"out of date" in run(b"")
os.remove("job/packing-list.txt")


def put_pipe_in_its_place():
    os.rename("job/shipment.json", "kept.json")
    os.mkfifo("job/shipment.json")


# Nor is one that takes the shipment's place while it's open. It's left, and the list is printed.
assert b'"is_final": false' in run(b"f", 30, put_pipe_in_its_place, exit_code=1)
assert not os.path.isfile("job/shipment.json")
os.replace("kept.json", "job/shipment.json")

# Reopen it, and bill each piece in pounds. Every one of them is charged by its volume.
run(b"f" + fill("c", divisor="139 in3/lb", step="1 lb", basis="piece") + b"x")
loads = [0] * PALLETS
for row in rows:
    loads[row["pallet"] - 1] += row["numbers"]["last"] - row["numbers"]["first"] + 1
loads[0] -= 100
loads[1] -= 100
pieces = [8_000] * 200 + [count * 8_000 + 60 for count in loads]
pounds = [volume / Fraction("0.0254") ** 3 / 139 for volume in pieces]


def shown(weight):
    grams = floor(weight * Fraction("453.59237") + Fraction(1, 2))
    return f"{grams // 1000}.{grams % 1000:03}"


assert exported()[-2][-2:] == [shown(sum(pounds)), shown(sum(map(ceil, pounds)))], exported()[-2]


def start_again(new_rows):
    rows[:] = new_rows
    with open("job/shipment.json", "w") as file:
        json.dump({"is_final": False, "shipment": {"rows": rows}}, file)


def small_cartons(first, last, sides, unit):
    carton = {
        "contents": [{"product": "A", "quantity": 1}],
        "size": size(*sides, "centimeter"),
        "gross": {"amount": 1, "unit": unit},
    }
    return {"numbers": {"first": first, "last": last}, "carton": carton}


def build(height, weight):
    """Builds the loose cartons, within ten seconds. Returns the rows that were saved."""
    terms = fill("c", divisor="6000", rate="5", max_height=height, max_weight=weight)
    run(terms + fill("b", base="120x100x15 cm", tare="20 kg"), seconds=10)
    with open("job/shipment.json") as file:
        saved = json.load(file)["shipment"]["rows"]
    return [(row["numbers"]["first"], row["numbers"]["last"], row.get("pallet")) for row in saved]


start_again([small_cartons(1, CARTONS, (25, 24, 20), "kilogram")])
assert build("", "121 kg") == [(at * 101 + 1, min(at * 101 + 101, CARTONS), at + 1) for at in range(9901)]

# They can be opened, built again from where they are, and exported.
run(fill("b", numbers="1-999999") + b"x")
assert ["P9901", "No. 999901-999999", "99"] in [line[:3] for line in exported()]

# Thousands of rows, of many heights, can all go on one pallet.
ranges = [(first, min(first + PER_ROW - 1, CARTONS)) for first in range(1, CARTONS + 1, PER_ROW)]
start_again([small_cartons(*numbers, (1, 1, 1 + at % 10), "gram") for at, numbers in enumerate(ranges)])
assert build("20 m", "") == [(*numbers, 1) for numbers in ranges]
