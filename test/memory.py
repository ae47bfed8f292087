#!/usr/bin/env python3
"""Checks README.md's promises about `memory_limit` against a built program's real peak memory.

A limit inside the program wouldn't do, since it doesn't see all that the allocator takes.
"""
import os
import pathlib
import subprocess
import tempfile
import zlib

PROBE = "tmp/memory_probe"
RUNTIME = 64_000


def number(n):
    return bytes([n]) if n < 128 else bytes([n % 128 + 128]) + number(n // 128)


def name(text):
    return number(len(text)) + text.encode()


def listed(items):
    return number(len(items)) + b"".join(items)


def snapshot(slot_count, runs, vacancies=(), paused=(), changes=()):
    """Writes format 3, without checking anything, as a hostile sender would."""
    data = b"BKTS\x03" + number(0) + number(slot_count) + listed([number(n) for n in vacancies])
    data += b"".join(name(first) + number(followers) for first, followers in runs)
    data += listed([number(n) for n in paused])
    data += listed([kind.encode() + b"".join(map(name, names)) for kind, *names in changes])
    return data + zlib.crc32(data).to_bytes(4, "little")


def probe(data, limit):
    with tempfile.NamedTemporaryFile() as file:
        file.write(data)
        file.flush()
        outcome, peak = subprocess.check_output([PROBE, file.name, str(limit)], text=True).split()
        return outcome, int(peak)


def check_reading(title, data, limit):
    outcome, peak = probe(data, limit)
    assert peak <= limit * 5 // 4 + RUNTIME, f"{title}: reading took {peak:,} under {limit:,}"
    return outcome


def lowest_limit(title, data):
    """Finds the lowest limit that a snapshot isn't over, to within 1%, and checks each try."""
    low, high = 0, 1_000_000
    while check_reading(title, data, high) == "over":
        low, high = high, 2 * high
    while high - low > high // 100:
        middle = (low + high) // 2
        if check_reading(title, data, middle) == "over":
            low = middle
        else:
            high = middle
    return high


def main():
    if not os.path.exists("/proc/self/status"):
        pathlib.Path(os.environ["SKIP_FILE"]).write_text("peak memory is read from Linux's /proc")
        return

    subprocess.run(["stet", "build", "test/probe/main.stet", "-o", PROBE], check=True)
    for size in [1025, 1537]:
        lowest_limit(f"250,000 names of {size} bytes", snapshot(250_000, [("0" * size, 249_999)]))


if __name__ == "__main__":
    main()
