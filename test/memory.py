#!/usr/bin/env python3
"""Checks README.md's promises about `memory_limit` against a built program's real peak memory.

A limit inside the program wouldn't do, since it doesn't see all that the allocator takes.
"""
import os
import pathlib
import subprocess
import tempfile
import zlib

PROBE = "tmp/memory_probe"
QUESTIONS = ["lookup", "names", "paused", "owner_at", "owners", "snapshot", "snapshot_since"]
NOISE = 500_000  # Linux counts pages in batches, and counts the program's code as it's first run.


def number(n):
    return bytes([n]) if n < 128 else bytes([n % 128 + 128]) + number(n // 128)


def name(text):
    return number(len(text)) + text.encode()


def listed(items):
    return number(len(items)) + b"".join(items)


def snapshot(slot_count, runs, vacancies=(), paused=(), changes=()):
    """Writes format 3, without checking anything, as a hostile sender would."""
    data = b"BKTS\x03" + number(0) + number(slot_count) + listed([number(n) for n in vacancies])
    data += b"".join(name(first) + number(followers) for first, followers in runs)
    data += listed([number(n) for n in paused])
    data += listed([kind.encode() + b"".join(map(name, names)) for kind, *names in changes])
    return data + zlib.crc32(data).to_bytes(4, "little")


def shapes(size):
    """Snapshots that are each mostly one kind of thing, with a few megabytes of names this long."""
    # Lists and maps have the most room to spare just after they've doubled.
    count = 2 ** (4_000_000 // (size + 200)).bit_length() + 1
    names = [str(n).zfill(size) for n in range(2 * count + 1)]
    first, some = names[0], names[:count]

    # The key goes back and forth between the bucket "a" and one with a long name.
    rounds = min(1025, 200_000_000 // size)
    pauses, removals = [("p", "a"), ("r", "a")] * rounds, [("-", "a"), ("+", "a")] * rounds
    return {
        "one name": snapshot(1, [("9" * size, 0)]),
        "a run": snapshot(count, [(first, count - 1)]),
        "a run that outgrows its digits": snapshot(count, [("9" * size, count - 1)]),
        "no runs": snapshot(count, [(each, 0) for each in names[: 2 * count : 2]]),
        "vacancies": snapshot(count + 2, [(first, count + 1)], vacancies=range(1, count + 1)),
        "paused": snapshot(count + 1, [(first, count)], paused=range(count)),
        "additions": snapshot(1, [("a", 0)], changes=[("+", each) for each in some]),
        "removals": snapshot(count + 1, [(first, count)], changes=[("-", each) for each in some]),
        "renames": snapshot(1, [(first, 0)], changes=[("n", *two) for two in zip(some, names[1:])]),
        "pauses of an owner": snapshot(2, [("a", 0), (first, 0)], changes=pauses),
        "removals of an owner": snapshot(2, [("a", 0), (first, 0)], changes=removals),
        "an added stand-in": snapshot(1, [("a", 0)], changes=[("+", first), *pauses]),
        "a renamed owner": snapshot(2, [("a", 0), ("b", 0)], changes=[("n", "b", first), *pauses]),
        "a name twice": snapshot(2, [(first, 0), (first, 0)]),
        "a slot paused twice": snapshot(3, [(first, 0), ("a", 0), ("b", 0)], paused=[0, 0]),
        "an unknown name": snapshot(1, [("a", 0)], changes=[("-", first)]),
    }


def probe(data, limit, *asked):
    with tempfile.NamedTemporaryFile() as file:
        file.write(data)
        file.flush()
        outcome, peak = subprocess.check_output([PROBE, file.name, str(limit), *asked]).split()
        return outcome.decode(), int(peak)


def check_reading(title, data, limit):
    outcome, peak = probe(data, limit)
    assert peak <= limit * 5 // 4 + NOISE, f"{title}: reading took {peak:,} under {limit:,}"
    return outcome


def lowest_limit(title, data):
    """Finds the lowest limit that a snapshot isn't over, to within 1%, and checks each try."""
    low, high = 0, 1_000_000
    while check_reading(title, data, high) == "over":
        low, high = high, 2 * high
    while high - low > high // 100:
        middle = (low + high) // 2
        if check_reading(title, data, middle) == "over":
            low = middle
        else:
            high = middle
    return high


def check(title, data, key="user:42"):
    limit = lowest_limit(title, data)
    if check_reading(title, data, limit) == "accepted":
        for question in QUESTIONS:
            _, peak = probe(data, limit, question, key)
            assert peak <= 3 * limit + NOISE, f"{title}: {question} took {peak:,} under {limit:,}"


def main():
    if not os.path.exists("/proc/self/status"):
        pathlib.Path(os.environ["SKIP_FILE"]).write_text("peak memory is read from Linux's /proc")
        return

    subprocess.run(["stet", "build", "bench/memory_probe.stet", "-o", PROBE], check=True)
    for size in [1025, 1537]:
        lowest_limit(f"250,000 names of {size} bytes", snapshot(250_000, [("0" * size, 249_999)]))

    # The refusal quotes the name, and at this size one copy too many shows above the noise.
    check("a huge name paused twice", shapes(20_000_000)["a slot paused twice"])

    # This key makes 427,035 attempts before it lands on the only live slot.
    paused = [slot for slot in range(16_385) if slot != 5487]
    check("all but one paused", snapshot(16_385, [("0", 16_384)], paused=paused), "user:48770")

    # Most of these are just past one of the allocator's sizes, so they're rounded up the most.
    for size in [6, 129, 255, 257, 449, 897, 1025, 1537, 4097, 2**17 + 1, 3_000_000]:
        for shape, data in shapes(size).items():
            check(f"{shape}, with names of {size} bytes", data)


if __name__ == "__main__":
    main()
