#!/usr/bin/env python3
"""Checks the sample client against the shared vectors and FORMAT.md's definition, and times it.

core/vectors.tests checks the package against the same vectors, so the two have to agree.
"""
import pathlib
import random
import time
import zlib

from client import MASK, STEP, Mapping, jump, mix


def read_vectors(file_name):
    vectors = pathlib.Path(__file__).parent / "data" / file_name
    snapshot, *lines = [line for line in vectors.read_text("utf-8").splitlines() if line[0] != "#"]
    return bytes.fromhex(snapshot), lines


def check_vectors(file_name, has_homes):
    snapshot, lines = read_vectors(file_name)
    mapping = Mapping(snapshot)
    owners = {line.split(" ")[0]: [] for line in lines}

    def look_up_every_key():
        for key, tenures in owners.items():
            owner = mapping.lookup(key.encode())
            if not tenures or tenures[-1][1] != owner:
                tenures.append((mapping.version, owner))

    look_up_every_key()
    for change in mapping.changes:
        mapping.apply(*change)
        look_up_every_key()

    assert lines
    for line, (key, tenures) in zip(lines, owners.items()):
        found = " ".join([key] + [f"{version}:{owner}" for version, owner in tenures])
        if has_homes:
            found += f" home:{mapping.home(key.encode())}"
        assert found == line, f"expected {line}, found {found}"


def within(seconds, start, items):
    """Goes through the items, and fails as soon as the time is up."""
    for item in items:
        yield item
        assert time.process_time() - start < seconds, f"it took over {seconds} s to get to {item}"


def check_a_million():
    snapshot, [checksum] = read_vectors("million_vectors.txt")
    start = time.process_time()
    mapping = Mapping(snapshot)
    owners = [mapping.lookup(b"user:%d" % n) for n in within(10, start, range(10_000))]
    assert len(snapshot) == 3012 and owners[7] == "shard-652105" and owners[96] == "shard-170898"
    assert zlib.crc32(" ".join(owners).encode()) == int(checksum)


def one_run(slot_count, vacancies, first_name):
    """A mapping whose names count up from its first slot's, which has to be filled."""

    def number(n):
        return bytes([n]) if n < 128 else bytes([n % 128 + 128]) + number(n // 128)

    numbers = [0, slot_count, len(vacancies), *vacancies, len(first_name)]
    data = b"BKTS\x01" + b"".join(map(number, numbers)) + first_name.encode()
    data += number(slot_count - 1) + number(0)
    return Mapping(data + zlib.crc32(data).to_bytes(4, "little"))


def plain_slot_of(key_hash, slot_count, vacancies):
    """FORMAT.md's definition, which builds the whole row."""
    slot, row = jump(key_hash, slot_count), list(range(slot_count))
    for vacancy in vacancies:
        row[row.index(vacancy)] = row[-1]
        row.pop()
        if vacancy == slot:
            slot = row[mix(key_hash + (slot + 1) * STEP & MASK) % len(row)]
    return slot


def check_against_the_definition():
    rng = random.Random(1)
    for _ in range(200):
        count = rng.randint(2, 30)
        mapping = one_run(count, rng.sample(range(1, count - 1), rng.randrange(count - 1)), "s0")
        chance_of_adding = rng.uniform(0.2, 0.7)
        for step in range(60):
            for key_hash in [rng.getrandbits(64) for _ in range(10)]:
                expected = plain_slot_of(key_hash, len(mapping.names), mapping.vacancies)
                assert mapping.slot_of(key_hash) == expected
            live = [name for name in mapping.names if name is not None]
            if len(live) == 1 or rng.random() < chance_of_adding:
                mapping.apply("+", f"new-{step}")
            else:
                mapping.apply("-", rng.choice([live[-1], rng.choice(live)]))


def check_speed_in_any_order():
    """Removes all but 10 of 100,000 buckets, half in the snapshot and half as changes."""
    rising = list(range(1, 99_991))
    from_one_seat = [1, *range(99_999, 10, -1)]
    for order in [rising, from_one_seat, random.Random(1).sample(rising, len(rising))]:
        start = time.process_time()
        mapping = one_run(100_000, order[:50_000], "s0")
        for slot in within(10, start, order[50_000:]):
            mapping.apply("-", f"s{slot}")
        assert len({mapping.lookup(b"%d" % n) for n in within(10, start, range(10_000))}) == 10


def check_speed_with_a_long_name():
    start, name = time.process_time(), "0" + "x" * 1_000_000
    mapping = one_run(20_002, range(1, 20_001), name)
    assert mapping.names[-1] == "20001" + name[1:] and time.process_time() - start < 10


if __name__ == "__main__":
    check_vectors("vectors.txt", has_homes=False)
    check_vectors("pause_vectors.txt", has_homes=True)
    check_vectors("rename_vectors.txt", has_homes=True)
    check_against_the_definition()
    check_speed_in_any_order()
    check_speed_with_a_long_name()
    check_a_million()
