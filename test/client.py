"""A sample client in Python, which follows FORMAT.md. check_client.py has its checks.

    mapping = Mapping(snapshot)
    for change in mapping.changes:
        mapping.apply(*change)
    owner = mapping.lookup(b"user:7")
"""
import bisect
import re
import zlib

MASK = 2**64 - 1
P1, P2, P3 = 0x9E3779B185EBCA87, 0xC2B2AE3D27D4EB4F, 0x165667B19E3779F9
P4, P5 = 0x85EBCA77C2B2AE63, 0x27D4EB2F165667C5
STEP = 0x9E3779B97F4A7C15


def xxh64(data):
    def rotate(n, bits):
        n &= MASK
        return (n << bits | n >> 64 - bits) & MASK

    def absorb(lane, word):
        return rotate(lane + word * P2, 31) * P1 & MASK

    def word(at, size):
        return int.from_bytes(data[at : at + size], "little")

    h, at = P5, 0
    if len(data) >= 32:
        lanes = [P1 + P2, P2, 0, -P1]
        while at + 32 <= len(data):
            lanes = [absorb(lane, word(at + 8 * i, 8)) for i, lane in enumerate(lanes)]
            at += 32
        h = sum(rotate(lane, bits) for lane, bits in zip(lanes, (1, 7, 12, 18)))
        for lane in lanes:
            h = (h ^ absorb(0, lane)) * P1 + P4
    h += len(data)
    while at + 8 <= len(data):
        h = rotate(h ^ absorb(0, word(at, 8)), 27) * P1 + P4
        at += 8
    if at + 4 <= len(data):
        h = rotate(h ^ word(at, 4) * P1, 23) * P2 + P3
        at += 4
    for byte in data[at:]:
        h = rotate(h ^ byte * P5, 11) * P1
    h &= MASK
    h = (h ^ h >> 33) * P2 & MASK
    h = (h ^ h >> 29) * P3 & MASK
    return h ^ h >> 32


def mix(z):
    z = (z ^ z >> 30) * 0xBF58476D1CE4E5B9 & MASK
    z = (z ^ z >> 27) * 0x94D049BB133111EB & MASK
    return z ^ z >> 31


def run_from(first):
    """Returns a function that gives the name that's some number of slots after `first`."""
    backward = re.match(r"([^0-9]*)([0-9]*)(.*)", first[::-1], re.DOTALL)
    tail, digits, head = (part[::-1] for part in backward.groups())

    def name_at(offset):
        if offset == 0 or not digits:
            return first
        return head + str(int(digits) + offset).zfill(len(digits)) + tail

    return name_at


def jump(key_hash, slot_count):
    state, following = key_hash, 0
    while following < slot_count:
        slot = following
        state = state * 2862933555777941757 + 1 & MASK
        following = (slot + 1) * 2**31 // ((state >> 33) + 1)
    return slot


class Row:
    """The row as it was after each vacancy, kept as FORMAT.md's "Quick lookups" says."""

    def __init__(self):
        self.turn, self.place, self.moves = {}, {}, {}

    def item(self, place, turn):
        moves = self.moves.get(place, [])
        made = bisect.bisect_left(moves, (turn + 1,))
        return moves[made - 1][1] if made else place

    def vacate(self, slot, slot_count):
        turn = self.turn[slot] = len(self.turn) + 1
        place, last = self.place.get(slot, slot), self.item(slot_count - turn, turn - 1)
        self.moves.setdefault(place, []).append((turn, last))
        self.place[last] = place

    def fill(self, slot, slot_count):
        _, last = self.moves[self.place.get(slot, slot)].pop()
        self.place[last] = slot_count - self.turn.pop(slot)


class Mapping:
    """A snapshot's first version. `changes` has the changes that lead to the later ones."""

    def __init__(self, snapshot):
        assert snapshot[:5] in (b"BKTS\x01", b"BKTS\x02", b"BKTS\x03")
        assert zlib.crc32(snapshot[:-4]) == int.from_bytes(snapshot[-4:], "little")
        body = iter(snapshot[5:-4])

        def number():
            byte = next(body)
            return byte if byte < 128 else byte - 128 + 128 * number()

        def read_name():
            return bytes([next(body) for _ in range(number())]).decode()

        def read_change():
            kind, name = chr(next(body)), read_name()
            return (kind, name, read_name()) if kind == "n" else (kind, name)

        self.version, count = number(), number()
        self.vacancies = [number() for _ in range(number())]
        self.row = Row()
        for slot in self.vacancies:
            self.row.vacate(slot, count)

        self.names = [None] * count
        run_end = -1
        for slot in range(count):
            if slot in self.row.turn:
                continue
            if slot > run_end:
                name_at, run_start, run_end = run_from(read_name()), slot, slot + number()
            self.names[slot] = name_at(slot - run_start)
        self.slots = {name: slot for slot, name in enumerate(self.names) if name is not None}
        self.paused = {number() for _ in range(number())} if snapshot[4] >= 2 else set()
        self.changes = [read_change() for _ in range(number())]
        assert next(body, None) is None

    def apply(self, kind, name, new_name=None):
        self.version += 1
        if kind == "n":
            self.slots[new_name] = self.slots.pop(name)
            self.names[self.slots[new_name]] = new_name
        elif kind == "p":
            self.paused.add(self.slots[name])
        elif kind == "r":
            self.paused.remove(self.slots[name])
        elif kind == "+" and self.vacancies:
            slot = self.slots[name] = self.vacancies.pop()
            self.row.fill(slot, len(self.names))
            self.names[slot] = name
        elif kind == "+":
            self.slots[name] = len(self.names)
            self.names.append(name)
        elif not self.vacancies and self.names[-1] == name:
            del self.slots[self.names.pop()]
        else:
            slot = self.slots.pop(name)
            self.vacancies.append(slot)
            self.row.vacate(slot, len(self.names))
            self.names[slot] = None

    def slot_of(self, key_hash):
        slot = jump(key_hash, len(self.names))
        while slot in self.row.turn:
            turn = self.row.turn[slot]
            place = mix(key_hash + (slot + 1) * STEP & MASK) % (len(self.names) - turn)
            slot = self.row.item(place, turn)
        return slot

    def home(self, key):
        return self.names[self.slot_of(xxh64(key))]

    def lookup(self, key):
        key_hash = xxh64(key)
        for attempt in range(2**38):
            slot = self.slot_of(mix(key_hash - attempt * STEP & MASK) if attempt else key_hash)
            if slot not in self.paused:
                return self.names[slot]
        return next(n for at, n in enumerate(self.names) if n is not None and at not in self.paused)
