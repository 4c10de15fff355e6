#!/usr/bin/env python3
"""Checks the built program against a second reader and writer of FORMAT.md, and at full size."""
import os
import random
import struct
import subprocess
import zlib
from pathlib import Path

END = 255
SHELF_MARKER = b"\xffSHLF\xff"
FILE = Path("kiln.mem")


def kiln(*arguments):
    command = [os.environ["PROGRAM"], str(FILE), *map(str, arguments)]
    return subprocess.run(command, capture_output=True, encoding="utf-8")


def succeed(*arguments):
    done = kiln(*arguments)
    assert done.returncode == 0, done.stderr
    return done.stdout


def typed(step):
    kind, value, rate = step
    return f"ramp:{value}@{rate}" if kind == b"R" else f"hold:{value}"


def name_field(name):
    return bytes([len(name.encode())]) + name.encode()


def with_checksum(data):
    return data + struct.pack(">I", zlib.crc32(data))


def steps_field(steps):
    return bytes([len(steps)]) + b"".join(struct.pack(">cHH", *step) for step in steps)


def shelf_record(shelf):
    if not shelf:
        return b""
    entries = b"".join(name_field(name) + steps_field(steps) for name, steps in shelf.items())
    return with_checksum(SHELF_MARKER + bytes([len(shelf)]) + entries) + SHELF_MARKER


def firing_record(name, steps, readings, day=5):
    return with_checksum(
        b"FIRE" + struct.pack(">HBB", 2027, 1, day) + name_field(name) + steps_field(steps)
        + struct.pack(">I", len(readings))
        + b"".join(struct.pack(">Ih", *reading) for reading in readings)
    )


def read_as_controller():
    """Returns the steps that each program runs, the number of slots, and the bytes that follow."""
    data = FILE.read_bytes()
    assert data[:5] == b"KILN\x01"
    slots = [struct.unpack_from(">cHHB", data, 9 + 6 * i) for i in range(data[8])]
    at = 9 + 6 * len(slots)
    count, at = data[at], at + 1
    programs = {}
    for _ in range(count):
        end = at + 1 + data[at]
        name, link, at = data[at + 1:end].decode(), data[end], end + 1
        programs[name] = []
        while link != END:
            assert len(programs[name]) < len(slots), "it loops"
            programs[name].append(slots[link][:3])
            link = slots[link][3]
    assert data[:at + 4] == with_checksum(data[:at])
    return programs, len(slots), data[at + 4:]


def count_endings(programs):
    return len({tuple(steps[i:]) for steps in programs.values() for i in range(len(steps))})


def random_edit(rng, programs):
    """Returns a command, and the programs that it asks for."""
    def step():
        usual = [(b"R", 1000, 100), (b"R", 1000, 101), (b"H", 10, 0)]
        return rng.choice(usual * 6 + [(b"R", 1001, 100)])

    name = rng.choice(["Çini", "Işık", "ışık", "Sır"])
    steps = programs.get(name)
    verb = rng.choice(["replace", "remove", "insert", "insert", "change", "delete"])
    if not steps or verb == "replace":
        new = [step() for _ in range(rng.randint(1, 4))]
        return ["add" if steps is None else "replace", name, *map(typed, new)], {**programs, name: new}
    if verb == "remove":
        return [verb, name], {other: kept for other, kept in programs.items() if other != name}
    at = rng.randrange(len(steps) + (verb == "insert"))
    added = [] if verb == "delete" else [step()]
    new = steps[:at] + added + steps[at + (verb != "insert"):]
    return [verb, name, at + 1, *map(typed, added)], {**programs, name: new}


def check_random_edits():
    succeed("new", "--max-steps", 8, "--max-celsius", 1000)
    log = firing_record("Çini", [(b"H", 10, 0)], [(0, 20)]) + b"FIRE and a torn record"
    FILE.write_bytes(FILE.read_bytes() + log)
    rng, programs, refusals = random.Random(1), {}, 0
    for _ in range(400):
        command, wanted = random_edit(rng, programs)
        too_hot = any((b"R", 1001, 100) in steps for steps in wanted.values())
        is_refused = too_hot or count_endings(wanted) > 8
        assert kiln(*command).returncode == int(is_refused), command
        refusals += is_refused
        if not is_refused:
            programs = wanted
        assert read_as_controller() == (programs, count_endings(programs), log), command
    assert 40 < refusals < 200, refusals
    FILE.unlink()


def in_the_way(name, wanted, last_fired, max_steps):
    """The programs that a refusal names: those that don't fit beside the more recently fired."""
    kept = {name: wanted[name]}
    if count_endings(kept) > max_steps or (b"R", 1001, 100) in wanted[name]:
        return []
    for other in sorted(wanted, key=lambda other: -last_fired.get(other, 0)):
        if count_endings({**kept, other: wanted[other]}) <= max_steps:
            kept[other] = wanted[other]
    return [other for other in wanted if other not in kept]


def check_random_moves():
    """Programs move, are edited wherever they are, and are fired by the controller in between."""
    succeed("new", "--max-steps", 5, "--max-celsius", 1000)
    rng, loaded, shelf, last_fired, log, hints = random.Random(2), {}, {}, {}, b"", 0
    for _ in range(1000):
        command, programs = random_edit(rng, {**loaded, **shelf})
        verb, name = command[:2]
        is_shelved = name in shelf
        if verb == "add" and rng.random() < 0.5:
            command[0], is_shelved = "draft", True
        elif verb != "add" and rng.random() < 0.4:
            command, is_shelved = ["load" if is_shelved else "shelve", name], not is_shelved
            programs = {**loaded, **shelf}

        new_loaded, new_shelf = dict(loaded), dict(shelf)
        for place, is_here in [(new_loaded, not is_shelved), (new_shelf, is_shelved)]:
            if is_here and name in programs:
                place[name] = programs[name]
            else:
                place.pop(name, None)

        steps, done = programs.get(name, []), kiln(*command)
        if (b"R", 1001, 100) in steps or len(steps) > 5 or count_endings(new_loaded) > 5:
            names = [] if is_shelved else in_the_way(name, new_loaded, last_fired, 5)
            hint = [f"To make room, shelve: {', '.join(names)}"] if names else []
            assert (done.returncode, done.stderr.splitlines()[1:]) == (1, hint), command
            hints += len(hint)
        else:
            loaded, shelf = new_loaded, new_shelf
            notice = [f"{name} is on the shelf."] if name in shelf else []
            assert (done.returncode, done.stdout.splitlines()[:-1]) == (0, notice), command
        found = read_as_controller()
        assert found == (loaded, count_endings(loaded), shelf_record(shelf) + log), command
        assert list(found[0]) == list(loaded), command

        if name in loaded and rng.random() < 0.03:
            day = rng.randint(1, 28)
            last_fired[name] = max(day, last_fired.get(name, 0))
            record = firing_record(name, loaded[name], [(0, 20)], day)
            FILE.write_bytes(FILE.read_bytes() + record)
            log += record
    assert hints > 50, hints
    FILE.unlink()


def full_memory(steps, starts):
    """255 slots that link forward, and 255 programs."""
    return with_checksum(
        b"KILN\x01" + struct.pack(">BHB", 255, 1300, 255)
        + b"".join(struct.pack(">cHHB", *step, i + 1) for i, step in enumerate(steps))
        + b"\xff" + b"".join(name_field(name) + bytes([at]) for name, at in starts.items())
    )


def check_full_shelf():
    """255 loaded and 255 shelved programs, with the longest names and the most steps."""
    steps = [(b"H", 1, 0)] * 255
    loaded = [f"{i:03}" + "ş" * 126 for i in range(255)]
    shelf = {f"{i:03}" + "ç" * 126: [(b"H", 2 + i, 0)] + steps[1:] for i in range(255)}
    first, second = list(shelf)[:2]
    log = b"".join(firing_record(f"{i:05}" + "ğ" * 125, [], [(0, 20)]) for i in range(5000))
    FILE.write_bytes(full_memory(steps, {name: 0 for name in loaded}) + shelf_record(shelf) + log)
    assert [row.split()[1:] for row in succeed("shelf").splitlines()[1:-1]] == [["255", "1"]] * 255
    assert len(succeed("show", first).splitlines()) == 257
    assert "shelf holds at most 255" in kiln("draft", "extra", "hold:1").stderr
    assert "shelf holds at most 255" in kiln("shelve", loaded[0]).stderr
    assert "needs 20000 step slots" in kiln("replace", first, *["hold:1"] * 20_000).stderr
    assert kiln("load", first).stderr.endswith(f"\nTo make room, shelve: {', '.join(loaded)}\n")
    assert kiln("add", "extra", "hold:1").stderr.endswith(f"\nTo make room, shelve: {loaded[-1]}\n")

    succeed("remove", first)
    succeed("shelve", loaded[0])
    succeed("change", second, 1, "hold:1")
    succeed("load", second)
    del shelf[first], shelf[second]
    rest = shelf_record({**shelf, loaded[0]: steps}) + log
    assert read_as_controller() == ({name: steps for name in loaded[1:] + [second]}, 255, rest)
    FILE.unlink()


def check_full_size():
    """255 programs with the longest names start at each of 255 slots, which link forward."""
    steps = [(b"H", 4000, 0)] * 255
    names = [f"{i:03}" + "ş" * 126 for i in range(255)]
    memory = full_memory(steps, {name: i for i, name in enumerate(names)})
    readings = [(minute, 4 if minute == 999_000 else 20) for minute in range(1_020_001)]
    log = firing_record(names[0], steps, readings[:600]) * 1000
    FILE.write_bytes(memory + log)
    assert "Slots in use: 255 of 255" in succeed("list")
    assert len(succeed("show", names[0]).splitlines()) == 256
    assert "at most 255 programs" in kiln("add", "extra", "hold:4000").stderr
    assert "need 256 step slots" in kiln("insert", names[0], 1, "hold:1").stderr
    assert "need 20255 step slots" in kiln("replace", names[9], *["hold:1"] * 20_000).stderr

    Path("long.csv").write_text("minute,celsius\n" + "".join(f"{m},{c}\n" for m, c in readings))
    assert succeed("record", names[0], "2027-01-05", "long.csv") == "Recorded firing 1001.\n"
    log += firing_record(names[0], steps, readings)
    succeed("change", names[0], 1, "ramp:1300@1")
    programs = {name: steps[i:] for i, name in enumerate(names)}
    programs[names[0]][0] = (b"R", 1300, 1)
    assert read_as_controller() == (programs, 255, log)
    assert len(succeed("firings").splitlines()) == 1002
    assert succeed("firing", 1001).endswith("Result: fell behind in step 250, at 16650:00\n")
    FILE.unlink()


def check_long_runaway():
    """A million rows have quoted notes, and nearly all come after the program's end."""
    succeed("new")
    succeed("add", "Karo", "ramp:620@100", "hold:10")
    rows = "".join(f'{m},{1400 if m % 600_000 == 0 else 30},"shut, ""so"""\n' for m in range(371, 1_200_001))
    Path("long.csv").write_text(f'minute,celsius,note\n0,20,\n{rows}1200001,30,"\n1200002,30,"\n')
    done = kiln("record", "Karo", "2027-01-05", "long.csv")
    assert done.returncode == 2 and "line 1199633 " in done.stderr, done.stderr

    Path("long.csv").write_text(f"minute,celsius,note\n0,20,\n{rows}")
    assert succeed("record", "Karo", "2027-01-05", "long.csv") == "Recorded firing 1.\n"
    result = (
        "no readings to compare; no readings from 0:00 to the end at 6:10"
        "; overheated after the end, to 1400 °C at 10000:00\n"
    )
    assert succeed("firings").endswith(result) and succeed("firing", 1).endswith(result)
    FILE.unlink()


def check_full_clean():
    """A full memory and shelf, a firing of a million readings, and 100,000 power cuts."""
    steps = [(b"H", 4000, 0)] * 255
    programs = full_memory(steps, {f"{i:03}" + "ş" * 126: i for i in range(255)})
    programs += shelf_record({f"{i:03}" + "ç" * 126: steps for i in range(255)})
    records = [firing_record("Çini", steps, [(minute, 20) for minute in range(1_020_001)])]
    records += [firing_record(f"Karo {i}", steps[:2], [(0, 20), (9, 30)]) for i in range(100_000)]

    # Each torn record lacks its whole checksum, so the next one's marker doesn't complete it.
    rng = random.Random(3)
    torn = [record[:rng.randint(1, len(record) - 4)] for record in records]
    log = b"".join(cut + record for cut, record in zip(torn, records))
    FILE.write_bytes(programs + b"\0" + log)
    assert (kiln("shelf").returncode, kiln("clean").returncode) == (4, 1)
    assert FILE.read_bytes() == programs + b"\0" + log

    FILE.write_bytes(programs + log)
    succeed("shelf")
    assert succeed("clean") == f"Removed {sum(map(len, torn)):,} damaged bytes from the log.\n"
    assert succeed("clean") == "There's nothing to remove.\n"
    assert FILE.read_bytes() == programs + b"".join(records)
    assert len(succeed("firings").splitlines()) == len(records) + 1
    FILE.unlink()


check_random_edits()
check_random_moves()
check_full_shelf()
check_full_size()
check_long_runaway()
check_full_clean()
