#!/usr/bin/env python3
"""Runs the built program on a tree far larger than anyone would draw by hand, and checks the
proposed cuts in the saved file with geometry of its own."""
import fcntl, json, math, os, pty, select, struct, subprocess, termios, time
import xml.etree.ElementTree as xml

pieces = []


def grow(parent, x, y, angle, depth):
    for _ in range(2 + depth):
        x, y = x + 12 * math.sin(angle), y + 12 * math.cos(angle)
        pieces.append({"parent": parent, "tip": {"x": round(x), "y": max(round(y), 0)}})
        parent = len(pieces) - 1
    if depth:
        for turn in (-0.3, 0.27):
            grow(parent, x, y, angle + turn, depth - 1)


grow(None, 0, 0, 0, 11)
trunk_top = 12
# The first three have no kind, as in an older file, so they're primaries.
wires = [{"x": 600, "y": y} for y in (640, 700, 760)]
wires += [{"x": -600, "y": 700, "kind": "secondary"}, {"x": 0, "y": 60, "kind": "cable"}]


def cuts_after(keys, cuts):
    with open("giant.json", "w") as file:
        json.dump({"wood": {"pieces": pieces}, "wires": wires, "cuts": cuts}, file)

    keyboard, screen = pty.openpty()
    fcntl.ioctl(screen, termios.TIOCSWINSZ, struct.pack("HHHH", 60, 200, 0, 0))
    started = time.monotonic()
    program = subprocess.Popen(
        [os.environ["PROGRAM"], "giant.json"], stdin=screen, stdout=screen, start_new_session=True
    )
    try:
        output, has_typed = b"", False
        while program.poll() is None:
            assert time.monotonic() - started < 50, "it didn't finish"
            if select.select([keyboard], [], [], 0.05)[0]:
                output += os.read(keyboard, 1 << 16)
            if b"quit" in output and not has_typed:
                os.write(keyboard, keys)
                has_typed = True
    finally:
        program.kill()
    assert program.returncode == 0, program.returncode
    print(f"{len(pieces)} feet of wood in {time.monotonic() - started:.1f} s")

    with open("giant.json") as file:
        return json.load(file)["cuts"]


def check(cuts, given):
    """Checks the proposed cuts and the sheet, where the given cuts fall too."""
    fallen = []
    for at, piece in enumerate(pieces):
        fallen.append(at in cuts or at in given or (at > 0 and fallen[piece["parent"]]))
    standing = [piece for piece, has_fallen in zip(pieces, fallen) if not has_fallen]

    assert cuts
    assert {pieces[cut]["parent"] for cut in cuts} <= {piece["parent"] for piece in standing}

    # The keys gave 10 ft of overhang, and 3 ft 6 in for a secondary. A year's growth is 2 ft.
    for piece in standing:
        x, y = piece["tip"].values()
        for wire in wires[:3]:
            nearest = wire["x"], min(max(y, wire["y"]), wire["y"] + 120)
            assert math.dist((x, y), nearest) >= 120 + 24
        assert math.dist((x, y), (wires[3]["x"], wires[3]["y"])) >= 42 + 24

    # The length of wood from each piece on, as drawn and as it's left. The crown is the two limbs
    # at the top of the trunk.
    carried, left = [0] * len(pieces), [0] * len(pieces)
    for at in range(len(pieces) - 1, 0, -1):
        parent = pieces[at]["parent"]
        length = math.dist(pieces[at]["tip"].values(), pieces[parent]["tip"].values())
        carried[at] += length
        carried[parent] += carried[at]
        left[at] += 0 if fallen[at] else length
        left[parent] += left[at]
    for cut in cuts:
        limbs = [at for at, piece in enumerate(pieces) if piece["parent"] == pieces[cut]["parent"]]
        assert any(not fallen[limb] and 9 * left[limb] >= carried[cut] for limb in limbs)
    crown = sum(carried[at] for at, piece in enumerate(pieces) if piece["parent"] == trunk_top)
    lost = sum(carried[cut] for cut in cuts | given if not fallen[pieces[cut]["parent"]])
    percent = math.ceil(100 * lost / crown)

    lines = list(xml.parse("giant-sheet.svg").getroot().itertext())
    assert "Next visit: 1.0 years" in lines and f"Leaves lost: {percent}%" in lines
    assert [lines.count(kind) for kind in ("primary", "secondary", "cable")] == [6, 2, 2]


check(set(cuts_after(b"KKK\t\txOOBsvpq", [])), given=set())

# These are all over the crown, and most aren't at forks.
mine = list(range(1000, len(pieces), 97))
cuts = cuts_after(b"OOBSvpq", mine)
assert cuts[: len(mine)] == mine
check(set(cuts[len(mine) :]), given=set(mine))
