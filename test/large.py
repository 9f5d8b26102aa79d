#!/usr/bin/env python3
"""Runs the built program on a full star catalog and a very large theater, and times its keys."""
import fcntl, json, math, os, pty, random, select, struct, subprocess, termios, time

STARS, SEATS, OBSTRUCTIONS, STOPS = 120_000, 1_000, 50, 20
random.seed(1)

# Many seats see all of a figure of these stars, which is the most work for a plan.
low_in_the_south = []

with open("stars.csv", "w") as stars:
    stars.write("id,name,ra,dec,mag\n")
    for i in range(STARS):
        ra, dec = random.uniform(0, 24), math.degrees(math.asin(random.uniform(-1, 1)))
        stars.write(f"s{i},Star{i}x,{ra:.5f},{dec:.4f},{2 * math.log10(i + 1) - 0.5:.2f}\n")
        if ra > 22.5 and -25 < dec < -5:
            low_in_the_south.append(f"s{i}")

with open("lines.csv", "w") as lines:
    lines.write("constellation,stars\n")
    for i in range(88):
        lines.write(f"Figure{i}x,{' '.join(f's{i * 12 + k}' for k in range(12))}\n")
    for i in range(2, STOPS):
        lines.write(f"Low{i}x,{' '.join(low_in_the_south[i * 20:][:20])}\n")

with open("seats.csv", "w") as seats:
    seats.write("seat,x,y,z\n")
    for i in range(SEATS):
        seats.write(f"R{i // 40}-{i % 40},{(i % 40 - 19.5) * 0.6:.2f},{11 - i // 40 * 0.9:.2f},-3\n")

posts = [
    {"name": f"post {i}", "x": random.uniform(-12, 12), "y": random.uniform(-12, 12), "z": -2,
     "shape": {"type": "cylinder", "radius": 0.1, "height": 3}}
    for i in range(OBSTRUCTIONS)
]
with open("dome.json", "w") as dome:
    json.dump({"radius": 20, "tilt": 15, "place": {"latitude": 40, "longitude": -74},
               "neck": {"turn": 50, "up": 40, "down": 20}, "obstructions": posts}, dome)

terminal, child_end = pty.openpty()
fcntl.ioctl(child_end, termios.TIOCSWINSZ, struct.pack("HHHH", 60, 200, 0, 0))
files = "--stars stars.csv --lines lines.csv --dome dome.json --seats seats.csv --tour show.json"
child = subprocess.Popen(
    [os.environ["PROGRAM"], *files.split(), "--time", "2027-01-07 21:00"],
    stdin=child_end, stdout=child_end, env={**os.environ, "TZ": "UTC", "TERM": "xterm-256color"})


def press(keys, wanted, seconds=math.inf):
    """Types the keys and then Ctrl-L, which redraws everything, and waits for the text."""
    start, seen = time.monotonic(), b""
    os.write(terminal, keys.encode() + b"\x0c" if keys else b"")
    while wanted.encode() not in seen:
        assert select.select([terminal], [], [], 30)[0], f"no {wanted!r} after {keys!r}"
        seen += os.read(terminal, 1 << 16)
    taken = time.monotonic() - start
    print(f"{taken:6.2f} s  {keys!r}")
    assert taken < seconds, f"{keys!r} should take under {seconds} s"


try:
    press("", "quit")
    press("/", "Figure0x")
    press("s", "Star0x")
    press("tar119999x\r", "1000")
    press("m+++++++", "field 2°")
    press(">", "22:00")
    press("v", "from R0-0")
    press("/figure3x\rm", "2/2")
    press("-------", "field 90°")
    press("s", "from R1-0")
    for i in range(2, STOPS):
        press(f"/low{i}x\rm", f"{i + 1}/{i + 1}")
    press("f", "not dark", seconds=5)
    press("\x1b[H\x1b[B\r.", "17:10", seconds=1)
    press("o", "f plan the fronts")
    press("f", "Turns: 0", seconds=5)
    press("\x1b[B", "stop 2 of 20", seconds=1)
    press("1", "This is the one-front plan", seconds=5)
    press("\x1b[B", "stop 3 of 20", seconds=1)
    press("1", "This is the usual plan", seconds=1)
    press("\r", "f plan the fronts")
    os.write(terminal, b"\rq")
    deadline = time.monotonic() + 30
    while child.poll() is None:
        assert time.monotonic() < deadline, "it didn't quit"
        if select.select([terminal], [], [], 0.1)[0]:
            os.read(terminal, 1 << 16)
finally:
    child.kill()

assert child.returncode == 0
with open("show.json") as saved:
    objects = [stop["object"] for stop in json.load(saved)["stops"]]
southern = [{"constellation": f"Low{i}x"} for i in range(2, STOPS)]
assert objects == [{"star": "s119999"}, {"constellation": "Figure3x"}, *southern], objects
