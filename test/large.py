#!/usr/bin/env python3
"""Opens a 100 km line with a million ground points in the built program, finds its one wire,
and raises a pylon to clear it. Then it gives each roof a figure of its own, and last starts them all
before the first station."""
import contextlib, fcntl, math, os, pty, select, struct, subprocess, termios, time


def ground(x):
    return 3600 + 300 * math.sin(x / 5000)


def write(name, header, rows):
    with open(f"large/{name}.csv", "w") as file:
        file.write(header + "\n")
        file.writelines(row + "\n" for row in rows)


os.mkdir("large")
write("ground", "distance_m,elevation_m", (f"{i / 10},{ground(i / 10):.3f}" for i in range(1_000_001)))
roofs = [f"House {x},{x},{x + 8},{ground(x) + 6:.2f}" for x in range(0, 99_990)]
roofs.append(f"Lone wire,61234.567,61234.567,{ground(61234.567) + 60:.2f}")
write("roofs", "name,from_m,to_m,elevation_m", roofs)
write("pylons", "name,distance_m,rope_elevation_m", (f"P{x},{x},{ground(x) + 45:.2f}" for x in range(0, 100_001, 250)))
write(
    "cases",
    "name,tension_kn,rope_kg_per_m,cabin_kg,spacing_m,drop_m",
    (f"Load {n},{500 - 20 * n},11,{800 + 100 * n},60,4" for n in range(8)),
)

terminal, child_end = pty.openpty()
fcntl.ioctl(terminal, termios.TIOCSWINSZ, struct.pack("HHHH", 50, 200, 0, 0))


def press(keys, *expected):
    """Types the keys and waits for the texts. Ctrl-L has the whole screen sent again."""
    start, output = time.monotonic(), b""
    os.write(terminal, keys.encode() + (b"\x0c" if keys else b""))
    while not all(text.encode() in output for text in expected):
        assert select.select([terminal], [], [], 120)[0], f"no {expected} in {output[-2000:]}"
        output += os.read(terminal, 1 << 16)
    print(f"{keys!r}: {time.monotonic() - start:.2f} s")


@contextlib.contextmanager
def running(*options):
    child = subprocess.Popen([os.environ["PROGRAM"], "large", *options], stdin=child_end, stdout=child_end)
    try:
        yield
        os.write(terminal, b"q")
        while child.poll() is None and select.select([terminal], [], [], 1)[0]:
            os.read(terminal, 1 << 16)
        assert child.wait(60) == 0
    finally:
        child.kill()


with running():
    press("", "1,099,991 pass, 1 too close, 0 beyond", "worst case Load 7", "over Lone wire at 61,234.56 m")
    press("\x1b[H", "Cursor: 0.00 m to 4.99 m")
    press("0", "Cursor: 0.00 m to 518.13 m")
    press("n", "1 of 1:", "over Lone wire")
    press("\x1b[Hm\x1b[F", "Measuring 100,000.00 m", "1,099,992 survey points")
    press("ce", "Holding P61250")
    press("\x1b[A", "(+1.00 m)", "TRIAL")
    press("h", "61,249.00 m (-1.00 m)")
    press("z", "61,250.00 m (+0.00 m)")
    press("a", "Raised P61250", "0 tight spots (1 at opening)", "1,099,992 pass, 0 too close")
    press("w", "pylons-1.csv")

# Here all of the ground is one tight spot, and each roof is another.
with running("--pylons", "pylons-1.csv", "--min-clearance", "100"):
    press("", "99,992 tight spots", "0 pass, 1,099,992 too close")
    press("e", "Holding P61250")
    press("l", "61,251.00 m (+1.00 m)", "99,992 tight spots (99,992 at opening)")
    press("a", "No raise up to 50 m will do")
    press("z", "61,250.00 m (+0.00 m)")

# Here one house needs more than it has, though the wire is closer.
figures = (roof + (",40" if roof.startswith("House 30010,") else ",1") for roof in roofs)
write("roofs", "name,from_m,to_m,elevation_m,min_clearance_m", figures)
with running("--pylons", "pylons-1.csv"):
    press("", "needs 1.00 m", "1 tight spot", "1,099,991 pass, 1 too close")
    press("0\x1b[Hm\x1b[F", "Too close:", "needs 40.00 m, over House 30010")
    press("ne", "Holding P30000")
    press("a", "Raised P30000", "0 tight spots (1 at opening)", "1,099,992 pass, 0 too close")
    press("z", "1,099,991 pass, 1 too close")

# Here all of the roofs start before the first station, and half of them reach it.
write("roofs", "name,from_m,to_m,elevation_m", (f"Canopy {n},-6,{n % 2 - 1},3606" for n in range(100_000)))
with running():
    press("", "1,050,001 pass, 0 too close, 50,000 beyond")
    press("\x1b[H", "Cursor: 0.00 m to 4.99 m · 50,050 survey points")
    press("m0", "Measuring 518.13 m", "55,182 survey points")
    press("\x1b[F", "Measuring 100,000.00 m", "1,050,001 survey points")
