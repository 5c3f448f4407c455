#!/usr/bin/env python3
# Makes ROMs of 200,000 assets with the built program, and reads each back as the game's code would.
# The cartridges are written here, so their assets can lie in any way that the format allows.
# Each ROM replaces the one before it.
import os
import random
import struct
import subprocess
import time
import zlib
from concurrent.futures import ThreadPoolExecutor
from pathlib import Path

COUNT = 200_000
MAX_SECONDS = 10
BASE = 0xFFFF_FFF0
rng = random.Random(1)


def write_cartridge(slices, data):
    """The assets are starts and sizes, and are named é/000000 and so on."""
    names = [f"é/{i:06}".encode() for i in range(len(slices))]
    rows = b"".join(struct.pack("<III", *place, 9 * (i + 1)) for i, place in enumerate(slices))
    size = 16 + len(rows) + 9 * len(names) + len(data) + 4
    header = struct.pack("<4sIII", b"OCP1", size, len(names), 9 * len(names))
    body = header + rows + b"".join(names) + data
    with open("cart", "wb") as file:
        file.write(body + struct.pack("<I", zlib.crc32(body)))


def run_rom(folder, *options):
    done = subprocess.run(
        [os.environ["PROGRAM"], "rom", *options, "cart", folder],
        capture_output=True,
        text=True,
        timeout=MAX_SECONDS,
    )
    return done.returncode, done.stdout, done.stderr


def expect_refusal(message, folder, *options):
    before = sorted(os.listdir())
    assert run_rom(folder, *options) == (1, "", f"cartpack: {message}\n")
    assert sorted(os.listdir()) == before


def check(shape, slices, data, bank_size, used, banks, *options):
    rng.shuffle(slices)
    write_cartridge(slices, data)
    start = time.monotonic()
    outcome = run_rom("out", "--bank-size", str(bank_size), "--base", hex(BASE), *options)
    print(f"{shape}: {time.monotonic() - start:.2f} s")
    summary = (
        f"200,000 assets, {sum(size for _, size in slices):,} bytes end to end, "
        f"{used:,} bytes used, {banks * bank_size:,} bytes in {banks:,} banks\n"
    )
    assert outcome == (0, summary, ""), outcome
    assert sorted(os.listdir("out")) == ["assets.inc", "rom.bin"]
    with open("out/rom.bin", "rb") as rom_file, open("out/assets.inc") as table_file:
        rom, lines = rom_file.read(), table_file.read().splitlines()

    assert len(rom) == banks * bank_size and len(rom) - rom.count(0xFF) == used
    table = {symbol: int(value) for symbol, value in (line.split(" = ") for line in lines)}
    kinds = ["BANK", "ADDR", "SIZE"]
    assert list(table) == [f"{kind}_C3A9_{i:06}" for i in range(COUNT) for kind in kinds]
    copies = set()
    for i, (start, size) in enumerate(slices):
        bank, address, stated_size = (table[f"{kind}_C3A9_{i:06}"] for kind in kinds)
        assert stated_size == size and 0 <= address - BASE <= bank_size - size
        copies.add((bank * bank_size + address - BASE, start, size))
    assert all(rom[at : at + size] == data[start : start + size] for at, start, size in copies)


# No asset has a byte that looks like padding.
data = rng.randbytes(20 * COUNT).replace(b"\xff", b"\0")

# Every bank keeps some room, which is too little for any later asset.
apart = [(20 * i, 20) for i in range(COUNT)]
check("a bank each", apart, data, 39, 20 * COUNT, COUNT)
expect_refusal("the assets need 200,000 banks", "out", "--bank-size", "39", "--banks", "199999")

# The later half goes back to fill the banks that the earlier half has opened.
halves = [(20 * i, 20 if i < COUNT // 2 else 10) for i in range(COUNT)]
check("gaps", halves, data, 30, 15 * COUNT, COUNT // 2)

# A bank holds 1,000 of these, and the next begins by repeating an overlap.
windows = [(10 * i, 50) for i in range(COUNT)]
check("windows", windows, data, 10_040, 200 * 10_040, 256, "--banks", "256")

# These are 400 GB end to end.
twins = [(2_000_000 * (i % 2), 2_000_000) for i in range(COUNT)]
check("twins", twins, data, 2_000_001, 4_000_000, 2)

# So are these, and no two fit in one bank.
write_cartridge([(i, 2_000_000) for i in range(COUNT)], data)
expect_refusal("the ROM has to be under 4 GiB", "out", "--bank-size", "2000000")
expect_refusal("the assets need 200,000 banks", "out", "--bank-size", "2000000", "--banks", "9999")
expect_refusal("é/000000: its 2,000,000 bytes don't fit in a bank", "out", "--bank-size", "1")

# An empty folder will do, but not a link to one, or a link to nothing.
write_cartridge([(0, 1)], b"!")
os.mkdir("empty")
for link, target in [("to_empty", "empty"), ("to_nothing", "nothing")]:
    os.symlink(target, link)
    expect_refusal(f"{link}: it already exists", link)
assert os.listdir("empty") == []
assert run_rom("empty") == (0, "1 asset, 1 byte end to end, 1 byte used, 1 byte in 1 bank\n", "")


def files_in(folder):
    return {path.name: path.read_bytes() for path in Path(folder).iterdir()}


# An earlier ROM isn't replaced by way of a link, which a first run refuses too.
earlier = files_in("out")
os.symlink("out", "to_rom")
for link in ["to_rom", "to_rom/", "to_rom/.", "to_rom/./"]:
    expect_refusal(f"{link}: it already exists", link)
assert files_in("out") == earlier

# The folder stays the same one, with the user's files. A hard link keeps the old bytes.
inode = os.stat("out").st_ino
os.link("out/rom.bin", "out/release.bin")
os.chmod("out/rom.bin", 0o400)
for folder in ["out", "out/", "out/.", os.path.abspath("out")]:
    assert run_rom(folder)[0] == 0
    assert files_in("out") == files_in("empty") | {"release.bin": earlier["rom.bin"]}
assert os.stat("out").st_ino == inode and os.stat("out/rom.bin").st_mode & 0o777 == 0o400
os.remove("out/release.bin")

# An earlier ROM may be of any size. This one is sparse, and takes no room.
for name in ["rom.bin", "assets.inc"]:
    os.truncate(f"empty/{name}", 500 << 30)
assert run_rom("empty")[0] == 0 and files_in("empty") == files_in("out")

# Runs at the same time all succeed, and both files are the last one's.
with ThreadPoolExecutor(8) as pool:
    runs = pool.map(lambda n: run_rom("out", "--bank-size", str(n), "--base", str(n)), range(1, 25))
    assert [(code, errors) for code, _, errors in runs] == [(0, "")] * 24
last = files_in("out")
assert len(last) == 2 and b"ADDR_C3A9_000000 = %d\n" % len(last["rom.bin"]) in last["assets.inc"]

# Nothing is read from a pipe.
os.remove("out/assets.inc")
os.mkfifo("out/assets.inc")
expect_refusal("out: it already exists", "out")
