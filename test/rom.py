#!/usr/bin/env python3
# Makes ROMs of 200,000 assets with the built program, and reads each back as the game's code would.
# The cartridges are written here, so their assets can lie in any way that the format allows.
# Each ROM replaces the one before it.
import os
import random
import struct
import subprocess
import time
import zlib

COUNT = 200_000
MAX_SECONDS = 10
BASE = 0xFFFF_FFF0
rng = random.Random(1)


def write_cartridge(slices, data):
    """The assets are starts and sizes, and are named é/000000 and so on."""
    names = [f"é/{i:06}".encode() for i in range(len(slices))]
    rows = b"".join(struct.pack("<III", *place, 9 * (i + 1)) for i, place in enumerate(slices))
    size = 16 + len(rows) + 9 * len(names) + len(data) + 4
    header = struct.pack("<4sIII", b"OCP1", size, len(names), 9 * len(names))
    body = header + rows + b"".join(names) + data
    with open("cart", "wb") as file:
        file.write(body + struct.pack("<I", zlib.crc32(body)))


def run_rom(*options):
    done = subprocess.run(
        [os.environ["PROGRAM"], "rom", *options, "cart", "out"],
        capture_output=True,
        text=True,
        timeout=MAX_SECONDS,
    )
    return done.returncode, done.stdout, done.stderr


def expect_refusal(message, *options):
    before = sorted(os.listdir())
    assert run_rom(*options) == (1, "", f"cartpack: {message}\n")
    assert sorted(os.listdir()) == before


def check(shape, slices, data, bank_size, used, banks, *options):
    rng.shuffle(slices)
    write_cartridge(slices, data)
    start = time.monotonic()
    outcome = run_rom("--bank-size", str(bank_size), "--base", hex(BASE), *options)
    print(f"{shape}: {time.monotonic() - start:.2f} s")
    summary = (
        f"200,000 assets, {sum(size for _, size in slices):,} bytes end to end, "
        f"{used:,} bytes used, {banks * bank_size:,} bytes in {banks:,} banks\n"
    )
    assert outcome == (0, summary, ""), outcome
    assert sorted(os.listdir("out")) == ["assets.inc", "rom.bin"]
    with open("out/rom.bin", "rb") as rom_file, open("out/assets.inc") as table_file:
        rom, lines = rom_file.read(), table_file.read().splitlines()

    assert len(rom) == banks * bank_size and len(rom) - rom.count(0xFF) == used
    table = {symbol: int(value) for symbol, value in (line.split(" = ") for line in lines)}
    kinds = ["BANK", "ADDR", "SIZE"]
    assert list(table) == [f"{kind}_C3A9_{i:06}" for i in range(COUNT) for kind in kinds]
    copies = set()
    for i, (start, size) in enumerate(slices):
        bank, address, stated_size = (table[f"{kind}_C3A9_{i:06}"] for kind in kinds)
        assert stated_size == size and 0 <= address - BASE <= bank_size - size
        copies.add((bank * bank_size + address - BASE, start, size))
    assert all(rom[at : at + size] == data[start : start + size] for at, start, size in copies)


# No asset has a byte that looks like padding.
data = rng.randbytes(20 * COUNT).replace(b"\xff", b"\0")

# Every bank keeps some room, which is too little for any later asset.
apart = [(20 * i, 20) for i in range(COUNT)]
check("a bank each", apart, data, 39, 20 * COUNT, COUNT)
expect_refusal("the assets need 200,000 banks", "--bank-size", "39", "--banks", "199999")

# The later half goes back to fill the banks that the earlier half has opened.
halves = [(20 * i, 20 if i < COUNT // 2 else 10) for i in range(COUNT)]
check("gaps", halves, data, 30, 15 * COUNT, COUNT // 2)

# A bank holds 1,000 of these, and the next begins by repeating an overlap.
windows = [(10 * i, 50) for i in range(COUNT)]
check("windows", windows, data, 10_040, 200 * 10_040, 256, "--banks", "256")

# These are 400 GB end to end.
twins = [(2_000_000 * (i % 2), 2_000_000) for i in range(COUNT)]
check("twins", twins, data, 2_000_001, 4_000_000, 2)

# So are these, and no two fit in one bank.
write_cartridge([(i, 2_000_000) for i in range(COUNT)], data)
expect_refusal("the ROM has to be under 4 GiB", "--bank-size", "2000000")
expect_refusal("the assets need 200,000 banks", "--bank-size", "2000000", "--banks", "9999")
expect_refusal("é/000000: its 2,000,000 bytes don't fit in a bank", "--bank-size", "1")
