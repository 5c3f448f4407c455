#!/usr/bin/env python3
# Packs 20,000 made-up assets of about 4 MB, in several shapes, with the built program. Each
# cartridge is read back here from the format's description, as the console would read it.
import os
import random
import struct
import subprocess
import time
import zlib

COUNT = 20_000
SIZE = 200
MAX_SECONDS = 10
rng = random.Random(1)


def noise():
    """Almost nothing overlaps, so the index is as large as it can be."""
    return [rng.randbytes(SIZE) for _ in range(COUNT)], None


def game():
    """Runs of common rows and phrases, in many sizes."""
    motifs = [rng.randbytes(8) for _ in range(40)] + [bytes(8)] * 10
    return [b"".join(rng.choices(motifs, k=rng.randint(0, 50))) for _ in range(COUNT)], None


def windows():
    """Cuts from one source, which the packer has to put together again."""
    source = rng.randbytes(50 * (COUNT - 1) + SIZE)
    return [source[50 * i : 50 * i + SIZE] for i in range(COUNT)], len(source)


def two_letters():
    """Every asset has short overlaps with thousands of others."""
    return [bytes(byte & 1 for byte in rng.randbytes(SIZE)) for _ in range(COUNT)], None


def padded():
    """Every end overlaps one beginning in 190 ways, and only one can have it."""
    ends = [b"\1%08d\1" % i + bytes(190) for i in range(COUNT - 1)]
    return ends + [bytes(190) + b"\2"], SIZE * (COUNT - 1) + 1


def blank():
    """Every asset is inside the longest."""
    return [bytes(i % 400) for i in range(COUNT)], 399


def repeats():
    """Long repeats at both ends use up the sieve's budget, and the index takes over."""
    return [b"ab" * (i % 97) + b"%05d" % i + b"ab" * (i % 101) for i in range(COUNT)], None


def run(*arguments):
    start = time.monotonic()
    done = subprocess.run([os.environ["PROGRAM"], *arguments], check=True, stdout=subprocess.PIPE)
    return done.stdout, time.monotonic() - start


def read_cartridge(image):
    magic, size, count, names_size = struct.unpack_from("<4sIII", image)
    assert magic == b"OCP1" and size == len(image)
    assert image[-4:] == struct.pack("<I", zlib.crc32(image[:-4]))
    names_start = 16 + 12 * count
    names = image[names_start : names_start + names_size]
    data = image[names_start + names_size : -4]
    places, name_start = {}, 0
    for start, size, name_end in struct.iter_unpack("<III", image[16:names_start]):
        places[names[name_start:name_end].decode()] = (start, start + size)
        name_start = name_end
    return places, data


def plain_report(places, data):
    """Returns the lines of the full report, in no particular order."""

    def count(size):
        return "1 byte" if size == 1 else f"{size:,} bytes"

    twins = {}
    for name, (start, end) in places.items():
        if start < end:
            twins.setdefault((start, end), []).append(name)

    lines, still_open = [], []
    for (start, end), names in sorted(twins.items(), key=lambda item: (item[0][0], -item[0][1])):
        if len(names) > 1:
            lines.append(f"{' = '.join(names)}: identical, {count(end - start)}")
        still_open = [earlier for earlier in still_open if earlier[2] > start]
        for other, other_start, other_end in still_open:
            size, offset = min(end, other_end) - start, start - other_start
            preview = data[start : start + min(size, 8)].hex() + ("..." if size > 8 else "")
            stretches = f"{other}[{offset}..{offset + size}] = {names[0]}[0..{size}]"
            lines.append(f"{stretches}: {count(size)}, {preview}")
        still_open.append((names[0], start, end))
    return lines


def read_file(path):
    with open(path, "rb") as file:
        return file.read()


def write_file(path, contents):
    # Some file systems flush a file that's emptied and written again, which is slow for so many.
    with open(os.open(path, os.O_WRONLY | os.O_CREAT, 0o666), "wb") as file:
        file.write(contents)
        file.truncate()


kinds = ["sprites", "tunes", "maps"]
for kind in kinds:
    os.makedirs(f"assets/{kind}")

for shape in [noise, windows, two_letters, padded, blank, repeats, game]:
    contents, best_size = shape()
    rng.shuffle(contents)
    assets = {f"{kinds[i % 3]}/{i}": asset for i, asset in enumerate(contents)}
    for name, asset in assets.items():
        write_file(f"assets/{name}", asset)

    summary, seconds = run("pack", "assets", "cart")
    print(f"{shape.__name__}: {seconds:.2f} s, {summary.decode().strip()}")
    assert seconds < MAX_SECONDS
    places, data = read_cartridge(read_file("cart"))
    assert {name: data[start:end] for name, (start, end) in places.items()} == assets
    assert len(data) <= sum(map(len, contents))
    assert best_size in (None, len(data))

    report, seconds = run("shares", "cart")
    print(f"  shares: {seconds:.2f} s, {len(report.splitlines())} lines")
    assert seconds < MAX_SECONDS
    assert sorted(report.decode().splitlines()) == sorted(plain_report(places, data))

assert run("list", "cart")[0].decode().splitlines()[1:-1] == [
    f"{start:10} {end - start:10}  {name}" for name, (start, end) in places.items()
]
print(f"extract: {run('extract', 'cart', 'copy')[1]:.2f} s")
assert all(read_file(f"copy/{name}") == asset for name, asset in assets.items())
