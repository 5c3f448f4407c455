# Makes up the assets of a large game: 200,000 of them, about 45 MB, in 36 folders.
#
#     python3 slow/made_up_game.py FOLDER [COUNT]
import os
import random
import sys


def make_assets(count, seed=1):
    """Returns a dict from each asset's name to its bytes."""
    rng = random.Random(seed)

    def make_tile():
        tile = bytearray(rng.randbytes(16))
        if rng.random() < 0.4:
            blank = rng.randint(1, 8)
            tile[:blank] = bytes(blank)
        if rng.random() < 0.4:
            blank = rng.randint(1, 8)
            tile[-blank:] = bytes(blank)
        return bytes(tile)

    tiles = [bytes(16)] + [make_tile() for _ in range(4000)]
    phrases = [bytes(rng.choices(range(36, 84), k=rng.randint(8, 32))) for _ in range(1500)]

    def recurring(items):
        return items[int(len(items) * rng.random() ** 2)]

    def sprite():
        return b"".join(recurring(tiles) for _ in range(rng.choice([1, 2, 4, 4, 4, 6, 8, 16])))

    def tune():
        size, notes = rng.randint(50, 700), b""
        while len(notes) < size:
            notes += recurring(phrases)
        return notes[:size]

    def level_map():
        size, cells = rng.choice([256, 512, 1024, 1024, 2048]), bytearray()
        while len(cells) < size:
            cell = rng.randrange(2) if rng.random() < 0.7 else rng.randrange(40)
            cells += bytes([cell]) * rng.randint(1, 24)
        return bytes(cells[:size])

    kinds = [("sprites", sprite)] * 7 + [("tunes", tune)] * 2 + [("maps", level_map)]
    made = {"sprites": [], "tunes": [], "maps": []}
    assets = {}
    for number in range(count):
        kind, make = rng.choice(kinds)
        luck = rng.random()
        asset = rng.choice(made[kind]) if made[kind] and luck < 0.1 else make()
        if luck < 0.05:
            size = rng.randint((len(asset) + 3) // 4, (3 * len(asset) + 3) // 4)
            start = rng.randint(0, len(asset) - size)
            asset = asset[start : start + size]
        made[kind].append(asset)
        assets[f"{kind}/world{rng.randrange(12):02}/{kind[:-1]}_{number:06}.bin"] = asset
    return assets


def write_assets(folder, assets):
    for name in {os.path.dirname(name) for name in assets}:
        os.makedirs(f"{folder}/{name}")
    for name, asset in assets.items():
        with open(f"{folder}/{name}", "xb") as file:
            file.write(asset)


if __name__ == "__main__":
    write_assets(sys.argv[1], make_assets(int(sys.argv[2]) if len(sys.argv) > 2 else 200_000))
