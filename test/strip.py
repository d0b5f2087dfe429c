#!/usr/bin/env python3
# Strips a study of large pictures and files that are built to waste time or memory.
import os
import struct
import zlib

from studies import Study, read

SIZE = 12_000_000
NOTE = b"Scope 2, 2027:01:04"


def segment(marker, body):
    return struct.pack(">BBH", 0xFF, marker, len(body) + 2) + body


def jpeg(pixels=b"\x3f", before=b"", after=b""):
    tables = segment(0xDB, b"\0" + b"\1" * 64)
    tables += b"".join(segment(0xC4, bytes([kind, 1]) + bytes(16)) for kind in [0, 0x10])
    frame = segment(0xC0, bytes([8, 0, 8, 0, 8, 1, 1, 0x11, 0]))
    scan = segment(0xDA, bytes([1, 1, 0, 0, 63, 0])) + pixels
    return b"\xff\xd8" + before + tables + frame + scan + after + b"\xff\xd9"


def chunk(name, body):
    return struct.pack(">I", len(body)) + name + body + struct.pack(">I", zlib.crc32(name + body))


def png(pixels=b"pixels", notes=b""):
    header = chunk(b"IHDR", struct.pack(">IIBBBBB", 2, 2, 8, 0, 0, 0, 0))
    return b"\x89PNG\r\n\x1a\n" + header + notes + chunk(b"IDAT", pixels) + chunk(b"IEND", b"")


# Each entry is a tag, a type, a count, and a value or its offset.
def directory(entries, following=0):
    packed = b"".join(struct.pack("<HHII", *entry) for entry in sorted(entries))
    return struct.pack("<H", len(entries)) + packed + struct.pack("<I", following)


def tiff(body, entries, following=0):
    return b"II*\0" + struct.pack("<I", 8 + len(body)) + body + directory(entries, following)


def strips(count, offsets, sizes, compression=5, kind=4):
    shape = [(256, 4, 1, 1), (257, 4, 1, count), (259, 3, 1, compression), (278, 4, 1, 1)]
    return shape + [(273, kind, count, offsets), (279, kind, count, sizes)]


def longs(numbers):
    return struct.pack(f"<{len(numbers)}I", *numbers)


def many_strips(body, offsets, sizes, compression=5):
    lists = 8 + len(body)
    entries = strips(len(offsets), lists, lists + 4 * len(offsets), compression)
    return tiff(body + longs(offsets) + longs(sizes), entries)


# The same, as it's laid out once stripped.
def with_lists_last(body, offsets, sizes):
    lists = 8 + len(body) + len(directory(strips(0, 0, 0)))
    entries = strips(len(offsets), lists, lists + 4 * len(offsets))
    return tiff(body, entries) + longs(offsets) + longs(sizes)


noise = os.urandom(SIZE)
scanned = noise.replace(b"\xff", b"\xff\0")
one_strip = strips(1, 8, SIZE)
count = SIZE // 12
tiny_strips = (noise[:count], range(8, 8 + count), [1] * count)
shared_strips = (noise[: SIZE // 2], [8] * count, [SIZE // 2] * count)
dated_strip = one_strip + [(306, 2, 20, 8 + SIZE)]
exif = b"Exif\0\0II*\0\x08\0\0\0\xff\xff" + bytes(60_000)

# What each file is stripped to, and then the file.
pictures = {
    "photo.jpg": (jpeg(scanned), jpeg(scanned, segment(0xE1, NOTE), segment(0xFE, NOTE)) + NOTE),
    "photo.png": (png(noise), png(noise, chunk(b"tEXt", NOTE)) + NOTE),
    "photo.tif": (tiff(noise, one_strip), tiff(noise + NOTE + b"\0", dated_strip)),
    "comments.jpg": (jpeg(), jpeg(before=segment(0xFE, b"") * (SIZE // 4))),
    "fill.jpg": (jpeg(), jpeg(after=b"\xff" * SIZE)),
    "exif.jpg": (jpeg(), jpeg(before=segment(0xE1, exif) * (SIZE // len(exif)))),
    "chunks.png": (png(), png(notes=chunk(b"eXIf", b"") * (SIZE // 12))),
    "inflates.png": (png(), png(notes=chunk(b"zTXt", b"a\0\0" + zlib.compress(bytes(10**8))))),
    "tiny-strips.tif": (with_lists_last(*tiny_strips), many_strips(*tiny_strips)),
    "one-strip-often.tif": (with_lists_last(*shared_strips), many_strips(*shared_strips)),
}

thumbnail = [(254, 4, 1, 1), (273, 4, count, 8), (279, 4, count, 8)]
step = len(directory(thumbnail))
chain = b"".join(directory(thumbnail, 8 + 4 * count + step * (n + 1)) for n in range(100_000))
nested = b"\xff\xd8" + segment(0xFE, b"\xff\xd8") * (SIZE // 12) + b"\xff\xd9"
starts = range(8, 8 + len(nested) - 2, 6)
refused = {
    "overlapping.tif": many_strips(noise, range(8, 8 + count), [SIZE // 2] * count),
    "overlapping-jpeg.tif": many_strips(nested, starts, [8 + len(nested) - n for n in starts], 7),
    "shared-lists.tif": tiff(b"\x08" * SIZE, strips(SIZE - 8, 16, 16, kind=1)),
    "loop.tif": tiff(directory([(254, 4, 1, 1)], 8) + noise, one_strip, 8),
    "thumbnails.tif": tiff(bytes(4 * count) + chain, strips(1, 8, 1), 8 + 4 * count),
    "branches.tif": tiff(longs([8 + SIZE] * (SIZE // 4)), [(254, 4, 1, 1), (330, 4, SIZE // 4, 8)]),
    "huge-count.tif": tiff(b"", strips(0xFFFFFFFF, 8, 8)),
    "huge-chunk.png": png()[:33] + b"\xff\xff\xff\xffIDAT",
    "endless.jpg": jpeg(scanned)[:-2],
}

study = Study("study", {name: pair[1] for name, pair in pictures.items()} | refused)
report = study.deal("--strip", timeout=120).splitlines()
held = [f"held back {name}: it isn't a picture that can be stripped" for name in sorted(refused)]
assert report[:-2] == held, report

key = study.key()
assert sorted(row["sample"] for row in key) == sorted(pictures)
for row in key:
    assert read(study.copy_path(row, extension="")) == pictures[row["sample"]][0], row
