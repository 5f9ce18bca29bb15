"""Writes the outlines in site/src/art/fonts/ from the DejaVu TrueType files.

    python3 fonts/trace.py FOLDER_OF_TTF_FILES

site/src/art/font.stet describes the format. This only has to be run to add a font or a character.
"""
import pathlib
import struct
import sys

FONTS = {
    "bold": "DejaVuSansCondensed-Bold.ttf",
    "plain": "DejaVuSansCondensed.ttf",
    "serif": "DejaVuSerifCondensed-Bold.ttf",
    "mono": "DejaVuSansMono.ttf",
}
RANGES = [(0x20, 0x7E), (0xA1, 0x17F), (0x218, 0x21B), (0x384, 0x3CE), (0x400, 0x45F)]
CHARACTERS = [chr(c) for low, high in RANGES for c in range(low, high + 1)]
CHARACTERS += "Ґґ–—‘’‚“”„•…€™Ω←↑→↓−≈≤≥⎓★♥✓�"


class Font:
    def __init__(self, data):
        self.data = data
        records = [self.read("4s4xI", 12 + 16 * i) for i in range(self.read("H", 4)[0])]
        self.tables = {tag.decode(): at for tag, at in records}
        self.em = self.read("H", self.tables["head"] + 18)[0]

    def read(self, layout, at):
        return struct.unpack_from(">" + layout, self.data, at)

    def scaled(self, units):
        return round(units * 1000 / self.em)

    def glyph_of(self, character):
        cmap = self.tables["cmap"]
        subtables = [self.read("HHI", cmap + 4 + 8 * i) for i in range(self.read("H", cmap + 2)[0])]
        at = next(cmap + offset for *kind, offset in subtables if kind == [3, 10])
        for i in range(self.read("I", at + 12)[0]):
            low, high, first = self.read("III", at + 16 + 12 * i)
            if low <= ord(character) <= high:
                return first + ord(character) - low

    def advance(self, glyph):
        last = self.read("H", self.tables["hhea"] + 34)[0] - 1
        return self.scaled(self.read("H", self.tables["hmtx"] + 4 * min(glyph, last))[0])

    def kerning(self):
        if "kern" not in self.tables:
            return []
        at = self.tables["kern"]
        return [self.read("HHh", at + 18 + 6 * i) for i in range(self.read("H", at + 10)[0])]

    def parts(self, glyph):
        """Returns a glyph's contours, and the (glyph, dx, dy) that it borrows."""
        start, end = self.read("II", self.tables["loca"] + 4 * glyph)
        if start == end:
            return [], []
        at = self.tables["glyf"] + start
        count = self.read("h", at)[0]
        return (self.contours(at + 10, count), []) if count > 0 else ([], self.components(at + 10))

    def components(self, at):
        flags, glyph = self.read("HH", at)
        assert flags & 2 and not flags & 0xC8, "only plain offsets are supported"
        dx, dy = self.read("hh" if flags & 1 else "bb", at + 4)
        rest = self.components(at + (8 if flags & 1 else 6)) if flags & 0x20 else []
        return [(glyph, self.scaled(dx), -self.scaled(dy))] + rest

    def contours(self, at, count):
        *ends, hints = self.read(f"{count}HH", at)
        at += 2 * count + 2 + hints
        flags = []
        while len(flags) <= ends[-1]:
            repeats = self.data[at] & 8
            flags += [self.data[at]] * (1 + self.data[at + 1] if repeats else 1)
            at += 2 if repeats else 1
        xs, at = self.coordinates(at, flags, is_short=2, is_same=16)
        ys, at = self.coordinates(at, flags, is_short=4, is_same=32)
        points = [(x, -y, flag & 1) for x, y, flag in zip(xs, ys, flags)]
        return [points[a + 1 : b + 1] for a, b in zip([-1] + ends, ends) if b - a > 2]

    def coordinates(self, at, flags, is_short, is_same):
        values, value = [], 0
        for flag in flags:
            if flag & is_short:
                value += self.data[at] if flag & is_same else -self.data[at]
                at += 1
            elif not flag & is_same:
                value += self.read("h", at)[0]
                at += 2
            values.append(self.scaled(value))
        return values, at


def contour_text(points):
    if not any(is_on for *_, is_on in points):
        (ax, ay, _), (bx, by, _) = points[-1], points[0]
        points = [((ax + bx) // 2, (ay + by) // 2, 1)] + points
    first = next(i for i, (*_, is_on) in enumerate(points) if is_on)
    return " ".join(f"{x}{',' if is_on else '~'}{y}" for x, y, is_on in points[first:] + points[:first])


def trace(font):
    glyphs = {c: font.glyph_of(c) for c in CHARACTERS if font.glyph_of(c)}
    names = {glyph: c for c, glyph in glyphs.items()}
    queue, lines = list(glyphs.items()), []
    for name, glyph in queue:
        contours, borrowed = font.parts(glyph)
        for part, *_ in borrowed:
            if part not in names:
                names[part] = f"part{part}"
                queue.append((names[part], part))
        parts = [contour_text(points) for points in contours]
        parts += [f"use {names[part]} {dx},{dy}" for part, dx, dy in borrowed]
        lines.append("\t".join([name, str(font.advance(glyph))] + parts))
    for left, right, units in font.kerning():
        pair = names.get(left, "part") + names.get(right, "part")
        if len(pair) == 2 and pair.isascii():
            lines.append(f"{pair}\t{font.scaled(units)}")
    return "\n".join(lines) + "\n"


for name, file in FONTS.items():
    outlines = trace(Font(pathlib.Path(sys.argv[1], file).read_bytes()))
    pathlib.Path(f"site/src/art/fonts/{name}.txt").write_text(outlines, encoding="utf-8")
