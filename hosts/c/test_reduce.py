"""Runs the built converter, and reads what it writes. Its argument is the folder of the programs."""
import itertools
import os
import random
import resource
import struct
import subprocess
import sys
import tempfile
import unittest
import zlib
from pathlib import Path
from typing import NamedTuple

PROGRAMS = Path(sys.argv.pop()).resolve()
DOT = b"P6 1 1 255 abc"
NOT_AN_INPUT = "it's a PPM or PAM that isn't an input, so it won't be replaced"


class Result(NamedTuple):
    code: int
    message: str = ""
    output: bytes = b""  # What went to standard output, unless the test gave that a file.


SUCCESS = Result(0)


def failure(message):
    return Result(1, f"reduce: {message}\n")


def one_picture(source, target, palette="32"):
    """Returns the arguments for one picture. `palette` has the size, and then any colors to reserve."""
    return [source, target, *palette.split()]


def set_of(pairs, palette="32", form="--set"):
    """Returns the arguments for a set, whose pairs each have an input and an output."""
    return [form, *palette.split(), "--", *itertools.chain(*pairs)]


def run(arguments, limit=None, fail=None, script=None, meanwhile=None, timeout=60, stdout=subprocess.PIPE, **options):
    """Runs the converter, which may have only 32 files open. Every test starts it by this.

    `limit` is the most bytes that a file may have, and `fail` names the calls that faults.c makes go wrong.
    `script` is a line of shell that starts the converter as "$@", and `meanwhile` is called while it runs.
    """
    def set_limits():
        resource.setrlimit(resource.RLIMIT_NOFILE, (32, 32))
        if limit is not None:
            resource.setrlimit(resource.RLIMIT_FSIZE, (limit, limit))

    shell = ["sh", "-c", script, "sh"] if script else []
    program, env = ("reduce", None) if fail is None else ("faults", {"FAIL": fail})
    with subprocess.Popen([*shell, PROGRAMS / program, *arguments], env=env, preexec_fn=set_limits, stdout=stdout,
                          stderr=subprocess.PIPE, **options) as converter:
        try:
            if meanwhile:
                meanwhile()
            output, message = converter.communicate(timeout=timeout)
        finally:
            converter.kill()
    return Result(converter.returncode, message.decode(), output or b"")


def read_png(data):
    """Returns the palette, as four bytes for each entry, and the indexes."""
    assert data[:8] == b"\x89PNG\r\n\x1a\n"
    chunks, at = {}, 8
    while at < len(data):
        end = at + 8 + int.from_bytes(data[at:at + 4], "big")
        assert zlib.crc32(data[at + 4:end]) == int.from_bytes(data[end:end + 4], "big")
        chunks.setdefault(data[at + 4:at + 8], bytearray()).extend(data[at + 8:end])
        at = end + 4
    width, height = struct.unpack(">II", chunks[b"IHDR"][:8])
    indexes = bytearray(zlib.decompress(chunks[b"IDAT"]))
    assert indexes[::width + 1] == bytes(height)
    del indexes[::width + 1]
    colors, alphas = chunks[b"PLTE"], chunks[b"tRNS"]
    return [bytes([*colors[3 * slot:3 * slot + 3], alpha]) for slot, alpha in enumerate(alphas)], indexes


def random_picture(rng):
    """Returns a header in any spelling that its format allows, the bytes that follow, and their pixels."""
    def pick(*choices):
        return rng.choice(choices)

    width, height, depth = rng.randint(1, 3), rng.randint(1, 3), pick(3, 4)
    if depth == 3 and pick(True, False):
        header = "P6"
        for number in width, height, 255:
            header += pick(" ", "\n", "\r", "\r\n", " \t ", " # 7 7\n", "\r# 7\r", "\n#\r\n") + str(number)
        header += pick(" ", "\t", "\n", "\r")
    else:
        fields = {"WIDTH": width, "HEIGHT": height, "DEPTH": depth, "MAXVAL": 255}
        fields["TUPLTYPE"] = "RGB" if depth == 3 else "RGB_ALPHA"
        lines = [name + pick(" ", " \t") + str(value) for name, value in fields.items()]
        lines += ["", "# WIDTH 7", "#ENDHDR"]
        rng.shuffle(lines)
        header = "P7\n" + "".join(line + pick("\n", "\r\n", " \n", "\t \r\n") for line in [*lines, "ENDHDR"])

    # The levels are bytes that mean something in a header.
    pixels = [bytes(rng.choices(b"\n\r\t #P6\xff", k=depth)) for _ in range(width * height)]
    return header.encode(), b"".join(pixels), [pixel.ljust(4, b"\xff") for pixel in pixels]


def random_target(rng, folder):
    """Makes something to write to. Returns the path to give, and the names of the file that it leads to."""
    (folder / "inner").mkdir()
    path = folder / "inner" / rng.choice(["out.png", "n" * 255])
    names = [path]
    if rng.random() < 0.75:
        path.write_bytes(rng.randbytes(rng.choice([0, rng.randrange(5000), rng.randrange(50000)])))
        path.chmod(rng.choice([0o600, 0o644, 0o664, 0o755]))
        os.utime(path, (1e9, 1e9))
        if rng.random() < 0.3:
            names.append(folder / "hard link")
            os.link(path, names[1])
    for depth in range(rng.choice([0, 0, 1, 2])):
        link = folder / f"link {depth}"
        link.symlink_to(rng.choice([path, path.relative_to(folder)]))
        path = link
    return path, names


def contents(folder):
    """Returns where each link in the folder leads, and each file's bytes, mode and time."""
    return {
        path: os.readlink(path) if path.is_symlink() else (path.read_bytes(), path.stat().st_mode, path.stat().st_mtime)
        for path in folder.rglob("*") if not path.is_dir()
    }


class ConverterTest(unittest.TestCase):
    def new_folder(self):
        folder = tempfile.TemporaryDirectory()
        self.addCleanup(folder.cleanup)
        return Path(folder.name)

    def new_file(self, data):
        path = self.new_folder() / "picture"
        path.write_bytes(data)
        return path

    def scene(self, *height):
        return self.new_file(subprocess.check_output([PROGRAMS / "scene", *height]))

    def pngs_of(self, sources, palette="32"):
        """Returns what the converter writes to new files, which is what any other output should get."""
        pairs = [(source, self.new_folder() / "out.png") for source in sources]
        self.assertEqual(run(one_picture(*pairs[0], palette) if len(pairs) == 1 else set_of(pairs, palette)), SUCCESS)
        return [target.read_bytes() for _, target in pairs]

    def png_of(self, source, palette="32"):
        return self.pngs_of([source], palette)[0]


class Pictures(ConverterTest):
    def scene_parts(self, *height):
        """Returns the scene's header, and its pixels as four bytes each."""
        header, end, pixels = self.scene(*height).read_bytes().partition(b"ENDHDR\n")
        return header + end, bytearray(pixels)

    def assert_checksums(self, picture, checksums):
        """Checks the PNG's checksum at each size, so that any change in picking or dithering shows."""
        source = self.new_file(picture)
        self.assertEqual({size: zlib.crc32(self.png_of(source, str(size))) for size in checksums}, checksums)

    def reduced(self, picture, palette):
        return read_png(self.png_of(self.new_file(picture), palette))

    def pixels_of(self, picture):
        palette, indexes = self.reduced(picture, "256")
        return [palette[index] for index in indexes]

    def assert_refused(self, picture, reason, palette="256"):
        target = self.new_folder() / "out.png"
        result = run(one_picture(self.new_file(picture), target, palette))
        self.assertEqual((result.code, target.exists()), (1, False), picture)
        self.assertIn(reason, result.message)

    def test_a_small_ppm_comes_back_exactly(self):
        palette, indexes = self.reduced(b"P6\n# A comment.\n3 1\n255\n\n #abc\n #", "4 ff000080")
        self.assertEqual(palette, [b"\xff\0\0\x80", b"\n #\xff", b"abc\xff"])
        self.assertEqual(list(indexes), [1, 2, 1])

    def test_a_large_scene_keeps_its_reserved_colors_and_its_transparency(self):
        header, pixels = self.scene_parts("2000")
        palette, indexes = self.reduced(header + pixels, "32 000000 ffffff")
        self.assertEqual(palette[:3], [b"\0\0\0\xff", b"\xff\xff\xff\xff", b"\0\0\0\0"])
        self.assertEqual((len(palette), max(indexes)), (32, 31))

        before = pixels[3::4]
        after = indexes.translate(bytes(entry[3] for entry in palette).ljust(256))
        for alpha_before, alpha_after in set(zip(before, after, strict=True)):
            self.assertEqual(alpha_after == 0, alpha_before < 8)
            self.assertTrue(alpha_after == 255 or alpha_before < 255)

    def test_a_thin_grid_keeps_its_reserved_color(self):
        header, pixels = self.scene_parts()
        grid = [y * 480 + x for y in range(320) for x in range(480) if x % 20 == 10 or y % 20 == 10]

        # A grid that matches sways the palette no more than one in the reserved color itself.
        expected = ("808080ff 00000000 22543eff 925e6bff 4a6e54ff ddb599ff 554071ff d07b64ff "
                    "427ca9ff f3e6bfff ac8989ff 6bb5d1ff f1895fff 323175ff 744e6dff b26a64ff")
        for level in 128, 129:
            for at in grid:
                pixels[4 * at:4 * at + 4] = level, level, level, 255
            palette, indexes = self.reduced(header + pixels, "16 808080")
            self.assertEqual([entry.hex() for entry in palette], expected.split())
            self.assertEqual((len(grid), sum(indexes[at] == 0 for at in grid)), (14976, 14976))

    def test_a_flat_grid_that_matches_a_reserved_color_takes_no_slot(self):
        header, pixels = self.scene_parts()
        grid = [y * 480 + x for y in range(320) for x in range(480) if x % 20 == 10 or y % 20 == 10 or x == y == 111]
        for at in grid:
            pixels[4 * at:4 * at + 4] = 129, 129, 129, 255
        palette, indexes = self.reduced(header + pixels, "128 808080")
        self.assertFalse(bytes([129, 129, 129, 255]) in palette)
        self.assertEqual((len(grid), sum(indexes[at] == 0 for at in grid)), (14977, 14977))

    def test_a_nearly_opaque_banner_keeps_its_color(self):
        header, body = self.scene_parts()
        header = header.replace(b"HEIGHT 320", b"HEIGHT 360")
        for color, last, sizes in ("ff0000fe", "c04000ff", [16, 32, 48, 64]), ("fffffffe", "fffffffe", [16, 32]):
            pixels = body + bytes.fromhex(color * 19199 + last)
            for size in sizes:
                with self.subTest(color=color, size=size):
                    palette, indexes = self.reduced(header + pixels, str(size))
                    self.assertEqual({palette[index].hex() for index in indexes[-19200:-1]}, {color})
                    opaque = {index for index, alpha in zip(indexes, pixels[3::4], strict=True) if alpha == 255}
                    self.assertEqual({palette[index][3] for index in opaque}, {255})

    def test_a_picture_with_hard_edges_gets_known_pngs(self):
        header, pixels = self.scene_parts()
        pixels[3::4] = bytes(255 if alpha >= 128 else 0 for alpha in pixels[3::4])
        self.assert_checksums(header + pixels, {2: 0x44efcd3b, 16: 0x1a71e58f, 256: 0x094a4582})

    def test_a_picture_of_opaque_and_nearly_opaque_pixels_gets_known_pngs(self):
        header, pixels = self.scene_parts()
        pixels[3::4] = bytes(alpha and (255 if at % 3 == 0 else 240 + at // 480 % 15)
                             for at, alpha in enumerate(pixels[3::4]))
        self.assert_checksums(header + pixels, {4: 0x0373131c, 32: 0xd7cb18a1, 256: 0xd4fdfa76})

    def test_a_bad_request_is_explained_and_writes_nothing(self):
        for picture, palette, reason in [
            (b"GIF89a", "8", "not a binary PPM or PAM"),
            (b"P6 1 1 65535 aabbcc", "8", "not a binary PPM or PAM"),
            (b"P6 2 1 255 abc", "8", "cut short"),
            (DOT, "257", "from 1 to 256"),
            (DOT, "many", "from 1 to 256"),
            (DOT, "8 red", "RRGGBB"),
            (DOT, "1 000000 ffffff", "too small"),
        ]:
            self.assert_refused(picture, reason, palette)

    def test_a_cmyk_picture_is_refused(self):
        red_and_white = b"\0\xff\xff\0\0\0\0\0"
        header = b"P7\nWIDTH 2\nHEIGHT 1\nDEPTH 4\nMAXVAL 255\nTUPLTYPE CMYK\nENDHDR\n"
        self.assert_refused(header + red_and_white, "RGB or RGBA")

    def test_a_pam_is_read_just_if_its_channels_are_rgb_or_rgba(self):
        kinds = ["RGB", "RGB_ALPHA", "CMYK", "CMYK_ALPHA", "RGB_TAG", "YCbCr", "GRAYSCALE", "GRAYSCALE_ALPHA"]
        readable = {(None, 3): b"abc\xff", ("RGB", 3): b"abc\xff", (None, 4): b"abcd", ("RGB_ALPHA", 4): b"abcd"}
        for kind, depth in itertools.product([None, *kinds], range(1, 6)):
            with self.subTest(kind=kind, depth=depth):
                kind_line = f"TUPLTYPE {kind}\n" if kind else ""
                header = f"P7\nWIDTH 1\nHEIGHT 1\nDEPTH {depth}\nMAXVAL 255\n{kind_line}ENDHDR\n"
                picture = header.encode() + b"abcde"[:depth]
                if (kind, depth) in readable:
                    self.assertEqual(self.pixels_of(picture), [readable[kind, depth]])
                else:
                    self.assert_refused(picture, "RGB or RGBA")

    def test_a_pam_with_windows_line_ends_comes_back_exactly(self):
        header = b"P7\r\nWIDTH 2\r\nHEIGHT 1\r\nDEPTH 4\r\nMAXVAL 255\r\nTUPLTYPE RGB_ALPHA\r\nENDHDR\r\n"
        red, blue = b"\xff\0\0\xff", b"\0\0\xff\xff"
        self.assertEqual(self.pixels_of(header + red + blue), [red, blue])

    def test_a_picture_comes_back_exactly_however_its_header_is_spelled(self):
        for seed in range(300):
            header, body, pixels = random_picture(random.Random(seed))
            with self.subTest(picture=header + body):
                self.assertEqual(self.pixels_of(header + body), pixels)

    def test_a_ppm_with_windows_line_ends_is_refused(self):
        self.assert_refused(b"P6\r\n2 1\r\n255\r\n" + b"\xff\0\0\0\0\xff", "left over")

    def test_a_picture_with_more_bytes_than_its_header_says_is_refused(self):
        for seed in range(300):
            rng = random.Random(seed)
            header, body, _ = random_picture(rng)
            early = rng.choice([b"\n", b" ", b"\r\n", b"#\n"]) + body
            late = body + rng.choice([b"x", b"\0", b"\nx", b"P6", b"\xff" * len(body)])
            picture = header + rng.choice([early, late])
            with self.subTest(picture=picture):
                self.assert_refused(picture, "left over")

    def test_a_second_picture_or_a_last_newline_may_follow(self):
        for seed in range(100):
            header, body, pixels = random_picture(random.Random(seed))
            with self.subTest(picture=header + body):
                self.assertEqual(self.pixels_of(header + body + b"P6 1 1 255 abc"), pixels)
                if body[:1].isspace():
                    # These are also the bytes of a header with one space too many.
                    self.assert_refused(header + body + b"\n", "left over")
                else:
                    self.assertEqual(self.pixels_of(header + body + b"\n"), pixels)


class Output(ConverterTest):
    def test_a_failed_write_keeps_the_last_good_picture(self):
        source, folder = self.scene(), self.new_folder()
        self.assertEqual(run(one_picture(source, folder / "old.png")), SUCCESS)
        png = (folder / "old.png").read_bytes()
        for name in "old.png", "new.png":
            with self.subTest(name=name):
                result = run(one_picture(source, folder / name), limit=8192)
                self.assertEqual(result, failure(f"{folder / name}: File too large"))
                self.assertEqual(list(folder.iterdir()), [folder / "old.png"])
                self.assertTrue((folder / "old.png").read_bytes() == png)

    def test_a_file_gets_the_whole_picture_or_nothing_changes(self):
        source = self.scene("100")
        png = self.png_of(source)
        for seed in range(300):
            rng, folder = random.Random(seed), self.new_folder()
            target, names = random_target(rng, folder)
            limit = rng.choice([0, rng.randrange(len(png)), len(png) - 1, len(png), None])
            before = contents(folder)
            result = run(one_picture(source, target), limit, umask=0o027)
            after = contents(folder)
            with self.subTest(seed=seed):
                fits = limit is None or limit >= len(png)
                self.assertEqual((result.code, bool(result.message)), (0, False) if fits else (1, True))
                for name in names if fits else []:
                    mode = before.pop(name)[1] if name in before else 0o100640
                    self.assertTrue(after.pop(name)[:2] == (png, mode))
                self.assertTrue(after == before)

    def test_a_file_that_cannot_be_replaced_is_written_in_place_and_a_late_error_is_undone(self):
        source = self.scene("20")
        png = self.png_of(source)
        cases = itertools.product(["", "mkstemp", "fchown", "rename"], ["", "fsync"], [b"old", png * 2])
        for refused, late, old in cases:
            with self.subTest(refused=refused, late=late, old_size=len(old)):
                target = self.new_folder() / "out.png"
                target.write_bytes(old)
                result = run(one_picture(source, target), fail=f"{refused} {late}")
                self.assertEqual((result.code, target.read_bytes()), (1, old) if late else (0, png))
                self.assertEqual(list(target.parent.iterdir()), [target])

    def test_a_pipe_or_a_file_that_is_already_open_gets_the_picture(self):
        source, folder = self.scene("20"), self.new_folder()
        png = self.png_of(source)
        self.assertEqual(run(one_picture(source, "/dev/stdout")), Result(0, output=png))

        os.mkfifo(folder / "pipe")
        with open(os.open(folder / "pipe", os.O_RDONLY | os.O_NONBLOCK), "rb") as pipe:
            self.assertEqual(run(one_picture(source, folder / "pipe")), SUCCESS)
            self.assertEqual(pipe.read(), png)

        with open(folder / "named", "w+b") as named, tempfile.TemporaryFile() as nameless:
            self.assertEqual(run(one_picture(source, "/dev/stdout"), stdout=named), SUCCESS)
            number = nameless.fileno()
            self.assertEqual(run(one_picture(source, f"/dev/fd/{number}"), pass_fds=[number]), SUCCESS)
            self.assertEqual([os.pread(file.fileno(), 2 * len(png), 0) for file in (named, nameless)], [png, png])

    def test_a_device_is_written_to(self):
        source = self.scene("20")
        self.assertEqual(run(one_picture(source, "/dev/null")), SUCCESS)
        self.assertEqual(run(one_picture(source, "/dev/full")), failure("/dev/full: No space left on device"))
        self.assertTrue(Path("/dev/null").is_char_device() and Path("/dev/full").is_char_device())


class Sets(ConverterTest):
    def grays(self, width, *levels):
        header = f"P6 {width} {len(levels) // width} 255 ".encode()
        return self.new_file(header + b"".join(bytes([level] * 3) for level in levels))

    def test_a_set_shares_its_palette_and_a_failure_changes_no_file(self):
        small, scene, folder = self.grays(2, 0, 80, 160, 240), self.scene(), self.new_folder()
        first, second = folder / "first.png", folder / "second.png"
        self.assertEqual(run(set_of([(small, first), (scene, second)])), SUCCESS)
        (palette, few), (other_palette, many) = read_png(first.read_bytes()), read_png(second.read_bytes())
        self.assertEqual((len(palette), other_palette, len(few), len(many)), (32, palette, 4, 480 * 320))

        second.unlink()
        soft, hard, missing = self.new_folder() / "soft", self.new_folder() / "hard", folder / "missing" / "out.png"
        soft.symlink_to(first)
        before = contents(folder)
        for target, form, limit, message in [
            (second, "--set", 8192, f"{second}: File too large"),
            (missing, "--set", None, f"{missing}: No such file or directory"),
            (soft, "--set", None, f"{soft}: the same file is already the output {first}"),
            (second, "--frames", None, f"{scene}: its width and height aren't those of the first frame"),
            (hard, "--set", None, f"{hard}: the same file is already the output {first}"),
        ]:
            with self.subTest(message=message):
                if target == hard:
                    os.link(first, hard)
                self.assertEqual(run(set_of([(small, first), (scene, target)], "16", form), limit), failure(message))
                self.assertTrue(contents(folder) == before)

    def test_frames_keep_their_background_and_a_set_need_not(self):
        sources = [self.grays(3, 100, 100, 100), self.grays(3, 255, 255, 255), self.grays(3, 0, 100, 100)]
        targets = [self.new_folder() / "out.png" for _ in sources]
        for form, last in ("--set", [0, 0, 1]), ("--frames", [0, 1, 0]):
            self.assertEqual(run(set_of(zip(sources, targets), "2 000000 ffffff", form)), SUCCESS)
            self.assertEqual([list(read_png(target.read_bytes())[1]) for target in targets], [[0, 1, 0], [1, 1, 1], last])

    def test_pixels_match_reserved_colors_in_a_set_and_in_frames(self):
        sources = [self.grays(3, 60, 129, 140), self.grays(3, 0, 60, 140)]
        targets = [self.new_folder() / "out.png" for _ in sources]
        for form, last in ("--set", [0, 0, 2]), ("--frames", [0, 0, 1]):
            self.assertEqual(run(set_of(zip(sources, targets), "3 000000 808080 a0a0a0", form)), SUCCESS)
            self.assertEqual([list(read_png(target.read_bytes())[1]) for target in targets], [[0, 1, 1], last])

    def test_a_set_of_one_gets_the_png_of_the_form_for_one_picture(self):
        source, target = self.scene("40"), self.new_folder() / "out.png"
        for form in "--set", "--frames":
            self.assertEqual(run(set_of([(source, target)], "32 000000", form)), SUCCESS)
            self.assertEqual(target.read_bytes(), self.png_of(source, "32 000000"))

    def test_unequal_frames_name_the_first_input_to_differ(self):
        folder = self.new_folder()
        for odd in self.grays(1, 1, 2), self.grays(2, 1, 2, 3, 4), self.grays(1, 1):
            sources = [self.grays(2, 1, 2), self.grays(2, 3, 4), odd, self.grays(3, 1, 2, 3)]
            result = run(set_of([(source, folder / str(at)) for at, source in enumerate(sources)], form="--frames"))
            self.assertEqual((result.code, result.message.split(": ")[1], contents(folder)), (1, str(odd), {}))

    def test_a_missing_size_or_pair_gets_the_usage(self):
        lines = ["", "8", "8 --", "8 000000 --", "8 -- a", "8 -- a b c", "8 a b", "-- a b", "-- a b c"]
        for form, line in itertools.product(["--set", "--frames"], lines):
            with self.subTest(form=form, line=line):
                result = run([form, *line.split()])
                self.assertEqual((result.code, result.message[:6]), (2, "usage:"))

    def test_a_file_that_is_not_there_yet_cannot_be_two_outputs(self):
        source, folder = self.grays(1, 9), self.new_folder()
        (folder / "link").symlink_to("new")
        (folder / "here").symlink_to(".")
        before = contents(folder)
        for one, other in itertools.product(["new", "./new", "link", "here/new", folder / "new"], repeat=2):
            with self.subTest(one=one, other=other):
                result = run(set_of([(source, one), (source, "between"), (source, other)]), cwd=folder)
                self.assertEqual(result, failure(f"{other}: the same file is already the output {one}"))
                self.assertEqual(contents(folder), before)

    def test_a_device_may_be_two_outputs_and_an_output_may_be_an_input(self):
        dark, light = self.grays(1, 9), self.grays(1, 200)
        pairs = [(dark, "/dev/null"), (dark, light), (light, "/dev/null"), (light, dark)]
        self.assertEqual(run(set_of(pairs)), SUCCESS)
        self.assertEqual([list(read_png(path.read_bytes())[1]) for path in (light, dark)], [[0], [1]])

    def convert_to_random_targets(self, rng, sources, pngs, **options):
        """Checks that every file gets its picture or none changes, and returns the exit code."""
        folder = self.new_folder()
        for at in range(len(sources)):
            (folder / str(at)).mkdir()
        targets = [random_target(rng, folder / str(at)) for at in range(len(sources))]
        before = contents(folder)
        code, message, _ = run(set_of(zip(sources, [path for path, _ in targets])), umask=0o027, **options)
        after = contents(folder)
        self.assertIn((code, message.count("\n")), [(0, 0), (1, 1)], message)
        for png, (_, names) in zip(pngs, targets) if code == 0 else []:
            for name in names:
                mode = before.pop(name)[1] if name in before else 0o100640
                self.assertTrue(after.pop(name)[:2] == (png, mode))
        self.assertTrue(after == before)
        return code

    def test_every_file_gets_its_picture_just_if_all_fit_the_limit(self):
        sources = [self.scene(height) for height in ("20", "60", "10", "100")]
        pngs = self.pngs_of(sources)
        for seed in range(200):
            rng = random.Random(seed)
            limit = rng.choice([rng.randrange(len(pngs[3])), len(pngs[3]) - 1, len(pngs[3]), None])
            with self.subTest(seed=seed):
                code = self.convert_to_random_targets(rng, sources, pngs, limit=limit)
                self.assertEqual(code, 0 if limit in (None, len(pngs[3])) else 1)

    def test_a_late_error_undoes_the_files_that_were_already_done(self):
        sources = [self.scene(height) for height in ("20", "60", "10", "30")]
        pngs, undone = self.pngs_of(sources), set()
        for seed in range(400):
            rng = random.Random(seed)
            refused = rng.choice(["", "mkstemp", "fchown@2", "link", "link@2", "rename"])
            late = rng.choice(["", "fsync", "ftruncate"])
            fail = f"{refused} {late}@{rng.randint(1, 5)}"
            with self.subTest(seed=seed, fail=fail):
                if self.convert_to_random_targets(rng, sources, pngs, fail=fail):
                    undone.add(late)
        self.assertEqual(undone, {"fsync", "ftruncate"})

    def test_an_old_file_that_cannot_get_its_name_back_is_kept_and_named(self):
        source, folder = self.grays(1, 9), self.new_folder()
        (folder / "first").write_bytes(b"old")
        (folder / "second").write_bytes(bytes(5000))
        os.link(folder / "second", self.new_folder() / "hard link")
        pairs = [(source, folder / "first"), (source, folder / "second")]
        code, message, _ = run(set_of(pairs), fail="ftruncate rename@2")
        backup = message.splitlines()[0].split("couldn't be put back, and is now ")[1]
        self.assertEqual((code, Path(backup).read_bytes(), (folder / "second").read_bytes()), (1, b"old", bytes(5000)))

    def test_a_pipe_or_a_device_that_fails_leaves_the_files_alone(self):
        source, folder = self.scene("20"), self.new_folder()
        for name in "old", "linked":
            (folder / name).write_bytes(b"old")
        os.link(folder / "linked", folder / "hard link")
        before = contents(folder)
        reader, writer = os.pipe()
        os.close(reader)
        self.addCleanup(os.close, writer)
        for stream, problem in ("/dev/full", "No space left on device"), ("/dev/stdout", "Broken pipe"):
            pairs = [(source, target) for target in (folder / "old", folder / "linked", folder / "new", stream)]
            self.assertEqual(run(set_of(pairs), stdout=writer), failure(f"{stream}: {problem}"))
            self.assertEqual(contents(folder), before)

    def test_a_pipe_gets_its_picture_only_if_the_files_can_be_written(self):
        source, folder = self.scene("20"), self.new_folder()
        (folder / "old").write_bytes(b"old")
        for target, limit, code in (folder / "old", 100, 1), (folder / "new", 100, 1), (folder, None, 1), (folder / "old", None, 0):
            reader, writer = os.pipe()
            with open(reader, "rb") as pipe:
                result = run(set_of([(source, "/dev/stdout"), (source, target)]), limit, stdout=writer)
                os.close(writer)
                self.assertEqual((result.code, pipe.read()), (code, b"" if code else target.read_bytes()))

    def test_there_may_be_more_frames_than_open_files(self):
        source, folder = self.grays(1, 9), self.new_folder()
        pairs = [(source, folder / str(at)) for at in range(300)]
        for at, (_, target) in enumerate(pairs[:200]):
            target.write_bytes(bytes(5000))
            if at % 2:
                os.link(target, folder / f"link {at}")
        before = contents(folder)
        self.assertEqual(run(set_of([*pairs, (source, "/dev/full")], form="--frames")),
                         failure("/dev/full: No space left on device"))
        self.assertTrue(contents(folder) == before)
        self.assertEqual(run(set_of(pairs, form="--frames")), SUCCESS)
        self.assertEqual([path.read_bytes() for path in folder.iterdir()], [self.png_of(source)] * 400)


class CommandLines(ConverterTest):
    """Each test has a folder of its own, with the pictures dot.ppm and other.ppm."""

    def setUp(self):
        self.folder = self.new_folder()
        (self.folder / "dot.ppm").write_bytes(DOT)
        (self.folder / "other.ppm").write_bytes(b"P6 1 1 255 xyz")

    def assert_fails(self, line, message):
        before = contents(self.folder)
        self.assertEqual(run(line.split(), cwd=self.folder), failure(message))
        self.assertEqual(contents(self.folder), before)

    def test_an_input_that_is_named_like_a_form_needs_a_folder_before_it(self):
        (self.folder / "--set").write_bytes(DOT)
        before = contents(self.folder)
        code, message, _ = run(one_picture("--set", "out.png", "4"), cwd=self.folder)
        self.assertEqual((code, message[:6], contents(self.folder)), (2, "usage:", before))

        self.assertEqual(run(one_picture("./--set", "out.png", "4"), cwd=self.folder), SUCCESS)
        self.assertEqual(read_png((self.folder / "out.png").read_bytes())[0], [b"abc\xff"])

    def test_a_folder_or_a_loop_of_links_as_an_output_changes_no_file(self):
        (self.folder / "art").mkdir()
        (self.folder / "loop").symlink_to("loop")
        (self.folder / "old.png").write_bytes(b"old")
        line = "--set 4 -- dot.ppm new.png dot.ppm old.png dot.ppm"
        self.assert_fails(f"{line} art", "art: Is a directory")
        self.assert_fails(f"{line} loop", "loop: Too many levels of symbolic links")

    def test_a_png_may_be_added_to_a_picture_which_then_cannot_be_read(self):
        png = self.png_of(self.folder / "dot.ppm", "4")
        with open(self.folder / "other.ppm", "ab") as stdout:
            self.assertEqual(run(one_picture("dot.ppm", "/dev/stdout", "4"), cwd=self.folder, stdout=stdout), SUCCESS)
        self.assertEqual((self.folder / "other.ppm").read_bytes(), b"P6 1 1 255 xyz" + png)
        self.assert_fails("other.ppm out.png 4", "other.ppm: bytes are left over after the pixels")

    def test_of_several_faults_a_color_comes_first_and_then_an_input_the_size_and_an_output(self):
        self.assert_fails("gone.ppm other.ppm 0 red", "red: a color is RRGGBB or RRGGBBAA, in hex")
        self.assert_fails("gone.ppm other.ppm 0", "gone.ppm: No such file or directory")
        self.assert_fails("dot.ppm other.ppm 0", "0: the size has to be from 1 to 256")
        self.assert_fails("dot.ppm other.ppm 4", f"other.ppm: {NOT_AN_INPUT}")


class Originals(ConverterTest):
    def test_a_wildcard_destroys_no_frame(self):
        picture, folder = self.scene().read_bytes(), self.new_folder()
        frames = [f"walk{number}.pam" for number in range(1, 5)]
        for name in frames:
            (folder / name).write_bytes(picture)
        (folder / "link").symlink_to("walk2.pam")
        before = contents(folder)
        for arguments, named in [
            (["--frames", "16", "--", *frames], "walk2.pam"),
            (["--set", "16", "--", *frames], "walk2.pam"),
            (["walk1.pam", "walk2.pam", "16"], "walk2.pam"),
            (["walk1.pam", "link", "16"], "link"),
        ]:
            self.assertEqual(run(arguments, cwd=folder), failure(f"{named}: {NOT_AN_INPUT}"))
            self.assertTrue(contents(folder) == before)

    def test_an_input_an_old_png_or_an_empty_file_is_replaced(self):
        source, folder = self.scene(), self.new_folder()
        png = self.png_of(source)
        (folder / "old.png").write_bytes(self.png_of(source, "4"))
        (folder / "empty").touch()
        for target in folder / "old.png", folder / "empty", source:
            self.assertEqual(run(one_picture(source, target)), SUCCESS)
            self.assertTrue(target.read_bytes() == png)

    def test_a_run_is_refused_just_if_it_would_replace_a_picture_that_it_does_not_read(self):
        pictures = [b"P6 1 1 255 abc", b"P7\nWIDTH 1\nHEIGHT 1\nDEPTH 3\nMAXVAL 255\nENDHDR\nabc"]
        others = [b"P6", b"P7x", b"P6 1 1 65535 aabbcc", b"", b"P", b"P5 1 1 255 a", b"p6", b" P6", b"Q7", None]
        for seed in range(300):
            rng, folder = random.Random(seed), self.new_folder()
            held = [pictures[0], *(rng.choice(rng.choice([pictures, others])) for _ in range(5))]
            names = []
            for at, data in enumerate(held):
                names.append([f"{at}", f"./{at}", f"soft {at}"])
                (folder / f"soft {at}").symlink_to(f"{at}")
                if data is not None:
                    (folder / f"{at}").write_bytes(data)
                    if rng.random() < 0.5:
                        os.link(folder / f"{at}", folder / f"hard {at}")
                        names[at].append(f"hard {at}")

            written = rng.sample(range(len(held)), rng.randint(1, 4))
            read = rng.choices([at for at, data in enumerate(held) if data in pictures], k=len(written))
            pairs = [(rng.choice(names[source]), rng.choice(names[target])) for source, target in zip(read, written)]
            lost = [name for at, (_, name) in zip(written, pairs)
                    if at not in read and (held[at] or b"")[:2] in (b"P6", b"P7")]
            if len(pairs) == 1:
                arguments = one_picture(*pairs[0], "4")
            else:
                arguments = set_of([(pairs[0][0], "/dev/stdout"), *pairs], "4", rng.choice(["--set", "--frames"]))

            os.utime(folder, (1e9, 1e9))
            before = contents(folder)
            result = run(arguments, cwd=folder)
            with self.subTest(seed=seed):
                if lost:
                    self.assertEqual(result, failure(f"{lost[0]}: {NOT_AN_INPUT}"))
                    # The folder's time shows that no file was there even for a moment.
                    self.assertEqual((contents(folder), folder.stat().st_mtime), (before, 1e9))
                else:
                    self.assertEqual((result.code, result.message), (0, ""))
                    self.assertEqual({read_png((folder / name).read_bytes())[0][0] for _, name in pairs}, {b"abc\xff"})

    def test_a_picture_that_cannot_be_read_is_replaced(self):
        target = self.scene("10")
        self.assertEqual(run(one_picture(self.scene("20"), target), fail="pread"), SUCCESS)
        self.assertEqual(len(read_png(target.read_bytes())[1]), 30 * 20)


class OpenFiles(ConverterTest):
    def test_a_log_keeps_what_it_held(self):
        source, log = self.scene(), self.new_folder() / "log"
        png = self.png_of(source)
        for limit, code, added in (None, 0, png), (8192, 1, b""):
            log.write_bytes(b"a line\n")
            with open(log, "ab") as stdout:
                self.assertEqual(run(one_picture(source, "/dev/stdout"), limit, stdout=stdout).code, code)
            self.assertTrue(log.read_bytes() == b"a line\n" + added)

    def test_a_file_gets_the_bytes_that_a_pipe_would(self):
        arguments, folder = one_picture(self.scene(), "/dev/stdout", "4"), self.new_folder()
        script = '{ echo before; "$@"; "$@"; echo after; }'
        self.assertEqual(run(arguments, script=script + " > file", cwd=folder), SUCCESS)
        self.assertTrue(run(arguments, script=script) == Result(0, output=(folder / "file").read_bytes()))

    def test_an_open_file_gets_what_a_plain_write_would_give_it_or_is_left_as_it_was(self):
        source = self.scene("20")
        png = self.png_of(source)
        for seed in range(400):
            rng, folder = random.Random(seed), self.new_folder()
            old = rng.choice([b"", b"P6", b"P7", b"log"]) + rng.randbytes(rng.choice([0, 100, 3000]))
            flags = rng.choice([os.O_WRONLY, os.O_RDWR]) | rng.choice([0, os.O_APPEND])
            offset = rng.choice([0, len(old), rng.randrange(4000)])
            given, plain = files = [os.open(folder / name, flags | os.O_CREAT) for name in ("given", "plain")]
            for file in files:
                os.write(file, old)
                os.lseek(file, offset, os.SEEK_SET)
            os.utime(given, (1e9, 1e9))

            # Unless it's the one that's named, standard output has the same file open at another place.
            (folder / "link").symlink_to(f"/dev/fd/{given}")
            (folder / "link to link").symlink_to("link")
            name = rng.choice(["/dev/stdout", f"/dev/fd/{given}", f"/proc/self/fd/{given}", folder / "link to link"])
            other = os.open(folder / "given", os.O_WRONLY)

            start = len(old) if flags & os.O_APPEND else offset
            fault = rng.choice([None, None, None, "limit", "fsync", "device", "twice"])
            later = {"device": ["/dev/full"], "twice": [folder / "given"]}.get(fault, [])
            code, message, _ = run(
                set_of([(source, target) for target in [name, *later]]), pass_fds=[given],
                stdout=given if name == "/dev/stdout" else other, fail="fsync" if fault == "fsync" else "",
                limit=rng.randrange(start + len(png)) if fault == "limit" else None)
            with self.subTest(seed=seed, fault=fault):
                if fault or (old.startswith((b"P6", b"P7")) and start < len(old)):
                    self.assertEqual((code, message.count("\n"), os.stat(given).st_mtime), (1, 1, 1e9), message)
                else:
                    self.assertEqual((code, message), (0, ""))
                    os.write(plain, png)
                for file in files:
                    os.write(file, b"next")
                self.assertTrue((folder / "given").read_bytes() == (folder / "plain").read_bytes())
            for file in given, plain, other:
                os.close(file)

    def test_a_file_that_is_given_by_its_own_name_is_replaced_though_it_is_open(self):
        source, log = self.scene("20"), self.new_folder() / "1"
        log.write_bytes(bytes(5000))
        with open(log, "ab") as stdout:
            self.assertEqual(run(one_picture(source, log), stdout=stdout), SUCCESS)
        self.assertEqual(log.read_bytes(), self.png_of(source))

    def test_a_file_that_is_only_open_for_reading_is_not_written(self):
        log = self.new_folder() / "log"
        log.write_bytes(b"a line\n")
        with open(log, "rb") as stdin:
            result = run(one_picture(self.scene("20"), "/dev/stdin"), stdin=stdin)
        self.assertEqual((result, log.read_bytes()), (failure("/dev/stdin: Bad file descriptor"), b"a line\n"))

    def test_a_message_goes_where_the_png_was_taken_back_from(self):
        source, folder = self.scene(), self.new_folder()
        arguments = set_of([(source, "/dev/stdout"), (source, "/dev/full")], "4")
        run(arguments, script='{ echo before; "$@"; } > log 2>&1', cwd=folder)
        self.assertEqual((folder / "log").read_bytes(), b"before\nreduce: /dev/full: No space left on device\n")

    def test_a_failure_does_not_take_back_what_another_program_has_added(self):
        def add_a_line():
            # The PNG is in the log by the time that the pipe is opened, and is too long for the pipe to hold.
            with open(folder / "pipe", "rb"):
                log.write(b"a later line\n")

        source, folder = self.scene(), self.new_folder()
        os.mkfifo(folder / "pipe")
        arguments = set_of([(source, "/dev/stdout"), (source, folder / "pipe")], "4")
        with open(folder / "log", "ab", buffering=0) as log:
            result = run(arguments, stdout=log, meanwhile=add_a_line)
        self.assertEqual((result.code, (folder / "log").read_bytes()[-13:]), (1, b"a later line\n"))
        self.assertIn("/dev/stdout: the write failed, and the old file couldn't be put back", result.message)


class Pipes(ConverterTest):
    def start_reader(self, pipe, delay=0):
        """Makes the pipe, and has one cat read it. Returns a function that waits for what the cat got."""
        os.mkfifo(pipe)
        got = Path(f"{pipe}.got")
        reader = subprocess.Popen(["sh", "-c", f'sleep {delay}; exec cat "$0" > "$1"', pipe, got])
        self.addCleanup(reader.wait)
        self.addCleanup(reader.kill)
        return lambda: (reader.wait(timeout=10), got.read_bytes())[1]

    def test_a_pipe_that_is_given_twice_gets_both_pictures(self):
        source = self.scene()
        png = self.png_of(source, "16")
        for targets, delay in [("aa", 0)] * 30 + [("aba", 1)]:
            folder = self.new_folder()
            readers = {name: self.start_reader(folder / name, delay if name == "b" else 0) for name in set(targets)}
            self.assertEqual(run(set_of([(source, name) for name in targets], "16"), cwd=folder, timeout=10), SUCCESS)
            for name, got in readers.items():
                self.assertTrue(got() == png * targets.count(name))

    def test_each_reader_gets_all_of_its_pictures_in_order_before_the_end(self):
        # The largest is more than a pipe holds, and the last run has more pipes than it may have files open.
        sources = [self.scene(height) for height in ("2", "10", "20", "220")]
        for seed, count in enumerate([1, 2, 3, 4] * 5 + [40]):
            rng, folder = random.Random(seed), self.new_folder()
            readers = [self.start_reader(folder / f"{at}", rng.choice([0, 0, 0.05])) for at in range(count)]
            for at in range(count):
                (folder / f"soft {at}").symlink_to(f"{at}")
                os.link(folder / f"{at}", folder / f"hard {at}")
            order = [*range(count), *rng.choices(range(count), k=3 * count)]
            pairs = [(rng.choice(sources), rng.choice(["", "./", "soft ", "hard "]) + f"{at}") for at in order]
            with self.subTest(seed=seed):
                self.assertEqual(run(set_of(pairs), cwd=folder, timeout=10), SUCCESS)
                pngs = self.pngs_of([source for source, _ in pairs])
                for pipe, got in enumerate(readers):
                    self.assertTrue(got() == b"".join(png for at, png in zip(order, pngs) if at == pipe))

    def test_one_reader_can_take_pictures_from_two_pipes_in_turn(self):
        source, folder = self.scene(), self.new_folder()
        png = self.png_of(source, "16")
        os.mkfifo(folder / "a")
        os.mkfifo(folder / "b")
        script = f'exec 3< a; head -c {len(png)} <&3; cat b; cat <&3'
        with open(folder / "got", "wb") as got:
            reader = subprocess.Popen(["timeout", "20", "sh", "-c", script], cwd=folder, stdout=got)
        self.addCleanup(reader.wait)
        self.assertEqual(run(set_of([(source, name) for name in "aba"], "16"), cwd=folder, timeout=10), SUCCESS)
        self.assertTrue((reader.wait(), (folder / "got").read_bytes()) == (0, png * 3))


unittest.main()
