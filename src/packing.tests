// The `pack` command, on a simulated machine. The helpers are in main.tests.
import codec
import sha256
import server/scenarios {
  CommandResult, check_concurrent, power_loss, read_file_bytes, remove_file, run_command,
  write_file,
}
import ./picture { Pixel }
import ./png/zlib

// Rule: a picture comes back within the limit, with its swatches, opacity and color chunks.

test "a variant comes back within the limit" with scenarios {
  limit = each(0, 5)
  with_pictures(() => {
    expect run_command("pack red.png green.png blue.png -o pack -e {limit}").exit_code == 0
    expect run_command("unpack pack/green.cwa -c pack/common.cwc -o out.png") == CommandResult {}
    tolerance = Tolerance.without_swatches(u8(limit), 96 * 64)
    expect tolerance.check(picture_at("green.png"), picture_at("out.png")) == u8(limit)
  })
}

test "swatches are exact, whether a rectangle or a mask marks them" with scenarios {
  with_pictures(() => {
    var mask = Picture.filled(96, 64, [0, 0, 0, 255])
    mask.pixels[44 * 96 + 68] = [255; 4]
    write_file("mask.png", png.encode(mask))
    marks = "--swatch 20,32,3,1 --swatch 95,63,1,1 --swatch-mask mask.png"
    expect run_command("pack red.png green.png blue.png -o pack -e 40 {marks}").exit_code == 0
    expect run_command("unpack pack/blue.cwa -c pack/common.cwc -o out.png") == CommandResult {}

    (original, decoded) = (picture_at("blue.png"), picture_at("out.png"))
    expect original != decoded
    for (x, y) in [(20, 32), (21, 32), (22, 32), (95, 63), (68, 44)] {
      expect decoded.row(y)[x] == original.row(y)[x]
    }
  })
}

test "an opaque picture comes back opaque" with scenarios {
  with_empty_disk(() => {
    expect run_command("sample -o pics --count 1 --width 60") == CommandResult {}
    expect run_command("pack pics/sneaker-01.png -o solo{each("", " --limit 20")}").exit_code == 0
    expect run_command("unpack solo/sneaker-01.cwa -o back.png") == CommandResult {}
    expect Set.of(picture_at("back.png").pixels.map(pixel => pixel[3])).keys() == [255]
    expect run_command("add pics/sneaker-01.png -o solo").stdout.contains("already there")
  })
}

test "a Display P3 picture comes back tagged as Display P3" with scenarios {
  with_pictures(() => {
    for name in ["red.png", "green.png", "blue.png"] {
      plain = bytes_at(name)
      write_file(name, with_chunk(plain, "cICP", [12, 13, 0, 1]))
    }

    expect run_command("pack red.png green.png blue.png -o pack --swatch 40,30,4,4").exit_code == 0
    expect run_command("unpack pack/green.cwa -c pack/common.cwc -o out.png") == CommandResult {}
    file = bytes_at("out.png")
    is_tagged = file[37..45] == concat(["cICP", [12, 13, 0, 1]])
    expect is_tagged
  })
}

// Rule: the report is true, and the same input gives the same bytes.

test "the report gives each file's real size, storage and worst error" with scenarios {
  with_pictures(() => {
    write_file("flat.png", png.encode(Picture.filled(96, 64, [0; 4])))
    report = run_command("pack flat.png red.png green.png blue.png -o pack -e 1").stdout
    lines = report.lines().map(line => line.replace(",", "").words().list().join(" "))
    sizes = ["flat.cwa", "red.cwa", "green.cwa", "blue.cwa", "common.cwc"].map(name => {
      bytes_at("pack/{name}").size
    })

    shared = common.decode(bytes_at("pack/common.cwc"))
    expect lines == [
      "flat.cwa {sizes[0]} bytes independent worst error 0",
      "red.cwa {sizes[1]} bytes shared worst error 1",
      "green.cwa {sizes[2]} bytes shared worst error 1",
      "blue.cwa {sizes[3]} bytes shared worst error 1",
      "common.cwc {sizes[4]} bytes {shared.layout.materials.size} materials",
      "total {sizes.sum()} bytes 4 variants",
    ]
  })
}

test "the report can't be rewritten by a picture's name" with scenarios {
  with_tiny_pictures(() => {
    write_file("x\u{1b}[2K.png", bytes_at("a.png"))
    expect run_command("pack x\u{1b}[2K.png -o pack").stdout.starts_with("x\u{fffd}[2K.cwa ")
    expect read_file_bytes("pack/x\u{1b}[2K.cwa") is not none
  })
}

test "a lone picture with no color chunks packs to the same bytes on any machine" with scenarios {
  (options, size, worst_error, fingerprint) = each(
    (" --limit 255", "   24", 246, "4941c2d1ca5bad58"),
    (" --limit 20", "  497", 20, "41c73cfda39a0005"),
    ("", "1,018", 3, "3025120f8b37b613"),
    (" --swatch-mask pics/sneaker-02.png", "1,647", 0, "ab4508ca084591f5"),
  )

  with_empty_disk(() => {
    expect run_command("sample -o pics --count 2 --width 60") == CommandResult {}
    expect run_command("pack pics/sneaker-01.png -o pack{options}").stdout.lines() == [
      "sneaker-01.cwa       {size} bytes  independent, worst error {worst_error}",
      "common.cwc               0 bytes  0 materials",
      "total                {size} bytes  1 variant",
    ]

    file = bytes_at("pack/sneaker-01.cwa")
    expect codec.hex(sha256.sha256(file)[..8]) == fingerprint
  })
}

// Rule: a picture or an option that can't be used is refused.

test "bad input is refused, with the file's name" with scenarios {
  with_pictures(() => {
    write_file("small.png", png.encode(Picture.filled(2, 2, [0; 4])))
    write_file("notes.png", "hello")
    expect run_command("pack red.png small.png -o pack")
      == refusal("small.png: it's 2x2, but the first picture is 96x64")
    expect run_command("pack notes.png -o pack") == refusal("notes.png: it isn't a PNG file")
    expect run_command("pack red.png old/RED.png -o pack")
      == refusal("old/RED.png: two pictures would be RED.cwa")
    expect run_command("unpack red.png -o out.png")
      == refusal("red.png: it isn't an addition, or is from another version")
    expect run_command("pack gone.png -o pack").exit_code == 1
    expect run_command("pack -o pack").exit_code == 2
    expect run_command("pack red.png -o pack -e 256").exit_code == 2
  })
}

test "a later picture is refused if either side differs" with scenarios {
  (width, height) = each((95, 64), (97, 64), (96, 63), (96, 65), (64, 96))
  with_pictures(() => {
    write_file("odd.png", png.encode(Picture.filled(width, height, [0; 4])))
    expect run_command("pack red.png green.png odd.png -o pack")
      == refusal("odd.png: it's {width}x{height}, but the first picture is 96x64")
  })
}

test "a grayscale file with a profile is refused as a picture, but not as a mask" with scenarios {
  with_tiny_pictures(() => {
    write_file("gray.png", concat([
      png.encode(picture_at("a.png"))[..8],
      png_chunk("IHDR", [0, 0, 0, 1, 0, 0, 0, 1, 8, 0, 0, 0, 0]),
      png_chunk("iCCP", "Gray"),
      png_chunk("IDAT", zlib.deflate([0, 200])),
      png_chunk("IEND", []),
    ]))

    expect run_command("pack a.png gray.png -o pack") == refusal(
      "gray.png: it's grayscale, and its iCCP profile wouldn't suit the unpacked RGB picture"
    )
    expect read_file_bytes("pack/a.cwa") is none
    expect run_command("pack a.png -o pack -e 99 --swatch-mask gray.png").exit_code == 0
    expect run_command("unpack pack/a.cwa -o out.png") == CommandResult {}
    expect picture_at("out.png") == picture_at("a.png")
  })
}

test "a second mask or limit is refused, and doesn't quietly replace the first" with scenarios {
  (option, first, second) = each(("--swatch-mask", "green.png", "blue.png"), ("--limit", "0", "9"))
  with_pictures(() => {
    outcome = run_command("pack red.png -o pack {option} {first} {option} {second}")
    expect outcome.exit_code == 2 and outcome.stderr.contains("{option} was given twice")
    expect read_file_bytes("pack/red.cwa") is none
  })
}

test "a swatch that doesn't fit the pictures is refused" with scenarios {
  with_pictures(() => {
    write_file("mask.png", png.encode(Picture.filled(16, 24, [0; 4])))
    expect run_command("pack red.png -o pack --swatch-mask mask.png")
      == refusal("mask.png: it's 16x24, but the first picture is 96x64")
    expect run_command("pack red.png -o pack --swatch 92,0,5,1")
      == refusal("--swatch 92,0,5,1: it isn't inside the pictures")
    expect run_command(
      "pack red.png -o pack --swatch {each("1,2,3", "1,2,0,4", "1,-2,3,4")}"
    ).exit_code == 2
  })
}

// Rule: a mask has to mark something.

test "a mask that marks nothing is refused, and nothing is saved" with scenarios {
  swatch = each("", " --swatch 20,20,4,4")
  with_pictures(() => {
    var mask = Picture.filled(96, 64, [0; 4])
    for y in 10..50 { mask.pixels[y * 96 + 20..y * 96 + 60].fill([0, 0, 0, 255]) }
    write_file("mask.png", png.encode(mask))
    expect run_command("pack red.png green.png -o pack{swatch} --swatch-mask mask.png")
      == refusal("mask.png: it marks nothing, since black and clear pixels aren't marks")
    for name in ["red.cwa", "green.cwa", "common.cwc", "settings.cws"] {
      expect read_file_bytes("pack/{name}") is none
    }
  })
}

test "a mask is accepted just if it marks a pixel, however faintly and wherever" with scenarios {
  (odd_one, is_mark) =
    each(([u8(0), 0, 0, 255], false), ([u8(255), 255, 255, 0], false), ([u8(0), 0, 1, 1], true))

  var mask = Picture.filled(2, 2, each([u8(0), 0, 0, 0], [u8(0), 0, 0, 255], [u8(9), 9, 9, 0]))
  mask.pixels[each(0, 3)] = odd_one
  with_empty_disk(() => {
    write_file("a.png", png.encode(Picture.filled(2, 2, [10; 4])))
    write_file("mask.png", png.encode(mask))
    expect run_command("pack a.png -o pack --swatch-mask mask.png").exit_code == Int(not is_mark)
  })
}

test "a picture that was unpacked wholly black marks nothing" with scenarios {
  swatch = each("", " --swatch 20,20,4,4")
  with_empty_disk(() => {
    expect run_command("sample -o pics --count 2 --width 60") == CommandResult {}
    expect run_command("pack pics/sneaker-01.png -o flat --limit 255").exit_code == 0
    expect run_command("unpack flat/sneaker-01.cwa -o black.png") == CommandResult {}

    pictures = "pics/sneaker-01.png pics/sneaker-02.png"
    expect run_command("pack {pictures} -o pack{swatch} --swatch-mask black.png")
      == refusal("black.png: it marks nothing, since black and clear pixels aren't marks")
    expect read_file_bytes("pack/sneaker-01.cwa") is none
      and read_file_bytes("pack/common.cwc") is none
  })
}

// Rule: --drop-hidden blanks just the clear pixels that aren't swatches.

test "--drop-hidden gives the report and files of pictures that were blanked by hand"
    with scenarios {
  options = each("-e 0", "-e 3", "-e 3 --swatch 40,30,9,9")
  with_cut_outs(() => {
    by_hand = run_command("pack {three_in("blanked")} -o by-hand {options}")
    expect by_hand.stdout.contains(" shared, ")
    expect run_command("pack {three_in("masked")} -o pack {options} --drop-hidden") == by_hand
    for name in ["red.cwa", "green.cwa", "blue.cwa", "common.cwc"] {
      expect read_file_bytes("pack/{name}") == read_file_bytes("by-hand/{name}")
    }
  })
}

test "only --drop-hidden blanks a pixel, and only a clear one that isn't a swatch" with scenarios {
  clear: Pixel = [200, 30, 40, 0]
  faint: Pixel = [200, 30, 40, 1]
  black: Pixel = [0; 4]
  (options, wanted) = each(
    ("", [clear, faint, clear]),
    (" --drop-hidden", [black, faint, black]),
    (" --drop-hidden --swatch 1,0,2,1", [black, faint, clear]),
    (" --drop-hidden --swatch-mask mask.png", [clear, faint, black]),
  )

  with_empty_disk(() => {
    write_file("a.png", png.encode(Picture { width: 3, height: 1, pixels: [clear, faint, clear] }))
    write_file("mask.png", png.encode(Picture {
      width: 3,
      height: 1,
      pixels: [faint, black, clear],
    }))

    expect run_command("pack a.png -o pack -e 0{options}").stdout.contains("worst error 0")
    expect run_command("unpack pack/a.cwa -o out.png") == CommandResult {}
    expect picture_at("out.png").pixels == wanted
  })
}

// Rule: no original or finished pack is changed.

test "a finished pack is never changed" with scenarios {
  with_pictures(() => {
    expect run_command("pack red.png -o pack").exit_code == 0
    before = read_file_bytes("pack/red.cwa")
    expect run_command("pack red.png -o pack -e 9")
      == refusal("pack/red.cwa: it exists, and isn't from this pack")
    expect read_file_bytes("pack/red.cwa") == before
    expect run_command("unpack pack/red.cwa -c pack/common.cwc -o out.png") == CommandResult {}
  })
}

test "an original in the output folder isn't replaced, whatever its name" with scenarios {
  with_pictures(() => {
    original = bytes_at("red.png")
    write_file("red.cwa", original)
    expect run_command("pack green.png red.cwa -o .").exit_code == 1
    expect read_file_bytes("red.cwa") == original and read_file_bytes("green.cwa") is none
  })
}

test "a file of the right size with other contents isn't taken for the pack's" with scenarios {
  with_tiny_pictures(() => {
    expect run_command("pack a.png -o pack").exit_code == 0
    write_file("pack/a.cwa", bytes_at("pack/a.cwa").reversed())
    expect run_command("pack a.png -o pack")
      == refusal("pack/a.cwa: it exists, and isn't from this pack")
  })
}

test "of two packs into one folder at once, one is saved whole and the other refused"
    with scenarios {
  with_tiny_pictures(() => {
    check_concurrent("pack a.png b.png -o pack -e 0", "pack a.png b.png -o pack -e 7")
  })
}

// Rule: a second run finishes one that was interrupted.

test "an interrupted pack is finished by running it again" with scenarios {
  with_pictures(() => {
    whole = run_command("pack red.png green.png blue.png -o whole -e 0")
    expect run_command("sample -o pack --count 1 --width 1").exit_code == 0
    write_file("pack/red.cwa", bytes_at("whole/red.cwa"))
    expect run_command("pack red.png green.png blue.png -o pack -e 0") == whole
    for name in ["red.cwa", "green.cwa", "blue.cwa", "common.cwc", "settings.cws"] {
      expect read_file_bytes("pack/{name}") == read_file_bytes("whole/{name}")
    }
  })
}

test "whatever fails, nothing is lost or left half written, and a second run finishes"
    with scenarios {
  with_tiny_pictures(() => {
    originals = [read_file_bytes("a.png"), read_file_bytes("b.png")]
    expect run_command("pack a.png b.png -o finished").exit_code == 0
    whole = contents_of("finished")

    outcome = simulate(() => run_command("pack a.png b.png -o pack"))
    for at, file in contents_of("pack") {
      expect file == whole[at] or (file is none and outcome.exit_code != 0)
    }

    // With a common part and no settings, it would pass for an older pack.
    expect read_file_bytes("pack/common.cwc") is none
      or read_file_bytes("pack/settings.cws") is not none

    expect run_command("pack a.png b.png -o pack").exit_code == 0
    power_loss()
    expect contents_of("pack") == whole and contents_of("finished") == whole
    expect [read_file_bytes("a.png"), read_file_bytes("b.png")] == originals
  })
}

test "a pack that a second run found complete survives a power cut" with scenarios {
  with_tiny_pictures(() => {
    faults = "error(Disk.sync_yielding, 9, failed(other)), late_power_loss(after_failed_sync, 1)"
    expect simulate(replay: faults, () => run_command("pack a.png b.png -o pack")).exit_code == 1
    expect contents_of("pack").all(file => file is not none)
    expect run_command("pack a.png b.png -o pack").exit_code == 0
    power_loss()
    expect contents_of("pack").all(file => file is not none)
  })
}

// Rule: `pack` keeps to the limit of an older pack that's in its folder.

test "pack doesn't lower an older pack's limit" with scenarios {
  with_tiny_pack(:older, () => {
    expect_refused(
      "pack b.png -o pack --limit 30",
      "pack/a.cwa: it was made with limit 0, and no addition with 30",
    )
  })
}

test "pack checks the limit of an older pack that shares, or that has no common part"
    with scenarios {
  with_pictures(() => {
    (pictures, gone) =
      each(("red.png green.png", "settings.cws"), ("green.png", "settings.cws common.cwc"))
    expect run_command("pack {pictures} -o pack -e 2").exit_code == 0
    for name in gone.words() { remove_file("pack/{name}") }
    expect_refused(
      "pack blue.png -o pack -e 9",
      "pack/green.cwa: it was made with limit 2, and no addition with 9",
    )

    expect run_command("pack {pictures} -o pack -e 2").exit_code == 0
  })
}

test "a junk addition doesn't stop pack, which then keeps to its limit" with scenarios {
  with_empty_disk(() => {
    expect run_command("sample -o pics --count 3 --width 60") == CommandResult {}
    write_file("old/common.cwc", "")
    write_file("old/junk.cwa", "junk")
    expect run_command("pack pics/sneaker-02.png -o old --limit 0").stdout.lines()[0]
      == "sneaker-02.cwa       1,237 bytes  independent, worst error 0"
    expect_refused(
      "pack pics/sneaker-03.png -o old --limit 30",
      "old/settings.cws: it exists, and isn't from this pack",
    )
    expect run_command("pack pics/sneaker-03.png -o old --limit 0").stdout.lines()[0]
      == "sneaker-03.cwa       1,462 bytes  independent, worst error 0"
  })
}

test "packing an older pack again gives it its settings" with scenarios {
  with_tiny_pack(:older, () => {
    expect run_command("pack a.png -o pack -e 0").exit_code == 0
    expect run_command("add b.png -o pack").stdout.contains("worst error 0")
  })
}
