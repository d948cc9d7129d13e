// The `add` command, on a simulated machine. The helpers are in main.tests.
import server/scenarios {
  CommandResult, check_concurrent, main_host, power_loss, read_file_bytes, remove_file, run_command,
  write_file,
}
import ./format/published { golden_file }

// Rule: an added colorway comes back within the pack's own settings.

test "an added colorway meets the pack's settings, with the originals and the mask gone"
    with scenarios {
  with_pictures(() => {
    var mask = Picture.filled(96, 64, [0; 4]), swatches = List.filled(96 * 64, false)
    mask.pixels[44 * 96..45 * 96].fill([255; 4])
    swatches[44 * 96..45 * 96].fill(true)
    swatches[32 * 96 + 20..32 * 96 + 50].fill(true)
    write_file("mask.png", png.encode(mask))
    marks = "--swatch 20,32,30,1 --swatch-mask mask.png"
    expect run_command("pack red.png green.png -o pack -e 2 {marks}").exit_code == 0
    for name in ["red.png", "green.png", "mask.png"] { remove_file(name) }

    before = all_files()
    expect run_command("add blue.png -o pack").stdout.contains(" shared, ")
    after = all_files()
    expect after.size == before.size + 1 and before.all((path, bytes) => after.get(path) == bytes)

    expect run_command("unpack pack/blue.cwa -c pack/common.cwc -o out.png") == CommandResult {}
    expect Tolerance { limit: 2, swatches }.check(picture_at("blue.png"), picture_at("out.png"))
      == 2
  })
}

test "add keeps to the saved limit and swatches, and knows which pictures are already there"
    with scenarios {
  with_empty_disk(() => {
    options = "--limit 1 --swatch 20,20,8,8"
    expect run_command("sample -o pics --count 3 --width 60") == CommandResult {}
    expect run_command("pack pics/sneaker-01.png -o pack {options}").stdout.lines() == [
      "sneaker-01.cwa       1,371 bytes  independent, worst error 1",
      "common.cwc               0 bytes  0 materials",
      "total                1,371 bytes  1 variant",
    ]

    expect_refused(
      "add pics/sneaker-02.png -o pack --limit 1",
      "pack/settings.cws: it has limit 1 and 64 swatch pixels, which the options don't match",
    )
    expect run_command("add pics/sneaker-02.png -o pack").stdout.lines() == [
      "sneaker-02.cwa       1,019 bytes  independent, worst error 1",
      "total                1,019 bytes  1 variant added",
    ]

    pictures = "pics/sneaker-03.png pics/sneaker-01.png pics/sneaker-02.png"
    expect run_command("add {pictures} -o pack {options}").stdout.lines() == [
      "sneaker-03.cwa       1,253 bytes  independent, worst error 1",
      "sneaker-01.cwa       1,371 bytes  independent, worst error 1, already there",
      "sneaker-02.cwa       1,019 bytes  independent, worst error 1, already there",
      "total                1,253 bytes  1 variant added",
    ]

    expect run_command("unpack pack/sneaker-03.cwa -o sneaker-02.png") == CommandResult {}
    expect_refused(
      "add sneaker-02.png -o pack",
      "pack/sneaker-02.cwa: it exists, and isn't this picture within the pack's settings",
    )
    expect_refused(
      "add pics/sneaker-02.png -o pics --limit 1",
      "\"pics/common.cwc\": no such file or folder",
    )
  })
}

test "add follows a saved --drop-hidden, also in deciding what's already there" with scenarios {
  with_cut_outs(() => {
    expect run_command("pack {three_in("masked")} -o pack --drop-hidden").exit_code == 0
    expect run_command("pack {three_in("blanked")} -o by-hand").exit_code == 0

    by_hand = run_command("add blanked/pink.png blanked/red.png blanked/blue.png -o by-hand")
    expect by_hand.stdout.count("already there") == 2
    expect run_command("add masked/pink.png masked/red.png blanked/blue.png -o pack") == by_hand
    expect bytes_at("pack/pink.cwa") == bytes_at("by-hand/pink.cwa")

    // A pack without the option still tells the two apart, and keeps what's hidden.
    expect_refused(
      "add masked/red.png -o by-hand",
      "by-hand/red.cwa: it exists, and isn't this picture within the pack's settings",
    )

    remove_file("by-hand/pink.cwa")
    expect run_command("add masked/pink.png -o by-hand").exit_code == 0
    expect run_command("unpack by-hand/pink.cwa -c by-hand/common.cwc -o out.png").exit_code == 0
    tolerance = Tolerance.without_swatches(3, 96 * 64)
    expect tolerance.check(picture_at("masked/pink.png"), picture_at("out.png")) == 3
  })
}

test "an added colorway's clear swatch keeps its color" with scenarios {
  with_cut_outs(() => {
    expect run_command("pack {three_in("masked")} -o pack --drop-hidden --swatch 2,0,3,1").exit_code
      == 0
    expect run_command("add masked/pink.png -o pack").exit_code == 0
    expect run_command("unpack pack/pink.cwa -c pack/common.cwc -o out.png") == CommandResult {}

    var wanted = picture_at("blanked/pink.png")
    wanted.pixels[2..5].copy_from(picture_at("masked/pink.png").pixels[2..5])
    swatches = List.filled_by(96 * 64, at => 2 <= at < 5)
    expect Tolerance { limit: 3, swatches }.check(wanted, picture_at("out.png")) == 3
  })
}

test "a colorway is opaque even where a published common part's logo isn't" with scenarios {
  with_empty_disk(() => {
    for name in ["common.cwc", "plain.cwa"] {
      write_file("pack/{name}", golden_file("tagged/{name}"))
    }

    expect run_command("unpack pack/plain.cwa -c pack/common.cwc -o old.png") == CommandResult {}
    var opaque = picture_at("old.png")
    expect opaque.pixels.count(pixel => pixel[3] == 252) > 300
    for edit pixel in opaque.pixels {
      if pixel[3] == 252 { pixel[3] = 255 }
    }

    write_file("new.png", png.encode(opaque))
    expect run_command("add new.png -o pack -e 4").stdout.contains(" shared, ")
    expect run_command("unpack pack/new.cwa -c pack/common.cwc -o out.png") == CommandResult {}
    for at, pixel in picture_at("out.png").pixels {
      if opaque.pixels[at][3] == 255 { expect pixel[3] == 255 }
    }
  })
}

// Rule: an addition that's there is left alone if it gives its picture, and otherwise refused.

test "the report has each picture in order, and its total counts just the new ones" with scenarios {
  with_pack("-e 1", () => {
    write_file("a-long-name.png", png.encode(Picture.filled(96, 64, [0; 4])))
    report = run_command("add pink.png red.png a-long-name.png -o pack").stdout
    sizes = ["pink", "red", "a-long-name"].map(name => bytes_at("pack/{name}.cwa").size)
    shown = (sizes + [sizes[0] + sizes[2]]).map(size => size.with_commas().pad_start(11))
    expect report.lines() == [
      "pink.cwa        {shown[0]} bytes  shared, worst error 1",
      "red.cwa         {shown[1]} bytes  shared, worst error 1, already there",
      "a-long-name.cwa {shown[2]} bytes  independent, worst error 0",
      "total           {shown[3]} bytes  2 variants added",
    ]

    expect run_command("add a-long-name.png -o pack").stdout.lines() == [
      "a-long-name.cwa {shown[2]} bytes  independent, worst error 0, already there",
      "total                     0 bytes  0 variants added",
    ]
  })
}

// This file was published with alpha 252 at most of its pixels.
test "a published addition that's see-through is still already there" with scenarios {
  with_empty_disk(() => {
    write_file("old.png", golden_file("original.png"))
    write_file("pack/old.cwa", golden_file("independent.cwa"))
    write_file("pack/common.cwc", "")
    expect run_command("unpack pack/old.cwa -o out.png") == CommandResult {}
    expect picture_at("old.png").pixels[0][3] == 255 and picture_at("out.png").pixels[0][3] == 252
    expect run_command("add old.png -o pack -e 10").stdout.contains("already there")
  })
}

test "an addition that's there but doesn't give its picture is refused" with scenarios {
  with_pack("-e 1 --swatch 40,30,9,9", () => {
    (command, sound) = ("add pink.png red.png -o pack", bytes_at("pack/red.cwa"))
    write_file("pack/red.cwa", sound[..sound.size - 1])
    expect_refused(command, "pack/red.cwa: it's damaged")

    expect run_command("pack red.png green.png blue.png -o other -e 0").exit_code == 0
    write_file("pack/red.cwa", bytes_at("other/red.cwa"))
    expect_refused(command, "pack/red.cwa: it belongs with another common part")

    // These are another picture, one with inexact swatches, and one that's past the limit.
    unlike = "pack/red.cwa: it exists, and isn't this picture within the pack's settings"
    expect run_command("pack red.png -o inexact -e 1").exit_code == 0
    expect run_command("pack red.png -o loose -e 2 --swatch 40,30,9,9").exit_code == 0
    for path in ["pack/blue.cwa", "inexact/red.cwa", "loose/red.cwa"] {
      write_file("pack/red.cwa", bytes_at(path))
      expect_refused(command, unlike)
    }

    write_file("pack/red.cwa", sound)
    write_file("red.png", with_chunk(bytes_at("red.png"), "cICP", [12, 13, 0, 1]))
    expect_refused(command, unlike)
  })
}

// Rule: an addition's bytes depend on just its picture and the pack.

test "an addition's bytes don't depend on what else is added" with scenarios {
  with_pack("", () => {
    expect run_command("add gray.png pink.png red.png -o pack").exit_code == 0
    together = bytes_at("pack/pink.cwa")
    for name in ["gray", "pink", "red"] { remove_file("pack/{name}.cwa") }
    expect run_command("add pink.png -o pack").exit_code == 0
    expect bytes_at("pack/pink.cwa") == together
  })
}

test "with an empty common part, an addition is what packing it alone gives" with scenarios {
  with_pictures(() => {
    expect run_command("pack red.png -o pack -e 5 --swatch 40,30,9,9").exit_code == 0
    expect run_command("pack blue.png -o alone -e 5 --swatch 40,30,9,9").exit_code == 0
    expect run_command("add blue.png -o pack").exit_code == 0
    expect bytes_at("pack/blue.cwa") == bytes_at("alone/blue.cwa")
  })
}

// Rule: a name, a picture or a pack that can't be used is refused, and nothing is saved.

test "a name that would clash, or a picture that doesn't suit the pack, is refused" with scenarios {
  with_pack("", () => {
    write_file("RED.png", bytes_at("red.png"))
    expect_refused(
      "add pink.png RED.png -o pack",
      "RED.png: it would be RED.cwa, but the pack has red.cwa",
    )
    expect_refused(
      "add pink.png new/Pink.png -o pack",
      "new/Pink.png: two pictures would be Pink.cwa",
    )

    write_file("notes.png", "hello")
    expect_refused("add pink.png notes.png -o pack", "notes.png: it isn't a PNG file")
    for (width, height) in [(95, 64), (96, 65), (64, 96)] {
      write_file("odd.png", png.encode(Picture.filled(Side(width), Side(height), [0; 4])))
      for pictures in ["odd.png", "pink.png odd.png"] {
        expect_refused(
          "add {pictures} -o pack",
          "odd.png: it's {width}x{height}, but the pack is 96x64",
        )
      }
    }
  })
}

test "a name that's too long for the disk is refused before anything is saved" with scenarios {
  with_pack("", () => {
    name = "x".repeat(254)
    write_file(name, bytes_at("pink.png"))
    outcome = run_command("add pink.png {name} -o pack")
    expect outcome.exit_code == 1 and read_file_bytes("pack/pink.cwa") is none
  })
}

test "a common part that's missing or damaged is refused, and no folder is made" with scenarios {
  with_pack("", () => {
    outcome = run_command("add pink.png -o nowhere")
    expect outcome.exit_code == 1 and outcome.stderr.contains("nowhere/common.cwc")
    expect not main_host()
      .edit_disk(disk => disk.folders.keys().any(path => path.contains("nowhere")))

    write_file("pack/common.cwc", bytes_at("pack/common.cwc")[..99])
    expect_refused("add pink.png -o pack", "pack/common.cwc: it's damaged")
    write_file("pack/common.cwc", "")
    expect_refused(
      "add pink.png -o pack",
      "pack/settings.cws: it belongs with another common part, or else common.cwc is damaged, since it's empty",
    )
  })
}

test "settings that are damaged or from another pack are refused, and unpack needs none"
    with scenarios {
  with_pack("", () => {
    command = "add pink.png -o pack"
    write_file("pack/settings.cws", bytes_at("pack/settings.cws")[..18])
    expect_refused(command, "pack/settings.cws: it's damaged")
    write_file("pack/settings.cws", "")
    expect_refused(
      command,
      "pack/settings.cws: it isn't a pack's settings, or is from another version",
    )

    expect run_command("pack red.png -o other").exit_code == 0
    tiny = Settings { width: 1, height: 1, tolerance: Tolerance.without_swatches(3, 1) }
    for file in [
      bytes_at("other/settings.cws"),
      settings.encode(tiny, bytes_at("pack/common.cwc")),
    ] {
      write_file("pack/settings.cws", file)
      expect_refused(command, "pack/settings.cws: it belongs with another common part")
    }

    expect run_command("unpack pack/red.cwa -c pack/common.cwc -o out.png") == CommandResult {}
  })
}

// Rule: no published byte changes, whatever fails or runs at the same time.

test "two runs at once end as if one had come after the other" with scenarios {
  set_time_limit(120s)
  (age, second) = each(
    (Age.current, "add c.png b.png -o pack"),
    (Age.current, "add other/b.png -o pack"),
    (Age.current, "add other/C.png -o pack"),
    (Age.older, "add other/d.png -o pack -e 7"),
    (Age.older, "add other/d.png -o pack -e 0 --drop-hidden"),
    (Age.older, "add other/d.png -o pack"),
    (Age.older, "pack other/d.png -o pack -e 7"),
  )

  with_tiny_pack(age, () => {
    for name in ["b", "C", "d"] { write_file("other/{name}.png", bytes_at("a.png")) }
    check_concurrent("add b.png c.png -o pack -e 0", second)
  })
}

test "an add and the pack that makes its folder can run at once" with scenarios {
  (first, second) = ("pack a.png -o pack -e 0", "add b.png -o pack -e 7")
  with_tiny_pictures(() => {
    if each(false, true) {
      check_concurrent(first, second)
    } else {
      check_concurrent(second, first)
    }
  })
}

test "whatever fails, add changes nothing published, and a second run finishes" with scenarios {
  with_tiny_pack(each(Age.all), () => {
    names = ["a.cwa", "common.cwc", "settings.cws", "b.cwa", "c.cwa"]
    expect run_command("pack a.png b.png c.png -o finished -e 0").exit_code == 0
    whole = names.map(name => read_file_bytes("finished/{name}"))
    before = names.map(name => read_file_bytes("pack/{name}"))

    command = "add a.png b.png c.png -o pack -e 0"
    outcome = simulate(() => run_command(command))
    after = names.map(name => read_file_bytes("pack/{name}"))
    for at, file in after {
      expect file == whole[at] or (file == before[at] and outcome.exit_code != 0)
    }

    // Nothing is added until the settings are there.
    expect after == before or after[2] is not none

    expect run_command(command).exit_code == 0
    power_loss()
    expect names.map(name => read_file_bytes("pack/{name}")) == whole
  })
}

test "an addition that a second run found there survives a power cut" with scenarios {
  with_tiny_pack(:current, () => {
    faults = "error(Disk.sync_yielding, 2, failed(other)), late_power_loss(after_failed_sync, 1)"
    expect simulate(replay: faults, () => run_command("add b.png -o pack")).exit_code == 1
    expect run_command("add b.png -o pack").stdout.contains("already there")
    power_loss()
    expect read_file_bytes("pack/b.cwa") is not none
  })
}
