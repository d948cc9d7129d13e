// These tests run the real main on a simulated machine.
import server/scenarios {
  CommandResult, check_concurrent, main_host, power_loss, read_file_bytes, remove_file, run_command,
  write_file,
}
import ./format/published { golden_file }

test "an added colorway meets the pack's settings, with the originals and the mask gone"
    with scenarios {
  with_pictures(() => {
    var mask = Picture.filled(96, 64, [0; 4]), swatches = List.filled(96 * 64, false)
    mask.pixels[44 * 96..45 * 96].fill([255; 4])
    swatches[44 * 96..45 * 96].fill(true)
    swatches[32 * 96 + 20..32 * 96 + 50].fill(true)
    write_file("mask.png", png.encode(mask))
    marks = "--swatch 20,32,30,1 --swatch-mask mask.png"
    expect run_command("pack red.png green.png -o pack -e 2 {marks}").exit_code == 0
    for name in ["red.png", "green.png", "mask.png"] { remove_file(name) }

    before = all_files()
    expect run_command("add blue.png -o pack").stdout.contains(" shared, ")
    after = all_files()
    expect after.size == before.size + 1 and before.all((path, bytes) => after.get(path) == bytes)

    expect run_command("unpack pack/blue.cwa -c pack/common.cwc -o out.png") == CommandResult {}
    expect Tolerance { limit: 2, swatches }.check(picture_at("blue.png"), picture_at("out.png"))
      == 2
  })
}

test "the report has each picture in order, and its total counts just the new ones" with scenarios {
  with_pack("-e 1", () => {
    write_file("a-long-name.png", png.encode(Picture.filled(96, 64, [0; 4])))
    report = run_command("add pink.png red.png a-long-name.png -o pack").stdout
    sizes = ["pink", "red", "a-long-name"].map(name => bytes_at("pack/{name}.cwa").size)
    shown = (sizes + [sizes[0] + sizes[2]]).map(size => size.with_commas().pad_start(11))
    expect report.lines() == [
      "pink.cwa        {shown[0]} bytes  shared, worst error 1",
      "red.cwa         {shown[1]} bytes  shared, worst error 1, already there",
      "a-long-name.cwa {shown[2]} bytes  independent, worst error 0",
      "total           {shown[3]} bytes  2 variants added",
    ]

    expect run_command("add a-long-name.png -o pack").stdout.lines() == [
      "a-long-name.cwa {shown[2]} bytes  independent, worst error 0, already there",
      "total                     0 bytes  0 variants added",
    ]
  })
}

test "an addition's bytes don't depend on what else is added" with scenarios {
  with_pack("", () => {
    expect run_command("add gray.png pink.png red.png -o pack").exit_code == 0
    together = bytes_at("pack/pink.cwa")
    for name in ["gray", "pink", "red"] { remove_file("pack/{name}.cwa") }
    expect run_command("add pink.png -o pack").exit_code == 0
    expect bytes_at("pack/pink.cwa") == together
  })
}

test "with an empty common part, an addition is what packing it alone gives" with scenarios {
  with_pictures(() => {
    expect run_command("pack red.png -o pack -e 5 --swatch 40,30,9,9").exit_code == 0
    expect run_command("pack blue.png -o alone -e 5 --swatch 40,30,9,9").exit_code == 0
    expect run_command("add blue.png -o pack").exit_code == 0
    expect bytes_at("pack/blue.cwa") == bytes_at("alone/blue.cwa")
  })
}

test "an addition that's there but doesn't give its picture is refused" with scenarios {
  with_pack("-e 1 --swatch 40,30,9,9", () => {
    (command, sound) = ("add pink.png red.png -o pack", bytes_at("pack/red.cwa"))
    write_file("pack/red.cwa", sound[..sound.size - 1])
    expect_refused(command, "pack/red.cwa: it's damaged")

    expect run_command("pack red.png green.png blue.png -o other -e 0").exit_code == 0
    write_file("pack/red.cwa", bytes_at("other/red.cwa"))
    expect_refused(command, "pack/red.cwa: it belongs with another common part")

    // These are another picture, one with inexact swatches, and one that's past the limit.
    unlike = "pack/red.cwa: it exists, and isn't this picture within the pack's settings"
    expect run_command("pack red.png -o inexact -e 1").exit_code == 0
    expect run_command("pack red.png -o loose -e 2 --swatch 40,30,9,9").exit_code == 0
    for path in ["pack/blue.cwa", "inexact/red.cwa", "loose/red.cwa"] {
      write_file("pack/red.cwa", bytes_at(path))
      expect_refused(command, unlike)
    }

    write_file("pack/red.cwa", sound)
    write_file("red.png", with_chunk(bytes_at("red.png"), "cICP", [12, 13, 0, 1]))
    expect_refused(command, unlike)
  })
}

test "a name that would clash, or a picture that doesn't suit the pack, is refused" with scenarios {
  with_pack("", () => {
    write_file("RED.png", bytes_at("red.png"))
    expect_refused(
      "add pink.png RED.png -o pack",
      "RED.png: it would be RED.cwa, but the pack has red.cwa",
    )
    expect_refused(
      "add pink.png new/Pink.png -o pack",
      "new/Pink.png: two pictures would be Pink.cwa",
    )

    write_file("notes.png", "hello")
    expect_refused("add pink.png notes.png -o pack", "notes.png: it isn't a PNG file")
    for (width, height) in [(95, 64), (96, 65), (64, 96)] {
      write_file("odd.png", png.encode(Picture.filled(Side(width), Side(height), [0; 4])))
      for pictures in ["odd.png", "pink.png odd.png"] {
        expect_refused(
          "add {pictures} -o pack",
          "odd.png: it's {width}x{height}, but the pack is 96x64",
        )
      }
    }
  })
}

test "a name that's too long for the disk is refused before anything is saved" with scenarios {
  with_pack("", () => {
    name = "x".repeat(254)
    write_file(name, bytes_at("pink.png"))
    outcome = run_command("add pink.png {name} -o pack")
    expect outcome.exit_code == 1 and read_file_bytes("pack/pink.cwa") is none
  })
}

test "a common part that's missing or damaged is refused, and no folder is made" with scenarios {
  with_pack("", () => {
    outcome = run_command("add pink.png -o nowhere")
    expect outcome.exit_code == 1 and outcome.stderr.contains("nowhere/common.cwc")
    expect not main_host()
      .edit_disk(disk => disk.folders.keys().any(path => path.contains("nowhere")))

    write_file("pack/common.cwc", bytes_at("pack/common.cwc")[..99])
    expect_refused("add pink.png -o pack", "pack/common.cwc: it's damaged")
    write_file("pack/common.cwc", "")
    expect_refused(
      "add pink.png -o pack",
      "pack/settings.cws: it belongs with another common part, or else common.cwc is damaged, since it's empty",
    )
  })
}

test "settings that are damaged or from another pack are refused, and unpack needs none"
    with scenarios {
  with_pack("", () => {
    command = "add pink.png -o pack"
    write_file("pack/settings.cws", bytes_at("pack/settings.cws")[..18])
    expect_refused(command, "pack/settings.cws: it's damaged")
    write_file("pack/settings.cws", "")
    expect_refused(
      command,
      "pack/settings.cws: it isn't a pack's settings, or is from another version",
    )

    expect run_command("pack red.png -o other").exit_code == 0
    tiny = Settings { width: 1, height: 1, tolerance: Tolerance.without_swatches(3, 1) }
    for file in [
      bytes_at("other/settings.cws"),
      settings.encode(tiny, bytes_at("pack/common.cwc")),
    ] {
      write_file("pack/settings.cws", file)
      expect_refused(command, "pack/settings.cws: it belongs with another common part")
    }

    expect run_command("unpack pack/red.cwa -c pack/common.cwc -o out.png") == CommandResult {}
  })
}

test "stated settings have to come to just the saved limit and swatch pixels" with scenarios {
  with_pack("-e 1 --swatch 4,0,2,1", () => {
    for options in [
      "-e 1",
      "-e 2 --swatch 4,0,2,1",
      "-e 1 --swatch 5,0,2,1",
      "-e 1 --swatch 4,0,3,1",
    ] {
      expect_refused(
        "add pink.png -o pack {options}",
        "pack/settings.cws: it has limit 1 and 2 swatch pixels, which the options don't match",
      )
    }

    var mask = Picture.filled(96, 64, [0; 4])
    write_file("mask.png", png.encode(mask))
    marks = "--swatch 4,0,1,1 --swatch-mask mask.png"
    expect_refused(
      "add pink.png -o pack -e 1 {marks}",
      "mask.png: it marks nothing, since black and clear pixels aren't marks",
    )

    mask.pixels[5] = [255; 4]
    write_file("mask.png", png.encode(mask))
    expect run_command("add pink.png -o pack -e 1 {marks}").exit_code == 0
  })
}

test "swatch options without a limit are a wrong command line" with scenarios {
  with_tiny_pictures(() => {
    expect run_command("pack a.png -o pack --swatch 0,0,1,1").exit_code == 0
    for options in ["--swatch 0,0,1,1", "--swatch-mask a.png"] {
      outcome = run_command("add b.png -o pack {options}")
      expect outcome.exit_code == 2 and outcome.stderr.contains("need --limit")
    }

    expect read_file_bytes("pack/b.cwa") is none
  })
}

test "an older pack needs its settings stated, and then remembers them" with scenarios {
  options = "-e 1 --swatch 40,30,9,9"
  with_pack(options, () => {
    saved = bytes_at("pack/settings.cws")
    remove_file("pack/settings.cws")
    expect_refused(
      "add pink.png -o pack",
      "pack/settings.cws: it's missing, so give the pack's --limit and any swatches",
    )
    expect_refused(
      "add pink.png red.png -o pack -e 1 --swatch 0,0,96,64",
      "pack/red.cwa: it exists, and isn't this picture within the pack's settings",
    )

    expect run_command("add {each("pink", "red")}.png -o pack {options}").exit_code == 0
    expect bytes_at("pack/settings.cws") == saved
    expect run_command("add gray.png -o pack").exit_code == 0
  })
}

test "an older pack refuses a limit that none of its additions was made with" with scenarios {
  with_pictures(() => {
    expect run_command("pack {each("green.png", "red.png green.png")} -o pack -e 2").exit_code == 0
    remove_file("pack/settings.cws")
    for limit in [0, 1, 3, 255] {
      for pictures in ["blue.png", "green.png", "blue.png red.png"] {
        expect_refused(
          "add {pictures} -o pack -e {limit}",
          "pack/green.cwa: it was made with limit 2, and no addition with {limit}",
        )
      }
    }

    expect run_command("add blue.png -o pack -e 2").exit_code == 0
  })
}

test "pack doesn't lower an older pack's limit" with scenarios {
  with_tiny_pack(:older, () => {
    expect_refused(
      "pack b.png -o pack --limit 30",
      "pack/a.cwa: it was made with limit 0, and no addition with 30",
    )
  })
}

test "pack checks the limit of an older pack that shares, or that has no common part"
    with scenarios {
  with_pictures(() => {
    (pictures, gone) =
      each(("red.png green.png", "settings.cws"), ("green.png", "settings.cws common.cwc"))
    expect run_command("pack {pictures} -o pack -e 2").exit_code == 0
    for name in gone.words() { remove_file("pack/{name}") }
    expect_refused(
      "pack blue.png -o pack -e 9",
      "pack/green.cwa: it was made with limit 2, and no addition with 9",
    )

    expect run_command("pack {pictures} -o pack -e 2").exit_code == 0
  })
}

test "a junk addition doesn't stop pack, which then keeps to its limit" with scenarios {
  with_empty_disk(() => {
    expect run_command("sample -o pics --count 3 --width 60") == CommandResult {}
    write_file("old/common.cwc", "")
    write_file("old/junk.cwa", "junk")
    expect run_command("pack pics/sneaker-02.png -o old --limit 0").stdout.lines()[0]
      == "sneaker-02.cwa       1,237 bytes  independent, worst error 0"
    expect_refused(
      "pack pics/sneaker-03.png -o old --limit 30",
      "old/settings.cws: it exists, and isn't from this pack",
    )
    expect run_command("pack pics/sneaker-03.png -o old --limit 0").stdout.lines()[0]
      == "sneaker-03.cwa       1,462 bytes  independent, worst error 0"
  })
}

type Older = sound(u8) | damaged(u8) | missing

test "in a folder without settings, pack and add refuse the same limits, in the same words" (
  files: [Older; 3],
  stated: u8,
) with scenarios {
  set_time_limit(120s)
  with_tiny_pictures(() => {
    var limits = List<u8>()
    for folder in ["one", "two"] { write_file("{folder}/common.cwc", "") }
    for at, older in files {
      (limit, cut) = match older {
        :sound(limit) => (limit % 3, 0)
        :damaged(limit) => (limit % 3, 1)
        :missing => continue
      }

      file = addition.encode_independent(picture_at("a.png"), Tolerance.without_swatches(limit, 1))
      for folder in ["one", "two"] { write_file("{folder}/{at}.cwa", file[..file.size - cut]) }
      if older is :sound(_) { limits.push(limit) }
    }

    added = run_command("add b.png -o one -e {stated % 4}")
    before = all_files()
    packed = run_command("pack b.png -o two -e {stated % 4}")
    is_right = limits.is_empty() or limits.has(stated % 4)
    expect [added.exit_code, packed.exit_code] == if is_right { [0, 0] } else { [1, 1] }
    expect packed.stderr == added.stderr.replace("one/", "two/")
    expect is_right or all_files() == before
  })
}

test "an older pack of several limits takes any one of them" with scenarios {
  with_tiny_pictures(() => {
    for (name, limit) in [("x", 5), ("y", 0), ("z", 9)] {
      write_file("{name}.png", bytes_at("a.png"))
      expect run_command("pack {name}.png -o {name} -e {limit}").exit_code == 0
      write_file("pack/{name}.cwa", bytes_at("{name}/{name}.cwa"))
    }

    write_file("pack/common.cwc", "")
    expect_refused(
      "add b.png -o pack -e 3",
      "pack/x.cwa: it was made with limit 5, and no addition with 3",
    )

    stated: u8 = each(5, 0, 9)
    expect run_command("add b.png -o pack -e {stated}").exit_code == 0
    expect saved_settings().tolerance.limit == stated
  })
}

test "a file that isn't one of an older pack's sound additions says nothing of its limit"
    with scenarios {
  with_pack("-e 1", () => {
    expect run_command("pack red.png green.png blue.png -o other -e 7").exit_code == 0
    expect run_command("pack red.png -o alone -e 7").exit_code == 0
    (foreign, alone) = (bytes_at("other/red.cwa"), bytes_at("alone/red.cwa"))
    expect addition.is_shared(foreign)

    var altered = bytes_at("pack/red.cwa")
    altered[5] = 7
    write_file("pack/altered.cwa", altered)
    write_file("pack/another-pack.cwa", foreign)
    write_file("pack/bare.cwa", "")
    write_file("pack/cut-and-sealed.cwa", envelope.seal(copy alone[..40]))
    write_file("pack/a-folder.cwa/red.cwa", alone)
    write_file("pack/backup.old", alone)
    remove_file("pack/settings.cws")
    expect_refused(
      "add pink.png -o pack -e 7",
      "pack/blue.cwa: it was made with limit 1, and no addition with 7",
    )

    // With just those files left, any limit is believed.
    stated: u8 = each(1, 2, 7)
    if stated != 1 {
      for name in ["red", "green", "blue"] { remove_file("pack/{name}.cwa") }
    }

    expect run_command("add pink.png -o pack -e {stated}").exit_code == 0
    expect saved_settings().tolerance.limit == stated
  })
}

test "an older pack has a size, even if its common part is empty" with scenarios {
  with_pictures(() => {
    expect run_command("pack {each("red.png", "red.png green.png")} -o pack").exit_code == 0
    remove_file("pack/settings.cws")
    write_file("pack/broken.cwa", "CWA1")
    write_file("odd.png", png.encode(Picture.filled(2, 2, [0; 4])))
    expect_refused("add odd.png -o pack -e 3", "odd.png: it's 2x2, but the pack is 96x64")
    expect run_command("add blue.png -o pack -e 3").exit_code == 0
  })
}

test "an older pack whose common part has lost all its bytes is refused" with scenarios {
  with_pack("", () => {
    remove_file("pack/settings.cws")
    write_file("pack/common.cwc", "")
    expect_refused(
      "add pink.png -o pack -e 3",
      "pack/blue.cwa: it belongs with another common part, or else common.cwc is damaged, since it's empty",
    )
  })
}

test "two runs at once end as if one had come after the other" with scenarios {
  set_time_limit(120s)
  (age, second) = each(
    (Age.current, "add c.png b.png -o pack"),
    (Age.current, "add other/b.png -o pack"),
    (Age.current, "add other/C.png -o pack"),
    (Age.older, "add other/d.png -o pack -e 7"),
    (Age.older, "add other/d.png -o pack -e 0 --drop-hidden"),
    (Age.older, "add other/d.png -o pack"),
    (Age.older, "pack other/d.png -o pack -e 7"),
  )

  with_tiny_pack(age, () => {
    for name in ["b", "C", "d"] { write_file("other/{name}.png", bytes_at("a.png")) }
    check_concurrent("add b.png c.png -o pack -e 0", second)
  })
}

test "an add and the pack that makes its folder can run at once" with scenarios {
  (first, second) = ("pack a.png -o pack -e 0", "add b.png -o pack -e 7")
  with_tiny_pictures(() => {
    if each(false, true) {
      check_concurrent(first, second)
    } else {
      check_concurrent(second, first)
    }
  })
}

test "whatever fails, add changes nothing published, and a second run finishes" with scenarios {
  with_tiny_pack(each(Age.all), () => {
    names = ["a.cwa", "common.cwc", "settings.cws", "b.cwa", "c.cwa"]
    expect run_command("pack a.png b.png c.png -o finished -e 0").exit_code == 0
    whole = names.map(name => read_file_bytes("finished/{name}"))
    before = names.map(name => read_file_bytes("pack/{name}"))

    command = "add a.png b.png c.png -o pack -e 0"
    outcome = simulate(() => run_command(command))
    after = names.map(name => read_file_bytes("pack/{name}"))
    for at, file in after {
      expect file == whole[at] or (file == before[at] and outcome.exit_code != 0)
    }

    // Nothing is added until the settings are there.
    expect after == before or after[2] is not none

    expect run_command(command).exit_code == 0
    power_loss()
    expect names.map(name => read_file_bytes("pack/{name}")) == whole
  })
}

test "an addition that a second run found there survives a power cut" with scenarios {
  with_tiny_pack(:current, () => {
    faults = "error(Disk.sync_yielding, 2, failed(other)), late_power_loss(after_failed_sync, 1)"
    expect simulate(replay: faults, () => run_command("add b.png -o pack")).exit_code == 1
    expect run_command("add b.png -o pack").stdout.contains("already there")
    power_loss()
    expect read_file_bytes("pack/b.cwa") is not none
  })
}

test "add keeps to the saved limit and swatches, and knows which pictures are already there"
    with scenarios {
  with_empty_disk(() => {
    options = "--limit 1 --swatch 20,20,8,8"
    expect run_command("sample -o pics --count 3 --width 60") == CommandResult {}
    expect run_command("pack pics/sneaker-01.png -o pack {options}").stdout.lines() == [
      "sneaker-01.cwa       1,371 bytes  independent, worst error 1",
      "common.cwc               0 bytes  0 materials",
      "total                1,371 bytes  1 variant",
    ]

    expect_refused(
      "add pics/sneaker-02.png -o pack --limit 1",
      "pack/settings.cws: it has limit 1 and 64 swatch pixels, which the options don't match",
    )
    expect run_command("add pics/sneaker-02.png -o pack").stdout.lines() == [
      "sneaker-02.cwa       1,019 bytes  independent, worst error 1",
      "total                1,019 bytes  1 variant added",
    ]

    pictures = "pics/sneaker-03.png pics/sneaker-01.png pics/sneaker-02.png"
    expect run_command("add {pictures} -o pack {options}").stdout.lines() == [
      "sneaker-03.cwa       1,253 bytes  independent, worst error 1",
      "sneaker-01.cwa       1,371 bytes  independent, worst error 1, already there",
      "sneaker-02.cwa       1,019 bytes  independent, worst error 1, already there",
      "total                1,253 bytes  1 variant added",
    ]

    expect run_command("unpack pack/sneaker-03.cwa -o sneaker-02.png") == CommandResult {}
    expect_refused(
      "add sneaker-02.png -o pack",
      "pack/sneaker-02.cwa: it exists, and isn't this picture within the pack's settings",
    )
    expect_refused(
      "add pics/sneaker-02.png -o pics --limit 1",
      "\"pics/common.cwc\": no such file or folder",
    )
  })
}

test "packing an older pack again gives it its settings" with scenarios {
  with_tiny_pack(:older, () => {
    expect run_command("pack a.png -o pack -e 0").exit_code == 0
    expect run_command("add b.png -o pack").stdout.contains("worst error 0")
  })
}

test "add follows a saved --drop-hidden, also in deciding what's already there" with scenarios {
  with_cut_outs(() => {
    expect run_command("pack {three_in("masked")} -o pack --drop-hidden").exit_code == 0
    expect run_command("pack {three_in("blanked")} -o by-hand").exit_code == 0

    by_hand = run_command("add blanked/pink.png blanked/red.png blanked/blue.png -o by-hand")
    expect by_hand.stdout.count("already there") == 2
    expect run_command("add masked/pink.png masked/red.png blanked/blue.png -o pack") == by_hand
    expect bytes_at("pack/pink.cwa") == bytes_at("by-hand/pink.cwa")

    // A pack without the option still tells the two apart, and keeps what's hidden.
    expect_refused(
      "add masked/red.png -o by-hand",
      "by-hand/red.cwa: it exists, and isn't this picture within the pack's settings",
    )

    remove_file("by-hand/pink.cwa")
    expect run_command("add masked/pink.png -o by-hand").exit_code == 0
    expect run_command("unpack by-hand/pink.cwa -c by-hand/common.cwc -o out.png").exit_code == 0
    tolerance = Tolerance.without_swatches(3, 96 * 64)
    expect tolerance.check(picture_at("masked/pink.png"), picture_at("out.png")) == 3
  })
}

test "an added colorway's clear swatch keeps its color" with scenarios {
  with_cut_outs(() => {
    expect run_command("pack {three_in("masked")} -o pack --drop-hidden --swatch 2,0,3,1").exit_code
      == 0
    expect run_command("add masked/pink.png -o pack").exit_code == 0
    expect run_command("unpack pack/pink.cwa -c pack/common.cwc -o out.png") == CommandResult {}

    var wanted = picture_at("blanked/pink.png")
    wanted.pixels[2..5].copy_from(picture_at("masked/pink.png").pixels[2..5])
    swatches = List.filled_by(96 * 64, at => 2 <= at < 5)
    expect Tolerance { limit: 3, swatches }.check(wanted, picture_at("out.png")) == 3
  })
}

test "an older pack saves a stated --drop-hidden, unless a given picture's addition breaks it"
    with scenarios {
  with_cut_outs(() => {
    expect run_command("pack {three_in("masked")} -o pack").exit_code == 0
    remove_file("pack/settings.cws")
    expect_refused(
      "add masked/pink.png masked/red.png -o pack -e 3 --drop-hidden",
      "pack/red.cwa: it exists, and isn't this picture within the pack's settings",
    )

    expect run_command("add masked/pink.png -o pack -e 3 --drop-hidden").exit_code == 0
    expect saved_settings().drops_hidden
    expect run_command("add blanked/pink.png -o pack").stdout.contains("already there")
  })
}

test "a stated --drop-hidden needs --limit, and has to match the saved settings either way"
    with scenarios {
  with_empty_disk(() => {
    expect run_command("sample -o pics --count 3 --width 60") == CommandResult {}
    packing = "pack pics/sneaker-01.png pics/sneaker-02.png -o pack --limit 1"
    expect run_command("{packing} --drop-hidden").stdout.lines() == [
      "sneaker-01.cwa         648 bytes  shared, worst error 1",
      "sneaker-02.cwa         593 bytes  shared, worst error 1",
      "common.cwc             898 bytes  5 materials",
      "total                2,139 bytes  2 variants",
    ]

    expect_refused(packing, "pack/settings.cws: it exists, and isn't from this pack")
    expect_refused(
      "add pics/sneaker-03.png -o pack --limit 1",
      "pack/settings.cws: it has limit 1, 0 swatch pixels and --drop-hidden, which the options don't match",
    )

    outcome = run_command("add pics/sneaker-03.png -o pack --drop-hidden")
    expect outcome.exit_code == 2 and outcome.stderr.contains("--drop-hidden needs --limit")
    expect outcome.stdout == "" and read_file_bytes("pack/sneaker-03.cwa") is none

    pictures = "pics/sneaker-03.png pics/sneaker-01.png"
    expect run_command("add {pictures} -o pack --limit 1 --drop-hidden").stdout.lines() == [
      "sneaker-03.cwa       1,146 bytes  independent, worst error 1",
      "sneaker-01.cwa         648 bytes  shared, worst error 1, already there",
      "total                1,146 bytes  1 variant added",
    ]

    expect run_command("pack pics/sneaker-01.png -o plain").stdout.lines() == [
      "sneaker-01.cwa       1,018 bytes  independent, worst error 3",
      "common.cwc               0 bytes  0 materials",
      "total                1,018 bytes  1 variant",
    ]

    expect_refused(
      "add pics/sneaker-02.png -o plain --limit 3 --drop-hidden",
      "plain/settings.cws: it has limit 3, 0 swatch pixels and no --drop-hidden, which the options don't match",
    )
  })
}

// This file was published with alpha 252 at most of its pixels.
test "a published addition that's see-through is still already there" with scenarios {
  with_empty_disk(() => {
    write_file("old.png", golden_file("original.png"))
    write_file("pack/old.cwa", golden_file("independent.cwa"))
    write_file("pack/common.cwc", "")
    expect run_command("unpack pack/old.cwa -o out.png") == CommandResult {}
    expect picture_at("old.png").pixels[0][3] == 255 and picture_at("out.png").pixels[0][3] == 252
    expect run_command("add old.png -o pack -e 10").stdout.contains("already there")
  })
}

test "a colorway is opaque even where a published common part's logo isn't" with scenarios {
  with_empty_disk(() => {
    for name in ["common.cwc", "plain.cwa"] {
      write_file("pack/{name}", golden_file("tagged/{name}"))
    }

    expect run_command("unpack pack/plain.cwa -c pack/common.cwc -o old.png") == CommandResult {}
    var opaque = picture_at("old.png")
    expect opaque.pixels.count(pixel => pixel[3] == 252) > 300
    for edit pixel in opaque.pixels {
      if pixel[3] == 252 { pixel[3] = 255 }
    }

    write_file("new.png", png.encode(opaque))
    expect run_command("add new.png -o pack -e 4").stdout.contains(" shared, ")
    expect run_command("unpack pack/new.cwa -c pack/common.cwc -o out.png") == CommandResult {}
    for at, pixel in picture_at("out.png").pixels {
      if opaque.pixels[at][3] == 255 { expect pixel[3] == 255 }
    }
  })
}
