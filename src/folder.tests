// A pack's settings, and older packs that have none. The helpers are in main.tests.
import server/scenarios { CommandResult, read_file_bytes, remove_file, run_command, write_file }

// Rule: a pack remembers its settings, and `pack` refuses to change them.

test "a pack remembers its size, limit and swatches" with scenarios {
  with_pictures(() => {
    expect run_command("pack red.png green.png blue.png -o pack -e 1 --swatch 2,1,3,1").exit_code
      == 0
    swatches = List.filled_by(96 * 64, at => 98 <= at <= 100)
    expect saved_settings()
      == Settings { width: 96, height: 64, tolerance: Tolerance { limit: 1, swatches } }
  })
}

test "pack refuses a folder that has other settings, and saves nothing" with scenarios {
  with_tiny_pictures(() => {
    expect run_command("pack a.png -o pack").exit_code == 0
    before = contents_of("pack")
    expect run_command("pack b.png -o pack {each("-e 2", "--swatch 0,0,1,1")}")
      == refusal("pack/settings.cws: it exists, and isn't from this pack")
    expect contents_of("pack") == before
  })
}

test "--drop-hidden is one of the settings, even if no pixel is clear" with scenarios {
  (first, second) = each(("", " --drop-hidden"), (" --drop-hidden", ""))
  with_tiny_pictures(() => {
    expect run_command("pack a.png -o pack{first}").exit_code == 0
    before = contents_of("pack")
    expect run_command("pack a.png b.png -o pack{second}")
      == refusal("pack/settings.cws: it exists, and isn't from this pack")
    expect contents_of("pack") == before
    expect run_command("pack a.png b.png -o pack{first}").exit_code == 0
  })
}

// Rule: settings that `add` is given need a limit, and have to match the saved ones.

test "swatch options without a limit are a wrong command line" with scenarios {
  with_tiny_pictures(() => {
    expect run_command("pack a.png -o pack --swatch 0,0,1,1").exit_code == 0
    for options in ["--swatch 0,0,1,1", "--swatch-mask a.png"] {
      outcome = run_command("add b.png -o pack {options}")
      expect outcome.exit_code == 2 and outcome.stderr.contains("need --limit")
    }

    expect read_file_bytes("pack/b.cwa") is none
  })
}

test "stated settings have to come to just the saved limit and swatch pixels" with scenarios {
  with_pack("-e 1 --swatch 4,0,2,1", () => {
    for options in [
      "-e 1",
      "-e 2 --swatch 4,0,2,1",
      "-e 1 --swatch 5,0,2,1",
      "-e 1 --swatch 4,0,3,1",
    ] {
      expect_refused(
        "add pink.png -o pack {options}",
        "pack/settings.cws: it has limit 1 and 2 swatch pixels, which the options don't match",
      )
    }

    var mask = Picture.filled(96, 64, [0; 4])
    write_file("mask.png", png.encode(mask))
    marks = "--swatch 4,0,1,1 --swatch-mask mask.png"
    expect_refused(
      "add pink.png -o pack -e 1 {marks}",
      "mask.png: it marks nothing, since black and clear pixels aren't marks",
    )

    mask.pixels[5] = [255; 4]
    write_file("mask.png", png.encode(mask))
    expect run_command("add pink.png -o pack -e 1 {marks}").exit_code == 0
  })
}

test "a stated --drop-hidden needs --limit, and has to match the saved settings either way"
    with scenarios {
  with_empty_disk(() => {
    expect run_command("sample -o pics --count 3 --width 60") == CommandResult {}
    packing = "pack pics/sneaker-01.png pics/sneaker-02.png -o pack --limit 1"
    expect run_command("{packing} --drop-hidden").stdout.lines() == [
      "sneaker-01.cwa         648 bytes  shared, worst error 1",
      "sneaker-02.cwa         593 bytes  shared, worst error 1",
      "common.cwc             898 bytes  5 materials",
      "total                2,139 bytes  2 variants",
    ]

    expect_refused(packing, "pack/settings.cws: it exists, and isn't from this pack")
    expect_refused(
      "add pics/sneaker-03.png -o pack --limit 1",
      "pack/settings.cws: it has limit 1, 0 swatch pixels and --drop-hidden, which the options don't match",
    )

    outcome = run_command("add pics/sneaker-03.png -o pack --drop-hidden")
    expect outcome.exit_code == 2 and outcome.stderr.contains("--drop-hidden needs --limit")
    expect outcome.stdout == "" and read_file_bytes("pack/sneaker-03.cwa") is none

    pictures = "pics/sneaker-03.png pics/sneaker-01.png"
    expect run_command("add {pictures} -o pack --limit 1 --drop-hidden").stdout.lines() == [
      "sneaker-03.cwa       1,146 bytes  independent, worst error 1",
      "sneaker-01.cwa         648 bytes  shared, worst error 1, already there",
      "total                1,146 bytes  1 variant added",
    ]

    expect run_command("pack pics/sneaker-01.png -o plain").stdout.lines() == [
      "sneaker-01.cwa       1,018 bytes  independent, worst error 3",
      "common.cwc               0 bytes  0 materials",
      "total                1,018 bytes  1 variant",
    ]

    expect_refused(
      "add pics/sneaker-02.png -o plain --limit 3 --drop-hidden",
      "plain/settings.cws: it has limit 3, 0 swatch pixels and no --drop-hidden, which the options don't match",
    )
  })
}

// Rule: an older pack takes the settings that `add` is given, unless its files disagree.

test "an older pack needs its settings stated, and then remembers them" with scenarios {
  options = "-e 1 --swatch 40,30,9,9"
  with_pack(options, () => {
    saved = bytes_at("pack/settings.cws")
    remove_file("pack/settings.cws")
    expect_refused(
      "add pink.png -o pack",
      "pack/settings.cws: it's missing, so give the pack's --limit and any swatches",
    )
    expect_refused(
      "add pink.png red.png -o pack -e 1 --swatch 0,0,96,64",
      "pack/red.cwa: it exists, and isn't this picture within the pack's settings",
    )

    expect run_command("add {each("pink", "red")}.png -o pack {options}").exit_code == 0
    expect bytes_at("pack/settings.cws") == saved
    expect run_command("add gray.png -o pack").exit_code == 0
  })
}

test "an older pack saves a stated --drop-hidden, unless a given picture's addition breaks it"
    with scenarios {
  with_cut_outs(() => {
    expect run_command("pack {three_in("masked")} -o pack").exit_code == 0
    remove_file("pack/settings.cws")
    expect_refused(
      "add masked/pink.png masked/red.png -o pack -e 3 --drop-hidden",
      "pack/red.cwa: it exists, and isn't this picture within the pack's settings",
    )

    expect run_command("add masked/pink.png -o pack -e 3 --drop-hidden").exit_code == 0
    expect saved_settings().drops_hidden
    expect run_command("add blanked/pink.png -o pack").stdout.contains("already there")
  })
}

test "an older pack has a size, even if its common part is empty" with scenarios {
  with_pictures(() => {
    expect run_command("pack {each("red.png", "red.png green.png")} -o pack").exit_code == 0
    remove_file("pack/settings.cws")
    write_file("pack/broken.cwa", "CWA1")
    write_file("odd.png", png.encode(Picture.filled(2, 2, [0; 4])))
    expect_refused("add odd.png -o pack -e 3", "odd.png: it's 2x2, but the pack is 96x64")
    expect run_command("add blue.png -o pack -e 3").exit_code == 0
  })
}

test "an older pack whose common part has lost all its bytes is refused" with scenarios {
  with_pack("", () => {
    remove_file("pack/settings.cws")
    write_file("pack/common.cwc", "")
    expect_refused(
      "add pink.png -o pack -e 3",
      "pack/blue.cwa: it belongs with another common part, or else common.cwc is damaged, since it's empty",
    )
  })
}

// Rule: an older pack's limit has to be one that a sound addition was made with.

test "an older pack refuses a limit that none of its additions was made with" with scenarios {
  with_pictures(() => {
    expect run_command("pack {each("green.png", "red.png green.png")} -o pack -e 2").exit_code == 0
    remove_file("pack/settings.cws")
    for limit in [0, 1, 3, 255] {
      for pictures in ["blue.png", "green.png", "blue.png red.png"] {
        expect_refused(
          "add {pictures} -o pack -e {limit}",
          "pack/green.cwa: it was made with limit 2, and no addition with {limit}",
        )
      }
    }

    expect run_command("add blue.png -o pack -e 2").exit_code == 0
  })
}

test "an older pack of several limits takes any one of them" with scenarios {
  with_tiny_pictures(() => {
    for (name, limit) in [("x", 5), ("y", 0), ("z", 9)] {
      write_file("{name}.png", bytes_at("a.png"))
      expect run_command("pack {name}.png -o {name} -e {limit}").exit_code == 0
      write_file("pack/{name}.cwa", bytes_at("{name}/{name}.cwa"))
    }

    write_file("pack/common.cwc", "")
    expect_refused(
      "add b.png -o pack -e 3",
      "pack/x.cwa: it was made with limit 5, and no addition with 3",
    )

    stated: u8 = each(5, 0, 9)
    expect run_command("add b.png -o pack -e {stated}").exit_code == 0
    expect saved_settings().tolerance.limit == stated
  })
}

test "a file that isn't one of an older pack's sound additions says nothing of its limit"
    with scenarios {
  with_pack("-e 1", () => {
    expect run_command("pack red.png green.png blue.png -o other -e 7").exit_code == 0
    expect run_command("pack red.png -o alone -e 7").exit_code == 0
    (foreign, alone) = (bytes_at("other/red.cwa"), bytes_at("alone/red.cwa"))
    expect addition.is_shared(foreign)

    var altered = bytes_at("pack/red.cwa")
    altered[5] = 7
    write_file("pack/altered.cwa", altered)
    write_file("pack/another-pack.cwa", foreign)
    write_file("pack/bare.cwa", "")
    write_file("pack/cut-and-sealed.cwa", envelope.seal(copy alone[..40]))
    write_file("pack/a-folder.cwa/red.cwa", alone)
    write_file("pack/backup.old", alone)
    remove_file("pack/settings.cws")
    expect_refused(
      "add pink.png -o pack -e 7",
      "pack/blue.cwa: it was made with limit 1, and no addition with 7",
    )

    // With just those files left, any limit is believed.
    stated: u8 = each(1, 2, 7)
    if stated != 1 {
      for name in ["red", "green", "blue"] { remove_file("pack/{name}.cwa") }
    }

    expect run_command("add pink.png -o pack -e {stated}").exit_code == 0
    expect saved_settings().tolerance.limit == stated
  })
}

type Older = sound(u8) | damaged(u8) | missing

test "in a folder without settings, pack and add refuse the same limits, in the same words" (
  files: [Older; 3],
  stated: u8,
) with scenarios {
  set_time_limit(120s)
  with_tiny_pictures(() => {
    var limits = List<u8>()
    for folder in ["one", "two"] { write_file("{folder}/common.cwc", "") }
    for at, older in files {
      (limit, cut) = match older {
        :sound(limit) => (limit % 3, 0)
        :damaged(limit) => (limit % 3, 1)
        :missing => continue
      }

      file = addition.encode_independent(picture_at("a.png"), Tolerance.without_swatches(limit, 1))
      for folder in ["one", "two"] { write_file("{folder}/{at}.cwa", file[..file.size - cut]) }
      if older is :sound(_) { limits.push(limit) }
    }

    added = run_command("add b.png -o one -e {stated % 4}")
    before = all_files()
    packed = run_command("pack b.png -o two -e {stated % 4}")
    is_right = limits.is_empty() or limits.has(stated % 4)
    expect [added.exit_code, packed.exit_code] == if is_right { [0, 0] } else { [1, 1] }
    expect packed.stderr == added.stderr.replace("one/", "two/")
    expect is_right or all_files() == before
  })
}
