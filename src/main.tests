// These tests run the real main on a simulated machine. The helpers come first, and packing.tests,
// adding.tests and folder.tests use them too.
import crc
import random
import server/scenarios {
  CommandResult, check_all_or_nothing, main_host, read_file_bytes, remove_file, run_command,
  write_file,
}

fn with_empty_disk(scene: fn()) { scenarios.run(main, autostart: false, scene) }

// Starts with three small colorways: red.png, green.png and blue.png.
fn with_pictures(scene: fn()) {
  with_empty_disk(() => {
    sneaker = Sneaker(96)
    for number, name in ["red", "green", "blue"] {
      write_file("{name}.png", png.encode(sneaker.colorway(number)))
    }

    scene()
  })
}

// Red, green and blue are in a pack, with these options. pink.png and gray.png aren't yet.
fn with_pack(options: Str, scene: fn()) {
  with_pictures(() => {
    write_file("pink.png", png.encode(Sneaker(96).colorway(3)))
    write_file("gray.png", png.encode(Sneaker(96).colorway(4)))
    expect run_command("pack red.png green.png blue.png -o pack {options}").exit_code == 0
    scene()
  })
}

// Starts with a.png and b.png, which have one pixel each.
fn with_tiny_pictures(scene: fn()) {
  with_empty_disk(() => {
    write_file("a.png", png.encode(Picture.filled(1, 1, [10; 4])))
    write_file("b.png", png.encode(Picture.filled(1, 1, [99; 4])))
    scene()
  })
}

// An older pack is from before there was a settings.cws.
type Age = current | older

// a.png is in a pack, and b.png and c.png aren't yet.
fn with_tiny_pack(age: Age, scene: fn()) {
  with_tiny_pictures(() => {
    write_file("c.png", png.encode(Picture.filled(1, 1, [200; 4])))
    expect run_command("pack a.png -o pack -e 0").exit_code == 0
    if age is :older { remove_file("pack/settings.cws") }
    scene()
  })
}

// Writes NAME.png in two folders. In masked/, a noisy backdrop is still there under the clear
// pixels, and in blanked/ it isn't. Each colorway is cut out a little differently.
fn write_cut_out(name: Str, number: Size) {
  var rng = random.new(number), masked = Sneaker(96).colorway(number)
  masked.color_chunks.contents[0] = [12, 13, 0, 1]
  var blanked = copy masked
  for at in 0..96 * 64 {
    edge = 10 + number
    if at % 96 > edge { continue }
    noise = [u8(rng.below(256)), u8(rng.below(256)), u8(rng.below(256)), u8(Int(at % 96 == edge))]
    masked.pixels[at] = noise
    blanked.pixels[at] = if at % 96 == edge { noise } else { [0; 4] }
  }

  write_file("masked/{name}.png", png.encode(masked))
  write_file("blanked/{name}.png", png.encode(blanked))
}

// Starts with red.png, green.png, blue.png and pink.png, in masked/ and in blanked/.
fn with_cut_outs(scene: fn()) {
  with_empty_disk(() => {
    for number, name in ["red", "green", "blue", "pink"] { write_cut_out(name, number) }
    scene()
  })
}

fn three_in(folder: Str) -> Text { "{folder}/red.png {folder}/green.png {folder}/blue.png" }

fn bytes_at(path: Str) -> List<u8> { read_file_bytes(path) else panic("no {path}") }

fn picture_at(path: Str) -> Picture { png.decode(bytes_at(path)) }

fn saved_settings() -> Settings {
  settings.decode(bytes_at("pack/settings.cws"), bytes_at("pack/common.cwc"))
}

// Returns the files that a pack of the tiny pictures would have.
fn contents_of(folder: Str) -> List<List<u8>?> {
  ["a.cwa", "b.cwa", "common.cwc", "settings.cws"].map(name => read_file_bytes("{folder}/{name}"))
}

fn all_files() -> Map<Text, List<u8>> { main_host().edit_disk(disk => copy disk.files) }

fn printed(lines: [Str]) -> CommandResult { CommandResult { stdout: "{lines.join("\n")}\n" } }

fn refusal(message: Str) -> CommandResult {
  CommandResult { exit_code: 1, stderr: "colorway: {message}\n" }
}

fn expect_refused(command: Str, message: Str) {
  before = all_files()
  expect run_command(command) == refusal(message)
  is_unchanged = all_files() == before
  expect is_unchanged
}

fn png_chunk(name: Str, contents: [u8]) -> List<u8> {
  chunk = concat([name, contents])
  concat([u32(contents.size).be_bytes(), chunk, crc.crc32(0, chunk).be_bytes()])
}

// Returns the PNG file with one more chunk, right after its header.
fn with_chunk(file: [u8], name: Str, contents: [u8]) -> List<u8> {
  concat([file[..33], png_chunk(name, contents), file[33..]])
}

// All the commands, one after another.

test "a shop packs six colorways, adds two, and unpacks one with just its own common part"
    with scenarios {
  set_time_limit(120s)
  with_empty_disk(() => {
    expect run_command("sample -o pics --count 8 --width 120") == CommandResult {}
    names = List.filled_by(8, at => "pics/sneaker-0{at + 1}.png")
    options = "--limit 20 --swatch 10,20,100,48"
    expect run_command("pack {names[..6].join(" ")} -o shop {options}") == printed([
      "sneaker-01.cwa       1,700 bytes  shared, worst error 20",
      "sneaker-02.cwa       1,361 bytes  shared, worst error 20",
      "sneaker-03.cwa       2,064 bytes  shared, worst error 20",
      "sneaker-04.cwa       1,437 bytes  shared, worst error 20",
      "sneaker-05.cwa       2,421 bytes  shared, worst error 20",
      "sneaker-06.cwa       1,963 bytes  shared, worst error 20",
      "common.cwc           2,669 bytes  11 materials",
      "total               13,615 bytes  6 variants",
    ])

    expect run_command("add {names[7]} {names[1]} {names[6]} -o shop") == printed([
      "sneaker-08.cwa       2,529 bytes  shared, worst error 20",
      "sneaker-02.cwa       1,361 bytes  shared, worst error 20, already there",
      "sneaker-07.cwa       1,598 bytes  shared, worst error 20",
      "total                4,127 bytes  2 variants added",
    ])

    expect run_command("show shop/common.cwc -o found") == CommandResult {}
    for image in ["materials", "shading"].map(name => picture_at("found/{name}.png")) {
      expect (image.width, image.height) == (120, 80)
    }

    expect_refused(
      "unpack shop/sneaker-07.cwa -o back.png",
      "shop/sneaker-07.cwa: it needs its pack's common part, which --common names",
    )

    expect run_command("pack {names.join(" ")} -o other") == printed([
      "sneaker-01.cwa         265 bytes  shared, worst error 3",
      "sneaker-02.cwa         234 bytes  shared, worst error 3",
      "sneaker-03.cwa         558 bytes  shared, worst error 3",
      "sneaker-04.cwa         457 bytes  shared, worst error 3",
      "sneaker-05.cwa         415 bytes  shared, worst error 3",
      "sneaker-06.cwa         325 bytes  shared, worst error 3",
      "sneaker-07.cwa         238 bytes  shared, worst error 3",
      "sneaker-08.cwa         588 bytes  shared, worst error 3",
      "common.cwc           2,478 bytes  10 materials",
      "total                5,558 bytes  8 variants",
    ])

    expect_refused(
      "unpack shop/sneaker-07.cwa --common other/common.cwc -o back.png",
      "shop/sneaker-07.cwa: it belongs with another common part",
    )

    expect run_command("unpack shop/sneaker-07.cwa --common shop/common.cwc -o back.png")
      == CommandResult {}
    swatches = List.filled_by(120 * 80, at => 10 <= at % 120 < 110 and 20 <= at / 120 < 68)
    expect Tolerance { limit: 20, swatches }.check(picture_at(names[6]), picture_at("back.png"))
      == 20
  })
}

// Rule: `unpack` refuses a file that's damaged or from another pack, and names it.

test "a shared variant is refused without its own common part" with scenarios {
  with_pictures(() => {
    expect run_command("pack red.png green.png blue.png -o pack -e 0").stdout.contains("shared")
    expect run_command("pack red.png green.png blue.png -o other -e 1").exit_code == 0
    expect run_command("unpack pack/red.cwa -o out.png")
      == refusal("pack/red.cwa: it needs its pack's common part, which --common names")
    expect run_command("unpack pack/red.cwa -c other/common.cwc -o out.png")
      == refusal("pack/red.cwa: it belongs with another common part")
    expect run_command("unpack pack/red.cwa -c pack/red.cwa -o out.png")
      == refusal("pack/red.cwa: it isn't a common part, or is from another version")
    expect read_file_bytes("out.png") is none
  })
}

test "a damaged file is refused by name, and no picture is written" with scenarios {
  name = each("pack/red.cwa", "pack/common.cwc")
  with_pictures(() => {
    expect run_command("pack red.png green.png blue.png -o pack -e 0").exit_code == 0
    var file = bytes_at(name)
    file[file.size / 2] ^= 1
    write_file(name, file)
    expect run_command("unpack pack/red.cwa -c pack/common.cwc -o out.png")
      == refusal("{name}: it's damaged")
    expect read_file_bytes("out.png") is none
  })
}

test "a common part that has lost all its bytes is the file that's blamed" with scenarios {
  with_pictures(() => {
    expect run_command("pack red.png green.png blue.png -o pack -e 0").exit_code == 0
    write_file("pack/common.cwc", "")
    expect run_command("unpack pack/red.cwa -c pack/common.cwc -o out.png")
      == refusal("pack/common.cwc: it's empty, so it's damaged or from another pack")
  })
}

test "a file that's cut short anywhere is the one that's named" with scenarios {
  name = each("pack/red.cwa", "pack/common.cwc")
  with_pictures(() => {
    expect run_command("pack red.png green.png blue.png -o pack -e 0").exit_code == 0
    whole = bytes_at(name)
    for size in 0..whole.size {
      if 32 < size < whole.size - 8 and size % 97 != 0 { continue }
      write_file(name, whole[..size])
      outcome = run_command("unpack pack/red.cwa -c pack/common.cwc -o out.png")
      expect outcome.exit_code == 1 and outcome.stderr.starts_with("colorway: {name}: ")
    }

    expect read_file_bytes("out.png") is none
  })
}

// Rule: `unpack` replaces no file, and leaves none half written.

test "unpack never replaces a file" with scenarios {
  with_pictures(() => {
    original = read_file_bytes("red.png")
    expect run_command("pack red.png -o pack").exit_code == 0
    expect run_command("unpack pack/red.cwa -o red.png").exit_code == 1
    expect read_file_bytes("red.png") == original
  })
}

test "whatever fails, unpack writes all of the picture or none" with scenarios {
  with_tiny_pictures(() => {
    expect run_command("pack a.png -o pack").exit_code == 0
    check_all_or_nothing("unpack pack/a.cwa -o out.png")
  })
}

// What `show` and `sample` draw.

test "show draws the materials and the shading" with scenarios {
  with_pictures(() => {
    expect run_command("pack red.png green.png blue.png -o pack -e 0").exit_code == 0
    expect run_command("show pack/common.cwc -o look") == CommandResult {}
    expect picture_at("look/materials.png").width == 96
    expect picture_at("look/materials.png") != picture_at("look/shading.png")

    expect run_command("pack red.png -o alone").exit_code == 0
    expect run_command("show alone/common.cwc -o none")
      == refusal("alone/common.cwc: it's empty, since no variant shares")
  })
}

test "show draws the overlay as it is" with scenarios {
  with_pictures(() => {
    for name in ["red.png", "green.png", "blue.png"] {
      var image = picture_at(name)
      image.pixels[0] = [200, 0, 90, 255]
      write_file(name, png.encode(image))
    }

    expect run_command("pack red.png green.png blue.png -o pack -e 0").exit_code == 0
    expect run_command("show pack/common.cwc -o look") == CommandResult {}
    expect picture_at("look/materials.png").pixels[0] == [200, 0, 90, 255]
    expect picture_at("look/shading.png").pixels[0] == [200, 0, 90, 255]
  })
}

test "sample draws different colorways, and replaces no file" with scenarios {
  with_empty_disk(() => {
    expect run_command("sample -o in --count 2 --width 30") == CommandResult {}
    expect picture_at("in/sneaker-01.png").height == 20
    expect picture_at("in/sneaker-01.png") != picture_at("in/sneaker-02.png")
    expect run_command("sample -o in --count 1 --width 9").exit_code == 1
    expect picture_at("in/sneaker-01.png").height == 20
  })
}

test "sample draws as many colorways as it allows" with scenarios {
  with_empty_disk(() => {
    expect run_command("sample -o in --count 999 --width 1") == CommandResult {}
    expect picture_at("in/sneaker-999.png").width == 1
  })
}
