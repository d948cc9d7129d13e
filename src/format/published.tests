// Pins both versions of the format. Writing and reading share their code, so a round trip can't
// notice that the format has changed.
//
// If a test here fails, packs that shops have published no longer decode as they did. Don't change
// a fingerprint or a file in golden/. Give the new format new magic bytes instead.
import codec
import random
import sha256
import ../color_chunks { Kind }
import ../picture { Picture }
import ../tolerance { Tolerance }
import ./addition
import ./coder { Reader, Writer }
import ./common { Cell, Layout, Tone }
import ./mixing { Mixing }
import ./patches
import ./ramp { Ramp, ShadeCount }
import ./settings { Settings }

fn fingerprint(bytes: [u8]) -> Text { codec.hex(sha256.sha256(bytes)[..8]) }

fn bytes_of(image: Picture) -> List<u8> { image.pixels.flat_map(pixel => copy pixel[..]) }

// Packs that the program made. `cut_out` and `lossless` have soft alpha, and mix levels. `lit` has
// grain, and mixes light. All but `lossless` have a swatch.
const golden = embed "golden/"

pub fn golden_file(path: Str) -> List<u8> {
  copy (golden.first_where(((name, _)) => name == path) else panic("there's no {path}")).1
}

// Returns the picture's size, and the fingerprint of its pixels.
fn unpacked(folder: Str, name: Str) -> Text {
  shared = common.decode(golden_file("{folder}common.cwc"))
  image = addition.decode(golden_file("{folder}{name}.cwa"), shared)
  "{image.width}x{image.height} {fingerprint(bytes_of(image))}"
}

test unpacked {
  "cut_out/", "independent" => "61x43 8792b2dd364c5df3"
  "cut_out/", "plain"       => "61x43 1da60915a460aa28"
  "cut_out/", "printed"     => "61x43 c8f241d097bd56c3"
  "", "independent"         => "36x24 e9474102c7d70594"
  "lit/", "printed"         => "100x67 75e35c052586f0cf"
  "lossless/", "printed"    => "61x43 8e3f1439eb0b2f48"
  "", "shared"              => "36x24 c767a77d881c810d"
}

// `tagged` is of the second version. Its overlay has a logo with soft alpha and a swatch.
test "a pack with an overlay and color chunks has the same pixels and chunks" {
  (name, pixels, kinds, contents) = each(
    ("plain", "3ccb51004ec4569c", "cICP iCCP gAMA", "0f0fad7384f24682"),
    ("printed", "1ff991ae1f80d147", "iCCP sRGB gAMA", "fc768cff43b6b58a"),
    ("independent", "a01a6f5f6f5dc0e5", "cICP cHRM", "742fa3c454fab3c6"),
  )

  expect unpacked("tagged/", name) == "61x41 {pixels}"

  shared = common.decode(golden_file("tagged/common.cwc"))
  chunks = addition.decode(golden_file("tagged/{name}.cwa"), shared).color_chunks.contents
  found = Kind.all.filter(kind => chunks[Int(kind)] is not none)
  expect found.map(kind => kind.chunk_name).join(" ") == kinds
  expect fingerprint(chunks.flat_map(chunk => chunk else [])) == contents
}

// Real packs use little of what the format allows, so the other tests draw from all of it.

fn random_bytes(edit rng: random.Rng, size: Int) -> List<u8> {
  List.filled_by(size, _ => u8(rng.below(256)))
}

fn random_tone(edit rng: random.Rng, materials: [ShadeCount]) -> Tone {
  material = rng.below(materials.size)
  Tone { material: u8(material), shade: u8(rng.below(materials[material])) }
}

// Most cells are a neighbor's with a small change, so that every kind of neighborhood occurs.
fn random_layout(seed: Int) -> Layout {
  var rng = random.new(seed), cells = List<Cell>()
  materials = List.filled_by([32, 1, 3, 7][seed % 4], _ => ShadeCount(rng.below(256) + 1))
  (width, height) = [(41, 30), (1, 40), (40, 1)][seed % 3]
  for at in 0..width * height {
    var cell = Cell {
      ..cells.get(at - [1, width][rng.below(2)]) else Cell {},
      share: 0,
      second: Tone {},
    }

    if rng.below(12) == 0 { cell.tone = random_tone(edit rng, materials) }

    reach = 1 << (at / width % 8)
    shade = cell.tone.shade + rng.between(-reach, reach)
    cell.tone.shade = u8(shade.clamp(0, materials[cell.tone.material] - 1))
    if rng.below(5) == 0 { cell.alpha = u8(rng.below(256)) }
    if rng.below(4) == 0 {
      cell.share = u8(rng.between(-30, 285).clamp(1, 255))
      cell.second = random_tone(edit rng, materials)
    }

    cells.push(cell)
  }

  Layout { width, height, materials, cells, mixing: [Mixing.levels, :light][seed / 6 % 2] }
}

fn random_ramps(materials: [ShadeCount], seed: Int) -> List<Ramp> {
  var rng = random.new(seed)
  materials.map(shades => Ramp {
    stops: List.filled_by(ramp.stop_count(shades), _ => {
      [u8(rng.below(256)), u8(rng.below(256)), u8(120 + rng.below(3))]
    }),
  })
}

test "a layout has the same bytes, and paints the same picture" {
  var files = List<u8>(), painted = List<u8>()
  for seed in 0..12 {
    layout = random_layout(seed)
    file = common.encode(layout)
    expect common.decode(file).layout == layout
    files.extend(file)
    painted.extend(bytes_of(layout.paint(random_ramps(layout.materials, seed))))
  }

  expect fingerprint(files) == "7f41720d26539bb6"
  expect fingerprint(painted) == "7bc0807b27b2a506"
}

test "a ramp of any length has the same bytes and colors" {
  materials = List.filled_by(ramp.max_shades, at => ShadeCount(at + 1))
  ramps = random_ramps(materials, 1)

  var writer = Writer([]), colors = List<u8>()
  _ = ramp.code_ramps(edit writer, materials, ramps)
  for at, shades in materials {
    for shade in 0..shades { colors.extend(ramps[at].color_at(shade, shades)) }
  }

  expect fingerprint(writer.finish()) == "705500555ee551a6"
  expect fingerprint(colors) == "b6063074f3929ef7"
}

test "settings have the same bytes" {
  var rng = random.new(1), files = List<u8>()
  for percent in [0, 2, 50, 100] {
    swatches = List.filled_by(41 * 30, _ => rng.below(100) < percent)
    chosen = Settings { width: 41, height: 30, tolerance: Tolerance { limit: 7, swatches } }
    files.extend(settings.encode(chosen, golden_file("common.cwc")))
  }

  expect fingerprint(files) == "a9bd124552206a6d"
}

// These files were worked out apart from the program.
test "only the second version of the settings drops hidden color" {
  (drops_hidden, hex) = each(
    (false, "435753310000000000000000070003000205c6d730"),
    (true, "435753320000000000000000070003000279a7f2eb"),
  )

  chosen = Settings {
    width: 3,
    height: 2,
    tolerance: Tolerance.without_swatches(7, 6),
    drops_hidden,
  }

  expect codec.hex(settings.encode(chosen, [])) == hex
}

// The table of light is worked out in floats, so another compiler could change it too.
test "every pair of levels mixes to the same level" {
  var mixed = List<u8>()
  for mixing in [Mixing.levels, :light] {
    for pair in 0..256 * 256 {
      for share in [255, pair % 251] {
        mixed.push(mixing.mix(u8(pair / 256), u8(pair % 256), u8(share)))
      }
    }
  }

  expect fingerprint(mixed) == "989fa2a2b71dda4b"
}

// Any bytes are valid patches. The writer's choice of modes isn't pinned, and is free to improve.
test "any patches change a picture in the same way" {
  var patched = List<u8>()
  for seed in 0..48 {
    var rng = random.new(seed), canvas = Picture.filled(21 + seed % 5, 35, [0; 4])
    roughness = [1, 4, 30, 256][seed % 4]
    for edit pixel in canvas.pixels {
      for edit level in pixel { level = u8(128 - roughness / 2 + rng.below(roughness)) }
    }

    stream = random_bytes(edit rng, 4000)
    var reader = Reader(stream)
    patches.read(edit reader, u8([0, 1, 3, 10, 40, 255][seed / 8]), edit canvas)
    patched.extend(bytes_of(canvas))
  }

  expect fingerprint(patched) == "980cc719167359ca"
}
