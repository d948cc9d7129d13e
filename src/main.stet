// The command line. Only this module touches files.
import cli
import cores
import io
import printf
import system
import ./format/addition
import ./format/common { Common }
import ./format/envelope
import ./format/settings { Settings }
import ./hidden
import ./packer { Pack, Packed }
import ./picture { Picture, Side }
import ./png/png
import ./portrait
import ./sample { Sneaker }
import ./swatches { Rectangle }
import ./tolerance { Tolerance, is_faithful, keeps_opacity }

part adding

// Files are only ever read or newly made, so none is replaced or removed.
claim never uses files except [
  io.read,
  io.exists,
  io.list_names,
  io.save_new,
  io.make_folders,
  io.lock,
  io.sync,
]

const common_name = "common.cwc"
const settings_name = "settings.cws"

// Stores a product's color variants as one common part and a small addition for each.
type Command =
  | pack(pictures: PictureFiles, PackOptions)  // pack aligned PNG pictures of one product
  | add(pictures: PictureFiles, AddOptions)  // add more colorways to a pack
  | unpack(addition: cli.File, UnpackOptions)  // decode one variant
  | show(common: cli.File, ShowOptions)  // draw a common part's materials and shading
  | sample(SampleOptions)  // draw a sneaker in many colors, to try the packer on

type PictureFiles = List<cli.File> where it.size > 0

data PackOptions {
  out: cli.File,            // the folder for the pack
  limit: u8 = 3,            // how many levels of 255 any channel of any pixel may be off by
  swatch: List<Rectangle>,  // keep this rectangle exact
  swatch_mask: cli.File?,   // keep exact each pixel that isn't black or clear in this picture
  drop_hidden: Bool,        // take each pixel whose alpha is 0 as clear black, unless it's a swatch
}

data AddOptions {
  out: cli.File,            // the pack's folder
  limit: u8?,               // the pack's limit, which is only needed if it has no settings.cws
  swatch: List<Rectangle>,  // with --limit, a rectangle that the pack keeps exact
  swatch_mask: cli.File?,   // with --limit, the pack's mask
  drop_hidden: Bool,        // with --limit, the pack drops the color of clear pixels
}

data UnpackOptions {
  out: cli.File,      // the picture to write
  common: cli.File?,  // the pack's common.cwc, unless the variant is independent
}

data ShowOptions {
  out: cli.File,  // the folder for materials.png and shading.png
}

data SampleOptions {
  out: cli.File,       // the folder to make
  count: Count = 30,   // how many colorways
  width: Side = 1200,  // in pixels
  grain: u8 = 0,       // a camera's noise, in levels
}

type Count = Int where 1 <= it <= 999

Command is cli.Cli

PackOptions is cli.Cli {
  out as "-o --out FOLDER",
  limit as "-e --limit LEVELS",
  swatch as "--swatch LEFT,TOP,WIDTH,HEIGHT",
  swatch_mask as "--swatch-mask PNG",
  drop_hidden as "--drop-hidden"
}

AddOptions is cli.Cli {
  out as "-o --out FOLDER",
  limit as "-e --limit LEVELS",
  swatch as "--swatch LEFT,TOP,WIDTH,HEIGHT",
  swatch_mask as "--swatch-mask PNG",
  drop_hidden as "--drop-hidden"
}

UnpackOptions is cli.Cli { out as "-o --out PNG", common as "-c --common FILE" }
ShowOptions is cli.Cli { out as "-o --out FOLDER" }
SampleOptions is cli.Cli { out as "-o --out FOLDER" }

// A file or an option that can't be used, and why.
data BadInput { name: Text, reason: Text }

BadInput is Shown {
  fn text(self) -> Text { "{@name}: {@reason}" }
}

fn bad_input(file: cli.File, reason: Str) -> BadInput { BadInput { name: file.text(), reason } }

fn bad_file(path: Path, reason: Str) -> BadInput { BadInput { name: path.display(), reason } }

fn read_picture(file: cli.File) -> Picture {
  png.decode(io.read(file.path())) catch png.Unreadable(e) { fail bad_input(file, e.message) }
}

fn read_mask(file: cli.File) -> Picture {
  png.decode_levels(io.read(file.path())) catch png.Unreadable(e) {
    fail bad_input(file, e.message)
  }
}

fn require_size(file: cli.File, image: Picture, first: Picture) {
  if image.width == first.width and image.height == first.height { return }
  sizes = "{image.width}x{image.height}, but the first picture is {first.width}x{first.height}"
  fail bad_input(file, "it's {sizes}")
}

spec fn is_covered(rectangles: [Rectangle], at: Int, width: Side) -> Bool {
  any rectangle in rectangles { rectangle.covers(at, width) }
}

fn read_tolerance(options: PackOptions, first: Picture) -> Tolerance {
  claim if succeeds {
    result.limit == options.limit and result.swatches.size == first.pixels.size
  }

  // The swatches are the pixels that a rectangle or the mask marks, and no others.
  claim if succeeds and options.swatch_mask is none {
    every at, is_swatch in result.swatches {
      is_swatch == is_covered(options.swatch, at, first.width)
    }
  }

  // A mask is only accepted if it marks something.
  claim if succeeds and options.swatch_mask is some(file) {
    any read_mask(given) returned mask {
      identical(given, file)
        and mask.width == first.width
        and mask.height == first.height
        and (any pixel in mask.pixels { swatches.is_mark(pixel) })
        and every at, is_swatch in result.swatches {
          is_swatch
            == (is_covered(options.swatch, at, first.width) or swatches.is_mark(mask.pixels[at]))
        }
    }
  }

  var tolerance = Tolerance.without_swatches(options.limit, first.pixels.size)
  if options.swatch_mask is some(file) {
    mask = read_mask(file)
    require_size(file, mask, first)
    tolerance.swatches = swatches.marked_by(mask)
    if not tolerance.swatches.has(true) {
      fail bad_input(file, "it marks nothing, since black and clear pixels aren't marks")
    }
  }

  spec masked = tolerance.swatches
  for done, rectangle in options.swatch {
    invariant every at in 0..masked.size {
      tolerance.swatches[at] == (masked[at] or is_covered(options.swatch[..done], at, first.width))
    }

    if not rectangle.fits(first.width, first.height) {
      fail BadInput { name: "--swatch {rectangle}", reason: "it isn't inside the pictures" }
    }

    rectangle.mark(edit tolerance.swatches, first.width)
  }

  tolerance
}

fn read_options(options: PackOptions, first: Picture) -> Settings {
  claim if succeeds {
    (result.width, result.height) == (first.width, first.height)
      and result.drops_hidden == options.drop_hidden
      and any read_tolerance(given, image) returned asked {
        identical(given, options) and image == first and asked == result.tolerance
      }
  }

  tolerance = read_tolerance(options, first)
  Settings {
    width: first.width,
    height: first.height,
    tolerance,
    drops_hidden: options.drop_hidden,
  }
}

// Returns a file's name without its folder or its extension.
fn stem_of(path: Str) -> Str {
  name = path.cut_last('/').1 else path
  name.cut_last('.').0
}

fn name_of(file: cli.File) -> Text { "{stem_of(file.text())}.cwa" }

// Names that differ only in case are refused too, since many disks can't tell them apart.
fn addition_names(files: [cli.File]) -> List<Text> {
  claim if succeeds { result == files.map(name_of) }

  var seen = Set<Text>()
  files.map(file => {
    name = name_of(file)
    if not seen.add(name.lower_ascii()) { fail bad_input(file, "two pictures would be {name}") }
    name
  })
}

fn pack(files: PictureFiles, options: PackOptions) {
  // What's saved was packed from these files, to the settings on the command line.
  claim before packer.pack(pictures, tolerance) {
    any read_options(given, _) returned chosen {
      identical(given, options)
        and tolerance == chosen.tolerance
        and hidden.drop_if_chosen(_, chosen) returned pictures
    }
  }

  claim before hidden.drop_if_chosen(pictures, _) {
    pictures.size == files.size and every at in 0..files.size {
      any read_picture(file) returned image { identical(file, files[at]) and image == pictures[at] }
    }
  }

  claim before packer.pack(pictures, _) {
    every image in pictures {
      image.width == pictures[0].width and image.height == pictures[0].height
    }
  }

  claim before save_pack(_, names, saved, _, _) {
    packer.pack returned saved and names == files.map(name_of)
  }

  // The settings that are saved are the ones that it was packed to.
  claim before save_pack(_, _, saved, settings_file, _) {
    any read_options(_, _) returned chosen {
      settings.decode(settings_file, saved.common) == chosen
    }
  }

  claim before io.save_new(_, _) { is_limit_checked(options.out.path(), options.limit) }
  claim if succeeds { save_pack returned _ }

  names = addition_names(files)
  originals = cores.map(files, file => read_picture(file))
  for at, image in originals { require_size(files[at], image, originals[0]) }
  chosen = read_options(options, originals[0])
  pictures = hidden.drop_if_chosen(originals, chosen)

  packed = packer.pack(pictures, chosen.tolerance)
  settings_file = settings.encode(chosen, packed.common)
  save_pack(options.out.path(), names, packed, settings_file, options.limit)
  print_report(names, packed)
}

// The same input always gives the same files. So a run that was interrupted can be repeated, and
// finishes the pack, while a file that pages may be using is never changed.
fn save_pack(folder: Path, names: [Text], packed: Pack, settings_file: [u8], limit: u8) {
  require names.size == packed.additions.size

  // Each name gets its own variant's addition.
  claim before io.save_new(path, bytes) {
    (identical(path, place(folder, common_name)) and bytes == packed.common)
      or (identical(path, place(folder, settings_name)) and bytes == settings_file)
      or any at in 0..names.size {
        identical(path, place(folder, names[at])) and bytes == packed.additions[at].file
      }
  }

  // It succeeds only if the folder has the whole pack.
  claim if succeeds {
    is_in_place(place(folder, common_name), packed.common) and every at in 0..names.size {
      is_in_place(place(folder, names[at]), packed.additions[at].file)
    }
  }

  claim if succeeds { is_in_place(place(folder, settings_name), settings_file) }

  var files = List<(Str, [u8])>()
  for at, name in names {
    invariant files.size == at
    invariant every k in 0..at {
      files[k].0 == names[k] and files[k].1 == packed.additions[k].file
    }

    files.push((name, packed.additions[at].file))
  }

  files.push((common_name, packed.common))

  io.make_folders(folder)
  _lock = io.lock("{folder}/")
  require_folder_limit(folder, limit)
  missing = files.map(((name, bytes)) => is_missing(place(folder, name), bytes))

  // The settings go first, so that `add` can't take an interrupted pack for one that has none.
  if is_missing(place(folder, settings_name), settings_file) {
    io.save_new(place(folder, settings_name), settings_file)
  }

  for at, (name, bytes) in files {
    invariant every k in 0..files.size {
      (k >= at and missing[k]) or is_in_place(place(folder, files[k].0), files[k].1)
    }

    if missing[at] { io.save_new(place(folder, name), bytes) }
  }

  // An interrupted run may have left a file whose name hasn't reached the disk yet.
  io.sync(folder)
}

// A folder without settings may hold an older pack, whose limit is then checked as `add` checks it.
fn require_folder_limit(folder: Path, limit: u8) {
  names = io.list_names(folder)
  if names.has(settings_name) { return }
  common_file = if names.has(common_name) { io.read(place(folder, common_name)) } else { [] }

  // A damaged common part is refused later, since it isn't this pack's.
  shared = common.decode_if_any(common_file) catch _ { none }
  Published { folder, names, common_file, shared }.require_older_limit(limit)
}

// Whether these bytes were saved at this path, or found there.
spec fn is_in_place(path: Path, bytes: [u8]) -> Bool {
  io.save_new(path, bytes) returned _ or io.read(path) returned bytes
}

fn place(folder: Path, name: Str) -> Path { "{folder}/{name}" }

// Fails if the file is there with other contents.
fn is_missing(path: Path, bytes: [u8]) -> Bool {
  claim if succeeds and not result { io.read(path) returned bytes }

  found = io.read(path) catch io.Error { reason: :missing, .. } { return true }
  if found != bytes { fail bad_file(path, "it exists, and isn't from this pack") }
  false
}

fn print_report(names: [Text], packed: Pack) {
  width = names.map(name => name.char_count()).max() else 0
  for at, added in packed.additions {
    print_line(names[at], width, added.file.size, note_on(added))
  }

  print_line(common_name, width, packed.common.size, packed.material_count.with_noun("material"))
  total = packed.common.size + packed.additions.sum(added => added.file.size)
  print_line("total", width, total, names.size.with_noun("variant"))
}

fn note_on(added: Packed) -> Text { "{added.storage.name}, worst error {added.worst_error}" }

fn print_line(name: Str, width: Int, size: Int, note: Str) {
  shown = printf.replace_control_chars(name).pad_end(max(width, common_name.size))
  Console.print("{shown} {size.with_commas().pad_start(11)} bytes  {note}")
}

fn read_common(file: cli.File) -> Common? {
  bytes = io.read(file.path())
  common.decode_if_any(bytes) catch refusal { fail bad_input(file, refusal.message) }
}

fn unpack(file: cli.File, options: UnpackOptions) {
  claim before addition.decode(bytes, shared) {
    io.read(file.path()) returned bytes
      and if options.common is some(named) {
        any read_common(given) returned found {
          identical(given, named) and identical(found, shared)
        }
      }
  }

  // Nothing is written but a picture that was decoded without a refusal.
  claim before io.save_new(_, bytes) {
    any addition.decode(_, _) returned image { bytes == png.encode(image) }
  }

  shared = if options.common is some(named) { read_common(named) } else { none }
  decoded = addition.decode(io.read(file.path()), shared) catch envelope.Refusal(refusal) {
    if refusal is :needs_common and options.common is some(named) {
      fail bad_input(named, "it's empty, so it's damaged or from another pack")
    }

    fail bad_input(file, refusal.message)
  }

  io.save_new(options.out.path(), png.encode(decoded))
}

fn show(file: cli.File, options: ShowOptions) {
  shared = read_common(file) else fail bad_input(file, "it's empty, since no variant shares")
  folder = options.out.path()
  io.make_folders(folder)
  io.save_new(
    "{folder}/materials.png",
    png.encode(shared.overlaid(portrait.materials(shared.layout))),
  )
  io.save_new("{folder}/shading.png", png.encode(shared.overlaid(portrait.shading(shared.layout))))
}

fn draw_samples(options: SampleOptions) {
  folder = options.out.path()
  io.make_folders(folder)
  sneaker = Sneaker(options.width)
  _ = cores.map(List.filled_by(options.count, number => number), number => {
    file = png.encode(sneaker.colorway(Size(number), options.grain))
    io.save_new("{folder}/sneaker-{(number + 1).zero_pad(2)}.png", file)
  })
}

fn run(command: Command) {
  match command {
    :pack(files, options) => pack(files, options)
    :add(files, options) => add(files, options)
    :unpack(file, options) => unpack(file, options)
    :show(file, options) => show(file, options)
    :sample(options) => draw_samples(options)
  }
}

fn main() -> u8 {
  command = cli.read<Command>("colorway", reject_repeats: true) catch e { return cli.report(e) }
  if command is :add(_, options) and options.limit is none {
    if options.has_swatches() {
      return cli.report(cli.invalid("colorway", "--swatch and --swatch-mask need --limit"))
    }

    if options.drop_hidden {
      return cli.report(cli.invalid("colorway", "--drop-hidden needs --limit"))
    }
  }

  run(command) catch e {
    return io.report(1, "colorway: {system.unquoted_line("{e}")}")
  }

  0
}
