// The command line, and the commands that need no pack's folder. `pack` is in packing.stet, `add`
// is in adding.stet, and what both know is in folder.stet. Only this module touches files.
import cli
import cores
import io
import printf
import system
import ./format/addition
import ./format/common { Common }
import ./format/envelope
import ./format/settings { Settings }
import ./hidden
import ./packer { Pack, Packed }
import ./picture { Picture, Side }
import ./png/png
import ./portrait
import ./sample { Sneaker }
import ./swatches { Rectangle }
import ./tolerance { Tolerance, is_faithful, keeps_opacity }

part adding, folder, packing

// Files are only ever read or newly made, so none is replaced or removed.
claim never uses files except [
  io.read,
  io.exists,
  io.list_names,
  io.save_new,
  io.make_folders,
  io.lock,
  io.sync,
]

// Stores a product's color variants as one common part and a small addition for each.
type Command =
  | pack(pictures: PictureFiles, PackOptions)  // pack aligned PNG pictures of one product
  | add(pictures: PictureFiles, AddOptions)  // add more colorways to a pack
  | unpack(addition: cli.File, UnpackOptions)  // decode one variant
  | show(common: cli.File, ShowOptions)  // draw a common part's materials and shading
  | sample(SampleOptions)  // draw a sneaker in many colors, to try the packer on

type PictureFiles = List<cli.File> where it.size > 0

data PackOptions {
  out: cli.File,            // the folder for the pack
  limit: u8 = 3,            // how many levels of 255 any channel of any pixel may be off by
  swatch: List<Rectangle>,  // keep this rectangle exact
  swatch_mask: cli.File?,   // keep exact each pixel that isn't black or clear in this picture
  drop_hidden: Bool,        // take each pixel whose alpha is 0 as clear black, unless it's a swatch
}

data AddOptions {
  out: cli.File,            // the pack's folder
  limit: u8?,               // the pack's limit, which is only needed if it has no settings.cws
  swatch: List<Rectangle>,  // with --limit, a rectangle that the pack keeps exact
  swatch_mask: cli.File?,   // with --limit, the pack's mask
  drop_hidden: Bool,        // with --limit, the pack drops the color of clear pixels
}

data UnpackOptions {
  out: cli.File,      // the picture to write
  common: cli.File?,  // the pack's common.cwc, unless the variant is independent
}

data ShowOptions {
  out: cli.File,  // the folder for materials.png and shading.png
}

data SampleOptions {
  out: cli.File,       // the folder to make
  count: Count = 30,   // how many colorways
  width: Side = 1200,  // in pixels
  grain: u8 = 0,       // a camera's noise, in levels
}

type Count = Int where 1 <= it <= 999

Command is cli.Cli

PackOptions is cli.Cli {
  out as "-o --out FOLDER",
  limit as "-e --limit LEVELS",
  swatch as "--swatch LEFT,TOP,WIDTH,HEIGHT",
  swatch_mask as "--swatch-mask PNG",
  drop_hidden as "--drop-hidden"
}

AddOptions is cli.Cli {
  out as "-o --out FOLDER",
  limit as "-e --limit LEVELS",
  swatch as "--swatch LEFT,TOP,WIDTH,HEIGHT",
  swatch_mask as "--swatch-mask PNG",
  drop_hidden as "--drop-hidden"
}

UnpackOptions is cli.Cli { out as "-o --out PNG", common as "-c --common FILE" }
ShowOptions is cli.Cli { out as "-o --out FOLDER" }
SampleOptions is cli.Cli { out as "-o --out FOLDER" }

// A file or an option that can't be used, and why.
data BadInput { name: Text, reason: Text }

BadInput is Shown {
  fn text(self) -> Text { "{@name}: {@reason}" }
}

fn bad_input(file: cli.File, reason: Str) -> BadInput { BadInput { name: file.text(), reason } }

fn bad_file(path: Path, reason: Str) -> BadInput { BadInput { name: path.display(), reason } }

fn read_picture(file: cli.File) -> Picture {
  png.decode(io.read(file.path())) catch png.Unreadable(e) { fail bad_input(file, e.message) }
}

fn read_mask(file: cli.File) -> Picture {
  png.decode_levels(io.read(file.path())) catch png.Unreadable(e) {
    fail bad_input(file, e.message)
  }
}

// `source` says where the size is from, as in "the pack".
fn require_size(file: cli.File, image: Picture, size: (Side, Side), source: Str) {
  if (image.width, image.height) == size { return }
  fail bad_input(file, "it's {image.width}x{image.height}, but {source} is {size.0}x{size.1}")
}

fn require_sizes(files: [cli.File], pictures: [Picture], size: (Side, Side), source: Str) {
  for at, image in pictures { require_size(files[at], image, size, source) }
}

fn note_on(added: Packed) -> Text { "{added.storage.name}, worst error {added.worst_error}" }

fn print_line(name: Str, width: Int, size: Int, note: Str) {
  shown = printf.replace_control_chars(name).pad_end(max(width, common_name.size))
  Console.print("{shown} {size.with_commas().pad_start(11)} bytes  {note}")
}

fn read_common(file: cli.File) -> Common? {
  bytes = io.read(file.path())
  common.decode_if_any(bytes) catch refusal { fail bad_input(file, refusal.message) }
}

fn unpack(file: cli.File, options: UnpackOptions) {
  claim before addition.decode(bytes, shared) {
    io.read(file.path()) returned bytes
      and if options.common is some(named) {
        any read_common(given) returned found {
          identical(given, named) and identical(found, shared)
        }
      }
  }

  // Nothing is written but a picture that was decoded without a refusal.
  claim before io.save_new(_, bytes) {
    any addition.decode(_, _) returned image { bytes == png.encode(image) }
  }

  shared = if options.common is some(named) { read_common(named) } else { none }
  decoded = addition.decode(io.read(file.path()), shared) catch envelope.Refusal(refusal) {
    if refusal is :needs_common and options.common is some(named) {
      fail bad_input(named, "it's empty, so it's damaged or from another pack")
    }

    fail bad_input(file, refusal.message)
  }

  io.save_new(options.out.path(), png.encode(decoded))
}

fn show(file: cli.File, options: ShowOptions) {
  shared = read_common(file) else fail bad_input(file, "it's empty, since no variant shares")
  folder = options.out.path()
  io.make_folders(folder)
  io.save_new(
    "{folder}/materials.png",
    png.encode(shared.overlaid(portrait.materials(shared.layout))),
  )
  io.save_new("{folder}/shading.png", png.encode(shared.overlaid(portrait.shading(shared.layout))))
}

fn draw_samples(options: SampleOptions) {
  folder = options.out.path()
  io.make_folders(folder)
  sneaker = Sneaker(options.width)
  _ = cores.map(List.filled_by(options.count, number => number), number => {
    file = png.encode(sneaker.colorway(Size(number), options.grain))
    io.save_new("{folder}/sneaker-{(number + 1).zero_pad(2)}.png", file)
  })
}

fn run(command: Command) {
  match command {
    :pack(files, options) => pack(files, options)
    :add(files, options) => add(files, options)
    :unpack(file, options) => unpack(file, options)
    :show(file, options) => show(file, options)
    :sample(options) => draw_samples(options)
  }
}

fn read_command() -> Command {
  command = cli.read<Command>("colorway", reject_repeats: true)
  if command is :add(_, options) { options.require_limit_with_settings() }
  command
}

fn main() -> u8 {
  command = read_command() catch e { return cli.report(e) }
  run(command) catch e {
    return io.report(1, "colorway: {system.unquoted_line("{e}")}")
  }

  0
}
