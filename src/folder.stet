// What `pack` and `add` both know about a pack's folder: the names of its files, the settings that
// a command line states for it, and how the limit of one that has no settings is checked.
part of main

const common_name = "common.cwc"
const settings_name = "settings.cws"

fn place(folder: Path, name: Str) -> Path { "{folder}/{name}" }

// A pack's folder, and the names of all its files. It's listed under the folder's lock.
data Folder { path: Path, names: List<Text> }

fn Folder.list(path: Path) -> Folder { Folder { path, names: io.list_names(path) } }

// An older pack has none.
fn Folder.has_settings(self) -> Bool { @names.has(settings_name) }

fn Folder.additions(self) -> List<Text> { @names.filter(name => name.ends_with(".cwa")) }

// Whether the folder was found to have settings, or else this limit was checked against its files.
spec fn is_limit_checked(folder: Path, limit: u8) -> Bool {
  any io.list_names(listed) returned names {
    identical(listed, folder)
      and (names.has(settings_name)
        or any Folder.require_older_limit(asked, stated, _) returned _ {
          identical(asked.path, folder) and asked.names == names and stated == limit
        })
  }
}

// Fails if the pack has undamaged additions, and none was made with this limit. Decoding is slow,
// so it's skipped for a file that couldn't change the answer. `shared` is the folder's common part.
fn Folder.require_older_limit(self, limit: u8, shared: Common?) {
  // Once it has seen a sound addition, it only accepts a limit that a sound one was made with.
  claim if succeeds and (any io.read(_) returned file { addition.decode(file, shared) succeeds }) {
    any io.read(_) returned file {
      addition.limit_of(file) == limit and addition.decode(file, shared) succeeds
    }
  }

  var objection: BadInput? = none
  for name in @additions() {
    invariant objection is not none
      or not any io.read(_) returned seen { addition.decode(seen, shared) succeeds }

    path = place(@path, name)
    file = io.read(path) catch io.Error { reason: :is_folder, .. } { continue }
    made_with = addition.limit_of(file) else continue
    if made_with != limit and objection is not none { continue }
    _ = addition.decode(file, shared) catch _ { continue }
    if made_with == limit { return }
    objection = bad_file(path, "it was made with limit {made_with}, and no addition with {limit}")
  }

  if objection is some(reason) { fail reason }
}

// Returns a file's name without its folder or its extension.
fn stem_of(path: Str) -> Str {
  name = path.cut_last('/').1 else path
  name.cut_last('.').0
}

fn name_of(file: cli.File) -> Text { "{stem_of(file.text())}.cwa" }

// Names that differ only in case are refused too, since many disks can't tell them apart.
fn addition_names(files: [cli.File]) -> List<Text> {
  claim if succeeds { result == files.map(name_of) }

  var seen = Set<Text>()
  files.map(file => {
    name = name_of(file)
    if not seen.add(name.lower_ascii()) { fail bad_input(file, "two pictures would be {name}") }
    name
  })
}

// A pack's settings as a command line gives them, before the mask has been read.
data StatedSettings {
  limit: u8,
  swatch: List<Rectangle>,
  swatch_mask: cli.File?,
  drop_hidden: Bool,
}

fn PackOptions.stated(self) -> StatedSettings {
  claim result.limit == @limit and result.drop_hidden == @drop_hidden
  claim result.swatch == @swatch and identical(result.swatch_mask, @swatch_mask)

  StatedSettings {
    limit: @limit,
    swatch: @swatch,
    swatch_mask: @swatch_mask,
    drop_hidden: @drop_hidden,
  }
}

// Without a limit, `add` states no settings, and goes by the saved ones.
fn AddOptions.stated(self) -> StatedSettings? {
  claim result?.limit == @limit
  claim if result is some(options) { options.drop_hidden == @drop_hidden }

  StatedSettings {
    limit: try @limit,
    swatch: @swatch,
    swatch_mask: @swatch_mask,
    drop_hidden: @drop_hidden,
  }
}

// Without a limit, the other settings would be ignored. This isn't a `where` on AddOptions, since
// `stet check` then can't tell that `add` only edits --out.
fn AddOptions.require_limit_with_settings(self) {
  if @limit is not none { return }
  if not @swatch.is_empty() or @swatch_mask is not none {
    fail cli.invalid("colorway", "--swatch and --swatch-mask need --limit")
  }

  if @drop_hidden { fail cli.invalid("colorway", "--drop-hidden needs --limit") }
}

spec fn is_covered(rectangles: [Rectangle], at: Int, width: Side) -> Bool {
  any rectangle in rectangles { rectangle.covers(at, width) }
}

fn read_tolerance(options: StatedSettings, first: Picture) -> Tolerance {
  claim if succeeds {
    result.limit == options.limit and result.swatches.size == first.pixels.size
  }

  // The swatches are the pixels that a rectangle or the mask marks, and no others.
  claim if succeeds and options.swatch_mask is none {
    every at, is_swatch in result.swatches {
      is_swatch == is_covered(options.swatch, at, first.width)
    }
  }

  // A mask is only accepted if it marks something.
  claim if succeeds and options.swatch_mask is some(file) {
    any read_mask(given) returned mask {
      identical(given, file)
        and mask.width == first.width
        and mask.height == first.height
        and (any pixel in mask.pixels { swatches.is_mark(pixel) })
        and every at, is_swatch in result.swatches {
          is_swatch
            == (is_covered(options.swatch, at, first.width) or swatches.is_mark(mask.pixels[at]))
        }
    }
  }

  var tolerance = Tolerance.without_swatches(options.limit, first.pixels.size)
  if options.swatch_mask is some(file) {
    mask = read_mask(file)
    require_size(file, mask, (first.width, first.height), "the first picture")
    tolerance.swatches = swatches.marked_by(mask)
    if not tolerance.swatches.has(true) {
      fail bad_input(file, "it marks nothing, since black and clear pixels aren't marks")
    }
  }

  spec masked = tolerance.swatches
  for done, rectangle in options.swatch {
    invariant every at in 0..masked.size {
      tolerance.swatches[at] == (masked[at] or is_covered(options.swatch[..done], at, first.width))
    }

    if not rectangle.fits(first.width, first.height) {
      fail BadInput { name: "--swatch {rectangle}", reason: "it isn't inside the pictures" }
    }

    rectangle.mark(edit tolerance.swatches, first.width)
  }

  tolerance
}

fn read_options(options: StatedSettings, first: Picture) -> Settings {
  claim if succeeds {
    (result.width, result.height) == (first.width, first.height)
      and result.drops_hidden == options.drop_hidden
      and any read_tolerance(given, image) returned asked {
        identical(given, options) and image == first and asked == result.tolerance
      }
  }

  tolerance = read_tolerance(options, first)
  Settings {
    width: first.width,
    height: first.height,
    tolerance,
    drops_hidden: options.drop_hidden,
  }
}
