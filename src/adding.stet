// The `add` command, which saves more colorways in a pack that may be published already.
part of main

// What `add` has found in a pack's folder. `names` lists all of its files.
data Published { folder: Path, names: List<Text>, common_file: List<u8>, shared: Common? }

// A picture's addition, which is either in the folder already or has yet to be saved.
data Entry { packed: Packed, is_new: Bool }

fn add(files: PictureFiles, options: AddOptions) {
  folder = options.out.path()
  names = addition_names(files)

  // A common part never changes, and without one there may be no folder to lock.
  common_path = place(folder, common_name)
  common_file = io.read(common_path)
  shared = common.decode_if_any(common_file) catch e { fail bad_file(common_path, e.message) }
  pictures = cores.map(files, file => read_picture(file))

  _lock = io.lock("{folder}/")
  published = Published { folder, names: io.list_names(folder), common_file, shared }
  published.refuse_lookalikes(files, names)
  chosen = published.settings_for(files, pictures, options.stated())

  entries = cores.map(List.filled_by(files.size, at => at), at => {
    published.entry_for(names[at], pictures[at], chosen.tolerance)
  })

  // The settings go first, so that an interrupted run can't be finished with others.
  if not published.has_settings() {
    io.save_new(place(folder, settings_name), settings.encode(chosen, published.common_file))
  }

  for at, entry in entries {
    if entry.is_new { io.save_new(place(folder, names[at]), entry.packed.file) }
  }

  // An interrupted run may have left a file whose name hasn't reached the disk yet.
  io.sync(folder)
  print_added(names, entries)
}

fn AddOptions.has_swatches(self) -> Bool { not @swatch.is_empty() or @swatch_mask is not none }

// Returns the settings that the command line states, if any, as `pack` would have been given them.
fn AddOptions.stated(self) -> PackOptions? {
  PackOptions { out: @out, limit: try @limit, swatch: @swatch, swatch_mask: @swatch_mask }
}

// Many disks can't tell apart names that differ only in case.
fn Published.refuse_lookalikes(self, files: [cli.File], names: [Text]) {
  for at, name in names {
    if @names.first_where(other => other != name and other.equals_no_case_ascii(name))
        is some(other) {
      fail bad_input(files[at], "it would be {name}, but the pack has {other}")
    }
  }
}

// An older pack has none.
fn Published.has_settings(self) -> Bool { @names.has(settings_name) }

// Fails unless the pictures and any stated settings agree with the pack.
fn Published.settings_for(
  self,
  files: [cli.File],
  pictures: [Picture],
  stated: PackOptions?,
) -> Settings {
  (path, first) = (place(@folder, settings_name), pictures[0])
  if not @has_settings() {
    options =
      stated else fail bad_file(path, "it's missing, so give the pack's --limit and any swatches")
    require_pack_size(files, pictures, @older_size(first))
    return settings_of(first, read_tolerance(options, first))
  }

  saved = @read_settings()
  require_pack_size(files, pictures, (saved.width, saved.height))
  if stated is some(options) and read_tolerance(options, first) != saved.tolerance {
    pixels = saved.tolerance.swatches.count(is_swatch => is_swatch).with_noun("swatch pixel")
    fail bad_file(
      path,
      "it has limit {saved.tolerance.limit} and {pixels}, which the options don't match",
    )
  }

  saved
}

// If the common part is empty, only the additions know the size. Pictures of several sizes could
// each be packed alone into one folder, so `first` may match any of them.
fn Published.older_size(self, first: Picture) -> (Side, Side) {
  if @shared is some(given) { return (given.layout.width, given.layout.height) }

  names = @names.filter(name => name.ends_with(".cwa"))
  sizes = cores.map(names, name => @size_alone(name)).filter_map(size => size)
  own = (first.width, first.height)
  if sizes.is_empty() or sizes.has(own) { own } else { sizes[0] }
}

// Returns none for a damaged addition, which is only refused if its picture is given.
fn Published.size_alone(self, name: Str) -> (Side, Side)? {
  path = place(@folder, name)
  image = addition.decode(io.read(path), none) catch envelope.Refusal(refusal) {
    if refusal is :needs_common { fail bad_file(path, @explain(refusal)) }
    return none
  }

  (image.width, image.height)
}

fn Published.read_settings(self) -> Settings {
  path = place(@folder, settings_name)
  saved = settings.decode(io.read(path), @common_file) catch envelope.Refusal(refusal) {
    fail bad_file(path, @explain(refusal))
  }

  // Only a forged file could name this common part and have another size.
  if @shared is some(given)
      and (given.layout.width, given.layout.height) != (saved.width, saved.height) {
    fail bad_file(path, @explain(:other_pack))
  }

  saved
}

// An empty common part has no checksum, so it may be the file that's at fault.
fn Published.explain(self, refusal: envelope.Refusal) -> Text {
  if @shared is none and refusal is :needs_common | :other_pack {
    return "it belongs with another common part, or else {common_name} is damaged, since it's empty"
  }

  refusal.message
}

fn require_pack_size(files: [cli.File], pictures: [Picture], size: (Side, Side)) {
  for at, image in pictures {
    if (image.width, image.height) == size { continue }
    sizes = "{image.width}x{image.height}, but the pack is {size.0}x{size.1}"
    fail bad_input(files[at], "it's {sizes}")
  }
}

fn Published.entry_for(self, name: Str, original: Picture, tolerance: Tolerance) -> Entry {
  if not @names.has(name) {
    return Entry { packed: packer.add(original, @shared, tolerance), is_new: true }
  }

  path = place(@folder, name)
  found = packer.recognize(
    io.read(path),
    original,
    @shared,
    tolerance,
  ) catch envelope.Refusal(refusal) {
    fail bad_file(path, @explain(refusal))
  }

  packed =
    found else fail bad_file(path, "it exists, and isn't this picture within the pack's settings")
  Entry { packed, is_new: false }
}

fn print_added(names: [Text], entries: [Entry]) {
  width = names.map(name => name.char_count()).max() else 0
  for at, entry in entries {
    ending = if entry.is_new { "" } else { ", already there" }
    print_line(names[at], width, entry.packed.file.size, "{note_on(entry.packed)}{ending}")
  }

  sizes = entries.filter_map(entry => if entry.is_new { entry.packed.file.size } else { none })
  print_line("total", width, sizes.sum(), "{sizes.size.with_noun("variant")} added")
}
