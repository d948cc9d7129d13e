// The `add` command, which saves more colorways in a pack that may be published already.
part of main

// The pack that's being added to. `shared` is what `common_file` decodes to.
data Published { folder: Folder, common_file: List<u8>, shared: Common? }

fn Published.place(self, name: Str) -> Path { place(@folder.path, name) }

// A picture's addition, which is either in the folder already or has yet to be saved.
data Entry { packed: Packed, is_new: Bool }

fn add(files: PictureFiles, options: AddOptions) {
  // It goes by the common part that's in the folder, and the settings on the command line.
  claim before Published.settings_for(published, _, _, stated) {
    identical(published.folder.path, options.out.path())
      and io.read(place(published.folder.path, common_name)) returned published.common_file
      and identical(published.shared, common.decode_if_any(published.common_file))
      and identical(stated, options.stated())
  }

  claim before hidden.drop_if_chosen(pictures, _) {
    pictures.size == files.size and every at in 0..files.size {
      any read_picture(file) returned image { identical(file, files[at]) and image == pictures[at] }
    }
  }

  claim before Published.entries_for(_, _, pictures, _) {
    any Published.settings_for(_, _, _, _) returned chosen {
      hidden.drop_if_chosen(_, chosen) returned pictures
    }
  }

  // What's saved is each picture's entry, under its own name and within those settings.
  claim before Published.save(published, names, entries, chosen) {
    names == files.map(name_of)
      and (any Published.settings_for(asked, _, _, _) returned found {
        identical(asked, published) and found == chosen
      })
      and any Published.entries_for(asked, named, _, tolerance) returned made {
        identical(asked, published)
          and named == names
          and tolerance == chosen.tolerance
          and made == entries
      }
  }

  claim before io.save_new(_, _) {
    if options.limit is some(limit) { is_limit_checked(options.out.path(), limit) }
  }

  claim if succeeds { Published.save returned _ }

  folder = options.out.path()
  names = addition_names(files)

  // A common part never changes, and without one there may be no folder to lock.
  common_path = place(folder, common_name)
  common_file = io.read(common_path)
  shared = common.decode_if_any(common_file) catch e { fail bad_file(common_path, e.message) }
  originals = cores.map(files, file => read_picture(file))

  _lock = io.lock("{folder}/")
  published = Published { folder: Folder.list(folder), common_file, shared }
  published.refuse_lookalikes(files, names)
  chosen = published.settings_for(files, originals, options.stated())
  pictures = hidden.drop_if_chosen(originals, chosen)
  entries = published.entries_for(names, pictures, chosen.tolerance)
  published.save(names, entries, chosen)
  print_added(names, entries)
}

// Whether it gives the picture back. A new one also keeps its opacity, and is no larger than the
// picture stored independently. Any other was read from the folder.
spec fn Published.suits(
  self,
  entry: Entry,
  name: Str,
  original: Picture,
  tolerance: Tolerance,
) -> Bool {
  addition.decode(entry.packed.file, @shared) returns decoded
    and is_faithful(original, decoded, tolerance)
    and if entry.is_new {
      keeps_opacity(original, decoded)
        and if addition.encode_independent(original, tolerance) returns alone {
          entry.packed.file.size <= alone.size
        }
    } else {
      io.read(@place(name)) returned entry.packed.file
    }
}

// Many disks can't tell apart names that differ only in case.
fn Published.refuse_lookalikes(self, files: [cli.File], names: [Text]) {
  for at, name in names {
    if @folder.names.first_where(other => other != name and other.equals_no_case_ascii(name))
        is some(other) {
      fail bad_input(files[at], "it would be {name}, but the pack has {other}")
    }
  }
}

// Fails unless the pictures and any stated settings agree with the pack.
fn Published.settings_for(
  self,
  files: [cli.File],
  pictures: [Picture],
  stated: StatedSettings?,
) -> Settings {
  claim if succeeds and @folder.has_settings() {
    any Published.read_settings(asked) returned saved { identical(asked, self) and saved == result }
  }

  claim if succeeds {
    if stated is some(options) {
      any read_options(given, first) returned asked {
        identical(given, options) and first == pictures[0] and asked == result
      }
    } else {
      @folder.has_settings()
    }
  }

  claim if succeeds {
    every image in pictures {
      image.width == result.width and image.height == result.height
    }
  }

  (path, first) = (@place(settings_name), pictures[0])
  if not @folder.has_settings() {
    options =
      stated else fail bad_file(path, "it's missing, so give the pack's --limit and any swatches")
    require_sizes(files, pictures, @older_size(first), "the pack")
    @folder.require_older_limit(options.limit, @shared)
    return read_options(options, first)
  }

  saved = @read_settings()
  require_sizes(files, pictures, (saved.width, saved.height), "the pack")
  if stated is some(options) and read_options(options, first) != saved {
    fail bad_file(path, "it has {describe(saved, options)}, which the options don't match")
  }

  saved
}

// Leaves out --drop-hidden if neither side has it.
fn describe(saved: Settings, stated: StatedSettings) -> Text {
  limit = "limit {saved.tolerance.limit}"
  pixels = saved.tolerance.swatches.count(is_swatch => is_swatch).with_noun("swatch pixel")
  if saved.drops_hidden { return "{limit}, {pixels} and --drop-hidden" }
  if stated.drop_hidden { "{limit}, {pixels} and no --drop-hidden" } else { "{limit} and {pixels}" }
}

// If the common part is empty, only the additions know the size. Pictures of several sizes could
// each be packed alone into one folder, so `first` may match any of them.
fn Published.older_size(self, first: Picture) -> (Side, Side) {
  if @shared is some(given) { return (given.layout.width, given.layout.height) }

  sizes = cores.map(@folder.additions(), name => @size_alone(name)).filter_map(size => size)
  own = (first.width, first.height)
  if sizes.is_empty() or sizes.has(own) { own } else { sizes[0] }
}

// Returns none for a damaged addition, which is only refused if its picture is given.
fn Published.size_alone(self, name: Str) -> (Side, Side)? {
  path = @place(name)
  image = addition.decode(io.read(path), none) catch envelope.Refusal(refusal) {
    if refusal is :needs_common { fail bad_file(path, @explain(refusal)) }
    return none
  }

  (image.width, image.height)
}

fn Published.read_settings(self) -> Settings {
  claim if succeeds {
    any io.read(path) returned file {
      identical(path, @place(settings_name)) and settings.decode(file, @common_file) == result
    }
  }

  path = @place(settings_name)
  saved = settings.decode(io.read(path), @common_file) catch envelope.Refusal(refusal) {
    fail bad_file(path, @explain(refusal))
  }

  // Only a forged file could name this common part and have another size.
  if @shared is some(given)
      and (given.layout.width, given.layout.height) != (saved.width, saved.height) {
    fail bad_file(path, @explain(:other_pack))
  }

  saved
}

// An empty common part has no checksum, so it may be the file that's at fault.
fn Published.explain(self, refusal: envelope.Refusal) -> Text {
  if @shared is none and refusal is :needs_common | :other_pack {
    return "it belongs with another common part, or else {common_name} is damaged, since it's empty"
  }

  refusal.message
}

fn Published.entries_for(
  self,
  names: [Text],
  pictures: [Picture],
  tolerance: Tolerance,
) -> List<Entry> {
  require names.size == pictures.size
  claim if succeeds {
    result.size == names.size
      and every at in 0..names.size { @suits(result[at], names[at], pictures[at], tolerance) }
  }

  cores.map(
    List.filled_by(names.size, at => at),
    at => @entry_for(names[at], pictures[at], tolerance),
  )
}

fn Published.entry_for(self, name: Str, original: Picture, tolerance: Tolerance) -> Entry {
  claim if succeeds { @suits(result, name, original, tolerance) }

  path = @place(name)
  if not io.exists(path) {
    return Entry { packed: packer.add(original, @shared, tolerance), is_new: true }
  }

  file = io.read(path)
  found = packer.recognize(file, original, @shared, tolerance) catch refusal {
    fail bad_file(path, @explain(refusal))
  }

  packed =
    found else fail bad_file(path, "it exists, and isn't this picture within the pack's settings")
  Entry { packed, is_new: false }
}

fn Published.save(self, names: [Text], entries: [Entry], chosen: Settings) {
  require names.size == entries.size

  // It saves nothing but the new additions, each under its own name, and an older pack's settings.
  claim before io.save_new(path, bytes) {
    (identical(path, @place(settings_name)) and bytes == settings.encode(chosen, @common_file))
      or any at in 0..names.size {
        identical(path, @place(names[at])) and bytes == entries[at].packed.file
      }
  }

  claim if succeeds {
    every at in 0..names.size {
      if entries[at].is_new {
        io.save_new(@place(names[at]), entries[at].packed.file) returned _
      }
    }
  }

  claim if succeeds and not @folder.has_settings() {
    io.save_new(@place(settings_name), settings.encode(chosen, @common_file)) returned _
  }

  // The settings go first, so that an interrupted run can't be finished with others.
  if not @folder.has_settings() {
    io.save_new(@place(settings_name), settings.encode(chosen, @common_file))
  }

  for at, entry in entries {
    if entry.is_new { io.save_new(@place(names[at]), entry.packed.file) }
  }

  // An interrupted run may have left a file whose name hasn't reached the disk yet.
  io.sync(@folder.path)
}

fn print_added(names: [Text], entries: [Entry]) {
  width = names.map(name => name.char_count()).max() else 0
  for at, entry in entries {
    ending = if entry.is_new { "" } else { ", already there" }
    print_line(names[at], width, entry.packed.file.size, "{note_on(entry.packed)}{ending}")
  }

  sizes = entries.filter_map(entry => if entry.is_new { entry.packed.file.size } else { none })
  print_line("total", width, sizes.sum(), "{sizes.size.with_noun("variant")} added")
}
