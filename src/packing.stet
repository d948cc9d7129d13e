// The `pack` command, which makes a pack from pictures and saves it.
part of main

fn pack(files: PictureFiles, options: PackOptions) {
  // What's saved was packed from these files, to the settings on the command line.
  claim before packer.pack(pictures, tolerance) {
    any read_options(given, _) returned chosen {
      identical(given, options.stated())
        and tolerance == chosen.tolerance
        and hidden.drop_if_chosen(_, chosen) returned pictures
    }
  }

  claim before hidden.drop_if_chosen(pictures, _) {
    pictures.size == files.size and every at in 0..files.size {
      any read_picture(file) returned image { identical(file, files[at]) and image == pictures[at] }
    }
  }

  claim before packer.pack(pictures, _) {
    every image in pictures {
      image.width == pictures[0].width and image.height == pictures[0].height
    }
  }

  claim before save_pack(_, names, saved, _) {
    packer.pack returned saved and names == files.map(name_of)
  }

  // The settings that are saved are the ones that it was packed to.
  claim before save_pack(_, _, _, chosen) { read_options(_, _) returned chosen }

  claim before io.save_new(_, _) { is_limit_checked(options.out.path(), options.limit) }
  claim if succeeds { save_pack returned _ }

  names = addition_names(files)
  originals = cores.map(files, file => read_picture(file))
  require_sizes(files, originals, (originals[0].width, originals[0].height), "the first picture")
  chosen = read_options(options.stated(), originals[0])
  pictures = hidden.drop_if_chosen(originals, chosen)

  packed = packer.pack(pictures, chosen.tolerance)
  save_pack(options.out.path(), names, packed, chosen)
  print_report(names, packed)
}

// The same input always gives the same files. So a run that was interrupted can be repeated, and
// finishes the pack, while a file that pages may be using is never changed.
fn save_pack(folder: Path, names: [Text], packed: Pack, chosen: Settings) {
  require names.size == packed.additions.size

  // Each name gets its own variant's addition.
  claim before io.save_new(path, bytes) {
    (identical(path, place(folder, common_name)) and bytes == packed.common)
      or (identical(path, place(folder, settings_name))
        and bytes == settings.encode(chosen, packed.common))
      or any at in 0..names.size {
        identical(path, place(folder, names[at])) and bytes == packed.additions[at].file
      }
  }

  // It succeeds only if the folder has the whole pack.
  claim if succeeds {
    is_in_place(place(folder, common_name), packed.common) and every at in 0..names.size {
      is_in_place(place(folder, names[at]), packed.additions[at].file)
    }
  }

  claim if succeeds {
    is_in_place(place(folder, settings_name), settings.encode(chosen, packed.common))
  }

  var files = List<(Str, [u8])>()
  for at, name in names {
    invariant files.size == at
    invariant every k in 0..at {
      files[k].0 == names[k] and files[k].1 == packed.additions[k].file
    }

    files.push((name, packed.additions[at].file))
  }

  files.push((common_name, packed.common))
  settings_file = settings.encode(chosen, packed.common)

  io.make_folders(folder)
  _lock = io.lock("{folder}/")

  // A folder without settings may hold an older pack, whose limit these settings mustn't replace.
  listed = Folder.list(folder)
  if not listed.has_settings() {
    listed.require_older_limit(chosen.tolerance.limit, listed.sound_common())
  }

  missing = files.map(((name, bytes)) => is_missing(place(folder, name), bytes))

  // The settings go first, so that `add` can't take an interrupted pack for one that has none.
  if is_missing(place(folder, settings_name), settings_file) {
    io.save_new(place(folder, settings_name), settings_file)
  }

  for at, (name, bytes) in files {
    invariant every k in 0..files.size {
      (k >= at and missing[k]) or is_in_place(place(folder, files[k].0), files[k].1)
    }

    if missing[at] { io.save_new(place(folder, name), bytes) }
  }

  // An interrupted run may have left a file whose name hasn't reached the disk yet.
  io.sync(folder)
}

// A damaged common part counts as none here. It's refused later, since it isn't this pack's.
fn Folder.sound_common(self) -> Common? {
  if not @names.has(common_name) { return none }
  file = io.read(place(@path, common_name))
  common.decode_if_any(file) catch _ { none }
}

// Whether these bytes were saved at this path, or found there.
spec fn is_in_place(path: Path, bytes: [u8]) -> Bool {
  io.save_new(path, bytes) returned _ or io.read(path) returned bytes
}

// Fails if the file is there with other contents.
fn is_missing(path: Path, bytes: [u8]) -> Bool {
  claim if succeeds and not result { io.read(path) returned bytes }

  found = io.read(path) catch io.Error { reason: :missing, .. } { return true }
  if found != bytes { fail bad_file(path, "it exists, and isn't from this pack") }
  false
}

fn print_report(names: [Text], packed: Pack) {
  width = names.map(name => name.char_count()).max() else 0
  for at, added in packed.additions {
    print_line(names[at], width, added.file.size, note_on(added))
  }

  print_line(common_name, width, packed.common.size, packed.material_count.with_noun("material"))
  total = packed.common.size + packed.additions.sum(added => added.file.size)
  print_line("total", width, total, names.size.with_noun("variant"))
}
