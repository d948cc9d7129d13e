// The chunks of a PNG file that say which colors its levels stand for. They're carried along
// unread, and never change a level.

pub table Kind | chunk_name: Str {
  code_points  | "cICP"
  profile      | "iCCP"
  srgb         | "sRGB"
  gamma        | "gAMA"
  primaries    | "cHRM"
}

// `contents` has a place for each kind, so the order that a file had them in doesn't matter.
pub data ColorChunks { contents: [List<u8>?; 5] = [none; 5] }
