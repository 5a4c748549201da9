// What a report's photos may be.

pub const most_per_report = 4
pub const most_bytes = 8_000_000

pub const not_a_picture = "That file isn't a picture."

pub fn too_many() -> Text {
  "A report can have up to {most_per_report} photos. Remove one first."
}

// Says why the server would refuse it, so that she hears while she can still take another. `start`
// is the file's first twelve bytes, and `others` is how many the report has.
pub fn problem(start: [u8], size: Int, others: Int) -> Text? {
  if size > most_bytes { return "A photo can be up to {most_bytes / 1_000_000} MB." }
  if not is_picture(start) { return not_a_picture }
  if others >= most_per_report { too_many() } else { none }
}

// A JPEG, a PNG, a GIF or a WebP.
fn is_picture(start: [u8]) -> Bool {
  start is [0xFF, 0xD8, 0xFF, ..] | [0x89, 'P', 'N', 'G', ..] | ['G', 'I', 'F', '8', ..]
    or (start.starts_with("RIFF") and start.ends_with("WEBP"))
}

expect problem([0xFF, 0xD8, 0xFF, 0xE0], 8_000_000, 3) is none
expect problem(each("GIF89a", "RIFF....WEBP"), 100, 0) is none
expect problem(each("", "RIFF....WAVE", "....ftypheic"), 100, 0) == not_a_picture
