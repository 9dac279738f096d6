// Reads an image's header and section table. Every number is a little-endian u32.
//
//   header    "FWIM", the version (1), and the number of entries
//   entries   for each section: its offset from the start of the image, its length, and its
//             component's id
//   the rest  the sections' bytes, in any order, with any padding between them

const magic = "FWIM"
const version = 1
const header_size = 12
const entry_size = 12

// An entry of the table, numbered from 0. It names the bytes from `start` up to but not including
// `end`, and nothing here has checked that the image has them.
pub data Section { number: Size, start: Size, end: Size, component: u32 } where start <= end

pub type BadHeader = wrong_magic | unknown_version(u32) | cut_short

BadHeader is Shown {
  fn text(self) -> Text {
    match self {
      :wrong_magic => "it doesn't begin with {magic}"
      :unknown_version(found) => "its layout is version {found}, and only {version} is known"
      :cut_short => "it ends inside its header or its section table"
    }
  }
}

// Returns the offset of the first byte after a table that has this many entries.
pub fn table_end(entry_count: Int) -> Size {
  require 0 <= entry_count <= u32.max_value()

  header_size + entry_size * entry_count
}

pub fn read(image: [u8]) -> List<Section> fails BadHeader {
  claim succeeds == has_whole_table(image)
  claim if succeeds { is_table_of(image, result) }
  claim if fails BadHeader(reason) { applies(reason, image) }

  if not image.starts_with(magic) { fail :wrong_magic }
  if image.size < header_size { fail :cut_short }
  found_version = image.load_le32(4)
  if found_version != version { fail :unknown_version(found_version) }
  count = image.load_le32(8)
  if image.size < table_end(count) { fail :cut_short }

  var sections = List<Section>()
  for number in 0..Int(count) {
    at = table_end(number)
    start = Int(image.load_le32(at))
    end = start + image.load_le32(at + 4)
    sections.push(Section { number, start, end, component: image.load_le32(at + 8) })
  }

  sections
}

// The format again, for claims. It has its own numbers, so that a slip in the constants shows.
pub spec fn has_whole_table(image: [u8]) -> Bool {
  image.size >= 12
    and image[..4] == "FWIM".bytes
    and image.load_le32(4) == 1
    and image.size >= 12 + 12 * Int(image.load_le32(8))
}

pub spec fn is_table_of(image: [u8], sections: [Section]) -> Bool {
  has_whole_table(image) and sections.size == image.load_le32(8) and every i in 0..sections.size {
    sections[i].number == i
      and sections[i].start == image.load_le32(12 + 12 * i)
      and sections[i].end == sections[i].start + image.load_le32(16 + 12 * i)
      and sections[i].component == image.load_le32(20 + 12 * i)
  }
}

spec fn applies(reason: BadHeader, image: [u8]) -> Bool {
  has_magic = appears_at(image, "FWIM", 0)
  match reason {
    :wrong_magic => not has_magic
    :unknown_version(found) =>
      has_magic and image.size >= 12 and found == image.load_le32(4) and found != 1
    :cut_short => has_magic
      and (image.size < 12
        or (image.load_le32(4) == 1 and image.size < 12 + 12 * Int(image.load_le32(8))))
  }
}
