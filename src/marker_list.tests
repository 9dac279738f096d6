fn read_texts(list: [u8], ignore_case: Bool = false) -> List<Text> {
  read(list, ignore_case).map(marker => marker.utf8_lossy())
}

// The test is run both with and without ignoring case.
fn read_each(list: [u8]) -> List<[u8]> { read(list, ignore_case: each(false, true)) }

test "each line is a marker, spaces and all" {
  expect read_texts("Copyright\n (c) \n# ©") == ["Copyright", " (c) ", "# ©"]
}

test "blank lines and repeats are left out" {
  expect read_texts("\nGPL\n \t\nMIT\nGPL\ngpl\n") == ["GPL", "MIT", "gpl"]
}

// Spaces of each kind, their bytes one at a time, and other characters that look blank.
table Filler | bytes: [u8] {
  space      | " "
  tab        | "\t"
  form_feed  | "\u{c}"
  no_break   | "\u{a0}"
  zero_width | "\u{200b}"
  byte_c2    | [0xc2]
  byte_a0    | [0xa0]
  byte_e2    | [0xe2]
  byte_80    | [0x80]
  byte_8b    | [0x8b]
  thin       | "\u{2009}"
  non_joiner | "\u{200c}"
}

test "a line is left out exactly when all its characters are spaces" {
  line = concat([each(Filler.all).bytes, each(Filler.all).bytes, each(Filler.all).bytes])
  is_spaces = line.utf8() is some(text)
    and text.char_list().all(char => { char is ' ' | '\t' | '\u{c}' | '\u{a0}' | '\u{200b}' })

  expect read(concat(["GPL\n", line]), ignore_case: false).has(line) == not is_spaces
}

test "when case is ignored, the first spelling of a marker is kept, in its place" {
  expect read_texts("gplV3\nLGPL\ngpl\nGPL\nGPLv3\nGpl\n", ignore_case: true)
    == ["gplV3", "LGPL", "gpl"]
}

test "markers that differ in any other way still aren't repeats" {
  markers: List<Text> = ["É", "é", "[c", "\{c", "@c", "`c"]
  expect read_texts(markers.join("\n"), ignore_case: true) == markers
}

test "a list that was saved on Windows has the same markers" {
  expect read_texts(concat([utf8_byte_order_mark, "GPL\r\n\r\nMIT\r\n"])) == ["GPL", "MIT"]
}

test "a marker needn't be UTF-8" { expect read_each([0xa9, '2', '\n'])[0] == [0xa9, '2'] }

test "a marker of one byte is refused, wherever it is" {
  before = each(concat(["GPL\n"]), copy utf8_byte_order_mark, List<u8>())
  byte: u8 = each('M', '#', 0xa0, 0xa9, 0x0b)
  expect read_each(concat([before, [byte], each("", "\n", "\r\nMIT")])) fails :single_byte
}

test "any other reason for refusing a list comes first, even from a later line" {
  expect read_each([0xff, 0xfe, 'G', '\n', 'M']) fails :utf16
  expect read_each(each("M\nGPL\0", "\0")) fails :outer_nul
  expect read_each("M\nGPL\rMIT") fails :stray_cr
  expect read_each(concat(["M\n", utf8_byte_order_mark, "MIT"])) fails :stray_mark
  expect read_each(each("M\nGPL\n\u{1a}", "\u{1a}")) fails :stray_ctrl_z
}

test "a NUL at a line's end comes before a stray character, even one on an earlier line" {
  expect read_each("MIT{each("\r", "\u{feff}", "\u{1a}")}BSD\nGPL\0") fails :outer_nul
}

test "of two lines that have a stray character, the first decides, and a blank one never does" {
  strays: List<(Str, BadList)> = [
    ("\r", :stray_cr),
    ("\u{feff}", :stray_mark),
    ("\u{1a}", :stray_ctrl_z),
  ]
  (first, reason) = each(strays)
  (second, _) = each(strays)
  expect read_each("GPL\n \r \ngpl\nGPL{first}2\nGPL{second}2") fails BadList(found)
    and found == reason
}

test "within a line, a CR comes first and a Ctrl-Z last, wherever they are" {
  expect read_each(each("a\u{1a}\u{feff}\rb", "a\r\u{feff}\u{1a}b")) fails :stray_cr
  expect read_each(each("a\u{1a}\u{feff}b", "a\u{feff}\u{1a}b")) fails :stray_mark
}

test "a list that could find nothing is refused" {
  expect read_each(each("", "\n \n")) fails :no_markers
  expect read_each([0xff, 0xfe, 'G', 0]) fails :utf16
  expect read_each([0xfe, 0xff, 0, 'G']) fails :utf16
}

test "a CR that isn't part of a CR LF is refused, and not searched for" {
  expect read_each(each("GPL\rMIT\r", "GPL\r\nMIT\r", "GPL\r\r\nMIT\r\r\n")) fails :stray_cr
}

test "two joined lists are refused if the second has a byte order mark" {
  expect read_each(concat([each("GPL\r\n", "GPL"), utf8_byte_order_mark, "MIT"])) fails :stray_mark
}

test "a list in UTF-16 is refused even if it has no byte order mark" {
  expect read_each(
    each("G\0P\0L\0\n\0", "\0G\0P\0L\0\n", "G\0\r\0\n\0", "G\0P\0L\0")
  ) fails :outer_nul
  expect read_each([0x72, 0x48, 0, '\n']) fails :outer_nul              // 版, in big-endian
  expect read_each([0x48, 0x72, '\n', 0, 0x48, 0x72]) fails :outer_nul  // two, in little-endian
}

test "a marker may be a UTF-16 string, without its outer NUL" {
  expect read_texts("GPL\nG\0P\0L\n") == ["GPL", "G\0P\0L"]
}

test "two joined lists are refused if the second is in UTF-16" {
  expect read_each(concat([each("MIT\n", "MIT"), [0xff, 0xfe], "G\0P\0L\0"])) fails :outer_nul
  expect read_each(concat([each("MIT\n", "MIT"), [0xfe, 0xff], "\0G\0P\0L\0\n"])) fails :outer_nul
  expect read_each(concat([
    "MIT\n",
    each([0xff, 0xfe], [0xfe, 0xff]),
    [0x48, 0x72],
  ])) fails :stray_mark
}

test "the Ctrl-Z that `copy a+b` leaves on Windows is refused, and not searched for" {
  expect read_each(concat([each("GPL\r\n", "GPL"), [0x1a]])) fails :stray_ctrl_z
}

// The rest plays a person who types some markers, saves them in one file or several, and joins
// those. In UTF-16 only some of these letters have a NUL, and the last has an LF.
table Letter | text: Str {
  g          | "G"
  copyright  | "©"
  chinese    | "版"
  above      | "上"
}

table Encoding | mark: [u8] {
  utf8         | [0xef, 0xbb, 0xbf]
  utf16_le     | [0xff, 0xfe]
  utf16_be     | [0xfe, 0xff]
  utf32_le     | [0xff, 0xfe, 0, 0]
  utf32_be     | [0, 0, 0xfe, 0xff]
}

table Ending | text: Str {
  lf         | "\n"
  cr_lf      | "\r\n"
  cr         | "\r"
}

type Word = List<Letter> where 1 <= it.size <= 3
type Words = List<Word> where 1 <= it.size <= 3
data Saved { words: Words, encoding: Encoding, has_mark: Bool, ending: Ending, has_ctrl_z: Bool }
type Joined = List<Saved> where 1 <= it.size <= 3

fn typed(word: Word) -> Text { word.map(letter => letter.text).join("") }

fn encoded(char: Char, encoding: Encoding) -> List<u8> {
  code = u16(Int(char))
  match encoding {
    :utf8 => concat(["{char}"])
    :utf16_le => concat([code.le_bytes()])
    :utf16_be => concat([code.be_bytes()])
    :utf32_le => concat([u32(code).le_bytes()])
    :utf32_be => concat([u32(code).be_bytes()])
  }
}

fn bytes_of(file: Saved) -> List<u8> {
  var bytes = List<u8>()
  if file.has_mark { bytes.extend(file.encoding.mark) }
  for word in file.words {
    for char in (typed(word) + file.ending.text).chars {
      bytes.extend(encoded(char, file.encoding))
    }
  }

  if file.has_ctrl_z { bytes.push(0x1a) }
  bytes
}

fn expect_typed_or_refused(files: [Saved]) {
  var markers = List<Text>()
  for file in files {
    for word in file.words { markers.push_unique(typed(word)) }
  }

  found = read_texts(files.flat_map(file => bytes_of(file))) catch BadList(_) { return }
  expect found == markers
}

test "however a list was saved and joined, it's read as typed or else refused" (files: Joined) {
  expect_typed_or_refused(files)
}

// A longer list nearly always has several reasons to be refused, which would hide a missing one.
test "so is every list of one letter, once or twice, alone or after a plain list" {
  file = Saved {
    words: [List.filled(each(1, 2), each(Letter.all))],
    encoding: each(Encoding.all),
    has_mark: each(false, true),
    ending: each(Ending.all),
    has_ctrl_z: each(false, true),
  }

  plain = Saved {
    words: [[:g, :g]],
    encoding: :utf8,
    has_mark: false,
    ending: :lf,
    has_ctrl_z: false,
  }

  expect_typed_or_refused([file])
  expect_typed_or_refused([plain, file])
}
