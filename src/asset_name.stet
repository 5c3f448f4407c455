// What an asset may be named: a path below a folder, such as sprites/dragon, that's safe to show on
// a terminal.

part proofs/asset_name

must not panic

// The rule, which the full check and the quick one are both proved to follow.
pub spec fn is_valid(name: [u8]) -> Bool {
  opaque
  is_utf8(name)
    and (every code in utf8_chars(name) { is_printable(code) })
    and every part in name.parts('/') { part != "" and part != "." and part != ".." }
}

spec fn is_printable(code: Int) -> Bool {
  Char.of(u32.wrap(code)) is some(char) and not char.is_unsafe_to_print()
}

// The harm, as the system would see it: a path leaves its folder if it begins at the root or has
// a step up, and a zero would cut it short.
pub spec fn stays_inside(path: [u8]) -> Bool {
  (path.size == 0 or path[0] != '/')
    and every at in 0..path.size { path[at] != 0 and not steps_up_at(path, at) }
}

spec fn steps_up_at(path: [u8], at: Int) -> Bool {
  begins_part(path, at) and is_dot(path, at) and is_dot(path, at + 1) and ends_part(path, at + 2)
}

spec fn begins_part(path: [u8], at: Int) -> Bool { at == 0 or path.get(at - 1) == '/' }
spec fn ends_part(path: [u8], at: Int) -> Bool { at == path.size or path.get(at) == '/' }
spec fn is_dot(path: [u8], at: Int) -> Bool { path.get(at) == '.' }

// A valid name is that of something inside the folder, and not of the folder itself.
pub proof fn valid_stays_inside(name: [u8]) {
  require is_valid(name)

  claim stays_inside(name)
  claim name.size > 0 and name[name.size - 1] != '/'

  odd_parts_by_place(name)
  printable_has_no_zero(name)
}

pub fn is_valid_name(name: Str) -> Bool {
  claim result == is_valid(name)

  for char in name.chars {
    if char.is_unsafe_to_print() { return false }
  }

  not name.split('/').any(part => part == "" or part == "." or part == "..")
}

pub spec fn is_plain_text(text: [u8]) -> Bool {
  every at in 0..text.size { is_plain_at(text, at) }
}

spec fn is_plain_at(text: [u8], at: Int) -> Bool {
  require 0 <= at < text.size

  ' ' <= text[at] <= '~'
    and (text[at] != '/' or at + 1 == text.size or (text[at + 1] != '/' and text[at + 1] != '.'))
}

// Whether the text is printable ASCII in which no slash comes before a slash or a dot. Then a name
// that's cut from it can only be invalid at its ends.
pub simd fn is_plain(text: [u8]) -> Bool {
  claim result == is_plain_text(text)

  last = text.last() else return true
  var odd = u8(not (' ' <= last <= '~'))
  for i in 1..text.size {
    invariant (odd == 0) == (' ' <= last <= '~' and every at in 0..i - 1 { is_plain_at(text, at) })

    (byte, next) = (text[i - 1], text[i])
    odd |= u8((byte < ' ') | (byte > '~') | ((byte == '/') & ((next == '/') | (next == '.'))))
  }

  odd == 0
}

// Like `is_valid_name`, for a name that's cut from a text which is known to be plain or not.
pub inline fn is_valid_cut(name: [u8], is_from_plain: Bool) -> Bool {
  proved require if is_from_plain { is_plain_text(name) }

  claim result == is_valid(name)

  has_plain_ends =
    name.size > 0 and name[0] != '/' and name[0] != '.' and name[name.size - 1] != '/'
  proof if is_from_plain and has_plain_ends { plain_is_valid(name) }
  (is_from_plain and has_plain_ends) or (name.utf8() is some(text) and is_valid_name(text))
}

// How many parts a path on the disk may have. It's the tree writer's own default. Without a limit,
// a small cartridge could cost minutes and gigabytes, as each folder is reached from the top.
pub const max_depth = 128

// The path is given as far as its first part that's too deep.
pub data TooDeep { path: Text }

pub TooDeep is Shown {
  fn text(self) -> Text { "{@path}: a path can have at most {max_depth} parts" }
}

pub fn is_too_deep(path: [u8]) -> Bool { path.count(byte => byte == '/') >= max_depth }

// The library's tree writer names its scratch folder so, and won't write such a file or folder.
pub const scratch_prefix = ".partial-tree-of-"

pub fn is_scratch(part: [u8]) -> Bool {
  part.first_items(scratch_prefix.size).equals_no_case_ascii(scratch_prefix)
}

// Whether `pack` passes over a file or a folder of this name. It refuses a scratch name instead.
pub fn is_left_out(part: [u8]) -> Bool { part.starts_with(".") and not is_scratch(part) }
