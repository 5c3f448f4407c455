part of asset_name

// A part that's empty, or one dot, or two, begins here.
spec fn is_odd_part_at(name: [u8], at: Int) -> Bool {
  begins_part(name, at)
    and (ends_part(name, at)
      or (is_dot(name, at)
        and (ends_part(name, at + 1) or (is_dot(name, at + 1) and ends_part(name, at + 2)))))
}

proof fn odd_parts_by_place(name: [u8]) {
  decreases name.size

  claim (every part in name.parts('/') { part != "" and part != "." and part != ".." })
    == every at in 0..=name.size { not is_odd_part_at(name, at) }

  end = name.find_or_end('/')
  if end < name.size {
    rest = name[end + 1..]
    odd_parts_by_place(rest)
  }
}

proof fn printable_has_no_zero(text: [u8]) {
  require is_utf8(text), every code in utf8_chars(text) { is_printable(code) }
  decreases text.size

  claim every at in 0..text.size { text[at] != 0 }

  if text.size > 0 {
    rest = text[utf8_width(text[0])..]
    printable_has_no_zero(rest)
  }
}

proof fn ascii_is_printable(text: [u8]) {
  require every byte in text { ' ' <= byte <= '~' }
  decreases text.size

  claim every code in utf8_chars(text) { is_printable(code) }

  if text.size > 0 { ascii_is_printable(text[1..]) }
}

proof fn plain_is_valid(name: [u8]) {
  require is_plain_text(name), name.size > 0
  require name[0] != '/', name[0] != '.', name[name.size - 1] != '/'

  claim is_valid(name)

  ascii_is_printable(name)
}
