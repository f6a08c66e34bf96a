// A part's text, along with how each byte is meant to be read. A cut can change the reading in too
// many ways to list, so each part is read again before it's sent.

import ./reading { Look, heading_signs, read_markdown }

// `anything` is for what goes around a part's text, such as white space. The `remains` of a link or
// an escape may read as anything but a heading.
type Meaning = anything | remains | marker | like(Look)

pub type Draft { pub readonly text: Text, meanings: List<Meaning> }

pub fn Draft.new() -> Draft { Draft { text: "", meanings: [] } }

pub fn Draft.add(edit self, text: Str) {
  @text.add(text)
  @meanings.grow_by(text.size, :anything)
}

pub fn Draft.add_markers(edit self, text: Str) {
  @text.add(text)
  @meanings.grow_by(text.size, :marker)
}

pub fn Draft.add_char(edit self, c: Char, look: Look?) {
  @text.push_char(c)
  @meanings.grow_by(c.utf8_size(), if look is some(known) { :like(known) } else { :remains })
}

// Puts a backslash before each ordinary # that would begin a heading between these two texts.
pub fn Draft.escape_headings(edit self, before: Str, after: Str) {
  whole = before + @text + after
  for index in reverse 0..@text.size {
    at = before.size + index
    if (at > 0 and whole[at - 1] != '\n') or heading_signs(whole.bytes[at..]) == 0 { continue }
    match @meanings[index] {
      :like(look) if look.role == :text => @meanings[index] = :like(Look { ..look, role: :escape })
      :remains => {}
      else => continue
    }

    @text.insert(index, "\\")
    @meanings.insert(index, :anything)
  }
}

// Whether it reads as it's meant to between these two texts, and no span runs into either.
pub fn Draft.reads_right(self, before: Str, after: Str) -> Bool {
  whole = before + @text + after
  found = read_markdown(whole)
  for index, meaning in @meanings {
    if not agree(meaning, found.looks[before.size + index]) { return false }
  }

  not found.spans.any(
    span => span.is_cut_at(before.size) or span.is_cut_at(whole.size - after.size)
  )
}

fn agree(meaning: Meaning, found: Look) -> Bool {
  match meaning {
    :anything => true
    :remains => found.role != :heading_sign
    :marker => found.role.side != :neither
    // A heading may be sent as ordinary text, as it is if the numbering is in its way.
    :like(look) => (look.role == found.role or (look.role == :heading_sign and found.role == :text))
      and look.line == found.line
      and (look.role.side != :neither or look.styles.look_like(found.styles))
  }
}
