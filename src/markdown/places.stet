// Finds the places where Markdown may be cut, and how natural a cut at each one is.

import unicode
import ../boundaries { Boundary }
import ./reading { Reading, begins_with_break }

// Returns the boundary at each offset from 0 to the text's size, or none if no part may end there.
pub fn find(source: Reading) -> List<Boundary?> {
  var found = seen_boundaries(source)

  // How many backticks begin here, and how many the rest of the line has if all else is spaces.
  var run = 0, lone_backticks: Int? = none
  for at in reverse 1..source.text.size {
    (before, byte) = (source.text[at - 1], source.text[at])
    is_break = begins_with_break(source.text.bytes[at..])
    run = if byte == '`' { run + 1 } else { 0 }
    lone_backticks = match byte {
      '`' => lone_backticks.map(count => count + 1)
      ' ' => lone_backticks
      else => if is_break { 0 } else { none }
    }

    role = source.looks[at].role
    if source.looks[at - 1].role.side == :opens or role.side == :closes {
      found[at] = none
    } else if role == :block and before != '\n' {
      // The rest of the line would be blank, or might be taken for a fence.
      if is_break { found[at] = none } else if (lone_backticks else 0) >= 3 { found[at] = :char }
    } else if role == :code and (before == '`' or byte == '`') {
      // A backtick has to be kept off the marker, and what's left of a run mustn't be one.
      found[at] = if run == source.code_markers(at).1.size { none } else { :char }
    }
  }

  found
}

// The boundaries for a reader who isn't shown the markers.
fn seen_boundaries(source: Reading) -> List<Boundary?> {
  var seen = "", offsets = List<Size>()
  for (at, c) in unicode.char_indices(source.text) {
    offsets.grow_by(c.utf8_size(), seen.size)
    look = source.looks[at]
    if look.role.side == :neither or look.line == :block { seen.push_char(c) }
  }

  offsets.push(seen.size)
  found = boundaries.find(seen)
  offsets.map(offset => some(found[offset]))
}
