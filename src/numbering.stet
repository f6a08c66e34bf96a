// Reads a pattern such as "{text} ({part}/{total})", and fills it in.

import ./options { Options }
import ./problem { Problem }

type Field = literal(Text) | part | total

// What goes on each side of a part's text.
pub type Numbering { before: List<Field>, after: List<Field> }

pub fn Numbering.parse(pattern: Str) -> Numbering fails Problem {
  var fields = List<Field>(), text_at: Size? = none, rest = pattern
  while not rest.is_empty() {
    at = pattern.size - rest.size
    size = if rest.starts_with(`{text}`) and text_at is none {
      text_at = fields.size
      `{text}`.size
    } else {
      (field, field_size) = first_field(rest) else fail :bad_pattern(at)
      fields.push(field)
      field_size
    }

    rest = rest[size..]
  }

  after = fields.split_off(text_at else fail :pattern_lacks_text)
  Numbering { before: fields, after }
}

// Returns the field that a pattern begins with and its size, or none for a stray brace. A
// misspelled name would otherwise be sent to the reader as it is.
fn first_field(pattern: Str) -> (Field, Size)? {
  if pattern.starts_with(`{part}`) { return (:part, `{part}`.size) }
  if pattern.starts_with(`{total}`) { return (:total, `{total}`.size) }
  if pattern.starts_with(`{{`) { return (:literal(`{`), 2) }
  if pattern.starts_with(`}}`) { return (:literal(`}`), 2) }
  (literal, _) = pattern.cut_in(braces)
  if literal.is_empty() { none } else { (:literal(literal), literal.size) }
}

const braces = ascii_set(`{}`)

// The pattern that adds nothing.
pub fn Numbering.blank() -> Numbering { Numbering { before: [], after: [] } }

pub fn Numbering.write(self, text: Str, part: Int, total: Int) -> Text {
  write_fields(@before, part, total) + text + write_fields(@after, part, total)
}

fn write_fields(fields: [Field], part: Int, total: Int) -> Text {
  var out = ""
  for field in fields {
    match field {
      :literal(text) => out.add(text)
      :part => out.add_int(part)
      :total => out.add_int(total)
    }
  }

  out
}

// The numbering's cost comes in two shares, since the total isn't known until the last cut is made.
pub fn Numbering.cost_without_total(self, part: Int, options: Options) -> Int {
  @before.sum(field => field.cost_without_total(part, options))
    + @after.sum(field => field.cost_without_total(part, options))
}

pub fn Numbering.cost_of_total(self, total: Int, options: Options) -> Int {
  (@before.count(field => field is :total) + @after.count(field => field is :total))
    * options.cost_of("{total}")
}

fn Field.cost_without_total(self, part: Int, options: Options) -> Int {
  match self {
    :literal(text) => options.cost_of(text)
    :part => options.cost_of("{part}")
    :total => 0
  }
}
