// Reads a pattern such as "{text} ({part}/{total})", and fills it in.

part proofs/numbering

import ./meaning { Token, filled, is_good_pattern, tokens }
import ./options { Options, costs_add }
import ./problem { Problem }

type Field = literal(Text) | part | total

// What goes on each side of a part's text.
pub type Numbering { pub readonly options: Options, before: List<Field>, after: List<Field> }

pub fn Numbering.parse(options: Options) -> Numbering fails Problem {
  claim if succeeds { identical(result.options, options) }
  claim if succeeds { result.as_tokens() == tokens(options.numbering) }
  claim succeeds == is_good_pattern(options.numbering)
  claim if fails problem { problem is :bad_pattern(_) | :pattern_lacks_text }

  pattern = options.numbering[..]
  var fields = List<Field>(), text_at: Size? = none, rest = pattern
  while not rest.is_empty() {
    invariant tokens(pattern) == read_so_far(fields, text_at) + tokens(rest)

    spec earlier = fields
    at = pattern.size - rest.size
    size = if rest.starts_with(`{text}`) and text_at is none {
      text_at = fields.size
      `{text}`.size
    } else {
      (field, field_size) = first_field(rest) else fail :bad_pattern(at)
      proof read_one_more(fields, text_at, field)
      fields.push(field)
      field_size
    }

    rest = rest[size..]
  }

  proof count_read(fields, text_at)
  after = fields.split_off(text_at else fail :pattern_lacks_text)
  Numbering { options, before: fields, after }
}

// Returns the field that a pattern begins with and its size, or none for a stray brace. A
// misspelled name would otherwise be sent to the reader as it is.
fn first_field(pattern: Str) -> (Field, Size)? {
  claim if result is some((field, size)) {
    0 < size <= pattern.size
      and tokens(pattern) == field.as_tokens() + tokens(pattern.bytes[size..])
  }

  claim if result is none and pattern.size > 0 {
    tokens(pattern).size > 0 and tokens(pattern)[0] is :text | :stray
  }

  claim if result is none and pattern.size > 0 and not pattern.starts_with(`{text}`) {
    tokens(pattern) == [Token.stray]
  }

  if pattern.starts_with(`{part}`) { return (:part, `{part}`.size) }
  if pattern.starts_with(`{total}`) { return (:total, `{total}`.size) }
  if pattern.starts_with(`{{`) { return (:literal(`{`), 2) }
  if pattern.starts_with(`}}`) { return (:literal(`}`), 2) }
  (literal, _) = pattern.cut_in(braces)
  proof plain_tokens(pattern, literal.size)
  if literal.is_empty() { none } else { (:literal(literal), literal.size) }
}

const braces = ascii_set(`{}`)

// The pattern that adds nothing.
pub fn Numbering.blank(options: Options) -> Numbering {
  claim identical(result.options, options) and result.exact_cost(1, 1) == 0
  claim result.as_tokens() == [Token.text]

  Numbering { options, before: [], after: [] }
}

pub fn Numbering.write(self, text: Str, part: Int, total: Int) -> Text {
  claim @options.exact_cost(result) == @options.exact_cost(text) + @exact_cost(part, total)
  claim result == filled(@as_tokens(), text, part, total)

  before = @write_fields(@before, part, total)
  after = @write_fields(@after, part, total)

  proof fill_numbering(self, text, part, total)
  before + text + after
}

// Returns what goes before a part's text, and what goes after it.
pub fn Numbering.sides(self, part: Int, total: Int) -> (Text, Text) {
  (@write_fields(@before, part, total), @write_fields(@after, part, total))
}

fn Numbering.write_fields(self, fields: [Field], part: Int, total: Int) -> Text {
  claim @options.exact_cost(result) == @fields_cost(fields, part, total)
  claim result == fields_text(fields, part, total)

  var out = ""
  for index, field in fields {
    invariant @options.exact_cost(out) == @fields_cost(fields[..index], part, total)
    invariant out == fields_text(fields[..index], part, total)

    text = match field {
      :literal(literal) => literal
      :part => "{part}"
      :total => "{total}"
    }

    out.add(text)
  }

  out
}

// The numbering's cost comes in two shares, since the total isn't known until the last cut is made.
pub fn Numbering.cost_without_total(self, part: Int) -> Int {
  claim result == @exact_cost_without_total(part)

  @side_cost(@before, part) + @side_cost(@after, part)
}

fn Numbering.side_cost(self, fields: [Field], part: Int) -> Int {
  claim result == fields.sum(each => @share_without_total(each, part))

  var cost = 0
  for field in fields {
    match field {
      :literal(text) => cost += @options.cost_of(text)
      :part => cost += @options.cost_of("{part}")
      :total => {}
    }
  }

  cost
}

pub fn Numbering.cost_of_total(self, total: Int) -> Int {
  claim result == @exact_cost_of_total(total)

  (@before + @after).count(field => field is :total) * @options.cost_of("{total}")
}

pub spec fn Numbering.as_tokens(self) -> [Token] {
  fields_tokens(@before) + [Token.text] + fields_tokens(@after)
}

pub proof fn cost_of_filled(numbering: Numbering, text: [u8], part: Int, total: Int) {
  require is_utf8(text)
  claim numbering.options.exact_cost(filled(numbering.as_tokens(), text, part, total))
    == numbering.options.exact_cost(text) + numbering.exact_cost(part, total)

  fill_numbering(numbering, text, part, total)
  cost_of_fields(numbering, numbering.before, part, total)
  cost_of_fields(numbering, numbering.after, part, total)
}

// The same costs, for claims.

pub spec fn Numbering.exact_cost(self, part: Int, total: Int) -> Int {
  @exact_cost_without_total(part) + @exact_cost_of_total(total)
}

pub spec fn Numbering.exact_cost_without_total(self, part: Int) -> Int {
  claim result >= 0

  (@before + @after).sum(field => @share_without_total(field, part))
}

pub spec fn Numbering.exact_cost_of_total(self, total: Int) -> Int {
  claim result >= 0

  (@before + @after).count(field => field is :total) * @options.exact_cost(signed_decimal(total))
}

spec fn Numbering.fields_cost(self, fields: [Field], part: Int, total: Int) -> Int {
  fields.sum(field => @share_without_total(field, part))
    + fields.count(field => field is :total) * @options.exact_cost(signed_decimal(total))
}

spec fn Numbering.share_without_total(self, field: Field, part: Int) -> Int {
  match field {
    :literal(text) => @options.exact_cost(text)
    :part => @options.exact_cost(signed_decimal(part))
    :total => 0
  }
}
