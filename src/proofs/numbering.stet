// Why a parsed pattern's fields write what the pattern says.

part of numbering

spec fn Field.as_tokens(self) -> [Token] {
  match self {
    :literal(text) => byte_tokens(text)
    :part => [Token.part]
    :total => [Token.total]
  }
}

spec fn byte_tokens(text: [u8]) -> [Token] { text.map(byte => Token.byte(byte)) }

spec fn fields_tokens(fields: [Field]) -> [Token] { fields.flat_map(field => field.as_tokens()) }

spec fn Field.text(self, part: Int, total: Int) -> [u8] {
  match self {
    :literal(text) => text
    :part => signed_decimal(part)
    :total => signed_decimal(total)
  }
}

spec fn fields_text(fields: [Field], part: Int, total: Int) -> [u8] {
  fields.flat_map(field => field.text(part, total))
}

spec fn read_so_far(fields: [Field], text_at: Size?) -> [Token] {
  if text_at is some(index) and index <= fields.size {
    fields_tokens(fields[..index]) + [Token.text] + fields_tokens(fields[index..])
  } else {
    fields_tokens(fields)
  }
}

proof fn read_one_more(fields: [Field], text_at: Size?, field: Field) {
  require (text_at else 0) <= fields.size
  claim read_so_far(fields + [field], text_at) == read_so_far(fields, text_at) + field.as_tokens()

  if text_at is some(index) {
    prove (fields + [field])[index..] == fields[index..] + [field]
  }
}

proof fn fields_are_plain(fields: [Field]) {
  decreases fields.size
  claim every token in fields_tokens(fields) { token is not :text | :stray }

  if fields.last() is some(last) {
    rest = fields[..fields.size - 1]
    fields_are_plain(rest)
  }
}

proof fn count_read(fields: [Field], text_at: Size?) {
  require (text_at else 0) <= fields.size
  claim not read_so_far(fields, text_at).has(:stray)
  claim read_so_far(fields, text_at).count_of(:text) == if text_at is none { 0 } else { 1 }

  fields_are_plain(fields)
}

proof fn plain_tokens(pattern: [u8], size: Int) {
  require 0 <= size <= pattern.size, every i in 0..size { pattern[i] is not '{' | '}' }
  decreases size
  claim tokens(pattern) == byte_tokens(pattern[..size]) + tokens(pattern[size..])

  if size > 0 { plain_tokens(pattern, size - 1) }
}

proof fn fill_fields(fields: [Field], text: [u8], part: Int, total: Int) {
  decreases fields.size
  claim filled(fields_tokens(fields), text, part, total) == fields_text(fields, part, total)

  if fields.last() is some(last) {
    rest = fields[..fields.size - 1]
    fill_fields(rest, text, part, total)
  }
}

proof fn fill_numbering(numbering: Numbering, text: [u8], part: Int, total: Int) {
  claim filled(numbering.as_tokens(), text, part, total)
    == fields_text(numbering.before, part, total) + text + fields_text(numbering.after, part, total)

  fill_fields(numbering.before, text, part, total)
  fill_fields(numbering.after, text, part, total)
}

proof fn cost_of_fields(numbering: Numbering, fields: [Field], part: Int, total: Int) {
  decreases fields.size
  claim is_utf8(fields_text(fields, part, total))
  claim numbering.options.exact_cost(fields_text(fields, part, total))
    == numbering.fields_cost(fields, part, total)

  if fields.last() is some(last) {
    rest = fields[..fields.size - 1]
    cost_of_fields(numbering, rest, part, total)
    prove fields_text(fields, part, total)
      == fields_text(rest, part, total) + last.text(part, total)
    prove is_utf8(last.text(part, total))
  }
}
