// The cost functions that several tests and scripts share.

// Some characters are free, and every digit costs the same.
pub fn lumpy_even_digits(c: Char) -> u32 {
  if c.is_digit() { 2 } else { u32(Int(c) % 4) }
}

// Some characters are free, and digits differ.
pub fn lumpy_uneven_digits(c: Char) -> u32 { u32(Int(c) % 3) }

// A font whose 1 and space are half as wide as the rest. So room for a total of 10 can make 11
// parts, while room for 11 makes 10.
pub fn narrow_font(c: Char) -> u32 {
  if c is ' ' | '1' { 2 } else { 4 }
}

// The same, but for a W that nearly fills a short part.
pub fn font_with_wide_w(c: Char) -> u32 {
  if c == 'W' { 14 } else { narrow_font(c) }
}
