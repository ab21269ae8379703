// The rules of XML 1.0 for single characters, and for the references that stand for them.

pub const spaces = ascii_set(" \t\n\r")

pub fn is_allowed(char: Char) -> Bool {
  Int(char) is 0x9 | 0xa | 0xd | 0x20..=0xfffd | 0x10000..=0x10ffff
}

pub fn can_start_name(char: Char) -> Bool {
  if char is 'a'..='z' | 'A'..='Z' | '_' | ':' { return true }
  code = Int(char)
  code is 0xc0..=0xd6 | 0xd8..=0xf6 | 0xf8..=0x2ff | 0x370..=0x37d | 0x37f..=0x1fff
    or code is 0x200c | 0x200d | 0x2070..=0x218f | 0x2c00..=0x2fef | 0x3001..=0xd7ff
    or code is 0xf900..=0xfdcf | 0xfdf0..=0xfffd | 0x10000..=0xeffff
}

pub fn can_continue_name(char: Char) -> Bool {
  can_start_name(char)
    or char is '0'..='9' | '-' | '.'
    or Int(char) is 0xb7 | 0x300..=0x36f | 0x203f | 0x2040
}

pub fn can_be_in_public_id(byte: u8) -> Bool {
  byte.is_letter() or byte.is_digit() or " \n\r-'()+,./:=?;!*#@$_%".bytes.has(byte)
}

// Returns the character that `&name;` stands for, if XML itself defines one.
pub fn resolve(name: Str) -> Char? {
  match name {
    "lt" => '<'
    "gt" => '>'
    "amp" => '&'
    "quot" => '"'
    "apos" => '\''
    else => resolve_number(try name.strip_prefix("#"))
  }
}

fn resolve_number(number: Str) -> Char? {
  code = if number.strip_prefix("x") is some(hex) {
    try hex.bytes.parse_digits(16)
  } else {
    try number.bytes.parse_digits(10)
  }

  char = try Char.of(try u32.of(code))
  if is_allowed(char) { char } else { none }
}

test resolve {
  "amp"                   => '&'
  "gt"                    => '>'
  "apos"                  => '\''
  "#233"                  => 'é'
  "#x1F600"               => '😀'
  "#13"                   => '\r'
  "nbsp"                  => none
  "#"                     => none
  "#X41"                  => none
  "#0"                    => none
  "#xD800"                => none
  "#xFFFE"                => none
  "#x110000"              => none
  "#99999999999999999999" => none
}
