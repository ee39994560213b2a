// What sites, phones and numbers are called.

pub const max_digits = 16
pub const max_name_size = 32

pub type Digits = Text where 1 <= it.size <= max_digits and it.bytes.all(key => key.is_digit())

pub type SiteName = Text
  where 1 <= it.size <= max_name_size and it.bytes.all(byte => byte is 'a'..='z' | '0'..='9' | '-')

// Extensions clash between sites, so it takes both fields to tell which phone is meant.
pub data Phone { site: SiteName, extension: Digits }

pub Phone is Shown {
  fn text(self) -> Text { "{@site}/{@extension}" }
}

pub fn parse_phone(site: Str, extension: Str) -> Phone? {
  Phone { site: try SiteName.of(site), extension: try Digits.of(extension) }
}

expect parse_phone("north-2", "007") == Phone { site: "north-2", extension: "007" }
expect parse_phone(each("", "North", "a/b", "n".repeat(33)), "201") is none
expect parse_phone("north", each("", "2X", "+1", "1".repeat(17))) is none

// A phone's full number, such as *11*201*, works at every site. A plan's own numbers are all
// digits, so none of them can hide it, and the last star keeps one full number from hiding another.
pub fn full_number(site_code: Digits, extension: Digits) -> List<u8> {
  claim result == starred(site_code, extension) and is_full_number(result) and can_be_dialed(result)

  concat(["*", site_code, "*", extension, "*"])
}

pub spec fn starred(site_code: [u8], extension: [u8]) -> [u8] {
  ['*'] + site_code + ['*'] + extension + ['*']
}

// No full number begins another or equals it, even if one site's code begins another's.
pub proof fn full_numbers_differ(
  code: Digits,
  extension: Digits,
  other_code: Digits,
  other_extension: Digits,
) {
  claim if starred(code, extension).is_prefix_of(starred(other_code, other_extension)) {
    code == other_code and extension == other_extension
  }
}

pub fn is_full_number(keys: [u8]) -> Bool { keys.first() == '*' }

// A phone's keypad has the digits and the star.
pub spec fn can_be_dialed(number: [u8]) -> Bool {
  number.size > 0 and every key in number { key.is_digit() or key == '*' }
}
