fn phone(extension: Str) -> Phone { Phone { site: "north", extension } }

fn directory_of(numbers: [Str]) -> Directory {
  Directory(Map.of(numbers, number => (copy number.bytes, phone(number))))
}

test "a number is complete unless a longer one continues it" {
  directory = directory_of(["20", "201", "305"])
  expect directory.look_up("2") == :incomplete
  expect directory.look_up("20") == :extendable(phone("20"))
  expect directory.look_up("201") == :complete(phone("201"))
  expect directory.look_up("305") == :complete(phone("305"))
  expect directory.look_up(each("4", "202", "2011", "31")) == :unknown
}

test "a number is hidden by the shortest number that begins it" {
  directory = directory_of(["2011", "201", "20", "305"])
  expect directory.hider_of("2011") == copy "20".bytes
  expect directory.hider_of(each("20", "305")) is none
  expect directory.reaches("20", phone("20"))
  expect not directory.reaches("201", phone("201"))
  expect not directory.reaches("305", phone("20"))
}

expect directory_of([]).look_up(each("", "1")) == :unknown
