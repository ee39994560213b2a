// Gives every phone in a plan its full number.
import ./directory { Directory, Keys }
import ./draft { Draft }
import ./names { Phone }

// The directory has the full number of each declared phone, and nothing else.
pub spec fn are_those_of(full: Directory, written: Draft) -> Bool {
  full.emergency_numbers.is_empty()
    and lists_only_declared(full.numbers, written)
    and every phone: Phone {
      if written.declares(phone) { stands_alone(full, written.full_number_of(phone), phone) }
    }
}

// The number leads to the phone, and neither continues another nor is continued by one.
spec fn stands_alone(full: Directory, number: [u8], phone: Phone) -> Bool {
  full.numbers.get(number) == phone
    and directory.is_unhidden(full.numbers, number)
    and not full.continuations.has(number)
}

spec fn lists_only_declared(numbers: Map<Keys, Phone>, written: Draft) -> Bool {
  every number, phone in numbers {
    written.declares(phone) and number == written.full_number_of(phone)
  }
}

pub fn of(written: Draft) -> Directory {
  proved require written.has_distinct_codes()
  claim every number, _ in result.numbers {
    names.is_full_number(number) and names.can_be_dialed(number)
  }

  claim are_those_of(result, written)

  full = Directory(list_numbers(written))
  prove every phone: Phone {
    if written.declares(phone) { stands_alone(full, written.full_number_of(phone), phone) }
  } by {
    no_other_is_in_the_way(full, written, phone)
  }

  full
}

fn list_numbers(written: Draft) -> Map<Keys, Phone> {
  claim lists_only_declared(result, written)
  claim every number, _ in result { names.is_full_number(number) and names.can_be_dialed(number) }
  claim every _, site in written.sites {
    every extension in site.extensions { result.has(names.starred(site.code, extension)) }
  }

  var numbers = Map<Keys, Phone>()
  for name, site in written.sites {
    for extension in site.extensions {
      numbers[names.full_number(site.code, extension)] = Phone { site: name, extension }
    }
  }

  numbers
}

proof fn no_other_is_in_the_way(full: Directory, written: Draft, phone: Phone) {
  require written.has_distinct_codes(), written.declares(phone)
  require lists_only_declared(full.numbers, written),
    full.numbers.has(written.full_number_of(phone))

  claim stands_alone(full, written.full_number_of(phone), phone)

  number = written.full_number_of(phone)
  prove every other_number, other in full.numbers {
    if other_number.is_prefix_of(number) or number.is_prefix_of(other_number) { other == phone }
  } by {
    (code, other_code) = (written.sites[phone.site].code, written.sites[other.site].code)
    names.full_numbers_differ(code, phone.extension, other_code, other.extension)
    names.full_numbers_differ(other_code, other.extension, code, phone.extension)
  }
}
