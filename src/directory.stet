// A set of numbers, and what it means to have dialed some of their keys.
import ./draft { Desks }
import ./names { Phone }

// The keys of a number, or of the part that has been dialed so far.
pub type Keys = List<u8>

pub type Verdict =
  | unknown            // No number begins with these keys.
  | incomplete         // They aren't a number, but they begin one.
  | extendable(Phone)  // They're a number, and they also begin a longer one.
  | complete(Phone)    // They're a number that no further key could change.

// Whether `longer` is `start` followed by at least one more key.
pub spec fn continues(longer: [u8], start: [u8]) -> Bool {
  start.size < longer.size and longer[..start.size] == start
}

pub type Directory {
  pub readonly numbers: Map<Keys, Phone> = Map(),
  // Which of those are emergency numbers, and the desks of each.
  pub readonly emergency_numbers: Map<Keys, Desks> = Map(),
  // For each run of keys that some number continues, one such number.
  pub readonly continuations: Map<Keys, Keys> = Map(),
  // For each phone, its shortest number that may be shown, if it has one.
  pub readonly callbacks: Map<Phone, Keys> = Map(),
}
  claim every number, _ in @numbers {
    every size in 0..number.size { @continuations.has(number[..size]) }
  }
  claim every start, longer in @continuations { @numbers.has(longer) and continues(longer, start) }
  claim every phone, number in @callbacks {
    @numbers.get(number) == phone and may_be_shown(@numbers, @emergency_numbers, number)
  }
  claim has_shortest(@callbacks, @numbers, @emergency_numbers)

pub spec fn is_unhidden(numbers: Map<Keys, Phone>, number: [u8]) -> Bool {
  every size in 0..number.size { not numbers.has(number[..size]) }
}

// An emergency number may reach any of its desks, so it's no use for calling one of them back.
pub spec fn may_be_shown(
  numbers: Map<Keys, Phone>,
  emergency_numbers: Map<Keys, Desks>,
  number: [u8],
) -> Bool {
  is_unhidden(numbers, number) and not emergency_numbers.has(number)
}

// No phone with a number that may be shown is left out, or given a longer one.
pub spec fn has_shortest(
  callbacks: Map<Phone, Keys>,
  numbers: Map<Keys, Phone>,
  emergency_numbers: Map<Keys, Desks>,
) -> Bool {
  every number, phone in numbers {
    if may_be_shown(numbers, emergency_numbers, number) {
      callbacks.get(phone) is some(shortest) and shortest.size <= number.size
    }
  }
}

pub fn Directory.new(
  take numbers: Map<Keys, Phone>,
  take emergency_numbers: Map<Keys, Desks> = Map(),
) -> Directory {
  claim identical(result.numbers, old numbers)
  claim identical(result.emergency_numbers, old emergency_numbers)

  var continuations = Map<Keys, Keys>()
  for number, _ in numbers { add_starts(edit continuations, number) }
  callbacks = find_callbacks(numbers, emergency_numbers)
  Directory { numbers, emergency_numbers, continuations, callbacks }
}

fn find_callbacks(
  numbers: Map<Keys, Phone>,
  emergency_numbers: Map<Keys, Desks>,
) -> Map<Phone, Keys> {
  claim every phone, number in result {
    numbers.get(number) == phone and may_be_shown(numbers, emergency_numbers, number)
  }

  claim has_shortest(result, numbers, emergency_numbers)

  var callbacks = Map<Phone, Keys>()
  for number, phone in numbers {
    invariant every done, owner in numbers {
      if not _rest.has(done) and may_be_shown(numbers, emergency_numbers, done) {
        callbacks.get(owner) is some(shortest) and shortest.size <= done.size
      }
    }

    is_shortest = callbacks.get(phone) is not some(best) or number.size < best.size
    if is_shortest and not emergency_numbers.has(number) and find_hider(numbers, number) is none {
      callbacks[phone] = copy number
    }
  }

  callbacks
}

fn find_hider(numbers: Map<Keys, Phone>, number: [u8]) -> Keys? {
  claim (result is none) == is_unhidden(numbers, number)
  claim if result is some(shorter) { numbers.has(shorter) and continues(number, shorter) }

  for size in 0..number.size {
    if numbers.has(number[..size]) { return copy number[..size] }
  }

  none
}

fn add_starts(edit continuations: Map<Keys, Keys>, number: [u8]) {
  claim every size in 0..number.size { continuations.has(number[..size]) }
  claim every start, _ in old continuations { continuations.has(start) }
  claim every start, longer in continuations {
    (old continuations).get(start) == longer or (longer == number and continues(number, start))
  }

  for size in 0..number.size {
    if not continuations.has(number[..size]) { continuations[copy number[..size]] = copy number }
  }
}

pub fn Directory.look_up(self, dialed: [u8]) -> Verdict {
  spec can_change = any number, _ in @numbers { continues(number, dialed) }

  // **At once.** A number is complete exactly when no further key could change it.
  claim match result {
    :unknown => not @numbers.has(dialed) and not can_change
    :incomplete => not @numbers.has(dialed) and can_change
    :extendable(phone) => @numbers.get(dialed) == phone and can_change
    :complete(phone) => @numbers.get(dialed) == phone and not can_change
  }

  can_continue = @continuations.has(dialed)
  match @numbers.get(dialed) {
    some(phone) => if can_continue { :extendable(phone) } else { :complete(phone) }
    none => if can_continue { :incomplete } else { :unknown }
  }
}

// Returns the shortest number that `number` continues. A caller who pauses there gets that one.
pub fn Directory.hider_of(self, number: [u8]) -> Keys? { find_hider(@numbers, number) }

// Whether `number` leads to `phone` however slowly it's dialed.
pub fn Directory.reaches(self, number: [u8], phone: Phone) -> Bool {
  claim result
    == (@numbers.get(number) == phone
      and every size in 0..number.size { @look_up(number[..size]) is :incomplete })

  @numbers.get(number) == phone and @hider_of(number) is none
}

// Whether `number` also connects on its last key, with no wait.
pub fn Directory.rings_at_once(self, number: [u8], phone: Phone) -> Bool {
  claim result == (@reaches(number, phone) and @look_up(number) == :complete(phone))

  @reaches(number, phone) and not @continuations.has(number)
}

// Each number here has the same phone in `next`, and is only hidden there if it's hidden here. It's
// an emergency number in both or in neither.
pub spec fn Directory.is_kept_by(self, next: Directory) -> Bool {
  every number, phone in @numbers {
    next.numbers.get(number) == phone
      and (not @reaches(number, phone) or next.reaches(number, phone))
      and next.emergency_numbers.has(number) == @emergency_numbers.has(number)
  }
}

// Returns the numbers that would lose their phones in `next`, become hidden, or change between
// ordinary and emergency. One that's already hidden counts too, since it works for a caller who
// doesn't pause.
pub fn Directory.numbers_broken_by(self, next: Directory) -> List<Keys> {
  claim result.is_empty() == @is_kept_by(next)

  var broken = List<Keys>()
  for number, phone in @numbers {
    is_kept = if @reaches(number, phone) {
      next.reaches(number, phone)
    } else {
      next.numbers.get(number) == phone
    }

    is_same_kind = next.emergency_numbers.has(number) == @emergency_numbers.has(number)
    if not (is_kept and is_same_kind) { broken.push(copy number) }
  }

  broken
}
