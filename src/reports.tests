const clinics = """
  emergency 999 south 100
  site north 1
    extensions 20 201 9991
    rule 2XX south 2XX
    rule 2XX south 2XX
    rule 0 north 20
    rule 0 north 20
    rule 5XX south 5XX
    rule 6 north 7
  site south 2
    extensions 100 201 300
    rule 1XX north XX
    rule 4XXX north XXX
    rule 5XXXX north XXXX
  """

fn ask(site: Str, question: Question) -> List<Text>? { answer(plan.parse(clinics), site, question) }

test "a number is ambiguous if it has two meanings, or a further digit could change it" {
  expect ask("north", :ambiguous)
    == ["20 rings north/20 after waiting for 201", "201 rings north/201 and not south/201"]
}

test "a number is hidden if a shorter one begins it" {
  expect ask("north", :hidden)
    == ["201 for north/201 is behind 20 after a pause", "9991 for north/9991 is behind 999 always"]
}

test "a phone with no number is unreachable, and so is a number with no phone" {
  expect ask("north", :unreachable) == [
    "5XX on line 8 leads to no phone",
    "6 on line 9 leads to no phone",
    "north/9991 has no number but *1*9991*",
    "south/201 has no number but *2*201*",
    "south/300 has no number but *2*300*",
  ]
}

expect ask("south", each(Question.all)) == []
expect ask("west", each(Question.all)) is none
