// The plans that the scenes of several subjects use.

pub const clinics = """
  emergency 999 south 100
  site north 1
    extensions 20 201 305 9991
    rule 8XXX south XXX
    rule 0 north 305
  site south 2
    extensions 100 201
    rule 7XXX north XXX
  """

pub const larger = clinics + "\n  extensions 444"

// ## The example plan and its variants

pub const example_plan: Str = embed "../../../example.plan"

pub const example_phones: [Str] = [
  "general/100", "general/201", "general/202", "riverside/20", "riverside/201", "riverside/9991",
]

pub const without_phone = example_plan.replace("20 201 9991", "20 9991")

pub const without_site =
  Text(example_plan.cut_text("site riverside").0.replace("rule 71XXX riverside XXX", ""))

pub fn desks_for_999(desks: Str) -> Text {
  example_plan.replace("emergency 999 general 100", "emergency 999 {desks}")
}

pub const two_desks = desks_for_999("general 100 riverside 20")

pub const prefix_rule = "rule 8XXX general XXX"

pub const marked_prefix = example_plan.replace(prefix_rule, "{prefix_rule} shown")
