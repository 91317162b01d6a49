import ./helpers { shuffled_plan_with_octaves, varied_plan }
import ./plan { Change }

test "a plan with many octaves reads back from its code" {
  plan = shuffled_plan_with_octaves(each(0..100))
  expect parse(write(plan)) == plan
}

test "a plan reads back from its code" (changes: List<Change>) {
  plan = varied_plan(changes)
  expect parse(write(plan)) == plan
}

test "a code that breaks a rule is refused" {
  code = each(
    "",
    "ABCDEFGH",
    "ABCDEFG-B-H-D-F-A",
    "ABCDEFGA-B-H-D-F-A",
    "ABCDEFGH-B-H-D-F",
    "ABCDEFGH-B-H-D-F-A-C",
    "ABCDEFGH-B-H--F-A",
    "ABCDEFGH-BCB-H-D-F-A",
    "ABCDEFGH-B-H-D-F-B",
    "ABCDEFGH-Bé-H-D-F-A",
    "AdBCDEFGH-B-H-D-F-A",
    "ABCDEFGH-dB-H-D-F-A",
    "ABCDEFGH-Bdd-H-D-F-A",
    "ABCDEFGH-Bdu-H-D-F-A",
    "ABCDEFGH-BdBu-H-D-F-A",
    "ABCDEFGH-Bx-H-D-F-A",
    "ABCDEFGH-B-u-D-F-A",
  )
  expect parse(code) is none
}
