import ./helpers { varied_plan }
import ./plan { Change }

// `a_code_reads_back` proves this of every plan, whatever its octaves.
test "a plan reads back from its code" (changes: List<Change>) {
  plan = varied_plan(changes)
  expect parse(write(plan)) == plan
}

test "a code that breaks a rule is refused" {
  code = each(
    "",
    "ABCDEFGH",
    "ABCDEFG-B-H-D-F-A",
    "ABCDEFGA-B-H-D-F-A",
    "ABCDEFGH-B-H-D-F",
    "ABCDEFGH-B-H-D-F-A-C",
    "ABCDEFGH-B-H--F-A",
    "ABCDEFGH-BCB-H-D-F-A",
    "ABCDEFGH-B-H-D-F-B",
    "ABCDEFGH-Bé-H-D-F-A",
    "AdBCDEFGH-B-H-D-F-A",
    "ABCDEFGH-dB-H-D-F-A",
    "ABCDEFGH-Bdd-H-D-F-A",
    "ABCDEFGH-Bdu-H-D-F-A",
    "ABCDEFGH-BdBu-H-D-F-A",
    "ABCDEFGH-Bx-H-D-F-A",
    "ABCDEFGH-B-u-D-F-A",
  )
  expect parse(code) is none
}
