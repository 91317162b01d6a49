import ./helpers { plan_after, plan_of }
import ./plan_code

fn after(change: Change) -> Text {
  var plan = plan_of("ABCDEFGH-BCE-HG-DB-F-A")
  plan.apply(change)
  plan_code.write(plan)
}

test "a house moves, and the others keep their order" {
  expect after(:move_house(:bea, 5)) == "ACDEFBGH-BCE-HG-DB-F-A"
  expect after(:move_house(:hugo, 0)) == "HABCDEFG-BCE-HG-DB-F-A"
}

test "a new lead changes places with the old one" {
  expect after(:set_lead(:melody, :gus)) == "ABCDEFGH-GCE-HG-DB-F-A"
  expect after(:set_lead(:melody, :eli)) == "ABCDEFGH-ECB-HG-DB-F-A"
  expect after(:set_lead(:melody, :dot)) == "ABCDEFGH-DCE-HG-BD-F-A"
  expect after(:set_lead(:melody, :bea)) == "ABCDEFGH-BCE-HG-DB-F-A"
}

test "an understudy is added, moved and dropped" {
  expect after(:place_understudy(:melody, :ada, 9)) == "ABCDEFGH-BCEA-HG-DB-F-A"
  expect after(:place_understudy(:melody, :eli, 0)) == "ABCDEFGH-BEC-HG-DB-F-A"
  expect after(:drop_understudy(:melody, :cleo)) == "ABCDEFGH-BE-HG-DB-F-A"
}

test "a lead can't be their own understudy, or be dropped" {
  expect after(:place_understudy(:melody, :bea, 1)) == "ABCDEFGH-BCE-HG-DB-F-A"
  expect after(:drop_understudy(:tenor, :finn)) == "ABCDEFGH-BCE-HG-DB-F-A"
}

test "a plan reads back from its code" (changes: List<Change>) {
  plan = plan_after(changes)
  expect plan_code.parse(plan_code.write(plan)) == plan
}

test "a code that breaks a rule is refused" {
  code = each(
    "",
    "ABCDEFGH",
    "ABCDEFG-B-H-D-F-A",
    "ABCDEFGA-B-H-D-F-A",
    "ABCDEFGH-B-H-D-F",
    "ABCDEFGH-B-H-D-F-A-C",
    "ABCDEFGH-B-H--F-A",
    "ABCDEFGH-BCB-H-D-F-A",
    "ABCDEFGH-B-H-D-F-B",
    "ABCDEFGH-Bé-H-D-F-A",
  )
  expect plan_code.parse(code) is none
}
