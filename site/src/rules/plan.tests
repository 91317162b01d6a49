import ./helpers { plan_after, plan_of, shuffled_plan_with_octaves }
import ./plan_code

fn after(change: Change) -> Text {
  var plan = plan_of("ABCDEFGH-BCE-HG-DB-F-A")
  plan.apply(change)
  plan_code.write(plan)
}

test "a house moves, and the others keep their order" {
  expect after(:move_house(:bea, 5)) == "ACDEFBGH-BCE-HG-DB-F-A"
  expect after(:move_house(:hugo, 0)) == "HABCDEFG-BCE-HG-DB-F-A"
}

test "a new lead changes places with the old one" {
  expect after(:set_lead(:melody, :gus)) == "ABCDEFGH-GCE-HG-DB-F-A"
  expect after(:set_lead(:melody, :eli)) == "ABCDEFGH-ECB-HG-DB-F-A"
  expect after(:set_lead(:melody, :dot)) == "ABCDEFGH-DCE-HG-BD-F-A"
  expect after(:set_lead(:melody, :bea)) == "ABCDEFGH-BCE-HG-DB-F-A"
}

test "an understudy is added, moved and dropped" {
  expect after(:place_understudy(:melody, :ada, 9)) == "ABCDEFGH-BCEA-HG-DB-F-A"
  expect after(:place_understudy(:melody, :eli, 0)) == "ABCDEFGH-BEC-HG-DB-F-A"
  expect after(:drop_understudy(:melody, :cleo)) == "ABCDEFGH-BE-HG-DB-F-A"
}

test "a lead can't be their own understudy, or be dropped" {
  expect after(:place_understudy(:melody, :bea, 1)) == "ABCDEFGH-BCE-HG-DB-F-A"
  expect after(:drop_understudy(:tenor, :finn)) == "ABCDEFGH-BCE-HG-DB-F-A"
}

fn after_all(code: Str, changes: [Change]) -> Text {
  var plan = plan_of("ABCDEFGH-{code}")
  for change in changes { plan.apply(change) }
  plan_code.write(plan).replace("ABCDEFGH-", "")
}

test "an octave is set for one singer in one part, and only if they're listed" {
  expect after(:set_octave(:melody, :bea, :down)) == "ABCDEFGH-BdCE-HG-DB-F-A"
  expect after(:set_octave(:alto, :bea, :up)) == "ABCDEFGH-BCE-HG-DBu-F-A"
  expect after_all("BCGd-H-D-F-A", [:set_octave(:melody, :gus, :as_written)]) == "BCG-H-D-F-A"
  expect after_all("B-H-D-F-A", [:set_octave(:melody, :gus, :down), :set_lead(:melody, :gus)])
    == "G-H-D-F-A"
}

test "an octave stays with its singer through reordering and changes of lead" {
  expect after_all("BCuGdH-H-D-F-A", [:place_understudy(:melody, :gus, 0)]) == "BGdCuH-H-D-F-A"
  expect after_all("BCuGdH-H-D-F-A", [:drop_understudy(:melody, :cleo)]) == "BGdH-H-D-F-A"
  expect after_all("BCGdH-H-D-F-A", [:set_lead(:melody, :gus)]) == "GdCBH-H-D-F-A"
  expect after_all("GdCBH-H-D-F-A", [:set_lead(:bass, :gus)]) == "HCBGd-G-D-F-A"
}

test "anyone who's new to a part, or comes back to it, starts as written" {
  expect after_all("Bd-Hu-D-F-A", [:set_lead(:melody, :hugo)]) == "H-B-D-F-A"
  expect after_all("Gd-H-D-F-A", [:set_lead(:melody, :bea), :set_lead(:melody, :gus)])
    == "G-H-D-F-A"
  expect after_all("BGd-H-D-F-A", [
    :drop_understudy(:melody, :gus), :place_understudy(:melody, :gus, 0),
  ]) == "BG-H-D-F-A"
}
