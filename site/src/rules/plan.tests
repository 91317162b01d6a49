import ./helpers { plan_of }
import ./plan_code

const start = "ABCDEFGH-BCE-HG-DB-F-A"

// The code of a plan, once these changes have been made to it.
fn after(code: Str, changes: [Change]) -> Text {
  var plan = plan_of(code)
  for change in changes { plan.apply(change) }
  plan_code.write(plan)
}

test "a house moves, and the others keep their order" {
  expect after(start, [:move_house(:bea, 5)]) == "ACDEFBGH-BCE-HG-DB-F-A"
  expect after(start, [:move_house(:hugo, 0)]) == "HABCDEFG-BCE-HG-DB-F-A"
}

test "a new lead changes places with the old one" {
  expect after(start, [:set_lead(:melody, :gus)]) == "ABCDEFGH-GCE-HG-DB-F-A"
  expect after(start, [:set_lead(:melody, :eli)]) == "ABCDEFGH-ECB-HG-DB-F-A"
  expect after(start, [:set_lead(:melody, :dot)]) == "ABCDEFGH-DCE-HG-BD-F-A"
  expect after(start, [:set_lead(:melody, :bea)]) == "ABCDEFGH-BCE-HG-DB-F-A"
}

test "an understudy is added, moved and dropped" {
  expect after(start, [:place_understudy(:melody, :ada, 9)]) == "ABCDEFGH-BCEA-HG-DB-F-A"
  expect after(start, [:place_understudy(:melody, :eli, 0)]) == "ABCDEFGH-BEC-HG-DB-F-A"
  expect after(start, [:drop_understudy(:melody, :cleo)]) == "ABCDEFGH-BE-HG-DB-F-A"
}

test "a lead can't be their own understudy, or be dropped" {
  expect after(start, [:place_understudy(:melody, :bea, 1)]) == "ABCDEFGH-BCE-HG-DB-F-A"
  expect after(start, [:drop_understudy(:tenor, :finn)]) == "ABCDEFGH-BCE-HG-DB-F-A"
}

test "an octave is set for one singer in one part, and only if they're listed" {
  expect after(start, [:set_octave(:melody, :bea, :down)]) == "ABCDEFGH-BdCE-HG-DB-F-A"
  expect after(start, [:set_octave(:alto, :bea, :up)]) == "ABCDEFGH-BCE-HG-DBu-F-A"
  expect after("ABCDEFGH-BCGd-H-D-F-A", [:set_octave(:melody, :gus, :as_written)])
    == "ABCDEFGH-BCG-H-D-F-A"
  expect after("ABCDEFGH-B-H-D-F-A", [:set_octave(:melody, :gus, :down), :set_lead(:melody, :gus)])
    == "ABCDEFGH-G-H-D-F-A"
}

test "an octave stays with its singer through reordering and changes of lead" {
  expect after("ABCDEFGH-BCuGdH-H-D-F-A", [:place_understudy(:melody, :gus, 0)])
    == "ABCDEFGH-BGdCuH-H-D-F-A"
  expect after("ABCDEFGH-BCuGdH-H-D-F-A", [:drop_understudy(:melody, :cleo)])
    == "ABCDEFGH-BGdH-H-D-F-A"
  expect after("ABCDEFGH-BCGdH-H-D-F-A", [:set_lead(:melody, :gus)]) == "ABCDEFGH-GdCBH-H-D-F-A"
  expect after("ABCDEFGH-GdCBH-H-D-F-A", [:set_lead(:bass, :gus)]) == "ABCDEFGH-HCBGd-G-D-F-A"
}

test "anyone who's new to a part, or comes back to it, starts as written" {
  expect after("ABCDEFGH-Bd-Hu-D-F-A", [:set_lead(:melody, :hugo)]) == "ABCDEFGH-H-B-D-F-A"
  expect after("ABCDEFGH-Gd-H-D-F-A", [:set_lead(:melody, :bea), :set_lead(:melody, :gus)])
    == "ABCDEFGH-G-H-D-F-A"
  expect after("ABCDEFGH-BGd-H-D-F-A", [
    :drop_understudy(:melody, :gus), :place_understudy(:melody, :gus, 0),
  ]) == "ABCDEFGH-BG-H-D-F-A"
}
