import ./helpers { plan_of, varied_plan }
import ./plan { Change }

fn names_at(code: Str, door: Door) -> Text {
  cast_at(plan_of(code), door).singers.map(singer => Text(singer?.title else "-")).join(" ")
}

test "a singer sings at their own door, and is replaced at the next" {
  expect names_at("BACDEFGH-BC-H-D-F-A", 0) == "Bea Hugo Dot Finn Ada"
  expect names_at("BACDEFGH-BC-H-D-F-A", 1) == "Cleo Hugo Dot Finn Ada"
  expect names_at("BACDEFGH-BC-H-D-F-A", 2) == "Cleo Hugo Dot Finn -"
}

test "an understudy who has gone home is passed over" {
  expect names_at("CBADEFGH-BCE-H-D-F-A", 2) == "Eli Hugo Dot Finn Ada"
}

test "an understudy who has a more important part is passed over" {
  expect names_at("DABCEFGH-B-H-DBHE-F-A", 1) == "Bea Hugo Eli Finn Ada"
}

test "an understudy leaves a lesser part, which is then covered in its turn" {
  expect names_at("BACDEFGH-BDC-H-DF-FG-A", 1) == "Dot Hugo Finn Gus Ada"
}

test "a part stays vacant rather than go to somebody who isn't listed" {
  expect names_at("BACDEFGH-B-H-D-F-A", 1) == "- Hugo Dot Finn Ada"
}

// This goes through the evening as the carolers would, and fills a part only when it falls vacant.
test "casting each door afresh matches handing parts on" (changes: List<Change>) {
  plan = varied_plan(changes)
  var holders = plan.lineups.map(lineup => some(lineup.lead()))
  var at_home = List<Singer>()
  for door, host in plan.route.hosts {
    expect cast_at(plan, door).singers == holders
    at_home.push(host)
    if holders.find(some(host)) is some(part) { holders[part] = none }
    for part, lineup in plan.lineups {
      if holders[part] is not none { continue }
      for understudy in lineup.understudies() {
        current = holders.find(some(understudy))
        if at_home.has(understudy) or (current else part) < part { continue }
        if current is some(lesser) { holders[lesser] = none }
        holders[part] = understudy
        break
      }
    }
  }
}
