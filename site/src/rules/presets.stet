// The plans that come with each carol.
import ./carols { Carol }
import ./plan { Plan }
import ./plan_code

// A first plan goes wrong in several ways, to show what there is to mend.
table codes(carol: Carol) -> (Str, Str) {
  :jingle    => ("BADCFGEH-BCF-G-DE-F-AH", "FBGDHAEC-C-GH-DE-E-A")
  :deck      => ("CAEBDFGH-BD-G-DF-FG-AH", "BFHGADEC-C-HG-DE-FE-A")
  :wenceslas => ("DBACEFHG-BCE-G-DE-F-AH", "DHEBAGFC-C-HG-EB-GF-BA")
}

pub fn first_plan(carol: Carol) -> Plan { parse(codes(carol).0) }

pub fn flawless_plan(carol: Carol) -> Plan { parse(codes(carol).1) }

fn parse(code: Str) -> Plan { plan_code.parse(code) else panic("{code} isn't a plan.") }
