// The three evenings on offer. Each has a line for every door, and a key for every house.
import ./choir { Door, Part, Singer }
import ./music { Key, Line, Step }
import ./tunes

// `tempo` is in quarter notes a minute.
pub table Carol | title: Str            | difficulty: Str | tempo: Int {
  jingle        | "Jingle Bells"        | "gentle"        | 152
  deck          | "Deck the Halls"      | "tricky"        | 132
  wenceslas     | "Good King Wenceslas" | "fiendish"      | 126
}

// The keys were chosen so that no evening can be sung without a fault unless understudies step in.
table requests(carol: Carol) -> [Key; 8] {
  :jingle    => [:a_flat, :g, :f, :e, :d, :b_flat, :a, :e_flat]
  :deck      => [:a_flat, :d_flat, :d, :f, :c, :e, :g, :e_flat]
  :wenceslas => [:a_flat, :a, :g, :e, :f, :e_flat, :b_flat, :d]
}

// The key that's asked for at a singer's house.
pub fn Carol.key_for(self, host: Singer) -> Key { requests(self)[Int(host)] }

pub fn Carol.line_at(self, door: Door) -> read Line {
  match self {
    :jingle => jingle_lines[door]
    :deck => deck_lines[door]
    :wenceslas => wenceslas_lines[door]
  }
}

// No part is written below the bass, so it takes an octave to turn a chord upside down.
pub proof fn the_bass_is_written_lowest(carol: Carol, door: Door) {
  claim every step in carol.line_at(door).steps {
    every part: Part {
      step.note_for(:bass).pitch_in(:c) <= step.note_for(part).pitch_in(:c)
    }
  }

  prove is_bass_always_lowest
}

// The build works this out, since the prover doesn't read the tunes.
const is_bass_always_lowest: Bool =
  has_bass_lowest(jingle_lines) and has_bass_lowest(deck_lines) and has_bass_lowest(wenceslas_lines)

fn has_bass_lowest(lines: [Line]) -> Bool {
  lines.all(sung => sung.steps.all(step => is_bass_lowest(step)))
}

fn is_bass_lowest(step: Step) -> Bool {
  Part.all.all(part => step.note_for(:bass).pitch_in(:c) <= step.note_for(part).pitch_in(:c))
}

fn line(words: Str, tune: Str) -> Line {
  music.set_words(words, tune) else panic("The tune doesn't fit the words: {words}")
}

const jingle_lines: List<Line> = [
  line("Dash-ing through the snow in a one horse o-pen sleigh,", tunes.dashing),
  line("O’er the fields we go, laugh-ing all the way.", tunes.oer_the_fields),
  line("Bells on bob-tail ring, mak-ing spir-its bright. What", tunes.bells_on_bobtail),
  line("fun it is to ride and sing a sleigh-ing song to-night!", tunes.fun_it_is),
  line("Jin-gle bells, jin-gle bells, jin-gle all the way.", tunes.jingle_bells),
  line("Oh, what fun it is to ride in a one horse o-pen sleigh, hey!", tunes.open_sleigh),
  line("Jin-gle bells, jin-gle bells, jin-gle all the way.", tunes.jingle_bells),
  line("Oh, what fun it is to ride in a one horse o-pen sleigh.", tunes.last_open_sleigh),
]

const fa_la = "fa la la la la, la la la la."

const deck_lines: List<Line> = [
  line("Deck the halls with boughs of hol-ly, {fa_la}", tunes.deck_the_halls),
  line("’Tis the sea-son to be jol-ly, {fa_la}", tunes.deck_the_halls),
  line("Don we now our gay ap-par-el, fa la la, la la la, la la la.", tunes.don_we_now),
  line("Troll the an-cient Yule-tide car-ol, {fa_la}", tunes.troll_the_ancient),
  line("Fast a-way the old year pass-es, {fa_la}", tunes.deck_the_halls),
  line("Hail the new, ye lads and lass-es, {fa_la}", tunes.deck_the_halls),
  line("Sing we joy-ous all to-geth-er, fa la la, la la la, la la la.", tunes.don_we_now),
  line("Heed-less of the wind and weath-er, {fa_la}", tunes.troll_the_ancient),
]

const wenceslas_lines: List<Line> = [
  line("Good King Wen-ces-las looked out on the Feast of Ste-phen,", tunes.good_king),
  line("When the snow lay round a-bout, deep and crisp and e-ven.", tunes.good_king),
  line("Bright-ly shone the moon that night, though the frost was cru-el,", tunes.brightly_shone),
  line("When a poor man came in sight, gath-’ring win-ter fu-u-el.", tunes.when_a_poor_man),
  line("Sire, the night is dark-er now, and the wind blows strong-er.", tunes.good_king),
  line("Fails my heart, I know not how. I can go no long-er.", tunes.good_king),
  line("Mark my foot-steps, good my page. Tread thou in them bold-ly.", tunes.brightly_shone),
  line(
    "Thou shalt find the win-ter’s rage freeze thy blood less co-old-ly.",
    tunes.when_a_poor_man,
  ),
]
