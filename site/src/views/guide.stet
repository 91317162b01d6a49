import ../rules/verdict { Merit }
import ./pie { Pie }

pub view Guide() {
  <section class="guide">
    <h2>"How the evening goes"</h2>
    <ol>
      <li>
        "At each door the carolers sing one line, in the key that the house asks for. Then the one who lives there goes in, and is never heard again."
      </li>
      <li>
        "The melody’s lead hums each house’s keynote, an octave away if need be, and a pitch pipe gives it if they can’t reach it or have already gone in."
      </li>
      <li>"The parts matter in this order: melody, bass, alto, tenor, descant."</li>
      <li>
        "A vacant part goes to its first understudy who’s still out and has no more important part. An understudy will drop a lesser part to take it."
      </li>
      <li>"Nobody sings two notes at once. Anyone with no part holds a lantern."</li>
    </ol>
    <h3>"Octaves have a price"</h3>
    <ol>
      <li>
        "The arrows beside a name move that singer’s whole line an octave up or down, in that part and for the whole evening. Their range applies to the moved notes."
      </li>
      <li>
        "A chord is upside down if the bass part’s note is heard, and the lowest note that’s heard has a different name. The same note in a lower octave is fine. Passing notes aren’t judged, and a hollow chord is only hollow."
      </li>
    </ol>
    <h3>"Each house has three mince pies"</h3>
    <ul>
      for merit in Merit.all {
        <li><Pie is_earned/><span><b>{merit.title}</b>", if {merit.wanted}."</span></li>
      }
    </ul>
    <p>
      "Nobody expects a chord from the last singer. All 24 pies can be won in every carol, but the bass line isn’t always the one to keep."
    </p>
  </section>
}
