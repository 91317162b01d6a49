# The Dwindling Carolers

Eight carolers set out, and one goes indoors at every stop. You plan the route and the understudies
so that the harmony survives. The page then sings the evening in voices that it synthesizes, and
its score shows where the tune vanished, a chord went hollow or a bass attempted the high line.

- **Drag the houses** into a route. Each asks for its own key.
- **Choose a lead** for each of the five parts, **add understudies**, and drag them into order.
- **Sing the evening,** or choose a door to read its sheet music and hear it alone.

Each house has three mince pies to give, for the tune, the harmony and singing without strain. All
24 can be won in each of the three carols. There are hints, undo, and a link to share a plan, and
plans are saved in the browser.

It's written in Stet, whose pages are experimental. It has been tried only in Chromium.

    stet run --watch    # serves it at http://127.0.0.1:8080
    stet test           # runs the tests, some of them in Chromium
    stet prove          # proves the claims

## Where the brief was silent

- The parts matter in this order: melody, bass, alto, tenor, descant. Each has one singer, and
  nobody leads two. Choosing another part's lead swaps the two leads.
- Leading a part counts as covering it. So an understudy will leave a lesser part, even their own,
  to take a more important one. That part then goes to its own understudies.
- A singer sings at their own door, and then goes in. The last door is a solo.
- Parts are sung at their written pitch, never an octave away. A singer who can't reach a note
  sticks at their limit, and that note counts for neither the tune nor the chord.
- A chord is hollow if its third is missing, or is all that's left of it. Passing notes and the
  last door's solo aren't judged for that.
- Changing the plan or the carol stops the singing.

## What's proved

These hold for every plan that can be made, saved or opened from a link.

- **Exactly one singer leaves at each door.** A route calls at each singer's house once, and the
  one who leaves is the one who lives there ([route.stet](site/src/rules/route.stet)).
- **They're never heard again.** At each later door they have no part and no notes
  ([casting.stet](site/src/rules/casting.stet), [visit.stet](site/src/rules/visit.stet)).
- **A part goes to the first listed singer who's present and has no more important part,** and is
  vacant only if there's none. The leads begin, and somebody has the melody for as long as anyone
  who's listed for it is out ([casting.stet](site/src/rules/casting.stet)).
- **Nobody sings two notes at once.** Nobody has two parts, and a singer's notes never overlap.
- **Every note is within its singer's range.** Whoever has a part sings each of its notes, and at
  the written pitch just when they can reach it ([visit.stet](site/src/rules/visit.stet)).

The proofs end at each singer's list of notes, and say nothing about a call that panics.

## What's only tested

- The tunes, their chords, and moving them to a house's key.
- Finding lost notes, hollow chords and strain, counting the pies, and the hints. Each carol's
  flawless plan is tested to win all 24.
- That an edit changes a plan in the way that was asked for, and that a plan's code reads back.
- Turning the notes into sound. The tests measure its pitch, its timing and its peaks. The vibrato
  and the cracks bend a note's pitch, so the sound itself can stray beyond a singer's range. Nobody
  has judged it by ear.
- All that the page draws, and its dragging, playback, undo, saving and links.

## The code

site/src/rules has the rules and the music, and site/src/sound the synthesizer. Apart from the
speaker, both are plain functions. The state is in planner.stet, performance.stet and sharing.stet,
and site/src/views draws it. The carols are traditional, and were arranged for this page.

The page uses Stet's look, icons, sortable, data_table, undo, tabs, menus, dialog, toasts, tooltips
and shortcuts. It leaves out two parts that might have fitted:

- **MultiSelect,** for understudies. Its guide gives no way to reorder chips, and their order is the
  point. They're a sortable list with a menu.
- **data_table,** for the evening's score. That's a drawing whose columns line up with the houses
  and whose rows hold editors, with nothing to sort or filter. The list of singers does use it.

The street's houses use sortable's `dragging` and not its lists, since they're shapes in one SVG.
