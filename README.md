# The Dwindling Carolers

Eight carolers set out, and one goes indoors at every stop. This page is a puzzle for music lovers,
in which you plan the route and the understudies so that the harmony survives. It then sings the
evening in voices that it synthesizes, and its score shows where the tune vanished, a chord went
hollow or a bass attempted the high line. Each house has three mince pies to give, and all 24 can be
won in each of the three carols.

## Planning an evening

The page is written in Stet, whose pages are experimental, and it has been tried only in Chromium.
Run this in the project's folder, and it's served at http://127.0.0.1:8080.

    stet run --watch

1. Choose a carol, and drag the houses into a route.
2. Choose a lead for each of the five parts, add understudies, and drag them into order. The menus
   mark the doors at which each singer is in range.
3. If a line would suit a voice better an octave away, move it with the arrows beside the name.
4. Press "Sing the evening", or choose a door to read its sheet music and hear it alone.

"Hint" suggests a change, and Undo takes one back. The "More" menu copies a link to your plan, starts
over, or gives up and shows a flawless plan.

### An example

1. Open <http://127.0.0.1:8080/?carol=jingle&plan=FBGDHAEC-C-G-DE-E-A>. This plan for Jingle Bells
   wins **22 of the 24 pies**. Gus leads the bass and goes in at the third door, so the bass is
   vacant at the next two, while Hugo stands by with a lantern.
2. In the bass's row, press "+ understudy" and choose Hugo.
3. Hugo now takes over from Gus, and the plan wins **all 24**.

## The rules

### Who sings what

- **Exactly one singer leaves at each doorstep, and is never heard again.** It's the one who lives
  there. They sing at their own door before they go in, so the last door is a solo.
- **A vacant part goes to the first listed understudy who is present and isn't covering a more
  important one.** The parts matter in this order: melody, bass, alto, tenor, descant. Leading a
  part counts as covering it, so an understudy will leave a lesser part, even their own. That part
  then goes to its own understudies.
- **Nobody sings two notes at once.** An echo isn't a second note, though it runs on under the
  singer's next.
- **Voices have limited ranges, and each house asks for its own key.** A singer who can't reach a
  note sticks at their limit, and that note counts for neither the tune nor the chord. Vibrato may
  waver past a range, by less than a quarter of a semitone.
- Each part has one singer at a time, and nobody leads two. Choosing another part's lead swaps the
  two leads.

### Octaves

- Each singer who's listed for a part sings it as written, an octave down or an octave up, all
  evening, and their range applies to the moved notes. Only the player changes an octave. It stays
  with the singer for as long as they're listed for that part, and anyone who's new to a part starts
  as written.
- An octave never changes who sings which part, or any other singer's notes.
- The sheet prints a moved line as it's written, and says "octave up" or "octave down" beside it.
- If a singer strains, and the door's whole line would fit at another octave, the remark says which.
  If there are two, it names the nearer.

### Pies and hints

- A house gives a pie for the **tune** if every note of the melody is heard. It gives one for
  **harmony** if no chord is hollow or upside down, and nobody stands idle while a part is vacant.
  It gives one for **ease** if somebody sings, and nobody strains for a note.
- A chord is hollow if its third is missing, or is all that's left of it. One that isn't hollow is
  upside down if the bass part's note counts, and the lowest note that counts has another name.
  Passing notes and the last door's solo aren't judged for either fault.
- A hint is the single change that wins the most pies, or else that mends the most faults, including
  both kinds of bad chord. It changes an octave only if that does better than any other change.

### The keynote

- Each door gets its keynote exactly once, before the carol begins. A door's remarks begin by saying
  how it was given, and spell it as the house's key is.
- The melody's lead is the leader for the evening, and hums the note in the octave from middle C up.
  If that's outside their range, they hum it an octave lower or higher, whatever their line's octave.
- If the leader can reach none of the three, or went in at an earlier door, a pitch pipe plays the
  note in the octave from middle C up. Nobody takes the hum over.
- The hum is one soft, wordless note in the leader's own voice, which begins when the pipe would and
  lasts as long. It has no bearing on the parts, the carol's notes, the pies or the hints, and it
  isn't drawn or saved.

### The singing

- Changing the plan or the carol stops the singing. Choosing a door skips to it, and an earlier door
  is a replay, with those who were out then. A sound that's cut off fades within a quarter of a
  second.
- The sound never clips. A visit that would come too near is made softer as a whole, which at the
  loudest is by 3%.
- If the browser holds the sound up, as for a phone call, the evening goes on. The sound comes back
  where the picture has got to, or up to half a second behind it.

### Saving, undo and links

- Each carol has its own plan, which is saved in the browser. Octaves are part of a plan, for saving,
  undo and links alike.
- Each carol has its own undo, which lasts until a reload, or until another tab changes that plan.
- The page asks before a link, starting over or giving up replaces a plan of your own. A carol's
  first plan and the flawless one that it shows don't count as yours.
- A copied link opens exactly the carol and the plan that were on the screen, however long the plan.
  It gives the route and then each part's singers, by their initials. "Gd" is Gus an octave down,
  and "Gu" is Gus an octave up.
- A link or a saved plan is refused unless it holds a whole, valid plan, so a link that's cut before
  its last lead won't open. But **a link that's cut short near its end can open as another plan,
  with no warning,** since the page can't tell it from a link to a shorter plan.
  `?carol=wenceslas&plan=DHEBAGFC-C-HG-EB-GF-B` is the flawless plan less one letter, and wins 22
  pies.

### The screen

- A drag can change only the plan of the carol in which it began. Changing the carol cancels any
  drag, of a house or of an understudy, and turning back doesn't take it up again.
- In every menu that has range marks, each door has one column, whichever row is chosen.
- While a door is sung, the note that's being sung is within the sheet's frame. When it would be out
  of sight, the sheet jumps sideways to put it in the middle, even if the player has just pushed it
  away. The page itself isn't scrolled. At other times the sheet stays where it's put.
- From 360 pixels wide, with text of up to 24 pixels, the page doesn't scroll sideways, and no
  control, house or cell covers another. With 16-pixel text it fits 320. If the screen is narrower
  than 20 times the text's size, the score's doors scroll in their own frame, under controls that
  stay put. The list of singers has its own frame too.
- With forced colors, no control draws over its neighbor.

## What's proved, and what's only tested

The proofs hold for every plan that can be made, saved or opened from a link. They say nothing about
a call that panics. Every visit that the page draws or sings comes from an evening that keeps the
proved rules, but it's only tested that this is the evening for the plan on the screen. For that, the
score, the street and the sheet music are read back for shuffled plans, and one whole evening's sound
is compared sample by sample.

**Who sings what** is in [evening_rules.stet](site/src/rules/evening_rules.stet),
[casting.stet](site/src/rules/casting.stet) and [visit.stet](site/src/rules/visit.stet).

- It's proved that all eight set out along the route, that only the host leaves at each door, and
  that nobody joins. At each later door the host is absent, and has no part and no notes.
- It's proved that each part goes to the first listed singer who's free for it, and is vacant only
  if there's none. So the leads begin, and somebody has the melody while anyone who's listed for it
  is out. A singer keeps a part until they go in or take a more important one. Nobody is given a part
  that they aren't listed for, or stands idle while one of theirs is vacant.
- It's proved that nobody has two parts, and that a singer's notes never overlap. Whoever has a part
  sings each of its notes in the house's key and at the plan's octave, if they can reach it. Any
  other note is marked as too high or too low, and is sung at that limit. Changing an octave changes
  nobody's part, and no notes but that singer's in that part.
- The tunes, their chords and those chords' names, the pitch of each written note, and the tables of
  keys and ranges are only tested.

**The pies** are in [verdict_rules.stet](site/src/rules/verdict_rules.stet) and
[verdict.stet](site/src/rules/verdict.stet).

- It's proved that a note counts just when its part's singer sings it at their chosen octave. The
  lost notes and the bad chords are counted from those, and each pie is earned just when the rules
  say. A plan with no octaves has no upside-down chord, and the octave that's found for a remark is
  the nearest that fits.
- How many notes a strain covers, and which way, is only tested. So are adding up the pies, the
  hints, the remarks' words, and that each carol's flawless plan wins all 24.

**Edits** are in [plan.stet](site/src/rules/plan.stet).

- It's proved that moving a house, or adding, moving or dropping an understudy, does that and leaves
  everyone else in their order. A new lead trades places with the old one, in the parts that either
  of them led, and nobody else is moved. Setting an octave changes that one alone, and every other
  edit keeps the rule that an octave stays with its singer and a newcomer starts as written.
- It's only tested that each control makes the edit that it names.

**Saving and links** are in [plan_code.stet](site/src/rules/plan_code.stet) and
[app.stet](site/src/app.stet).

- It's proved that every plan can be written as a short code, and reads back from it unchanged. A
  link that's made for a carol and a plan names that carol and ends with the whole of that code, and
  whatever the page hands to Stet's clipboard is such a link, unchanged.
- It's proved that a link, starting over or giving up replaces a plan only after a yes, or after a
  check has found that nobody's own plan would be lost. That check is only tested, and so is that
  the plan which is replaced is the one that was checked or asked about.
- It's only tested that the right code is saved, and that undo works. So is that a link is made for
  the page's own address and for the carol and plan on the screen, that it's shown whole if it can't
  be copied, and that the page opens it. That a code is valid is checked each time one is read.

**The keynote** is in [keynote.stet](site/src/rules/keynote.stet),
[soundtrack.stet](site/src/sound/soundtrack.stet) and [voice.stet](site/src/sound/voice.stet).

- It's proved that the rules above decide whether the note is hummed or piped, and at which pitch.
  Exactly one keynote is made at each door, and is handed to the mixer for the moment of arrival. A
  hum is one note in its singer's voice and range, and ends before the carol begins.
- How it sounds is only tested. Each singer's hum has to be audible on both sides, softer than a
  melody, in tune, duller than their vowels and as long as the pipe. The pipe is measured at two
  doors. That the hum has no bearing on pies or hints is tested on a few plans.

**The sound** is in [soundtrack.stet](site/src/sound/soundtrack.stet),
[voice.stet](site/src/sound/voice.stet), [performance.stet](site/src/performance.stet) and
[app.stet](site/src/app.stet).

- It's proved that each singer who has a part is voiced once, from their own notes, and is handed to
  the mixer at a volume that isn't nothing. Nobody else is voiced. A voice is made a note at a time,
  no note's samples are laid over another's, and no sample of a soundtrack is beyond full volume.
- It's proved that the speaker is only ever given a visit's soundtrack, for the door that the page
  has just turned to. No other file may use Web Audio.
- None of that proves that anything is heard, since a silent soundtrack would pass. So each singer
  is tested in each part of a full choir, and their voice is picked out of the mix. It has to be
  audible on both sides, in time, and one note at the right pitch. For generated plans, the mix has
  to equal a plain sum of the voices, turned down only if it's too loud. The loudest choir with no
  octaves, which a one-off search of every cast found, mustn't be turned down.
- The speaker is only tested. [speaker.py](site/test/speaker.py) records the built page through
  Chromium's Web Audio, on a clock of its own and with no real loudspeaker. Each door has to sound as
  the page reaches it, and keep time with it through random hold-ups. Nothing earlier may be left
  after a stop, a skip or a change of plan.
- **Nobody has judged the sound by ear.**

**The screen** is only tested, like the rest of what the page draws. The marks' columns and the
sheet's following are measured in Chromium, and each kind of drag is tried across a change of carol,
by mouse, finger and keys. [layout.py](site/test/layout.py) measures six plans with large text, at
each width where the layout changes. It tries the menus and forced colors at a few sizes, and has
only the machine's own fonts.

## The code

    stet test --scripts    # runs the tests, which need Chromium and Python 3
    stet prove             # proves the claims

site/src/rules has the rules and the music, and site/src/sound the synthesizer. Apart from the
speaker, both are plain functions. The state is in planner.stet and performance.stet, whole plans
come in through sharing.stet and replacing.stet, and site/src/views draws it all. The top of
site/style.css lists the layouts and their widths. The carols are traditional, and were arranged for
this page.

A test goes beside the file whose rule it checks, so planner.tests has saving and undo, and
views/tally.tests has the hints. Three files span several subjects: app.tests has the page as a
whole, dragging.tests has moving a house and canceling any drag, and views/read_back.tests compares
the page with shuffled plans. Shared helpers are in page_helpers.tests, rules/helpers.tests and
sound/listening.tests. site/test has the scripts that listen to the speaker and measure the layout.
A test's own model or figures, and a claim's spec function, are kept apart from the code that they
check, so that one slip can't change both.

The page uses Stet's look, icons, sortable, data_table, undo, tabs, menus, dialog, toasts, tooltips
and shortcuts. It leaves out two parts that might have fitted:

- **MultiSelect** isn't used for understudies. Its guide gives no way to reorder chips, and their
  order is the point. They're a sortable list with a menu.
- **data_table** isn't used for the evening's score. That's a drawing whose columns line up with the
  houses and whose rows hold editors, with nothing to sort or filter. The list of singers uses it.

The street's houses use sortable's `dragging` and not its lists, since they're shapes in one SVG.
