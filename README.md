# The Dwindling Carolers

Eight carolers set out, and one goes indoors at every stop. You plan the route and the understudies
so that the harmony survives. The page then sings the evening in voices that it synthesizes, and
its score shows where the tune vanished, a chord went hollow or a bass attempted the high line.

- **Drag the houses** into a route. Each asks for its own key.
- **Choose a lead** for each of the five parts, **add understudies**, and drag them into order.
- **Move a singer's line an octave** with the arrows beside their name, if it suits their voice.
- **Sing the evening,** or choose a door to read its sheet music and hear it alone.

Each house has three mince pies to give, for the tune, the harmony and singing without strain. All
24 can be won in each of the three carols. There are hints, undo, and a link to share a plan, and
plans are saved in the browser. The page asks before a link, starting over or giving up replaces a
plan of your own.

It's written in Stet, whose pages are experimental. It has been tried only in Chromium.

    stet run --watch       # serves it at http://127.0.0.1:8080
    stet test --scripts    # runs the tests, which need Chromium and Python 3
    stet prove             # proves the claims

## The keynote

- Each door gets its keynote exactly once, hummed or piped, before the carol begins. The pipe's note
  is the house's keynote in the octave from middle C up.
- The melody's lead is the leader for the evening, and hums the pipe's note. If that's outside their
  range, they hum it an octave lower or higher. The octave of their line makes no difference.
- The pipe sounds if they can reach none of the three, or have gone in at an earlier door. Nobody
  takes the hum over, since an evening has one leader.
- The hum is one soft, wordless note in the leader's own voice, which begins when the pipe would and
  lasts as long. It changes nobody's part, no note of the carol, no pie and no hint, and it isn't
  drawn or saved.
- A door's remarks begin by saying how the note was given, and spell it as the house's key is.

## The screen

- In every menu that has range marks, each door has one column, whichever row is chosen.
- While a door is sung, the note that's being sung is within the sheet's frame. When it would be out
  of sight, the sheet jumps sideways to put it in the middle, even if the player has just pushed it
  away. The page itself isn't scrolled. At other times the sheet stays where it's put.
- From 360 pixels wide, with text of up to 24 pixels, the page doesn't scroll sideways, and no
  control, house or cell covers another. With 16-pixel text it fits 320. If the screen is narrower
  than 20 times the text's size, the score's doors scroll in their own frame, under controls that
  stay put. The list of singers has its own frame too.
- With forced colors, no control draws over its neighbor.
- Only the plan of the carol in which a drag began can be changed by it. Changing the carol cancels
  any drag, of a house or of an understudy, and turning back doesn't take it up again.

## Links

- A copied link opens exactly the carol and the plan that were on the screen, however long the plan.
- **A link that's cut short near its end can open as another plan, with no warning,** since the page
  can't tell it from a link to a shorter plan. `?carol=wenceslas&plan=DHEBAGFC-C-HG-EB-GF-B` is the
  flawless plan less one letter, and wins 22 pies. A link that's cut before its last lead is refused.

## Where the brief was silent

- The parts matter in this order: melody, bass, alto, tenor, descant. Each has one singer, and
  nobody leads two. Choosing another part's lead swaps the two leads.
- Leading a part counts as covering it. So an understudy will leave a lesser part, even their own,
  to take a more important one. That part then goes to its own understudies.
- A singer sings at their own door, and then goes in. The last door is a solo.
- Each singer who's listed for a part sings it as written, an octave down or an octave up, all
  evening. Only the player changes that. It stays with the singer for as long as they're listed for
  that part, and anyone who's new to a part starts as written.
- An octave never changes who sings which part, or any other singer's notes.
- A singer who can't reach a note at their octave sticks at their limit, and that note counts for
  neither the tune nor the chord. If the door's whole line would fit at another octave, the remark
  says which, the nearer if there are two.
- A chord is hollow if its third is missing, or is all that's left of it. Passing notes and the
  last door's solo aren't judged for that.
- A chord that isn't hollow is upside down if the bass part's note counts, and the lowest note that
  counts has another name. Either fault costs the harmony pie, and hints count both.
- A hint changes an octave only if that does better than any other single change.
- The sheet prints a moved line as it's written, and says "octave up" or "octave down" beside it.
- Octaves are part of the plan, for undo, saving and links. A plan with no octaves opens, sounds
  and scores as it did before there were any, apart from the hum. In a link, "Gd" is Gus an octave
  down, and "Gu" up.
- The sound never clips, at any octave. A visit that would come too near is made softer as a whole,
  which at the loudest is by 3%.
- An echo isn't a second note, though it runs on under the singer's next. Vibrato may waver past a
  singer's range, by less than a quarter of a semitone.
- Changing the plan or the carol stops the singing. Choosing a door skips to it, and an earlier door
  is a replay, with those who were out then. A sound that's cut off fades within a quarter of a
  second.
- If the browser holds the sound up, as for a phone call, the evening goes on. The sound comes back
  where the picture has got to, or up to half a second behind it.
- Each carol has its own undo, which lasts until a reload, or until another tab changes that plan.

## What's proved

These hold for every plan that can be made, saved or opened from a link. They say nothing about a
call that panics. It's only tested that the page uses them rightly: that each control makes the edit
that it names, and that what's drawn and sung is the evening for the plan on the screen.

**The evening** ([evening_rules.stet](site/src/rules/evening_rules.stet),
[visit.stet](site/src/rules/visit.stet)). An evening is eight visits, one to each door. Every visit
that the page draws or sings comes from an evening that keeps these rules.

- **Exactly one singer leaves at each door.** All eight set out, the houses come in the route's
  order, the one who leaves is the one who lives there, and nobody joins.
- **They're never heard again.** At each later door they're absent, and have no part and no notes.
- **A part goes to the first listed singer who's present and has no more important part,** and is
  vacant only if there's none. The leads begin, and somebody has the melody for as long as anyone
  who's listed for it is out ([casting.stet](site/src/rules/casting.stet)).
- **Nobody is pushed aside.** A singer keeps a part until they go in or take a more important one.
  Nobody is given a part that they aren't listed for, or stands idle while one of theirs is vacant.
- **Nobody sings two notes at once.** Nobody has two parts, and a singer's notes never overlap.
- **Every note is within its singer's range.** Whoever has a part sings each of its notes, in the
  house's key, and at just the octave that the plan has for them in that part if they can reach it.
  Any other note is marked as too high or too low, and is sung at that limit.
- **An octave disturbs nobody.** Changing one changes nobody's part, and no notes but that singer's
  in that part.

**The keynote** ([keynote.stet](site/src/rules/keynote.stet)). The melody's lead hums the pipe's
note if they can reach it, and otherwise that note an octave lower or higher. If they can reach none
of the three, or went in at an earlier door, the pipe plays it. A hum is within its singer's range,
and the plan's octaves make no difference to it.

**The verdict** ([verdict_rules.stet](site/src/rules/verdict_rules.stet),
[verdict.stet](site/src/rules/verdict.stet)). A note counts just when its part's singer sings it at
their chosen octave. The lost notes, and the hollow and upside-down chords, are counted from those,
and each pie is earned just when the page's guide says. A plan with no octaves has no upside-down
chord. How many notes a strain covers, and which way, is only tested, and so is adding up the pies.

**Edits** ([plan.stet](site/src/rules/plan.stet)). Moving a house, or adding, moving or dropping an
understudy, does that and leaves everyone else in their order. A new lead trades places with the old
one, in the parts that either of them led, and nobody else is moved. Setting an octave changes that
one alone. No other edit changes the octave of anyone who stays listed for a part, and anyone who's
new to it starts as written.

**Saved plans** ([plan_code.stet](site/src/rules/plan_code.stet), [app.stet](site/src/app.stet)).
Every plan can be written as a short code, and reads back from it unchanged, octaves and all. A link,
starting over or giving up replaces a plan only after a yes, or after a check has found that nobody's
own plan would be lost. That check is only tested. It's also only tested that the right code is saved,
and that the plan which is replaced is the one that was checked or asked about.

**Links** ([plan_code.stet](site/src/rules/plan_code.stet), [app.stet](site/src/app.stet)). A link
that's made for a carol and a plan names that carol, and ends with a code that reads back as the whole
plan. Whatever the page hands to Stet's clipboard is such a link, unchanged. It's only tested that
the link is made for the page's own address and for the carol and plan on the screen, that it's shown
whole if it can't be copied, and that the page opens it.

**What goes into the sound** ([soundtrack.stet](site/src/sound/soundtrack.stet),
[voice.stet](site/src/sound/voice.stet), [performance.stet](site/src/performance.stet),
[app.stet](site/src/app.stet)).

- Each singer who has a part is voiced once, from their own notes, and is handed to the mixer at a
  volume that isn't nothing. Nobody else is voiced.
- Exactly one keynote is made at each door, hummed or piped as above, and is handed to the mixer for
  the moment of arrival. A hum is one note in its singer's voice, and ends before the carol begins.
- A voice is made a note at a time, and no note's samples are laid over another's.
- No sample of a soundtrack is beyond full volume.
- The speaker is only ever given a visit's soundtrack, and no other file may use Web Audio.
- Any soundtrack that's played is for the door that the page has just turned to.

None of this proves that anything is heard, since a silent soundtrack would pass. It's only tested
that each note sounds right, that the mixer adds up the voices, that every door is played while the
page shows it, and that the speaker starts and stops when it should.

## What's only tested

- **The sound itself.** Each singer is tried in each part of a full choir, and their voice is picked
  out of the mix. It has to be audible on both sides, in time, and one note at the right pitch. For
  generated plans, the mix has to equal a plain sum of the voices, turned down only if it's too
  loud. Nobody has judged it by ear.
- **The hum's sound.** Each singer's has to be audible on both sides, softer than a melody, in tune,
  duller than their vowels and as long as the pipe. Two doors that keep the pipe are compared with
  measurements from before there was a hum. That the hum changes no pie or hint is tested on a few
  plans.
- **That plans with no octaves are as they were.** Some are compared with the pies that they won
  before. The loudest of them, which a one-off search of every cast found, mustn't be turned down.
- **The speaker.** [speaker.py](site/test/speaker.py) records the built page through Chromium's Web
  Audio, on a clock of its own and with no real loudspeaker. Each door has to sound as the page
  reaches it, and keep time with it through random hold-ups. Nothing earlier may be left after a
  stop, a skip or a change of plan.
- **That the page shows and plays the right visit.** The score, the street and the sheet music are
  read back for shuffled plans, and one whole evening's sound is compared sample by sample.
- The tunes, their chords and those chords' names, the pitch of each written note, and the tables
  of keys and ranges.
- The hints and the remarks' words. It's proved that the octave which is found for a remark is the
  nearest that fits. Each carol's flawless plan is tested to win all 24 pies.
- **The rules of the screen.** The marks' columns and the sheet's following are measured in Chromium.
  [layout.py](site/test/layout.py) measures six plans with large text, at each width where the layout
  changes. It tries the menus and forced colors at a few sizes, and has only the machine's own fonts.
  Each kind of drag is tried across a change of carol, by mouse, finger and keys.
- The rest of what the page draws, and its dragging, undo and saving.

Checked as the page runs: a code from a link or from storage is refused unless it's a whole, valid
plan.

## The code

site/src/rules has the rules and the music, and site/src/sound the synthesizer. Apart from the
speaker, both are plain functions. The state is in planner.stet and performance.stet, whole plans
come in through sharing.stet and replacing.stet, and site/src/views draws it all. site/test has the
scripts that listen to the speaker and measure the layout. The carols are traditional, and were
arranged for this page.

The page uses Stet's look, icons, sortable, data_table, undo, tabs, menus, dialog, toasts, tooltips
and shortcuts. It leaves out two parts that might have fitted:

- **MultiSelect,** for understudies. Its guide gives no way to reorder chips, and their order is the
  point. They're a sortable list with a menu.
- **data_table,** for the evening's score. That's a drawing whose columns line up with the houses
  and whose rows hold editors, with nothing to sort or filter. The list of singers does use it.

The street's houses use sortable's `dragging` and not its lists, since they're shapes in one SVG.
