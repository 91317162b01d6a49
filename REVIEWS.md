# Reviews

## 2027-01-08, at 6e7c3b4

**No bug was found.** The built page was tried in Chromium, by mouse, keyboard and emulated touch.
Nobody listened to it.

### What was tried

- **The rules.** 150 random plans, with octaves and up to seven understudies for a part, were opened
  by link and compared with a separate model. Every door agreed on the parts, the lanterns, the
  keynote, the lost and strained notes, the hollow and upside-down chords, and the pies. Every hint
  was a best single change, and "Do it" made it. The hum ticket's five cases give the right remarks.
- **The sound.** At 72 random doors, the left channel had the keynote at the right pitch, and didn't
  clip. A whole evening played in real time. Singing also went on with a slowed processor, with the
  audio suspended, and behind another tab.
- **Edits.** Double clicks, dragging in wrapped lists and onto the wrong list, Undo or Escape during
  a drag, and following the hints to 24 pies. A hint for the largest plan takes 0.14 seconds.
- **Saved work.** Replacing a plan and undoing that, two tabs, the Back button, broken and very long
  links, and storage that's full, blocked or cut short.
- **Screens** from 320 to 1,300 pixels wide.

### For the owner to decide

These were seen, but could fairly be wanted, or are slight.

1. **Swapping two leads and back loses both their octaves.** Open
   `?carol=jingle&plan=ABCDEFGH-Cd-Hu-D-F-A`, and choose Hugo and then Cleo as the melody's lead.
   Both now sing as written. That's README.md's rule for anyone who's new to a part, but only Undo
   gives the plan back, and only until a reload.
2. **A solution that happens to equal the built-in one isn't treated as your own.** Edit Deck the
   Halls into `BFHGADEC-C-HG-DE-FE-A`, and open a link to another plan for it. The page doesn't ask
   first. "Give up" shows the same solution again.
3. **A link leaves the address bar before its question is answered.** Reload at "Open the plan in
   this link?", and the question is gone. Your own plan is kept, but the link has to be found again.
4. **On a phone, the sheet music doesn't scroll with the singing.** At 390 pixels wide, the later
   notes of a line are sung out of sight.
5. **At 320 pixels wide, the page is 16 pixels too wide.** At 360 it fits.

### What the proofs let through

In a scratch copy, `stet prove` still passed with all five of these slips planted. None is in the
program. The tests weren't run on that copy.

- A link for one carol is saved over the plan of the carol that's showing, with no question about it.
- A copied link has only the start of the plan's code.
- The page shows and sings the first plan's evening, whatever the player has chosen.
- "Sing the evening" ends at the sixth door.
- The mixer makes every soundtrack silent.

## 2027-01-09, at 55d73a3

**No bug was found.** This review looked where the last one didn't, again in the built page in
Chromium. Nobody listened to it.

### What was tried

- **The sheet music,** read from the drawing as a musician would, by its clefs, signatures and
  accidentals. That covered all 192 pairs of a line and a key that can come up. Each line is the same
  tune in every key, every bar is full, and every note of a named chord belongs to that chord.
- **The words and marks,** worked out from those printed notes for 150 random plans. The red notes,
  "too high" and "too low", each strain's count, "would fit" and the handovers all agreed. So did
  2,286 rows of range marks in the three kinds of menu. The roster sorts rightly.
- **Interrupted singing.** Choosing the carol that's already chosen, leaving the page and coming back
  from the browser's cache, a frozen tab, and another tab editing another carol. 200 quick skips
  raised no error, and the script's heap grew by under 1 MB.
- **Interrupted edits.** Undo with a menu or a hint open, or with an understudy lifted by keyboard.
  Changing the carol with a house lifted. Another tab's change during a question, or while this page
  was in the browser's cache. Dragging houses by touch, and Ctrl+Z on a Russian keyboard.
- **Links** with a tracking parameter, a fragment or stray punctuation, and copying one with no
  clipboard. Quitting the browser, and killing it.
- **Screens.** A phone on its side, large text and forced colors.

### For the owner to decide

These were seen, but could fairly be wanted, or are slight. The last review's five still stand, as no
code has changed.

1. **In a lead's menu, the chosen singer's range marks are a door out of line.** Open
   `?carol=jingle&plan=ABCDEFGH-BCdDuE-HG-DE-FE-A`, and the melody's lead menu. Bea's marks are right,
   but stand one column left of everyone else's. Read down the column, her door 2 is their door 1.
2. **A browser that's killed loses the latest edits.** Four understudies were removed, six seconds
   apart, and Chromium was killed six seconds later. Only the first removal was kept. An ordinary
   quit lost nothing.
3. **A link that's cut short near its end opens as another plan, with no warning.**
   `?carol=wenceslas&plan=DHEBAGFC-C-HG-EB-GF-B` is the flawless plan without its last letter, and
   opens with 22 pies.
4. **A plan that only Redo holds is dropped without a question.** Edit the first plan, undo that, and
   give up. The page doesn't ask, and Redo no longer has the edit.
5. **A last door with no tune can win the harmony pie.** In the first plan for Jingle Bells, Hugo is
   alone at door 8, cracks on all 14 notes of the descant, and earns it. That's as the guide says.
6. **A house that's held while the carol changes moves in the new carol.** It takes an arrow key on
   the carols' tabs in the middle of a drag along the street.
7. **Two settings for low vision fit badly.** With forced colors, each octave menu's arrow is drawn
   over the ✕ that removes its understudy. With 24-pixel text, the page is 504 pixels wide on a
   390-pixel phone.
