# Reviews

## 2027-01-08, at 6e7c3b4

**No bug was found.** The built page was tried in Chromium, by mouse, keyboard and emulated touch.
Nobody listened to it.

### What was tried

- **The rules.** 150 random plans, with octaves and up to seven understudies for a part, were opened
  by link and compared with a separate model. Every door agreed on the parts, the lanterns, the
  keynote, the lost and strained notes, the hollow and upside-down chords, and the pies. Every hint
  was a best single change, and "Do it" made it. The hum ticket's five cases give the right remarks.
- **The sound.** At 72 random doors, the left channel had the keynote at the right pitch, and didn't
  clip. A whole evening played in real time. Singing also went on with a slowed processor, with the
  audio suspended, and behind another tab.
- **Edits.** Double clicks, dragging in wrapped lists and onto the wrong list, Undo or Escape during
  a drag, and following the hints to 24 pies. A hint for the largest plan takes 0.14 seconds.
- **Saved work.** Replacing a plan and undoing that, two tabs, the Back button, broken and very long
  links, and storage that's full, blocked or cut short.
- **Screens** from 320 to 1,300 pixels wide.

### For the owner to decide

These were seen, but could fairly be wanted, or are slight.

1. **Swapping two leads and back loses both their octaves.** Open
   `?carol=jingle&plan=ABCDEFGH-Cd-Hu-D-F-A`, and choose Hugo and then Cleo as the melody's lead.
   Both now sing as written. That's README.md's rule for anyone who's new to a part, but only Undo
   gives the plan back, and only until a reload.
2. **A solution that happens to equal the built-in one isn't treated as your own.** Edit Deck the
   Halls into `BFHGADEC-C-HG-DE-FE-A`, and open a link to another plan for it. The page doesn't ask
   first. "Give up" shows the same solution again.
3. **A link leaves the address bar before its question is answered.** Reload at "Open the plan in
   this link?", and the question is gone. Your own plan is kept, but the link has to be found again.
4. **On a phone, the sheet music doesn't scroll with the singing.** At 390 pixels wide, the later
   notes of a line are sung out of sight.
5. **At 320 pixels wide, the page is 16 pixels too wide.** At 360 it fits.

### What the proofs let through

In a scratch copy, `stet prove` still passed with all five of these slips planted. None is in the
program. The tests weren't run on that copy.

- A link for one carol is saved over the plan of the carol that's showing, with no question about it.
- A copied link has only the start of the plan's code.
- The page shows and sings the first plan's evening, whatever the player has chosen.
- "Sing the evening" ends at the sixth door.
- The mixer makes every soundtrack silent.
