# Reviews

## 2027-01-08, of a130f90
One small bug, in the survey's list. I found no way to strand a party, lose data, get an approval
that the briefing didn't show, or act in a controller's place.

### What I tried
All of it was on the built server, by its calls and in Chromium. I tried no other browser.

- **Own ropes:** unticking and ticking again, reports arriving while the briefing was open, and the
  board reordering under it. In 200 races of two sign-ins and a report, every outcome was allowed.
- **Repeats and restarts:** double clicks, a held Enter, a sign-in sent again after a restart, and a
  marking out pressed while the server was down. Each took effect at most once.
- **Marking out:** news and an approval while its dialog was open, a reload, and three answers
  scattered among 130 drops.
- **Strangers:** a visitor and a member calling for sign-ins, markings out, contacts and the list of
  people, and a controller deleting or inviting accounts that are in use.
- **Odd input:** times out at both clock changes and as late as the year 20000, markup and invisible
  characters in names, impossible logbook pages, and one plan edited in two browsers.
- **Size:** a passage of 400 places with a sheet of 2,390 steps, a cave of 1,000 places, and 20,000
  logbook entries. No screen or query that I timed took a second. A six-page sheet printed with no
  step split. The overdue strip came 2 s after the time out.

### Bugs
1. **The survey's list doesn't show the names of places that are far in.** (Minor)
   - **Input:** add an entrance called "Chamber 1", and "Chamber 2" to "Chamber 25", each beyond the
     last. Open Survey in a window that's 1280 pixels wide.
   - **Right answer:** each place's name can be read in the list. It's where a place is picked to be
     read, corrected or extended, and a passage of 25 places is an ordinary cave.
   - **What it did:** Chamber 15 reads "Chamb…", and Chambers 17 to 25 all read "C…", even with the
     list scrolled fully to the right. Unscrolled, the rows from 20 on are blank. It's the same at
     1920 pixels, and starts a row later on a phone. A place can still be picked by zooming in on the
     drawing, and its card has the whole name.

### For the owner to decide
These follow NOTES.md or aren't covered by it, but could hurt someone.

1. **A sign-in's ticked box now shuts rescuers out by default.** Photographers go in with their own
   rope approved for Crystal Pot, and become overdue. A rescue party that will rig Crystal Pot itself
   is held. You settled that there's no override, but that was when each approval took a press of its
   own. Should it still hold for a rope that was only ever the overdue party's own?
2. **A sign-in goes through although its briefing has just changed to "Rig".** A party plans to rig
   Crystal Pot, which is in place, so it's read "Leave the rope in on Crystal Pot." Another controller
   then reports that rope missing. The line changes with no notice, and the first press signs them in.
   They may have left their rope in the hut. Should that press be stopped once, as it is when the own
   ropes change?
3. **An approval for a party's own rope carries over to someone else's.** Approve Photographers for
   bare Crystal Pot by hand, and then report it in place. Their briefing says "Bring out the rope on
   Crystal Pot.", with no warning. The same goes for the sheet of a party that was approved at its
   sign-in. Nobody is stranded, but nobody decided that the rope that's now there should come out.
4. **A party that shares a bare drop is told to abandon its rope, and not why.** This is the open
   question in NOTES.md. The briefing has no box and no warning, and says "Rig Crystal Pot, and leave
   the rope in.", so a controller who reads only that can't tell that they asked to bring it out.
5. **Two presses of Enter mark a party out.** With the focus on "Mark out", pressing Enter twice,
   0.15 s apart, opened the dialog and sent it with its starting answers. That frees the party's ropes
   and takes it off the board, and can't be undone. Holding Enter down doesn't do it.
