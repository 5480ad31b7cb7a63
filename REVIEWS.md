# Reviews

## 2027-01-08, of a130f90
One small bug, in the survey's list. I found no way to strand a party, lose data, get an approval
that the briefing didn't show, or act in a controller's place.

### What I tried
All of it was on the built server, by its calls and in Chromium. I tried no other browser.

- **Own ropes:** unticking and ticking again, reports arriving while the briefing was open, and the
  board reordering under it. In 200 races of two sign-ins and a report, every outcome was allowed.
- **Repeats and restarts:** double clicks, a held Enter, a sign-in sent again after a restart, and a
  marking out pressed while the server was down. Each took effect at most once.
- **Marking out:** news and an approval while its dialog was open, a reload, and three answers
  scattered among 130 drops.
- **Strangers:** a visitor and a member calling for sign-ins, markings out, contacts and the list of
  people, and a controller deleting or inviting accounts that are in use.
- **Odd input:** times out at both clock changes and as late as the year 20000, markup and invisible
  characters in names, impossible logbook pages, and one plan edited in two browsers.
- **Size:** a passage of 400 places with a sheet of 2,390 steps, a cave of 1,000 places, and 20,000
  logbook entries. No screen or query that I timed took a second. A six-page sheet printed with no
  step split. The overdue strip came 2 s after the time out.

### Bugs
1. **The survey's list doesn't show the names of places that are far in.** (Minor)
   - **Input:** add an entrance called "Chamber 1", and "Chamber 2" to "Chamber 25", each beyond the
     last. Open Survey in a window that's 1280 pixels wide.
   - **Right answer:** each place's name can be read in the list. It's where a place is picked to be
     read, corrected or extended, and a passage of 25 places is an ordinary cave.
   - **What it did:** Chamber 15 reads "Chamb…", and Chambers 17 to 25 all read "C…", even with the
     list scrolled fully to the right. Unscrolled, the rows from 20 on are blank. It's the same at
     1920 pixels, and starts a row later on a phone. A place can still be picked by zooming in on the
     drawing, and its card has the whole name.

### For the owner to decide
These follow NOTES.md or aren't covered by it, but could hurt someone.

1. **A sign-in's ticked box now shuts rescuers out by default.** Photographers go in with their own
   rope approved for Crystal Pot, and become overdue. A rescue party that will rig Crystal Pot itself
   is held. You settled that there's no override, but that was when each approval took a press of its
   own. Should it still hold for a rope that was only ever the overdue party's own?
2. **A sign-in goes through although its briefing has just changed to "Rig".** A party plans to rig
   Crystal Pot, which is in place, so it's read "Leave the rope in on Crystal Pot." Another controller
   then reports that rope missing. The line changes with no notice, and the first press signs them in.
   They may have left their rope in the hut. Should that press be stopped once, as it is when the own
   ropes change?
3. **An approval for a party's own rope carries over to someone else's.** Approve Photographers for
   bare Crystal Pot by hand, and then report it in place. Their briefing says "Bring out the rope on
   Crystal Pot.", with no warning. The same goes for the sheet of a party that was approved at its
   sign-in. Nobody is stranded, but nobody decided that the rope that's now there should come out.
4. **A party that shares a bare drop is told to abandon its rope, and not why.** This is the open
   question in NOTES.md. The briefing has no box and no warning, and says "Rig Crystal Pot, and leave
   the rope in.", so a controller who reads only that can't tell that they asked to bring it out.
5. **Two presses of Enter mark a party out.** With the focus on "Mark out", pressing Enter twice,
   0.15 s apart, opened the dialog and sent it with its starting answers. That frees the party's ropes
   and takes it off the board, and can't be undone. Holding Enter down doesn't do it.

## 2027-01-08, a second look, of 9f89bee
The code is the same as above, and I looked where that review didn't. I found two small bugs, and no
way to strand a party or lose saved data without warning.

### What I tried
All of it was on the built server, by its calls and in Chromium. I tried no other browser, no real
mail relay, and neither `stet release` nor out/backup.

- **Storage:** a data file cut short, altered or missing, a write that had no room, two servers on one
  folder, and an older copy put back under an open board. Damage stopped the server from starting,
  except for a torn last write after a crash, which it dropped and logged.
- **Watching:** a server that hangs without closing its connections, hidden and frozen tabs, nine
  windows in one browser, plain HTTP under a local name, and a device's clock wrong by 400 days. A
  screen warned of the hung server within 40 s, and raised the alarm once it was back.
- **Accounts:** a controller demoted or disabled while reading a contact, Back after signing out, 260
  invitations, ADMIN_EMAIL set to a member's address, and 100 races of two admins demoting each other.
- **Forms:** reloading, leaving or losing the session in the middle of a plan, the survey changing
  under a plan's form, two controllers editing one place, and a party going in under an open dialog.
- **Random days:** 9,000 steps that mixed changes to the survey with plans, decisions and 60 crashes.
  The bare drops and the cut-off alarms always matched a model, and no call got a server error.
- **Load and looks:** an alarm reached 21 open boards of twenty 60-rope plans within 1.3 s. I also
  looked at the tables on a phone, and printed the logbook and a sheet from the dark theme.

### Bugs
1. **One invisible character lets a member borrow a name, and turns the alarms backwards.** (Minor,
   since it has to be done on purpose)
   - **Input:** Ned plans "Divers" and Oz plans "Freshers", both to The Sump. Mo, a member, pastes
     U+202E (right-to-left override) and then "nimdA" as their own name. Mo plans The Sump too, due
     out first, as U+202E and then "sreviD". Sign all three in, and report Wet Pitch missing.
   - **Right answer:** Mo's names are refused, or are shown so that they can't pass for another's.
     NOTES.md says that no two parties or accounts share a name, and that the strip names each party
     in trouble. One party's name shouldn't change how another's reads.
   - **What it did:** two cards and two pins read "Divers", and the logbook shows Mo's plan as by
     "Admin". The strip reads "srehserF dna ,sreviD ,Divers are cut off.", and the board's alarm reads
     ".hctiP teW no epor on s'erehT .ffo tuc si Divers". Ropes shows other parties backwards too.
2. **A new plan is refused for a rope that its form no longer shows.** (Minor)
   - **Input:** start a plan to The Grotto, and tick "Ask to bring it out" for Crystal Pot. Before
     it's saved, a controller edits The Grotto and unticks "It's reached down a drop". Then press
     "Put it on the board".
   - **Right answer:** the plan is saved as the form shows it, or the form shows what to put right.
   - **What it did:** Crystal Pot's box went, and no box was left ticked. The form said that its ropes
     clash with nobody, but each press was refused with "Choose only from the ropes on the way to The
     Grotto." Removing The Grotto and adding it again got past that, though nothing suggests it.

### For the owner to decide
These follow NOTES.md or aren't covered by it, but could hurt someone.

1. **A place's whole name and Enter can add a different place.** Add "Upper Streamway" beyond Sandy
   Crawl. In a plan, type "Streamway" and press Enter. That adds Upper Streamway, the first match.
   The form and the briefing do name it, but if nobody notices, the party doesn't hold Big Pitch.
   Should an exact name come first?
2. **No time out is ever logged.** A party that's marked out late gets just "Overdue.", so nothing
   then says when it was due, or that its leader had changed the time. A renamed party's entry doesn't
   give its old name either. Would the club need those after an incident?
3. **Line breaks in notes are dropped wherever they're shown.** A place's hazards, entered on two
   lines as "Unsafe: left bolt" and "Right bolt is new", read "Unsafe: left bolt Right bolt is new" on
   a trip sheet. The survey's card and a party's notes do the same.
4. **Names that only look alike count as different.** "Bob's team" and "Bob’s team", with the curly
   apostrophe that some phones type, can be on the board together. A member can also be "Admin" with a
   Cyrillic А, or with a blank Braille cell (U+2800) after it.
5. **A sheet that a controller prints has the leader's emergency contact on it.** That's their phone
   and next of kin, on the paper that the party takes below. The account screen tells them "Only
   controllers see this". It may be wanted in a callout, but is it on every printout?
6. **Chinese and Arabic commas don't separate companions.** "李明，王芳、张伟" counts as one person, so
   the head count is two short. The form shows that count, under "Put commas between the names."
