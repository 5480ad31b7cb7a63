# Notes

## Open questions
None.

## Rules that always hold
A place's *route* is the one path to it from its entrance. A party's *way* is its destinations'
routes, merged, and the party counts as beyond every rope there.

### Ropes
- Nobody underground ever depends on a rope that another party may bring out, even when requests
  arrive together. So a removal is never approved while another party is underground beyond that
  rope, and no party is signed in past a rope that another may bring out.
- A party underground holds every rope on its way until it's marked out, however late it is, since
  nobody knows how far it has got.
- A rope is approved for one party at a time, and only if that party asked for it and passes it.
- No party is signed in past a bare drop, unless it carries a rope to rig there.
- A rope is approved by hand, unless it's a party's *own*: one that it will rig on a drop that's
  listed as bare, and has asked to bring out. A sign-in gives exactly the approvals of own ropes that
  its briefing showed, or is refused and changes nothing.
- A trip sheet's steps never have a party cross a drop after bringing its rope out, and say to bring
  out only approved ropes, each once.

### News of ropes, and being cut off
- A drop on the survey only gains or loses its rope by *news*, which is a report of that rope, or the
  marking out of a party that was beyond it. Both are always logged.
- A party underground is cut off exactly when a rope on its way has been recorded as gone since it
  went in, and hasn't since been recorded in place. That's so even if the drop was already listed as
  bare, and it goes by the order of recording, and not by the clock. So no sign-in raises or ends
  such an alarm.
- Nobody who is signed in sees a calm screen while the board would show an alarm.

### Parties
- Only a controller approves a removal, signs a party in or marks it out. The last two take a press
  of that dialog's own confirming button.
- Only its leader writes or changes a party's plan. Once the party is underground, its plan can't
  change and its approvals can't be taken back, since nobody could tell it.
- A plan has one to six destinations, in the order of visiting. No place is listed twice, and all
  share one entrance. One may lie on the way to another.
- Typing a place's whole name and pressing Enter never adds a different place.
- A leader with 10 or more waiting plans can't add one, whatever their role, even when several
  arrive together. Those that they have can all still be changed, signed in or canceled.

### The cave
- The cave has no loops, and no place is moved. It may have several entrances, but a party comes out
  by the one that it went in by.
- Only a controller changes the survey, or records what happened to a rope.
- While a party is on the board, no place or drop on its way is removed or renamed, and no place
  there gains or loses a drop.
- Each save that renames a place, its drop or both is logged.

### People and records
- Nobody is given a name that another account has, even when two requests arrive together.
- No new or changed name of an account, a party, a companion, a place or a drop has a line break
  (U+000A to U+000D, U+0085, U+2028 or U+2029), or a character that turns the text after it round
  (U+202A to U+202E, or U+2066 to U+2069).
- Nothing in the logbook is ever changed or removed.
- Only its owner changes an emergency contact.

| Who | Sees | Does |
|-|-|-|
| A visitor | The sign-in form | Nothing. People join by invitation |
| A member | The board, the ropes, the survey, the logbook, and their own emergency contact | Plans trips as their leader, and changes or cancels those plans until they're signed in |
| A controller | Also email addresses, and the emergency contact of each leader on the board | Also approves, signs in and marks out any party, even their own, cancels any waiting plan, keeps the survey, and invites members |
| An admin | The same as a controller | Also gives out roles |

## Other rules that you'd notice
### Names
- No two parties on the board share a name, and nor do two places or two drops. Two companions may.
  Invited and disabled accounts keep their names from others, and an invitation can be sent again
  under its own.
- A saved name that would now be refused may stay, and stops nothing. One that two accounts share can
  be respelled too. One with a line break or a turning character counts as new once it's respelled,
  or given to one more companion.
- An admin who is added at start-up is called "Admin", or the first that's free of "Admin 2",
  "Admin 3" and so on.

### Plans
- A plan can't be saved or signed in once its time out has passed. Nor is it signed in while that's
  over a week away, since a mistyped date would silence the overdue alarm.
- A plan that clashes with others can still be saved, since the clash may be over before it starts.
- Changing which places are a plan's destinations, or its ropes, drops its approvals. Changing
  anything else keeps them, including the order of the destinations.
- After a place whose whole name is typed for a destination, other matches follow in the survey's
  order. If an older survey has two of that name, one that's spelled just as typed comes first.
- The form adds a destination at the end of the list, whether it's picked by name or on the drawing,
  and says why if it can't. A name that's typed there and not picked stops the form. Removing a
  destination unticks only the ropes that leave the way.
- Only plain commas, semicolons, tabs and new lines separate companions in the form.
- The form, the card, the sign-in and the marking out list each rope once, in the order first
  reached. It has one request and one approval, however often it's passed.

### Approving and signing in
- A request that hasn't been approved means "leave the rope in", and doesn't hold up a sign-in.
- An approval is for the drop, whichever rope hangs there, and closes it only to other parties.
- A removal can be approved once its party is underground, under the same rules. The controller is
  first reminded that the party may never hear of it.
- There's no override for a rescue. If an overdue party may bring a rope out, even its own, the board
  won't sign rescuers in past it, so that rescue has to be run off the board.
- A leader can't be signed in with a second party while their first is underground.
- If any of a party's own ropes could still be approved, the briefing has one box, "Approve their own
  ropes", which is ticked each time that it opens. A ticked press gives them ordinary approvals, each
  with a "Removal approved" entry, in the order first reached, before "Signed in". The box leaves out
  an own rope that another party is beyond, which the briefing says to rig and leave in.
- The briefing's lines follow the box, and any news of a rope. While it's ticked, the briefing names
  once each waiting party that passes any of those ropes, even one that's already held, and doesn't
  warn that they could still be approved. If those ropes change while it's open, the next ticked
  press is stopped, and the controller can press again.
- Where the briefing says to bring out a rope that the journey climbs more than once, its line adds
  "Wait until your last climb of it." That includes a rope that the party rigs.
- The briefing and the marking out open with the focus on the heading. So repeating the key that
  opened one saves nothing and changes no answer. Enter on a box does nothing, and Tab reaches the
  answers and the buttons.

### Marking out and reporting
- Marking a party out records what really happened, even if that cuts another party off. An approved
  rope that was left is open again, and an unapproved removal is labeled and logged so.
- For each drop that a party was to rig, whatever it's now listed as, marking out offers three
  answers: left rigged, brought out, or neither, which changes nothing. It starts at "brought out"
  if that was approved, and otherwise at "neither". It warns of a rope that has been recorded as gone
  since they went in, where "left rigged" is still accepted, and ends the alarm.
- For every other drop on its way, marking out asks whether the party brought the rope out. It asks
  even if the drop is listed as bare, since another party may have rigged it.
- Under Ropes, a bare drop also offers "Report missing" while a party is underground beyond it. The
  table goes on showing when that drop first became bare.
- A drop that has been bare since before the app kept a list of who is cut off goes by the clock
  instead, until its next report. A sign-in that the clock would wrongly cut off gives it the list.

### The board and its alarms
- Whether a party is overdue goes by the server's clock. Times are shown in each device's own zone.
- The alarms are in a strip at the top of the screen, which names each party and its trouble, and
  links to the board. It's on the error page and the password screens too. It can't be dismissed and
  isn't printed, and an alarm that comes or goes leaves what's being typed alone.
- The strip stays in view in place of the header, which then scrolls away. A long list of names
  scrolls inside it.
- The title counts the parties in trouble, even in a hidden tab. With none, it says "Board out of
  date" while the server is out of reach.
- Destinations are named in order, as in "The Sump, then The Grotto". The drawing marks a party at
  each, numbered if it has several. Counts and alarms count a party once.
- On a phone, the drawing opens at the entrance, large enough to read, and one press shows the whole
  cave. It's printed whole.
- A place's notes and a party's keep their lines wherever they're shown or printed. A run of empty
  lines shows as one, and any at the start or the end are left out.

### Trip sheets
- A sheet's heading has the party's name and time out. One that a controller prints also has the
  leader's emergency contact, for use in a callout.
- It has a numbered step for each place arrived at, from the surface to each destination in turn by
  the shortest path, and back to the surface. A destination is marked only when it's reached in its
  turn, and a place's notes show only at the first arrival. No step is split between pages.
- A step over a drop says down or up, with the drop's name and depth. The first descent says to rig
  it, if it's bare and the party carries its rope. The last ascent says to bring the rope out if
  that's approved, and otherwise to leave it in. An earlier ascent says to leave it in, since they'll
  need it again. A rope that the card shows as missing gets a warning at every crossing instead.

### The survey
- Its list has every place's whole name, indented one step from the place that it lies beyond,
  however far in. A long name wraps. The list scrolls both ways in a frame of its own, and follows
  the place that's picked or that the keys are on.
- A newly surveyed drop has no rope until someone records one.
- A place can only be removed if nothing lies beyond it.
- Any change to a place's or a drop's name is a rename, even one of case. Adding or removing a drop
  isn't. A refusal names one of the parties whose way it's on, and depths and notes can still be
  corrected. A save gets one "Renamed" entry, with the old and new names.
- The sample cave can only be loaded into an empty survey.
