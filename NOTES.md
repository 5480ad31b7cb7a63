# Notes

## Open questions
None.

## Rules that always hold
### Ropes
- A party's way is every place on the way to any of its destinations. It counts as beyond every rope
  there.
- A party underground holds every rope on its way until it's marked out, even when requests arrive
  together. Nobody knows how far it has got, so none is released sooner.
- Removing a rope is never approved while another party underground has a destination beyond it.
- No party is signed in past a rope that another party may bring out, even when both requests
  arrive together.
- So nobody underground ever depends on a rope that someone else has been told they may take.
- A rope is approved for one party at a time, and only if that party asked for it and passes it.
- A sign-in gives exactly the approvals that its briefing showed, or is refused and changes nothing.
- A rope that's listed as in place is only ever approved by hand.
- No party is signed in past a drop with no rope, unless it carries one to rig there.
- A drop on the survey only gains or loses its rope by a report or a marking out.
- A party underground is shown as cut off exactly when a rope on its way has been recorded as gone
  since it went in, and hasn't since been recorded in place.
- So only a report of that rope, or the marking out of a party that was beyond it, raises or ends
  such an alarm. Both are always logged.
- A trip sheet's steps never have a party cross a drop after bringing its rope out, and say to bring
  out only approved ropes, each once.
- Nobody who is signed in sees a calm screen while the board would show an alarm.

### Parties
- Only a controller approves a removal, signs a party in or marks it out.
- A party is only signed in or marked out by pressing that dialog's own confirming button.
- Once a party is underground, its plan can't change and its approvals can't be taken back, since
  nobody could tell it. It holds its ropes until it's marked out, however late it is.
- Only its leader writes or changes a party's plan.
- A plan has one to six destinations, in the order of visiting. No place is listed twice, and all
  share one entrance. One may lie on the way to another.
- Typing a place's whole name and pressing Enter never adds a different place.
- A leader with 10 or more waiting plans can't add one, whatever their role, even when several
  arrive together. A party underground doesn't count. Those that they have can all still be changed,
  signed in or canceled.

### The cave and the records
- Only a controller changes the survey, or records what happened to a rope.
- The way to each of a party's destinations never changes while that party is on the board.
- While a party is on the board, every place and drop on its way keeps its name.
- Each save that renames a place, its drop or both is logged.
- Nothing in the logbook is ever changed or removed.
- Only its owner changes an emergency contact.
- Nobody is given a name that another account has, even when two requests arrive together.
- No new or changed name of an account, a party, a companion, a place or a drop has a line break, or
  a character that turns the text after it round.

### Who may see and do what
| Who | Sees | Does |
|-|-|-|
| A visitor | The sign-in form | Nothing. People join by invitation |
| A member | The board, the ropes, the survey, the logbook, and their own emergency contact | Plans trips as their leader, and changes or cancels those plans until they're signed in |
| A controller | Also email addresses, and the emergency contact of each leader on the board | Also approves, signs in, marks out, cancels any waiting plan, keeps the survey, and invites members |
| An admin | The same as a controller | Also gives out roles |

## Other rules that you'd notice
- A party is overdue as soon as its time out has passed, by the server's clock. Times are shown in
  each device's own zone.
- While a party is overdue or cut off, a strip at the top of every signed-in screen names it and its
  trouble, and links to the board. That includes the error page and the password screens. It can't
  be dismissed and isn't printed, and an alarm that comes or goes leaves what's being typed alone.
- The strip stays in view in place of the header, which then scrolls away. A long list of names
  scrolls inside it.
- Every signed-in screen's title counts the parties in trouble, even in a hidden tab. With none, it
  says "Board out of date" while the server is out of reach. The screen warns of that either way.
- A plan can't be saved or signed in once its time out has passed. Nor is it signed in while that's
  over a week away, since a mistyped date would silence the overdue alarm.
- No two parties on the board share a name. Here and on the survey, names that differ only in case,
  in extra spaces or in invisible characters count as the same.
- Accounts' names are compared in the same way. Invited and disabled accounts count, and a withdrawn
  invitation frees its name. Anyone can respell their own, even if it's shared from before this rule,
  and an invitation can be sent again under its own.
- A name is refused, with a reason, for a line break (U+000A to U+000D, U+0085, U+2028 or U+2029), or
  for one of U+202A to U+202E or U+2066 to U+2069. One that's already saved may stay just as it is,
  and stops nothing. Respelling it makes it new, and so does giving it to one more companion.
- An admin who is added at start-up is called "Admin", or the first that's free of "Admin 2",
  "Admin 3" and so on.
- Two companions may share a name. Commas, semicolons, tabs and new lines separate them in the form.
- A leader can't be signed in with a second party while their first is underground.
- A plan that clashes with others can still be saved, since the clash may be over before it starts.
- Changing which places are a plan's destinations, or its ropes, drops its approvals. Changing
  anything else keeps them. That includes reordering the destinations, which still puts a
  controller's older screen out of date.
- A place whose name is what's typed for a destination, compared as the survey compares names, is
  offered first. Other matches follow in the survey's order. If an older survey has two such places,
  one that's spelled just as typed comes first.
- The form adds a destination at the end of the list, whether it's picked by name or on the drawing,
  and says why if it can't. A name that's typed there and not picked stops the form. Removing a
  destination unticks only the ropes that leave the way.
- The form, the card, the sign-in and the marking out list each rope once, in the order first
  reached. It has one request and one approval, however often it's passed.
- Destinations are named in order, as in "The Sump, then The Grotto". The drawing marks a party at
  each, numbered if it has several. Counts and alarms count a party once.
- On a phone, the drawing opens at the entrance, large enough to read, and one press shows the whole
  cave. It's printed whole.
- A trip sheet has a numbered step for each place arrived at, from the surface to each destination
  in turn by the shortest way, and back to the surface. A destination is marked only when it's
  reached in its turn, and a place's notes show only at the first arrival. No step is split between
  pages.
- A step over a drop says down or up, with the drop's name and depth. The first descent says to rig
  it, if it's bare and the party carries its rope. The last ascent says to bring the rope out if
  that's approved, and otherwise to leave it in. An earlier ascent says to leave it in, since they'll
  need it again. A rope that the card shows as missing gets a warning at every crossing instead.
- A place's notes and a party's keep their lines wherever they're shown or printed. A run of empty
  lines shows as one, and any at the start or the end are left out.
- A trip sheet's heading has the party's name and time out.
- A plan that was saved with one destination still has just that one, and its approvals.
- A request that hasn't been approved means "leave the rope in", and doesn't hold up a sign-in.
- A party's own rope is one that it plans to rig, and has asked to bring out, on a drop that's listed
  as bare. If any could still be approved, the briefing has one box, "Approve their own ropes", which
  is ticked each time that it opens. Signing in with it ticked approves them all, as ordinary
  approvals. Each gets a "Removal approved" entry, in the order first reached, before "Signed in".
- The briefing's lines follow the box. While it's ticked, the briefing names once each waiting party
  that passes any of those ropes, even one that's already held, and doesn't warn that they could
  still be approved.
- A press with the box ticked is refused as out of date if it would now approve more ropes, fewer or
  others than the briefing showed. If they change while the briefing is open, the next press is
  stopped too, unless the box was unticked. The controller can then press again. A press with no
  tick approves nothing, even if a drop has since become bare.
- Where the briefing says to bring out a rope that the journey climbs more than once, its line adds
  "Wait until your last climb of it." That includes a rope that the party rigs.
- The briefing and the marking out open at their top, with the focus on the heading. So repeating
  the key that opened one saves nothing and changes no answer. Enter on a box does nothing, and Tab
  reaches the answers and the buttons.
- Marking a party out records what really happened. An approved rope that was left is open again,
  and a rope that was carried in only counts once the controller confirms that it was left rigged.
- For each drop that a party was to rig, whatever it's now listed as, marking out offers three
  answers: left rigged, brought out, or neither, which changes nothing. It starts at "brought out"
  if that was approved, and otherwise at "neither". An unapproved removal is labeled and logged so.
- For every other drop on its way, marking out asks whether the party brought the rope out. It asks
  even if the drop is listed as bare, since another party may have rigged it.
- A rope that came out without approval, or is reported missing, is recorded as out even if a party
  is beyond it. That cuts off every party then underground beyond it, even if the drop was already
  listed as bare. The alarm lasts until a rope is recorded in place there, or the party is out.
- A party that's signed in later to rig that drop isn't cut off by the earlier news, and its sign-in
  ends nobody's alarm. What's earlier goes by the order of recording, and not by the clock.
- Under Ropes, a bare drop also offers "Report missing" while a party is underground beyond it. The
  table goes on showing when that drop first became bare.
- A report under Ropes is refused if anything has been recorded of that rope since the controller's
  screen showed it, even if it looks the same. So is a marking out, if that's true of any rope on the
  party's way. The controller can then press again.
- Marking out warns of a rope that the party was to rig, if it has been recorded as gone since they
  went in. "Left rigged" is still accepted, and ends that alarm.
- A drop that has been bare since before the app kept a list of who is cut off goes by the clock
  instead, until its next report. A sign-in that the clock would wrongly cut off gives it the list.
- The survey's list has every place's whole name, indented one step from the place that it lies
  beyond, however far in. A long name wraps. The list scrolls both ways in a frame of its own, and
  follows the place that's picked or that the keys are on.
- A newly surveyed drop has no rope until someone records one.
- No two places share a name, and nor do two drops. A place can't be moved, and can only be removed
  if nothing lies beyond it and no party is going there.
- Any change to a place's or a drop's name is a rename, even one of case. Adding or removing a drop
  isn't. A refusal names one of the parties whose way it's on, and depths and notes can still be
  corrected. A save gets one "Renamed" entry, with the old and new names.
- The sample cave can only be loaded into an empty survey.

### Settled by the owner
- A party may pass a rope that it is to bring out itself. Only another party's approval closes one.
- A removal can be approved once its party is underground, under the same rules. The controller is
  first reminded that the party may never hear of it.
- There's no override for a rescue. If an overdue party may bring a rope out, the board won't sign
  rescuers in past it, so that rescue has to be run off the board. That's so even for its own rope.
- A party never takes its own rope home while another is underground beyond that drop. Its sign-in
  says to rig that one and leave it in. The box covers its other own ropes, if it has any.
- An approval is for the drop, whichever rope hangs there.
- News of a rope changes an open briefing's lines, and only stops the press as described above.
- A sheet that a controller prints has the leader's emergency contact, for use in a callout.
- The logbook doesn't record a time out or a party's old name, and no other commas, such as Chinese
  or Arabic ones, separate companions.
- Several people may be controllers, and any of them can act at any time, even for a party that they
  lead. An admin counts as a controller.
- The cave has no loops, so there's one way to each place. It may have several entrances, but a
  party comes out the way that it went in.
- The board needn't be quick with hundreds of plans from before the limit, since they can be canceled.
