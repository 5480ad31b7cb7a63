# Leave the Rope In

This is a cave club's surface board. It works out which ropes a party may bring out of the cave without stranding another party farther in. Nobody can be reached underground, so that has to be settled before they go.

A leader records where their party is going, which can be up to six places in turn, and which ropes they'd like to bring out. A controller approves those removals, and signs parties in and out. Signing a party in can also approve its own ropes, which are those that it will rig on bare drops and has asked to bring out. The board draws the cave, and shows which ropes each party depends on and who is overdue or cut off. Each party has a trip sheet to print, with a step for each place on its journey, and a logbook keeps every decision.

SPEC.md is the club's brief, and NOTES.md has the rules in detail.

## A first trip

Start the app from this folder. It needs Stet, and Node 22.15 or later.

    ADMIN_EMAIL=you@example.com ADMIN_PASSWORD=choose-one stet run --watch

That makes you an admin, who counts as a controller, so you can play every part yourself.

1. Open http://127.0.0.1:8081, and sign in as `you@example.com` with the password `choose-one`.
2. Press **Go to the survey**, and then **Load a sample cave**. It has nine places and five drops, each with its rope in place.
3. Press **Board**, and then **Plan a trip**. Name the party `Divers`. In **Add a destination**, type `The Sump` and press Enter. Set **Due out** to a few hours from now.
4. The form lists the three ropes on the way. Under Wet Pitch, tick **Ask to bring it out**, and then press **Put it on the board**. Divers are now waiting, and their card says "Leave in" for each rope.
5. Press **Approve** under Wet Pitch. The card now says "Bring out" for it, and no other party can be signed in past it.
6. Press **Sign in**. The briefing, which you'd read to the leader, includes "Bring out the rope on Wet Pitch." Press **Sign them in**, and Divers are underground.
7. When they're back, press **Mark out**. "Brought out Wet Pitch" is already ticked, so press **They're all out**.

The board now says "Everyone is out.", and draws Wet Pitch with no rope. **Logbook** has four entries, of which the newest says "On time. Brought out Wet Pitch."

What you enter is saved in the folder data/. To start afresh with your own cave, stop the app, delete that folder, and enter the cave under **Survey**.

Under **People**, you can invite the club. `stet run` prints each invitation in place of mailing it. Several people can be controllers at once, and an admin can demote or disable any other admin. The server also starts with no settings at all, but nobody can sign in until there's an admin.

## Limits, and a known bug

- The alarms show on every signed-in screen and in its tab's title. Nothing is sent to anyone, so keep the app open while a party is below.
- A screen that can't reach the server raises no new alarm, and says so in both places. A sign-in to the app lasts 30 days, after which both say "Sign in again" instead.
- Names are compared without their case, extra spaces or invisible characters. Letters that only look alike still count as different, so "Admin" with a Cyrillic А, or "Bob's team" with a curly apostrophe, can stand beside the name that it looks like.
- A new name can't have a line break or a character that turns text round. One that was saved before that rule stays until it's changed, and can still turn the text beside it.
- The logbook doesn't record a party's time out, or its old name.

There's one known bug. If a drop leaves the survey while it's ticked in an unsaved plan, that plan is refused until the destination is removed and added again.

## What's proved, and what's tested

The proofs trust Stet's store, which makes one change at a time and saves none of one that's refused, and its sign-in, which says who is calling. They cover calls that return, and not ones that panic. They also stop short of the screen: what the page draws, and what its forms and buttons send, is only tested.

A party's *way* is every place on the way to any of its destinations. *News* of a rope is a logged report of it, or the marking out of a party that was beyond it.

### Proved of every change to saved data, including any that's added later
The store also checks these before it saves. src/state.stet and src/rules.stet have them in the same five groups.

Ropes:
- A removal is never approved while another party underground has that rope on its way. Nor is one rope approved for two parties.
- No party is signed in past a rope that another may remove, or past a bare drop that it doesn't plan to rig.
- Starting from an empty board, nobody underground ever has a rope on their way that another party may remove.
- As a party is signed in, it's only approved for bare drops that it will rig. At any other time, it's approved for one rope at a time, and never as its plan changes.

News of ropes, and being cut off:
- When a roped drop becomes bare, everyone underground beyond it is cut off.
- A party stays cut off for as long as it's on the board and that drop is bare.
- Only news of a rope raises or ends its cut-off alarm. No party is cut off as it's signed in.
- Once a drop is on the survey, it only gains or loses its rope by news.

Parties:
- Only its leader writes a plan.
- A new plan is refused if its leader is counted as having 10 waiting. The counting is only tested.
- Only a controller approves a removal, signs a party in or marks it out. Who can make someone a controller is only tested.
- Once a party is underground, its plan can't change and it loses no approval.
- A party underground stays on the board until it's logged as marked out.
- A plan's destinations share an entrance, and its way is in the order first reached.

The cave:
- Only a controller changes the survey or a rope's state.
- Starting from an empty cave, a party's way has exactly the places between the surface and its destinations. So it never skips a rope, or has one that's elsewhere.
- No place is moved. While a party is on the board, nothing on its way is removed or renamed, or gains or loses a drop.
- Renaming a place or a drop logs a "Renamed" entry.

People and records:
- Nobody is given a name that another account has. Which spellings count as one name is only tested.
- No account, party, companion, place or drop is given a name that has a line break or turns text round, unless it already had just that name. Which characters those are is only tested, by trying every one.
- The logbook is never rewritten, and only its owner changes an emergency contact.

### Proved of the app as it is today
A controller's decisions:
- Nothing is held up needlessly. An approval, a withdrawal, a sign-in, a marking out or a rope report succeeds exactly when a controller sends it, NOTES.md allows it and it isn't out of date. It then takes effect.
- A decision about a party is out of date if its plan or approvals have changed, or it has gone in, since the controller saw it. A sign-in that approves nothing isn't put out of date by news of a rope.
- A report is out of date if the rope's record has changed since the controller saw it. Two things are only tested: that news which repeats what was known still changes that record, and that a marking out is refused after news of a rope on the party's way.
- A sign-in gives exactly the approvals that it asks for. It has to ask for none, or for all of the party's own ropes that can be approved at that moment. That these are the ones in its briefing is only tested.
- A report or a marking out records just the ropes that it names. A rope that has gone cuts off exactly the parties then underground beyond it, even if the drop was already listed as bare. One that's in place ends every cut-off alarm for that drop. A sign-in raises and ends none.

What the screens are sent:
- The board lists every party once, in the order that they're due out. A party is overdue exactly when it's underground after its time out, and held exactly when it's waiting and can't be signed in.
- The board gives each party every rope on its way, in order. It says rightly whether each is in place, cuts the party off, is approved to come out, or could be. It offers a waiting party exactly those of its own ropes that could still be approved.
- The ropes list has every drop, whether it's bare, and exactly the parties that are underground beyond it.
- The alarms have exactly the parties that are overdue or cut off, each with its name and its trouble. The board picks out the same parties as being in trouble.

A plan's form:
- If what's typed for a destination is a place's name, the first place offered has that name. That Enter adds the first is only tested, and so are the order of the rest and which spellings count as one name.

Trip sheets:
- No step goes over a drop after one that brings its rope out. The steps bring out only ropes that the card has as approved, each at most once, and on the way up.
- The rest is only tested: that the steps follow the cave, that each approved rope does get its step, and that they say where to rig and where a rope is missing.

Emergency contacts:
- Just one function can open a contact. It answers exactly its owner, and a controller while the owner leads a party on the board.
- For anyone else, a contact makes no difference to a query's answer or refusal. That covers the queries listed in src/privacy.stet, which today is all but the list of people. It doesn't cover timing.

### Checked on every change, and not proved
- An approved rope is one that the party asked for and passes. That's proved only of the two mutations that approve.
- Only a controller sets someone else's name.
- A plan has one to six destinations, and none twice.

The two proofs that start from empty don't cover data that another build saved, so the store checks those rules on such data when it starts.

### Only tested
Everything else is only tested, including these:

- That each screen shows the alarms, counts them in its title, and warns when it loses the server.
- That only a dialog's confirming button signs a party in or marks it out, and that both dialogs open at their top.
- That notes keep their lines, and that the survey's list shows each name in full.
- Whom a briefing says that its approvals would hold up, and which of its ropes are climbed more than once.
- That the names, depths, countdowns and reasons on the board are right, and the ropes list's other columns.
- Which plans and survey changes are accepted, who may cancel a plan, that parties, places and drops have unique names, which changes of plan drop its approvals, and that a new place's drop starts bare.
- That plans saved with one destination keep it, and their approvals and alarms.
- That a free name is accepted, that an older name which would now be refused stops nothing, that a withdrawn invitation frees its name, and what a new admin is called.
- What the logbook says, and that visitors are kept out.
- That a reader gets the right contact, and that no mutation and no list of people gives one away.

The tests race requests, use stale screens, lose replies, crash the server, and start it on data that earlier builds saved. They break each of the store's rules on purpose. They compare who is cut off on generated days, and a trip sheet's steps in generated caves, with slow models. The largest cases are six branches of ten drops, which go through a phone and are timed on the built server, and a passage of 250 places.

No test checks where a printout's pages break, or how long the browser takes to draw the board. The only real browser that they use is Chromium.

## Working on the code

`stet test` runs the tests, and `stet prove` runs the proofs. The tests need Node 22.15 or later, some of them need Chromium, and test/large_board.py needs Python 3.9. Run `stet accept` after changing a saved type.

| To see | Read |
|-|-|
| The data | share/cave.stet and share/party.stet |
| The rules that every save has to pass | src/state.stet, which names them, and src/rules.stet, which checks them |
| What a safe board is, in the proofs' words | src/safety.stet |
| Whether a rope may come out, or a party go in | src/clearance.stet, which decides, and src/control.stet, which acts |
| Each rope, and who its loss cuts off | src/ropes.stet |
| Which names are refused | src/naming.stet |
| Who may do what | src/access.stet, and src/privacy.stet for the proof about contacts |
| The screens | site/src/, where lookout.stet raises the alarms, and journey.stet works out a trip sheet's steps |
| The helpers that the tests share | src/club.tests |

The page uses Stet's look, data_table, tree_view, sortable, zoomable, combobox, dialog, toasts and icons. It leaves out relative_time, which goes by the device's clock where a countdown here has to use the server's. The destinations are a sortable list and not a MultiSelect, whose chips can't be reordered. Companions are typed as text, since a MultiSelect would drop the second of two people with one name. The tree isn't `movable`, since places can't be moved. The alarm strip isn't a toast, since those can be dismissed.

## Putting it online
Stet's web pages are still experimental.

For a hosting service, run `stet release --verify --target x86_64-linux-gnu` and then `stet deploy docker`, which adds a Dockerfile and out/backup. `stet help deploy` lists the other kinds of host. Ship everything in out/, and give it these settings.
- HOST=0.0.0.0 serves other machines, and PORT is 8080 by default. HOSTS lists the names that people call it by, separated by commas, such as notes.example.com or a router's nas.lan or nas.fritz.box. The server refuses any other, apart from an address or a local name such as localhost.
- STET_BEHIND_PROXY=https says that a proxy in front of it handles TLS. With no proxy, as on a local network, set it to `none`. Passwords and cookies then travel unencrypted.
- DATA is the folder that it saves in, which has to be on a disk that lasts. After the first start, set DATA_THERE=1, so that it won't start empty if that disk is missing. Back it up with `out/backup --from FOLDER --to NEW_FOLDER`, and never with cp.
- ADMIN_EMAIL and ADMIN_PASSWORD add an admin. Use an address that's yours, since its mail can reset the password. If no admin can sign in, a new address adds another.
- SMTP is the mail relay's HOST:PORT, and SMTP_LOGIN is user:password@HOST if it needs a login. MAIL_FROM is the sender's address, and SITE_URL is where a mail's links lead.
- SMTP=log prints each mail in place of sending it, but only on a server that no other machine can reach. Once HOSTS and STET_BEHIND_PROXY=none are set, for instance, inviting someone is refused with "This site can't send email yet." So a club's server needs a real mail relay.
