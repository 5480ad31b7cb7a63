# Leave the Rope In

A cave club's surface board. Leaders record where they're going and which ropes they'd like to bring out. A controller approves those removals, and signs parties in and out. The board draws the cave, and shows which ropes each party depends on and who is overdue or cut off. Each party has a trip sheet to print, and a logbook keeps every decision.

NOTES.md has the rules, and the questions that the brief left open.

## Starting it

    ADMIN_EMAIL=you@example.com ADMIN_PASSWORD=choose-one stet run --watch

Open http://127.0.0.1:8081 and sign in. Under Survey, enter your cave or load the sample. Under People, invite the club. `stet run` prints each invitation in place of mailing it, and so does a built server that has SMTP=log. The server also starts with no settings at all, but nobody can sign in until there's an admin. An admin counts as a controller, and can demote or disable any other admin.

`stet test` runs the tests, and `stet prove` the proofs. The tests and `--watch` need Node 22.15 or later, and some tests need Chromium. Run `stet accept` after changing a saved type.

The alarms show only on the board and in its tab's title. Nothing is sent to anyone, so keep it open while a party is below.

## What's proved, and what's tested

These are proved for every mutation, and the store checks them again before it saves. The proofs trust Stet's store, which makes one change at a time.

- A removal is never approved while another party underground has that rope on its route, or has approval for it already.
- No party is signed in past a rope that another may remove, or past a bare drop that it doesn't plan to rig.
- Starting from an empty board, nobody underground ever has a rope on their route that another party may remove.
- A party's route is the one that the survey has for its destination. While the party is on the board, no place on that route is removed, or gains or loses its drop.
- Only a controller approves a removal, signs a party in, marks it out, or changes the survey or a rope's state.
- Only its leader writes a plan. Once the party is underground, its plan can't change and it loses no approval.
- The logbook is never rewritten, and only its owner changes an emergency contact.

These are proved of the functions that decide. That their answers are then saved or shown is only tested.

- Nothing is held up needlessly: src/clearance.stet finds an obstacle to a removal or a sign-in exactly when NOTES.md gives one.
- A party is overdue exactly when it's underground after its time out.
- Recording a rope as gone cuts off exactly the parties then underground beyond it, even if the drop was already listed as bare. Recording it in place ends every alarm for that drop. Neither changes who is cut off at another drop.
- Just one function can open an emergency contact, and it refuses anyone but the owner or a controller.

Two rules are checked on every change, and not proved: that each place's route follows on from the place before it, and that an approved rope is one that the party asked for and passes.

The rest is only tested. That covers all that the page shows, which ropes a report or a marking out records, that nothing else raises or ends a cut-off alarm (such as a later sign-in), what the logbook says, keeping visitors out, and that a controller sees a contact only while its owner leads a party. The tests include racing requests, stale screens, lost replies and crashes. src/alarms.tests plays generated days, and checks who is cut off against a slow model after each step.

## Reading the code

Start with the data in share/cave.stet and share/party.stet. src/state.stet names the rules, and src/rules.stet spells them out. src/clearance.stet decides what may happen, src/control.stet acts on it, src/ropes.stet records each rope and who its loss cuts off, and src/access.stet says who may ask. The screens are in site/src/.

The page uses Stet's look, data_table, tree_view, zoomable, dialog, toasts, MultiSelect and icons. It leaves out relative_time, which goes by the device's clock where a countdown here has to use the server's. The destination is a plain select and not a combobox, since it can also be picked on the drawing. The tree isn't `movable`, since places can't be moved.

## Putting it online
Stet's pages are experimental, and `stet doc KNOWN.pages` lists their known bugs.

For a hosting service, run `stet release --verify --target x86_64-linux-gnu` and then `stet deploy docker`, which adds a Dockerfile and out/backup. Ship everything in out/, and give it these settings. `stet doc DEPLOY BACKUPS` has the rest.
- HOST=0.0.0.0 serves other machines, and PORT is 8080 by default. HOSTS lists the names that people call it by, separated by commas, such as notes.example.com or a router's nas.lan or nas.fritz.box. The server refuses any other, apart from an address or a local name such as localhost.
- STET_BEHIND_PROXY=https says that a proxy in front of it handles TLS. With no proxy, as on a local network, set it to `none`. Passwords and cookies then travel unencrypted.
- DATA is the folder that it saves in, which has to be on a disk that lasts. After the first start, set DATA_THERE=1, so that it won't start empty if that disk is missing. Back it up with `out/backup --from FOLDER --to NEW_FOLDER`, and never with cp.
- ADMIN_EMAIL and ADMIN_PASSWORD add an admin. Use an address that's yours, since its mail can reset the password. If no admin can sign in, a new address adds another.
- SMTP is the mail relay's HOST:PORT, and SMTP_LOGIN is user:password@HOST if it needs a login. MAIL_FROM is the sender's address, and SITE_URL is where a mail's links lead.
