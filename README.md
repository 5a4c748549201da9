# Both Sides of the Wall

A survey of an earthen town's mud-brick walls, before the yearly replastering. A head mason lists a quarter's houses and walls, and lays them out on a plan. Surveyors go from house to house with their phones, and record the cracks, damp and lean on each face. The app pairs the two sides of every wall, puts damage seen on both at the top of the repair list, and says which house to visit next. A report that's on the wrong wall can be moved, with its photos. A whole day's round works without a signal, and is sent when one returns. NOTES.md has the rules and the open questions.

    ADMIN_NAME=Boubacar ADMIN_EMAIL=mason@example.com ADMIN_PASSWORD=choose-a-password stet run

Open http://127.0.0.1:8080, sign in as that head mason, and load the sample quarter or add your own. Invite surveyors under "The team". `stet run` prints each invitation's link instead of mailing it. Any head mason can demote or disable another. The server also starts with no settings, but then nobody can sign in.

    stet prove --thorough
    stet test --thorough --scripts    # needs Node 22.15 or later, Chromium and Python 3.9 or later

Start reading at src/rows.stet for the data, src/rules.stet for how it may change, src/faces.stet for how reports become a verdict, and src/carry.stet for how damage outlasts its year. The screens are in site/src/. For working without a signal, read site/src/outbox.stet and sender.stet for the phone's side, and src/arrivals.stet for the server's.

## What's proved, and what's only tested
These are proved of every change that the server makes, and checked on each save too (src/rules.stet):
- Nobody changes, moves or withdraws another person's report or its photos, or files one in another's name, apart from the sample's made-up surveyors. A report that has a duplicate is never withdrawn or moved.
- Only a head mason saves a choice, or changes quarters, houses, walls or repairs.
- A choice names only reports that are saved, as they then read. So does a repair, which may also name one as a head mason had kept it on that wall. Each correction or move is a new revision.
- An earlier year's reports, photos, choices and repairs never change, and a quarter's year never goes back.
- The record that something from a phone has arrived, or was discarded, is its sender's own. It's never removed, and never goes back to an earlier version.
- Every wall is saved under an id made from its sides, which is the same whichever house is named first. A wall with a report this year stays, and a report is only filed on a listed wall, or moved to one. The sample checks that last rule as it loads.

These are proved of particular calls:

| Proved | Where it stops, and the rest is only tested |
|-|-|
| A person's first report on a listed wall's face in the open year is accepted, and saved as they wrote it | That a valid correction, withdrawal, choice or repair is accepted, and that a correction saves what was typed |
| A move is accepted exactly when its author sends it, of the revision that's saved, the report has no duplicate, and the new face is on a listed wall of the same quarter, in the report's year while that's open, with no report of hers. It changes that report's face, date and revision, and no other row of the survey, so no report or photo is lost or doubled. Once the report has a new revision, a copy of that move is refused. No correction or copy from a phone changes a report's face, and a withdrawal that names a face takes it off no other | All that the page does: naming the faces, sending the one that she picked and the revision that she saw, holding back while a report is waiting, and listing waiting photos under the new face. The reason that's given for a refusal |
| When the server takes a report from a phone, it's saved as written, for that face and year, and only under its author's sign-in. A first report on a listed wall in the open year is taken, whatever the phone's clock said. A copy of one that has arrived changes nothing, and a discarded one is refused. A later version adds no report, and nothing is replaced except a revision that she named or that an earlier version left | All that the phone does: keeping it, giving it an id, sending it in order, and letting go of it only when it's taken. That a valid change or correction is taken, and the two days that are shown |
| A photo from a phone is taken only under its author's sign-in, and is saved under the report that it names. A copy of one that has arrived or was discarded changes nothing. A discard withdraws no report but the one that it's about, as that left it | That a valid photo is taken, and that a discard does withdraw a report, or removes only its own photo |
| A face shows the grades of the report that was chosen among just its present reports, or else the worst grade of each kind among those and the one last kept, as it read then. It never looks better than the one last kept, nor than any report, unless a head mason saw that very report and chose another | Which place or tilt goes with a merged grade, the list of duplicates with its badges, and the note of what was kept |
| A choice or a repair records just the reports that the head mason's page sent back | That the page sends back what it showed |
| In a quarter's walls, the repair list, the sheets and the copy that a phone fetches, a wall's verdict, grades and own worry are what the rows saved for its own two faces in the open year come to. It's sound exactly when both faces have a report, and none that counts shows damage | Names and labels, that a sheet or a copy leaves out no face or report, a wall's earlier years, and the counts on the first screen |
| The repair list has each of the quarter's walls with damage, this year's or carried, exactly once and no others, with damage on both sides first and then the most worrying. It marks for the warning just those that are severe and not repaired | Writing that list as a spreadsheet, and that the page draws the warning for those walls |
| A face is carried, with its old grades and their year, exactly while it has no newer report and its wall was waiting for repair at each close since. A wall that's waiting when a year closes is waiting on the next list, and stays in the warning if it was there | The second sentence takes it as given that nothing was saved for a year before it opened, which the rules above see to one change at a time. What a sheet says of the other face |
| A wall shows as repaired exactly while it has damage that counts or is carried, and this year's repair covers all of it. So only a wall on the repair list does. Any other report of damage that no head mason has passed over puts it back on the list, and a severe one makes it due a warning | That each screen draws the date |
| "Still damaged" is saved only while the repair and the report are those that its sender names, and gives that report a new revision with the same findings | That it's offered to the right person and accepted, that the wall is then waiting, and that each repair gets a new id |
| The visits have each house with a face left, once. A visit completes just the walls that show damage on one face and have the other left in that house, and its worry is their sum. They go by worry, then walls completed, then faces left, and then the lower number | The same ranking as a phone does it, with her waiting reports. The order of the walls within a visit, who is going where, and which houses "Visit next" passes over |
| One function alone opens a saved photo, and only for its owner or a head mason. The sheets, the duplicates and a phone's copy name only photos that their caller may see | That the photo's own route asks about the real caller. That no reply or refusal gives away a photo or an email address in another way, though timing isn't tested |

A quarter's walls, repair list and visits are proved never to be refused while it and its walls' houses are listed.

These are checked on each save, and aren't proved: a house's quarter and a wall's houses are listed and stay so, nobody says where someone else is going, a photo is saved as its sender's, and only a head mason sets another's name.

The proofs take Stet's store and sign-in on trust, and say nothing of a call that panics. Two small things are proved of the page: counting a waiting report for Visits changes no verdict, and the next photo to send is never one that's ahead of a waiting report, or of its own. The rest is only tested, and that includes keeping accounts apart on a shared phone. Its tests read back the lists, figures and drawings, with several people at once, lost replies and restarts, though each race is tried in only about ten orders. test/large_quarter.py has four people survey 300 houses for two years on the built server, with moves, and late copies from their phones, and compares it with a plain model.

## Limits
Photos are kept as they were taken, at full size and with any location in them, and HEIC files are refused. They have no quota, and once their year is closed no screen shows them and nobody can delete them. The screens are in English. The printed repair list has been checked as an A4 PDF from Chromium, but not on paper. The visits take about 0.04 s to work out for a quarter of 1,000 houses, 0.4 s for 3,000 and 4 s for 9,999. In a quarter's second year, the repair list takes about 0.05 s for 1,000 houses and 0.7 s for 9,999, and it takes longer for each year that a face goes uninspected. A move takes about 2 ms, and its form fetches the quarter's houses, which takes 0.04 s for 9,999.

Working without a signal has limits of its own:
- **Hosting.** The app reopens without a signal only over https, or on localhost. Over plain http, as on a local network, a tab that's already open goes on working and keeps what's saved in it, but it can't be reloaded or reopened until the signal is back. What a phone keeps belongs to the address that it used, so have everything sent before that changes.
- **The browser's storage is the only copy** of what's unsent. It's lost if she clears the site's data, closes a private window or loses the phone. A browser may also clear it by itself when the phone is short of room, and Safari does after a week of use without opening the app. Reports share about 5 MB, which is a few thousand, and photos take what the browser allows.
- **Setting out.** The app and the quarter have to finish downloading first, which takes a few seconds on a good line. Signing in needs a connection, so after signing out with no signal she can't go on. Saved photos aren't in the copy.
- **A waiting photo may be listed under its report's old face,** if the report was moved from another device while this phone had no copy of the quarter with that report in it. It's still sent to the right report.
- **Nothing is sent while the app is closed,** and a phone may pause it when the screen is off. Only her own phone knows what's unsent, so a head mason has to ask before closing a year. If her account is disabled, it stays there.
- **A signal that carries nothing** takes up to 40 seconds to notice, and a screen other than Visits or a sheet may wait half a minute before saying so. A photo that's cut off starts again from its beginning.
- **A shared phone isn't a safe.** The app shows one person's unsent work to nobody else, but it isn't encrypted, and the browser's developer tools can read it. The quarter's copy stays readable without a signal until she signs out or someone else signs in, even if her sign-in has run out.
- **The copy is fetched whole.** With two walls to a house, that's about 35 KB over the network for 300 houses, 115 KB for 1,000 and 1.1 MB for 9,999, and takes the server 0.04, 0.1 and 0.8 s. The server keeps a small record of each report and photo that a phone sends, for ever.
- Reopening with no signal has been tried by hand in desktop Chromium, with the server stopped, and not on a phone or in Safari.

The page uses Stet's look, data tables, zoomable frame, uploads, dialogs, menus, tabs and toasts. It leaves out the combobox, since a phone's own select is quick for a list of numbered houses; tooltips, which a finger can't hover over; and sortable, since nobody orders a list by hand. The repair list is made of cards and isn't a data table, since its order is a rule. The uploads list shows only a photo that the phone couldn't keep, since its queue doesn't outlast a reload.

## Putting it online
Stet's pages are experimental. For a hosting service, run `stet release --verify --target x86_64-linux-gnu` and then `stet deploy docker`, which adds a Dockerfile and out/backup. Ship everything in out/, and give it these settings. `stet doc DEPLOY BACKUPS` has the rest.
- HOST=0.0.0.0 serves other machines, and PORT is 8080 by default. HOSTS lists the names that people call it by, separated by commas, such as notes.example.com or a router's nas.lan or nas.fritz.box. The server refuses any other, apart from an address or a local name such as localhost.
- STET_BEHIND_PROXY=https says that a proxy in front of it handles TLS. With no proxy, as on a local network, set it to `none`. Passwords and cookies then travel unencrypted, and the app can't reopen without a signal.
- DATA is the folder that it saves in, which has to be on a disk that lasts. After the first start, set DATA_THERE=1, so that it won't start empty if that disk is missing. Back it up with `out/backup --from FOLDER --to NEW_FOLDER`, and never with cp.
- ADMIN_NAME, ADMIN_EMAIL and ADMIN_PASSWORD add the first head mason. Use an address that's yours, since its mail can reset the password. If no head mason can sign in, a new address adds another.
- SMTP is the mail relay's HOST:PORT, and SMTP_LOGIN is user:password@HOST if it needs a login. MAIL_FROM is the sender's address, and SITE_URL is where a mail's links lead. With SMTP=log, mail is printed instead. With no SMTP at all, nobody can be invited.
