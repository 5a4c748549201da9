# Both Sides of the Wall

A survey of an earthen town's mud-brick walls, before the yearly replastering. A head mason lists a quarter's houses and walls, and lays them out on a plan. Surveyors go from house to house with their phones, and record the cracks, damp and lean on each face. The app pairs the two sides of every wall, puts damage seen on both at the top of the repair list, and says which house to visit next. A report that's on the wrong wall can be moved, with its photos. A whole day's round works without a signal, and is sent when one returns. NOTES.md has the rules and the open questions.

    ADMIN_NAME=Boubacar ADMIN_EMAIL=mason@example.com ADMIN_PASSWORD=choose-a-password stet run

Open http://127.0.0.1:8080, sign in as that head mason, and load the sample quarter or add your own. Invite surveyors under "The team". `stet run` prints each invitation's link instead of mailing it. Any head mason can demote or disable another, which ends the other's unused invitations. The server also starts with no settings, but then nobody can sign in.

    stet prove --thorough
    stet test --thorough --scripts    # needs Node 22.15 or later, Chromium and Python 3.9 or later

Start reading at src/rows.stet for the data, src/rules.stet for how it may change, src/faces.stet for how reports become a verdict, and src/carry.stet for how damage outlasts its year. The screens are in site/src/. For working without a signal, read site/src/outbox.stet, sender.stet and kept_quarters.stet for the phone's side, and src/arrivals.stet and copies.stet for the server's.

## What's proved, and what's only tested
The proofs are about the server. They take Stet's store and sign-in on trust, and say nothing of a call that panics.

**The page is only tested.** That covers what each screen draws, including names, dates, badges and the warning, and that a button sends what was on the screen. It covers keeping, changing and sending reports and photos on a phone, when she's told that one is saved, keeping its copy of the quarter fresh and her own changes in it, ranking Visits there, and keeping accounts apart on a shared phone. Just three things are proved of the page: counting a waiting report or a discard for Visits changes no verdict, the next photo to send is never ahead of its own report or any waiting one, and putting her changes in the copy replaces just the walls that the server sent, and only if they're newer than the copy. Three bugs in REVIEWS.md still stand: the first review's third and fourth, and the second review's second.

Everything in the lists below is proved, except where it says otherwise. Most of the rules say what can't happen. That a valid request does go through is only tested, unless a rule says so. The reason that's given for a refusal is only tested too.

### Every change
These are also checked on each save (src/rules.stet).
- Nobody changes, moves or withdraws another person's report or its photos. Nobody files a report in another's name, apart from the sample's made-up surveyors.
- A report that has a duplicate is never withdrawn or moved.
- Only a head mason chooses between duplicates, or changes quarters, houses, walls or repairs.
- Each correction or move gives a report a higher revision number. A choice or a repair records reports only as they then read, except that a repair may also cover one as a head mason had kept it.
- An earlier year's reports, photos, choices and repairs never change, and a quarter's year never goes back.
- The wall between two houses is listed only once, whichever house is named first. A wall with a report this year can't be removed.
- A report is only filed on a listed wall, or moved to one. For the sample, that's checked as it loads.
- The server never forgets what it has taken from someone's phone, or what she has told it to discard. Nobody else can change that record.

These are checked on each save, and aren't proved: a house's quarter and a wall's houses are listed and stay so, nobody says where someone else is going, a photo is saved as its sender's, an unused invitation's sender is still a head mason if he's known, each change to a report, photo, choice, repair or errand is numbered for its maker's phone, and only a head mason sets another's name.

### Filing and moving a report
- A person's first report on a face is accepted and saved as she wrote it, if the wall is listed and the year is open. That a correction saves what was typed is only tested.
- A move is accepted exactly when all of these hold. Its author sends it, and its year is open. The report has no duplicate, and hasn't been corrected or moved since she saw it. The new face is on a listed wall of the same quarter and year, and she has no report there.
- A move changes only that report's face, date and revision, and the numbering of changes. So it loses or doubles no report or photo that the server has, and a late copy of the move is refused.
- Neither a correction nor a report from a phone changes a saved report's face. A withdrawal that names a face takes the report off no other.

### What a phone sends later
A phone gives an id to each report and photo that it keeps, and raises a report's version each time that she changes it.
- A report or photo is taken only under its author's sign-in. A first report on a listed wall in the open year is taken, whatever the phone's clock said.
- When a new report or a higher version is taken, it's saved as written, for that face and year. The two days that a late report shows are only tested.
- Once a report has been taken, no copy or later version of it adds another or brings it back. A discarded report is refused. **This leaves out a report that was refused:** a late copy of that may still be saved.
- A version that's no higher than the last one taken changes nothing. The phone is told that it was taken, even if its answers differ. **That a phone gives each change a higher version than any before, in any tab, is only tested.**
- A copy of a photo that was taken or discarded changes nothing. A new one is saved under a report, but finding the right report is only tested.
- A saved report is replaced only if she chose to correct it as it now reads, or if it's still as an earlier version from that phone left it.
- A discard withdraws no report but its own, and only while that's still as the phone left it. **Photos added since don't stop it, and go too.** That it does withdraw the report, and that discarding a photo removes no other, are only tested.

The last two rules go by the server's record of how the phone left the report. That this record is right is only tested.

### Verdicts
- Where a head mason has chosen between duplicates and they haven't changed since, a face shows the chosen report's grades. Otherwise it shows the worst grade of each kind among its reports and the one last kept, as that read then. Which place or tilt goes with each grade is only tested.
- A face never looks better than the report that was last kept. Nor does it look better than any of its reports, unless a head mason saw that very report and chose another.
- A choice or a repair records just the reports that the head mason's page sent.
- A wall's verdict, grades and worry come from its own two faces in the open year. That's so in a quarter's walls, the repair list, the sheets and a phone's copy as it's fetched whole.
- A wall is sound exactly when both faces have a report, and none that counts shows damage.

These are only tested: that a sheet or a copy leaves out no face or report, the walls that are sent to a phone as her own changes, what a sheet says of the other face, the list of duplicates, a wall's earlier years, and the counts on the first screen.

### Repairs
- The repair list has each of the quarter's damaged walls once, and no others. That includes damage carried from earlier years. Damage on both sides comes first, and then the most worrying. Writing the list as a spreadsheet is only tested.
- A wall is marked for the warning exactly when it has severe damage and isn't repaired.
- A face's damage is carried, with its grades and year, exactly while the face has no newer report and its wall was waiting for repair each time that a year closed.
- Closing a year takes no waiting wall off the list or out of the warning. This proof assumes that nothing was saved for a year before it opened, which is proved only of one change at a time.
- A wall shows as repaired exactly while it's on the list and this year's repair covers all its damage. Any other report of damage makes it wait for repair again, unless a head mason has seen that report and chosen another.
- "Still damaged" is saved only if the repair and the report are still those that she saw, and it keeps her findings. That it's offered to the right person, that the wall is then waiting, and that a later repair is told from an earlier one are only tested.

### Visits and photos
- Visits has each house with a face left to inspect, once. A visit completes just the walls that show damage on one face and have the other left in that house. Its worry is their sum.
- Houses go by worry, then walls completed, then faces left, and then the lower number. The order of a visit's walls, who is going where, and which houses "Visit next" passes over are only tested.
- A quarter's walls, repair list and Visits are never refused to someone who is signed in, while the quarter and its walls' houses are listed.
- The server opens a saved photo only for its owner or a head mason, and the sheets, the duplicates and a phone's copy name no photo to anyone else. That the photo's address checks the real caller is only tested. So is that no other reply gives away a photo or an email address, and timing isn't tested.

### The tests
They read back the lists, figures and drawings, with several people at once, lost replies and restarts, though each race is tried in only about ten orders. test/large_quarter.py has four people survey 300 houses for two years on the built server, with moves, and late copies from their phones, and compares it with a plain model.

## Limits
Disabling or demoting a head mason doesn't shut out everyone whom he invited:
- **People who have already joined stay,** even if one is his own second address. The team screen says who invited each person, where that's known, so look there.
- **An invitation whose sender isn't known stays too.** That's any from a release that didn't yet record senders. It has no "Invited by" on the team screen, where it can be deleted.

Photos are kept as they were taken, at full size and with any location in them, and HEIC files are refused. They have no quota, and once their year is closed no screen shows them and nobody can delete them. The screens are in English. The printed repair list has been checked as an A4 PDF from Chromium, but not on paper. The visits take about 0.04 s to work out for a quarter of 1,000 houses, 0.4 s for 3,000 and 4 s for 9,999. In a quarter's second year, the repair list takes about 0.05 s for 1,000 houses and 0.7 s for 9,999, and it takes longer for each year that a face goes uninspected. A move takes about 2 ms, and its form fetches the quarter's houses, which takes 0.04 s for 9,999.

Working without a signal has limits of its own:
- **Hosting.** The app reopens without a signal only over https, or on localhost. Over plain http, as on a local network, a tab that's already open goes on working and keeps what's saved in it, but it can't be reloaded or reopened until the signal is back. What a phone keeps belongs to the address that it used, so have everything sent before that changes.
- **The browser's storage is the only copy** of what's unsent. It's lost if she clears the site's data, closes a private window or loses the phone. A browser may also clear it by itself when the phone is short of room, and Safari does after a week of use without opening the app. Reports share about 5 MB, which is a few thousand, and photos take what the browser allows.
- **Setting out.** The app and the quarter have to finish downloading first, which takes a few seconds on a good line. Signing in needs a connection, so after signing out with no signal she can't go on. Saved photos aren't in the copy.
- **A waiting photo may be listed under its report's old face,** if the report was moved from another device while this phone had no copy of the quarter with that report in it. It's still sent to the right report.
- **Nothing is sent while the app is closed,** and a phone may pause it when the screen is off. Only her own phone knows what's unsent, so a head mason has to ask before closing a year. If her account is disabled, it stays there.
- **A signal that carries nothing** takes up to 40 seconds to notice, and a screen other than Visits or a sheet may wait half a minute before saying so. A photo that's cut off starts again from its beginning.
- **A shared phone isn't a safe.** The app shows one person's unsent work to nobody else, but it isn't encrypted, and the browser's developer tools can read it. The quarter's copy stays readable without a signal until she signs out or someone else signs in, even if her sign-in has run out.
- **Only her own changes reach the copy at once.** Other people's, and a head mason's own changes to the quarter, its houses or its list of walls, wait for the next fetch, which on a slow line can be minutes away. If the signal goes first, the sheets and Visits are without them.
- **A change that wasn't saved is listed without its wall's name,** on the screen where it was begun. Once its report has gone, she has to enter it again as a correction.
- **The copy is fetched whole.** With two walls to a house, that's about 35 KB over the network for 300 houses, 115 KB for 1,000 and 1.1 MB for 9,999, and takes the server 0.04, 0.1 and 0.8 s. Each report of her own adds a little to that, and its wall is also sent to her when it arrives, so 40 waiting reports take 11 to 14 s on a 50 kbit/s line. The server keeps a small record of each report and photo that a phone sends, and of each wall and house that each person has changed, for ever.
- Reopening with no signal has been tried by hand in desktop Chromium, with the server stopped, and not on a phone or in Safari.

The page uses Stet's look, data tables, zoomable frame, uploads, dialogs, menus, tabs and toasts. It leaves out the combobox, since a phone's own select is quick for a list of numbered houses; tooltips, which a finger can't hover over; and sortable, since nobody orders a list by hand. The repair list is made of cards and isn't a data table, since its order is a rule. The uploads list shows only a photo that the phone couldn't keep, since its queue doesn't outlast a reload.

## Putting it online
Stet's pages are experimental. For a hosting service, run `stet release --verify --target x86_64-linux-gnu` and then `stet deploy docker`, which adds a Dockerfile and out/backup. Ship everything in out/, and give it these settings. `stet doc DEPLOY BACKUPS` has the rest.
- HOST=0.0.0.0 serves other machines, and PORT is 8080 by default. HOSTS lists the names that people call it by, separated by commas, such as notes.example.com or a router's nas.lan or nas.fritz.box. The server refuses any other, apart from an address or a local name such as localhost.
- STET_BEHIND_PROXY=https says that a proxy in front of it handles TLS. With no proxy, as on a local network, set it to `none`. Passwords and cookies then travel unencrypted, and the app can't reopen without a signal.
- DATA is the folder that it saves in, which has to be on a disk that lasts. After the first start, set DATA_THERE=1, so that it won't start empty if that disk is missing. Back it up with `out/backup --from FOLDER --to NEW_FOLDER`, and never with cp.
- ADMIN_NAME, ADMIN_EMAIL and ADMIN_PASSWORD add the first head mason. Use an address that's yours, since its mail can reset the password. If no head mason can sign in, a new address adds another.
- SMTP is the mail relay's HOST:PORT, and SMTP_LOGIN is user:password@HOST if it needs a login. MAIL_FROM is the sender's address, and SITE_URL is where a mail's links lead. With SMTP=log, mail is printed instead. With no SMTP at all, nobody can be invited.
