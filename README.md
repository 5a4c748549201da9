# Both Sides of the Wall

This web app helps an earthen town in Mali decide which walls to repair before the yearly replastering. Neighbors share their mud-brick walls, and each household sees only one face. Damage that shows on both faces matters most, but nobody can see that from inside one house.

A head mason lists a quarter's houses and walls. Surveyors go from house to house with their phones, and grade the cracks, damp and lean on each face. The app pairs the two faces of every wall, puts damage seen on both at the top of the repair list, and says which house to visit next. Once a phone has opened a quarter, it can do a whole day's round with no signal, and sends the reports when one returns.

## Try it
You need the Stet toolchain. Start the server from this folder:

    ADMIN_NAME=Boubacar ADMIN_EMAIL=mason@example.com ADMIN_PASSWORD=choose-a-password stet run

1. Open http://127.0.0.1:8080, and sign in with that email address and password.
2. Press **Add a quarter**. Call it Sankoré, choose a replastering day next month, and press **Add quarter**.
3. Open **Register**, press **Add a house**, enter the household Cissé, and press **Add house**. Add Touré in the same way.
4. Press **Walls (0)** and then **Add a wall**. Choose 1 Cissé for one side and 2 Touré for the other, and press **Add wall**.
5. Open **Visits**, press **Survey this house** for 1 Cissé, and press **Inspect**. Choose Severe for cracks and None for damp and lean, and press **Save report**.
6. Open **Visits** again. The report is *half-told*, since it shows damage and nobody has seen the wall's other face, so the app sends you to 2 Touré. Inspect the wall from there, with Slight for damp and None for the rest.
7. Open **Repairs**. The wall "1 Cissé / 2 Touré" is on the list, as "Damaged on both sides" with "Worry 17".

*Worry* is the sum of the damage on both faces. A slight finding is worth 1, a serious one 4 and a severe one 16.

To see a survey that's well under way, press **Load a sample quarter** in place of step 2. To add surveyors, invite them under **The team**. `stet run` prints each invitation's link instead of mailing it.

## What's proved, and what's only tested
A proof covers every input, and a test covers the cases that it tries. The proofs here are nearly all about the server. They take Stet's store and sign-in on trust, and say nothing of a call that panics.

These things are proved:
- **People can't interfere with each other's work.** Nobody changes, moves or withdraws another's report or its photos, or files a report in another's name, apart from the sample's made-up surveyors. Only a head mason changes the register, marks repairs or chooses between *duplicates*, which are two people's reports on one face. A duplicate is never withdrawn or moved, and a closed year never changes.
- **A report is saved as it was sent.** A person's first report on a listed wall in the open year is accepted. A move is accepted exactly when its rules allow, and loses or doubles no report or photo that the server has.
- **A report that the server has taken isn't taken again.** No late copy from a phone adds another or brings it back, though this says nothing of a report that was refused. A phone replaces a saved report only if she chose that, or if it's still as that phone left it. A discard withdraws no report but its own. Those last two go by the server's record of what the phone sent, which is only tested.
- **Verdicts follow the reports.** A wall is called sound exactly when both faces have a report and none that counts shows damage. A face never looks better than any of its reports, unless a head mason saw that very report and chose another.
- **The repair list is complete and in order.** It has each damaged wall once, with damage on both sides first and then the most worrying. A wall is marked for the warning exactly when it has severe damage and isn't repaired, and it shows as repaired only while the repair covers all its damage. When a year closes, a waiting wall stays on the list, and its damage is *carried* until that face is inspected again. That last proof assumes that nothing was saved for a year before it opened.
- **The server ranks the visits by the rule.** Each house with a face left to inspect is listed once, and the one that would complete the most worrying half-told reports comes first.
- **Photos are private.** The server opens a photo only for its owner or a head mason, and the sheets, the duplicates and a phone's copy name it to nobody else. That a photo's address checks the real caller is only tested.

A few more rules aren't proved, but are checked on every save. For instance, a wall's houses are listed, and an unused invitation's sender is still a head mason. They're the `guard_rule` lines in src/rules.stet.

The claims in the code prove some smaller things too, but take anything else to be only tested. That includes what each screen shows, the spreadsheet, the wording of refusals, that a correction saves what was typed, and that no reply gives away an email address. It also includes nearly all that happens on a phone: storing and sending reports and photos, giving each change a higher version, keeping its copy of the quarter fresh, ranking Visits with no signal, and keeping accounts apart.

The tests drive the real page against the real server, with several people at once, lost replies and restarts, though each race is tried in only about ten orders. One script has four people survey 300 houses for two years, and compares the built server with a plain model. Nothing has been tried on a real phone or in Safari, and the repair list has been printed only to a PDF.

## Limits
### Known bugs
Each of these breaks a rule in NOTES.md, and the rule stands.
- **A waiting photo stays with a refused change, after a move from another device.** It should go to the moved report, but nothing sends it there.
- **A late copy of a refused report can be saved after a move.** If she has moved her other report off that face meanwhile, the server takes the copy, and she isn't told.
- **An answer that she has taken back counts as a change, and can undo a repair.** It happens if she picks a grade and a place, and then goes back to None. It can also reopen a head mason's choice.

### Reports, walls and photos
- A report on the wrong face is stuck there once anyone else reports on that face.
- A wall that carries severe damage from an earlier year can be removed with no warning, and then leaves the repair list.
- Visits ignores carried damage, even if it's severe.
- The repair of carried damage drops out of the wall's record once that face is found clean.
- Photos are saved at full size, with any location that's in them. They have no quota, and HEIC files are refused.
- "Remove this photo" deletes it for good at one tap, without asking.
- Nobody can delete a closed year's photo. No screen shows it, but it's still served at its address.
- The screens are in English.

### The team
- Disabling or demoting a head mason ends his unused invitations, but people who have already joined stay, even if one is his own second address. The team screen says who invited each person, so look there.
- An invitation from a release that didn't yet record senders stays too. It has no "Invited by" on the team screen, where it can be deleted.
- Only a surveyor's own phone knows what's unsent, so a head mason has to ask before he closes a year. Disabling her strands it there, and he isn't warned.

### Working with no signal
- The app and the quarter have to finish downloading before she sets out. Saved photos aren't in that copy. Signing in needs a connection, and signing out erases the copy.
- The app reopens with no signal only over https, or on localhost. Over plain http, an open tab goes on working but can't be reloaded.
- The browser's storage has the only copy of what's unsent. It's lost if she clears the site's data, closes a private window or loses the phone. A browser may also clear it when it's short of room, and Safari does after a week without opening the app. Reports share about 5 MB.
- Nothing is sent while the app is closed, and a phone may pause it when the screen is off. A signal that carries nothing takes up to 40 seconds to notice.
- A shared phone isn't a safe. What's unsent isn't encrypted, so the browser's developer tools can read it. The copy stays readable until she signs out or someone else signs in.
- Other people's changes reach her copy only at the next fetch, which can be minutes away on a slow line.
- A discard that hasn't been sent isn't counted as unsent, so she can sign out with no warning while the server still counts that report.
- A discard can delete what another phone saved. If she filed the same answers from a second phone, that report goes too, with its photos.
- A refused photo can't be sent again, even after she has made room for it.
- A photo that's cut off starts again from its beginning, and saving a report cuts it off. One of 3 MB takes 8 minutes at 50 kbit/s, so it may not finish while she's working.
- A waiting photo may be listed under its report's old face after a move from another device, though it goes to the right report.
- A change that wasn't saved is listed without its wall's name. Once its report has gone, she has to enter it again as a correction.

### Speed and size
- A long backlog freezes the page as it's sent. One of 1,000 reports has frozen it for 17 seconds, and a longer one is much worse.
- A phone fetches its copy whole, and one report can make it do so twice. For 300 houses that's 35 KB before the survey, and about 70 KB once most are surveyed. For 9,999 it's over 1 MB.
- Forty waiting reports take 11 to 14 seconds to send at 50 kbit/s. At 20 kbit/s, one that has arrived can still show as "Waiting to send" for a minute.
- The server ranks the visits in about 0.04 seconds for 1,000 houses, and 4 seconds for 9,999. At that size the register takes about 12 seconds to open, and the repair list under a second, though it slows with each year that a face goes uninspected.
- The server holds on to a small record of each report and photo that a phone sends, and of each wall and house that each person has changed, for ever.

## Putting it online
Stet's pages are experimental. For a hosting service, run `stet release --verify --target x86_64-linux-gnu` and then `stet deploy docker`, which adds a Dockerfile and out/backup. Ship everything in out/, and give it these settings. `stet doc DEPLOY BACKUPS` has the rest.
- HOST=0.0.0.0 serves other machines, and PORT is 8080 by default. HOSTS lists the names that people call it by, separated by commas, such as walls.example.com. The server refuses any other, apart from an address or a local name such as localhost. What a phone stores belongs to the address that it used, so have everything sent before that changes.
- STET_BEHIND_PROXY=https says that a proxy in front of it handles TLS. With no proxy, as on a local network, set it to `none`. Passwords and cookies then travel unencrypted.
- DATA is the folder that it saves in, which has to be on a disk that lasts. After the first start, set DATA_THERE=1, so that it won't start empty if that disk is missing. Back it up with `out/backup --from FOLDER --to NEW_FOLDER`, and never with cp. We haven't tried a backup ourselves.
- ADMIN_NAME, ADMIN_EMAIL and ADMIN_PASSWORD add the first head mason, and without them nobody can sign in. Use an address that's yours, since its mail can reset the password. If no head mason can sign in, a new address adds another.
- SMTP is the mail relay's HOST:PORT, and SMTP_LOGIN is user:password@HOST if it needs a login. MAIL_FROM is the sender's address, and SITE_URL is where a mail's links lead. A hosted server needs a real relay, since it refuses to print mail, and without one nobody can be invited.

## Changing it
NOTES.md has the program's rules, and AGENTS.md says how the code is laid out. Every change has to pass these two commands, and the second needs Node 22.15 or later, Chromium and Python 3.9 or later:

    stet prove --thorough
    stet test --thorough --scripts

The page uses Stet's look, data tables, zoomable frame, uploads, dialogs, menus, tabs and toasts. It leaves out the combobox, since a phone's own select is quick for numbered houses; tooltips, which a finger can't hover over; and sortable, since nobody orders a list by hand. The repair list isn't a data table, since its order is a rule. The uploads list shows only a photo that the phone couldn't store, since its queue doesn't outlast a reload.
