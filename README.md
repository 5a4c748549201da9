# Both Sides of the Wall

A survey of an earthen town's mud-brick walls, before the yearly replastering. A head mason lists a quarter's houses and walls, and lays them out on a plan. Surveyors go from house to house with their phones, and record the cracks, damp and lean on each face. The app pairs the two sides of every wall, puts damage seen on both at the top of the repair list, and says which house to visit next. NOTES.md has the rules and the open questions.

    ADMIN_NAME=Boubacar ADMIN_EMAIL=mason@example.com ADMIN_PASSWORD=choose-a-password stet run

Open http://127.0.0.1:8080, sign in as that head mason, and load the sample quarter or add your own. Invite surveyors under "The team". `stet run` prints each invitation's link instead of mailing it. Any head mason can demote or disable another. The server also starts with no settings, but then nobody can sign in.

    stet prove --thorough
    stet test --thorough --scripts    # needs Node 22.15 or later, Chromium and Python 3.9 or later

Start reading at src/rows.stet for the data, src/rules.stet for how it may change, and src/faces.stet for how reports become a verdict. The screens are in site/src/.

## What's proved, and what's only tested
| Proved | Only tested |
|-|-|
| No call changes or withdraws another person's report, or files one in another's name, apart from the sample's made-up surveyors | That your own report is saved as you wrote it |
| Only a head mason saves a choice between duplicates, and a report that has a duplicate is never withdrawn | That the choice is among the reports that were on their screen, and lapses when those change |
| Given the reports on its two faces, a wall is sound exactly when both have one and none that counts shows damage. If a wall isn't called damaged, any report of damage on it is one that a head mason's choice set aside | Fetching the right reports for each face, and merging duplicates into the worst of each kind |
| Every wall is saved under an id made from its sides, which is the same whichever house is named first | That the repair list is given each of the quarter's walls once |
| The repair list keeps each damaged wall that it's given exactly once, with damage on both sides first and then the most worrying | Adding up a wall's worry |
| The visits are in order of worry, and none with a face left is dropped | Which half-told reports a visit completes, and their sum |
| Only a head mason changes quarters, houses, walls or repairs. A wall with a report this year stays, and an earlier year's reports never change | That a house with walls and a quarter with houses stay, which is also checked on every save |
| One function alone opens a saved photo, and only for its owner or a head mason | That it's asked about the real caller, and that no reply gives away a photo or an email address |

The proofs take Stet's store and sign-in on trust, and nothing about the page is proved. Its tests read back the lists, figures and drawings, with several people at once, lost replies and restarts. test/large_quarter.py checks a quarter of 300 houses against a plain model.

## Limits
Saving a report needs a connection, though the answers to an unsent one usually stay on the phone. Photos are kept as they were taken, at full size and with any location in them. The printed repair list hasn't been checked on paper.

The page uses Stet's look, data tables, zoomable frame, uploads, dialogs, menus, tabs and toasts. It leaves out the combobox, since a phone's own select is quick for a list of numbered houses; tooltips, which a finger can't hover over; and sortable, since nobody orders a list by hand. The repair list is made of cards and isn't a data table, since its order is a rule.

## Putting it online
Stet's pages are experimental. For a hosting service, run `stet release --verify --target x86_64-linux-gnu` and then `stet deploy docker`, which adds a Dockerfile and out/backup. Ship everything in out/, and give it these settings. `stet doc DEPLOY BACKUPS` has the rest.
- HOST=0.0.0.0 serves other machines, and PORT is 8080 by default. HOSTS lists the names that people call it by, separated by commas, such as notes.example.com or a router's nas.lan or nas.fritz.box. The server refuses any other, apart from an address or a local name such as localhost.
- STET_BEHIND_PROXY=https says that a proxy in front of it handles TLS. With no proxy, as on a local network, set it to `none`. Passwords and cookies then travel unencrypted.
- DATA is the folder that it saves in, which has to be on a disk that lasts. After the first start, set DATA_THERE=1, so that it won't start empty if that disk is missing. Back it up with `out/backup --from FOLDER --to NEW_FOLDER`, and never with cp.
- ADMIN_NAME, ADMIN_EMAIL and ADMIN_PASSWORD add the first head mason. Use an address that's yours, since its mail can reset the password. If no head mason can sign in, a new address adds another.
- SMTP is the mail relay's HOST:PORT, and SMTP_LOGIN is user:password@HOST if it needs a login. MAIL_FROM is the sender's address, and SITE_URL is where a mail's links lead. With SMTP=log, mail is printed instead. With no SMTP at all, nobody can be invited.
