# Notes

## Open questions
- **Does "a change of hers" cover a head mason's work on the register?** It's taken to mean the survey's own work, as listed under "With no signal". A change to the quarter, its houses or its list of walls reaches his phone's copy only at the next fetch, so his sheets can lack it if the signal goes first.

## Rules that always hold
### Who may do what
- A visitor sees nothing but the sign-in form. People join only when a head mason invites them.
- Nobody joins on the invitation of someone who has since stopped being a head mason. Disabling him or making him a surveyor ends his unused invitations for good.
- A **surveyor** sees every quarter, house, wall and report. They file, correct, move and withdraw their own reports, and say which house they're going to.
- A **head mason** can do all that too. Only a head mason lists quarters, houses and walls, marks a wall as repaired, opens the next year's survey, and manages the team.
- A photo shows the inside of someone's home, so only the person who added it and the head masons see it. Only head masons see email addresses.

### Reports
- Nobody overwrites, moves or withdraws another person's report, or files one in their name. Not even a head mason can.
- Only a head mason chooses between duplicates, which are two people's reports on the same face in the same year. So nobody can withdraw a report that has a duplicate, or move it away, since that would be choosing the other.
- A choice never hides a report that the head mason hadn't seen. If a report on that face is added, corrected or moved there, the choice has to be made again.
- A face never looks better than the report that a head mason last kept for it this year, until a head mason chooses again.
- A move never loses or doubles a report or a photo. Arriving twice or late, it never undoes a later move or correction.
- Once the next year's survey is open, the earlier reports never change, and nor do their photos, choices and repairs.

### With no signal
- A report or photo that the phone has kept is saved exactly once, for the face and year that she gave, or stays there until she deals with it.
- "Your report is saved." means that the server has taken the answers that she last saved. If she has saved another report since, the message names the face that it's about.
- A copy that arrives twice or late never adds a second report or photo, undoes a correction or a move, or brings back something that was withdrawn, removed or discarded.
- Losing the signal never takes back a change of hers that her phone has shown as done. That's any change to a report, a photo or where she's going, and a head mason's choice or repair.
- Even on a shared phone, nobody files in another's name, and no surveyor sees another's photos. What's unsent outlasts a sign-out, and only its author sees it or sends it.
- No wall is called sound on a report that the server hasn't got. Verdicts, the repair list and the warning count only what the server has.
- The rules go by when a report arrives, and never by the phone's clock.

### Walls
- Two houses share at most one listed wall, whichever is named first, and it appears at most once in the repair list.
- A wall is called sound only when both faces have been inspected this year and found free of damage. A repair doesn't make it sound.
- Damage seen on both faces comes before any that's seen on one, however severe. So each wall that's waiting for repair with a severe finding is named in a warning, on the repair list, on the overview and in the spreadsheet.
- Closing a year never takes a wall that's waiting for repair off the repair list or out of the warning.
- A wall that isn't on the repair list never shows as repaired.
- A repaired wall goes back on the list if a report that shows damage is added, corrected or moved to one of its faces afterwards, or if one that had been set aside comes to count.
- "Still damaged" answers only the repair that its sender saw. Arriving late or twice, it never undoes a later one.
- A wall that has a report this year can't be removed, and nor can a house that has a wall, or a quarter that has a house.

## Other rules
- An invitation belongs to the head mason who last sent it. One that has ended leaves the team screen, and its address can be invited afresh.
- A lane wall has a house on one side only. Both its faces, inside and lane, are inspected on the visit to that house.
- No wall stands between two quarters.
- Cracks, damp and lean are each graded. Slight is worth 1 point of worry, serious 4 and severe 16, and a wall's worry is the sum over both faces.
- Until a head mason chooses between duplicates, the worst grade of each kind counts. Duplicates that all say "no damage" are listed for a choice too, but already count as clean.
- While a choice is reopened, the report that was kept counts beside the others, with the findings that it had then, even if they're all clean now. Each screen that shows that face's reports says what was kept. Adding a photo doesn't reopen a choice. This goes for closed years too.
- Each person has one report on a face in a year. Sending the same one again changes nothing, and a different one has to be made as a correction.
- Its author can move a report to any other face in its quarter, in the open year, unless she has a report there, saved or waiting. She's shown both places first, and warned if it will become a duplicate.
- A report that has a duplicate can't be moved, even if it was set aside. She's told so when she presses "Move", with the name of the face that it's on.
- A moved report keeps its author, note and photos, and its answers as she wrote them, with nothing turned round. It's dated as a correction is. It counts on its new face as if it had just arrived, and on the old one as if it had been withdrawn, so damage that was carried there comes back.
- A move needs a connection. It's refused while the report or a change to it is waiting to send, or if the report has been corrected or moved since she pressed "Move". A withdrawal is refused if the report is no longer on the face where she saw it.
- Photos that are waiting go to their report, wherever it has been moved. The phone lists them under the new face once its copy of the quarter shows the move.
- What's entered for a report, a change, a correction or a house stays on the device until it's saved or discarded, and is listed at the foot of that screen, even after its report has gone. While the Unsent screen lists any, every other screen leads there. Cancel throws it away, except that a new report's answers stay until they're discarded there.
- Once a quarter has been opened with a connection, its Visits and sheets open without one, as last fetched, with "No signal" and when that was. Other screens say that they need a connection, and lead to Visits. One that was already showing stays, under that message. Signing out erases the copy.
- The copy is fetched when a quarter is opened, when its overview, Visits or a sheet has news, after sending reports, and every two minutes while it's on screen. A slow line or a large quarter puts that off, but her own changes go into it at once. "No signal" means that the server isn't answering, whatever the cause.
- A new report, and a photo for any report of hers, is kept on the phone as "Waiting to send" until the server has it. If the phone can't keep it, it's sent at once, or else she's told. Every other change needs a connection, and says so.
- What's waiting goes by itself within a minute of the signal's return, while the app is open: reports first, oldest first, and then photos. Every screen says how much is unsent, if anything is, and leads to the list. Signing out warns of it.
- She can change or discard what's waiting. If it had in fact arrived, and only the answer was lost, a change corrects it and a discard withdraws it. That's unless it has been corrected, moved or withdrawn since, or the rules above forbid it, and then she's told. Of changes in two tabs, the one that's saved last stands, as its form showed it.
- A report shows once on its face, as "Waiting to send" until the phone knows that the server has it. One that she has discarded leaves her sheets and Visits at once, unless it has arrived and has to stay, and she's never told that it's saved.
- While she has no signal or a report is waiting, her Visits is ranked as if her waiting reports had arrived. The sheets count those faces as inspected, and the neighbor's tells of the damage.
- A report that was written on an earlier day than it arrived shows both days, and still does after a correction or a move. The first is the phone's day in Mali when she first saved it.
- A report is "Not accepted" if its wall is gone, its year has closed, or she already has a different report on that face. It stays on her phone with its photos and the reason, and so does a refused photo. Neither holds up the rest, or counts in her Visits. The form that closes a year warns of this.
- She can discard such a report. If she has another on that face in its year, she can send it as a correction of that one, as she was shown it, which needs a connection. If the wall is listed and she has none there in the open year, she can begin one from its answers, which is dated that day. Either way its photos go with it.
- A report is half-told when it shows damage and nobody has inspected the other face.
- Left, right and "this side" are those of the house or lane that a finding is listed under. So where a house's sheet tells of damage on the other side, it turns that round for the surveyor who is reading.
- A house's score is the sum of the worry of every half-told report that a visit would complete, and the Visits list has the highest first. Ties go to the one that completes more reports, then to the one with more faces left, and then to the lower number. A house that was only partly surveyed stays in the list.
- The overview's "Visit next", and its ring on the plan, is the first house in that list, passing over any where nobody was home today or that someone else is going to. If that leaves none, it says so.
- "I'm going" and "Nobody home" last until midnight in Mali, which keeps UTC. Only one person at a time can be going to a house, though anyone may still report on it.
- A house's sheet shows when a wall was repaired. While it does, the author of a report of damage on that wall this year has a "Still damaged" button, even if her report was set aside. It counts as a correction with the same findings, so it reopens any choice on her face.
- A wall that went back on the list shows as repaired again, with its old date, if the news is withdrawn, moved to another wall, corrected to no damage or set aside.
- If a wall is waiting for repair when its year closes, each damaged face is carried forward, year after year, for as long as that face has no newer report. A wall that's repaired when a year closes carries nothing.
- A carried face counts with its old findings, labeled with their year, in the repair list, its order, "Repair first", the warning and the spreadsheet. The wall's screen and the sheets of the houses on both sides tell of it. The warning gives a year only where the severe damage itself is carried. Otherwise it's uninspected: verdicts, the plan, the counts, the register and the visits go by this year's reports alone.
- An earlier year's report can't be corrected, so it has no "Still damaged" button. If the repair of carried damage fails, a new report says so.
- A wall with only earlier years' reports can be removed, even if it carries damage. Its history and that damage come back if it's listed again, but not once one of its houses has been removed.
- House numbers are unique within a quarter. A house needn't be on the plan, and two can't overlap there.
- The plan draws a lane wall only where its side of the house faces open ground. If other houses cover that whole side, the wall is in the register alone.
- A survey belongs to the year of its replastering day. That day is set for this year or next, never in the past, and can be moved within its year. A saved year can't be changed. Reports are still taken after it, until the next survey is opened, which can't be done before that day. A wall's screen shows its findings and repairs from the last ten years, though damage can be carried for longer.
- An archived quarter is folded away on the first screen, and otherwise works as before.
- A report has up to four photos, of up to 8 MB each. They go when it's withdrawn.
- The sample quarter can be loaded only while there are no quarters. Its reports are by made-up surveyors who have no accounts, and are the one exception to filing in another's name.
