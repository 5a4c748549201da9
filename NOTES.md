# Notes

## Rules that always hold
### Who may do what
- A visitor sees nothing but the sign-in form. People join only on the invitation of a head mason who has been one ever since he sent it.
- Everyone on the team sees every quarter, house, wall and report, and may report on any face. Only a head mason lists quarters, houses and walls, marks a wall as repaired, opens the next year's survey, manages the team or sees email addresses.
- Nobody overwrites, moves or withdraws another person's report, or files one in their name. Not even a head mason can. The sample's made-up surveyors are the one exception.
- A photo shows the inside of someone's home, so only the person who added it and the head masons see it.
- All of this holds on a shared phone too. What's unsent outlasts a sign-out, and only its author sees it or sends it.

### Reports
- Each person has one report on a face in a year. Sending the same one again changes nothing, and a different one has to be made as a correction.
- Duplicates are two people's reports on one face in one year. Only a head mason chooses between them, so none of them can be withdrawn or moved away, even if it was set aside.
- A choice never hides a report that the head mason hadn't seen, so it's reopened if a report on that face is added, corrected or moved there. Until he chooses again, the face never looks better than the report that he last kept for it this year, as that read then.
- A move never loses or doubles a report or a photo. A photo that's waiting goes to its report, wherever that has been moved.
- A message that arrives twice or late never adds a second report or photo, or brings back one that was withdrawn, removed or discarded. Nor does it undo a later correction, move or repair.
- Once the next year's survey is open, the earlier reports never change, and nor do their photos, choices and repairs.

### With no signal
- A report or photo that's stored on a phone is saved exactly once, for the face and year that she gave, or stays there until she deals with it.
- "Your report is saved." means that the server has taken the answers that she last saved. If she has saved another report since, the message names the face that it's about.
- Losing the signal never takes back a change of hers that her phone has shown as done. That's any change to a report, a photo or where she's going, and a head mason's choice or repair. Changes to the quarter, its houses and its list of walls wait for the next fetch.
- Verdicts, the repair list and the warning count only what the server has. The rules go by when a report arrives, and never by the phone's clock.

### Walls
- Two houses share at most one listed wall, whichever is named first, and it appears at most once in the repair list.
- A wall is called sound only when both faces have been inspected this year and found free of damage. A repair doesn't make it sound.
- Damage seen on both faces comes before any that's seen on one, however severe. So each wall that's waiting for repair with a severe finding is named in a warning, on the repair list, on the overview and in the spreadsheet.
- Closing a year never takes a wall that's waiting for repair off the repair list or out of the warning. Each of its damaged faces is carried forward, year after year, for as long as that face has no newer report. A wall that's repaired by then carries nothing.
- A wall shows as repaired only while it's on the repair list and its repair covers all the damage that counts. So it's waiting again if a report of damage is added, corrected or moved there afterwards, or if one that had been set aside comes to count. If that news goes, the repair shows again with its old date.
- A wall that has a report this year can't be removed, and nor can a house that has a wall, or a quarter that has a house.

## Other rules
### The team and the register
- An invitation belongs to the head mason who last sent it. One that has ended leaves the team screen, and its address can be invited afresh.
- House numbers are unique within a quarter. A house needn't be on the plan, and two can't overlap there.
- No wall stands between two quarters. A lane wall has a house on one side only, and both its faces are inspected on the visit to that house. The plan draws it only where that side of the house faces open ground.
- A wall that's removed and listed again has its history and its carried damage back, unless one of its houses was removed too.
- A survey belongs to the year of its replastering day. That day is set for this year or next, never in the past, and can be moved only within its year. The next survey can't be opened before that day, and reports are taken until it is. A wall's screen shows the last ten years.
- An archived quarter is only folded away on the first screen. The sample quarter can be loaded only while there are no quarters.

### Reports and repairs
- Left, right and "this side" are those of the house or lane that a finding is listed under. So where a house's sheet tells of damage on the other side, it turns that round for the surveyor who is reading.
- A report has up to four photos, of up to 8 MB each. They go when it's withdrawn.
- Duplicates await a choice even if all are clean, and meanwhile the worst grade of each kind counts. If the choice was reopened, the report that was kept counts beside them, in a closed year too, and each screen that shows that face's reports says so. Adding a photo doesn't reopen a choice.
- Its author can move a report to any other face in its quarter, in the open year, unless she has a report there, saved or waiting. She's shown both places first, and warned if it will become a duplicate. It keeps its note, its photos and its answers as she wrote them, and is dated as a correction is. It counts on its new face as if it had just arrived, and on the old one as if it had been withdrawn.
- A move is refused while the report or a change to it is waiting to send, or if it has been corrected or moved since she pressed "Move". A duplicate is refused at that press, with the name of its face. A withdrawal is refused if the report is no longer on the face where she saw it.
- While a wall shows as repaired, the author of a report of damage on it this year has a "Still damaged" button on the house's sheet, even if her report was set aside. It counts as a correction with the same findings, and answers only the repair that she saw.
- Carried damage counts with its old findings, labeled with their year, in the repair list, its order, "Repair first", the warning and the spreadsheet. The warning gives a year only where the severe damage itself is carried. The wall's screen and both houses' sheets tell of it, and everything else takes that face to be uninspected. If its repair fails, it takes a new report to say so.
- What's entered for a report, a change, a correction or a house stays on the device until it's saved or discarded, and is listed at the foot of that screen, even after its report has gone. While the Unsent screen lists any, every other screen leads there. Cancel throws it away, except for a new report's answers.

### Visits
- Visits has each house with a face left to inspect. The highest sum of worry over the half-told reports that a visit would complete comes first. Ties go to the house that completes more reports, then to the one with more faces left, and then to the lower number.
- The overview's "Visit next", and its ring on the plan, is the first house in that list, passing over any where nobody was home today or that someone else is going to. If that leaves none, it says so.
- "I'm going" and "Nobody home" last until midnight in Mali, which keeps UTC. Only one person at a time can be going to a house, though anyone may still report on it.

### With no signal
- "No signal" means that the server isn't answering, whatever the cause. Visits and the sheets then show the phone's copy, and when it was fetched. Other screens say that they need a connection, and lead to Visits. One that was already showing stays, under that message.
- The copy is fetched when a quarter is opened, when its overview, Visits or a sheet has news, after sending reports, and every two minutes while it's on screen. A slow line or a large quarter puts that off.
- A new report, and a photo for any report of hers, is "Waiting to send" until the phone knows that the server has it, and shows just once meanwhile. If the phone can't store it, it's sent at once, or else she's told. Every other change needs a connection, and says so.
- What's waiting goes by itself within a minute of the signal's return: reports first, oldest first, and then photos. Every screen says how much is unsent, and leads to the list. Signing out warns of it.
- While she has no signal or a report is waiting, her Visits is ranked as if her waiting reports had arrived. The sheets count those faces as inspected, and the neighbor's tells of the damage.
- She can change or discard what's waiting. If it had in fact arrived, a change corrects it and a discard withdraws it, unless it has been corrected, moved or withdrawn since or another rule forbids that, and then she's told. Of changes in two tabs, the one that's saved last stands, as its form showed it. A discarded report leaves her sheets and Visits at once, unless it has to stay, and she's never told that it's saved.
- A report is "Not accepted" if its wall is gone, its year has closed, or she already has a different report on that face. It stays on her phone with its photos and the reason, and so does a refused photo. Neither holds up the rest, or counts in her Visits. The form that closes a year warns of this.
- She can discard such a report. If she has another on that face in its year, she can send it as a correction of that one, as she was shown it, which needs a connection. If the wall is listed and she has none there in the open year, she can begin one from its answers, which is dated that day. Either way its photos go with it.
- A report that was written on an earlier day than it arrived shows both days, and still does after a correction or a move. The first is the phone's day in Mali when she first saved it.
