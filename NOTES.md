# Notes

## Open questions
The rules allow each of these first four to hide a dangerous wall, so please settle them before a real survey.
- **How does a surveyor say that a repair has failed?** If severe cracks reopen, saving her report again as it was changes nothing, so the wall stays "Repaired" and out of the warning. She has to change a grade or the note, and her sheet doesn't show the repair. It could show that, with a "Still damaged" button.
- **Should unrepaired damage carry into the next year?** Opening the next survey empties the repair list and its warning, even of a severe wall that nobody has repaired. Only that wall's own screen still tells of it. It could stay listed until it's inspected again.
- **May a correction undo a head mason's choice?** If he keeps a severe report over a clean one, and its author corrects it to no damage, the wall can turn sound before he has looked again. His choice could stand until he does. A photo that's added to a report that he set aside doesn't reopen the choice, and it could.
- **Should a hairline on both faces really come before severe damage on one?** The brief says so, and it does. Since that could bury a dangerous wall, the repair list also names every wall with severe damage in a warning at its top. The overview's "Repair first" and the spreadsheet have no such warning, so four hairlines push a severe wall out of "Repair first".

The others:
- **How long should photos be kept, and with what in them?** They keep any location that the camera recorded. Once their year is closed, no screen shows them and nobody can delete them, even if the house is removed. There's no quota either, so one account can store 32 MB for each face.
- **Should a repair outlast the damage that it was for?** If that report is withdrawn, the wall reads "Not inspected" and "Repaired", and the mark can't be taken back, since the wall has left the repair list.
- **Should a house where nobody was home stay the next visit?** It does, with a badge that says so. It could move down for the day.
- **Should a mistyped year be mendable?** A quarter's year can't be changed once it's saved, even before its first report, and a December replastering can't be put off to January.
- **Which language?** The screens are in English, as the brief is. A team in Mali would probably want French, Bambara or Songhay.
- **Does "the most worrying half-told reports" mean the worst one, or the most of them?** Both count: a house's score is the sum of the worry of every report that a visit would complete. A mason should check the weights, which are below.
- **Can a wall stand between two quarters?** Here it can't, since lanes part the quarters.
- **Must a head mason choose between duplicates that all say "no damage"?** They're listed for a choice, but the face already counts as free of damage.

## Rules that always hold
### Who may do what
- A visitor sees nothing but the sign-in form. People join only when a head mason invites them.
- A **surveyor** sees every quarter, house, wall and report. They file, correct and withdraw their own reports, and say which house they're going to.
- A **head mason** can do all that too. Only a head mason lists quarters, houses and walls, marks a wall as repaired, opens the next year's survey, and manages the team.
- A photo shows the inside of someone's home, so only the person who added it and the head masons see it. Only head masons see email addresses.

### Reports
- Nobody overwrites or withdraws another person's report, or files one in their name. Not even a head mason can.
- Only a head mason chooses between duplicates, which are two people's reports on the same face in the same year. So nobody can withdraw a report that has a duplicate, since that would be choosing the other.
- A choice never hides a report that the head mason hadn't seen. If a report on that face is added or corrected, the choice has to be made again.
- Once the next year's survey is open, the earlier reports never change, and nor do their photos, choices and repairs.

### Walls
- Two houses share at most one listed wall, whichever is named first, and it appears at most once in the repair list.
- A wall is called sound only when both faces have been inspected this year and found free of damage. A repair doesn't make it sound.
- Damage seen on both faces comes before any that's seen on one.
- A repaired wall goes back on the list if a report that shows damage is added or corrected afterwards, or if one that had been set aside comes to count.
- A wall that has a report this year can't be removed, and nor can a house that has a wall, or a quarter that has a house.

## Other rules
- A lane wall has a house on one side only. Both its faces, inside and lane, are inspected on the visit to that house.
- Cracks, damp and lean are each graded. Slight is worth 1 point of worry, serious 4 and severe 16, and a wall's worry is the sum over both faces.
- Until a head mason chooses between duplicates, the worst grade of each kind counts.
- Each person has one report on a face in a year. Sending the same one again changes nothing, and a different one has to be made as a correction.
- What's entered for a report, a correction or a house stays on the device until it's saved, and is listed at the foot of that screen. Cancel throws it away, except that a new report's answers stay until they're discarded there.
- A report is half-told when it shows damage and nobody has inspected the other face.
- Left, right and "this side" are those of the house or lane that a finding is listed under. So where a house's sheet tells of damage on the other side, it turns that round for the surveyor who is reading.
- The next visit is the house with the highest score. Ties go to the one that completes more reports, then to the one with more faces left, and then to the lower number. A house that was only partly surveyed stays in the list.
- "I'm going" and "Nobody home" last until midnight in Mali, which keeps UTC. Only one person at a time can be going to a house, though anyone may still report on it.
- A wall that went back on the list shows as repaired again, with its old date, if the news is withdrawn, corrected to no damage or set aside.
- A wall with only earlier years' reports can be removed. Its history comes back if it's listed again, but not once one of its houses has been removed.
- House numbers are unique within a quarter. A house needn't be on the plan, and two can't overlap there.
- The plan draws a lane wall only where its side of the house faces open ground. If other houses cover that whole side, the wall is in the register alone.
- A survey belongs to the year of its replastering day. That day is set for this year or next, never in the past, and can be moved within its year. Reports are still taken after it, until the next survey is opened, which can't be done before that day. A wall's screen shows its findings from the last ten years.
- An archived quarter is folded away on the first screen, and otherwise works as before.
- A report has up to four photos, of up to 8 MB each. They go when it's withdrawn.
- The sample quarter can be loaded only while there are no quarters. Its reports are by made-up surveyors who have no accounts, and are the one exception to filing in another's name.
