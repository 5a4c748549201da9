# Reviews

## 2027-01-08, at 3ff3684
I read the code, and then tried it in throwaway scenes and on the built server with Chromium. I tried a stranger, other people's reports and photos, seven moves of one report at once, a kill and restart, odd text and files, wrong phone clocks, plain http, two tabs, two phones, lost and late messages, a 50 kbit/s line, a year closing under an open form, and 9,999 houses. At that size the move form opens in under a second, and the slowest screen is the register, at 12 s.

I saw no wrong verdict, repair list or ranking from the server, and nobody saw or changed what wasn't theirs. All five bugs are in what passes between a phone and the server. Houses and walls are named as in TICKET.md.

### Bugs, worst first
1. **A change to a waiting report is lost, and she's told that it's saved.**
   - *Input:* With no signal, Awa saves slight cracks on 1/2, presses "Change" and leaves the form open. In a second tab she changes the same report to add slight damp. The signal returns, and the report goes. In the first tab she then picks severe cracks and saves.
   - *Right answer:* The report shows severe cracks, or her change stays on the phone as "Not accepted". NOTES.md says that what the phone has kept is saved or stays there.
   - *What it did:* It said "Your report is saved.", and nothing was unsent. The report still had slight cracks and slight damp, so the wall never reached the warning.
2. **"Your report is saved." is shown for a report that she has just discarded, and that's gone.**
   - *Input:* One tab, 300 houses and a 50 kbit/s line. She saves severe cracks. For about 12 s the sheet shows the report twice, once as saved and once as "Waiting to send". She discards the waiting one, which looks like a spare.
   - *Right answer:* She isn't told that it's saved, since a discard withdraws it.
   - *What it did:* Both cards went, and about 8 s later it said "Your report is saved." The server had no report on that face. A reply that's 10 s late does the same in a quarter of eight houses.
3. **A waiting photo can't reach its moved report, if a change is waiting too.**
   - *Input:* Her report on 1/2 arrives, but the reply is lost. With no signal she adds a photo, and changes the cracks from slight to severe. From another device she moves the report to 3/4. The phone's signal returns.
   - *Right answer:* The change may be refused, but the photo goes to the report on 3/4. The ticket says that a move keeps waiting photos, and NOTES.md that they go to their report "wherever it has been moved". It does go if she made no change.
   - *What it did:* The photo stayed with the refused change. "Discard" destroyed it. "Begin a report for 2027" put it on a second report, back on 1/2. Nothing sends it to 3/4.
4. **A late copy of a refused report is saved after a move, which doubles it.**
   - *Input:* Her phone has serious cracks waiting on 1/2, where she has also filed slight cracks from another device. The phone's first try is delayed by 3 minutes, and its second is "Not accepted". She moves the slight report to 3/4. She then presses "Begin a report for 2027" on the refused one, saves it, and moves that to 5/6. The first try arrives.
   - *Right answer:* Two reports, on 3/4 and 5/6. NOTES.md says that a late copy never adds a second report or undoes a move.
   - *What it did:* There were three, with the serious cracks on both 1/2 and 5/6, and she wasn't told. If she stops after the first move, the server counts the report on 1/2 while her phone still calls it "Not accepted".
5. **On a slow line, a move is undone on her phone when the signal drops.**
   - *Input:* 300 houses and a 50 kbit/s line. She saves severe cracks on 1/2 from house 2, waits until that's sent, and moves it to 2/3. The sheet shows the move, and she stays on it for 30 s. Then the signal goes.
   - *Right answer:* The sheet and Visits still show the move. NOTES.md says that the copy is fetched when a sheet has news, and a fetch takes about 12 s on that line.
   - *What it did:* Under "No signal", the report was back on 1/2, with no "Inspect" button there, so she couldn't record that face. 2/3 was "Not inspected", and Visits began with house 1 in place of house 3. The server was right throughout.

### For the owner to decide
I tried each of these. They follow the written rules, or gaps that README.md or NOTES.md names, but could hurt someone.
- **A discard can delete what another phone saved.** A report arrives from one phone, but its reply is lost. She files the same answers from a second phone, with a photo, and both are taken. She then discards the one that's still waiting on the first phone. The report and the photo are deleted, and the severe wall leaves the repair list.
- **A discard that hasn't been sent isn't counted as unsent.** She discards a mistaken "no damage" report with no signal, after a try had got through. The phone says "Nothing is unsent.", and lets her sign out with no warning. The wall stays "Sound" on that report.
- **A wall that carries severe damage can be removed with no warning.** The register shows it as "Not inspected", with worry 0, and asks only "Remove the wall 1 A / 2 B?". It then leaves the repair list.
- **A report on the wrong face is stuck once anyone else reports there.** This is the open question in NOTES.md. She's refused only after she has picked a face and confirmed.
- **A refused photo can't be sent again.** It says "A report can have up to 4 photos. Remove one first.", but after she removes one it stays refused, and can only be viewed or discarded.
- **Nobody can delete a closed year's photo.** It's still served at its address, with any location that's in it.
- **Disabling a surveyor strands what's on her phone.** Her waiting severe report never arrives, and the head mason isn't warned. It can still be read in the browser's storage.

README.md's "Putting it online" also offers SMTP=log. With HOSTS set and STET_BEHIND_PROXY=none, the server refuses that setting, and nobody can be invited.

## 2027-01-08, second review, at c94ce03
The code is the same as above, so those five bugs stand. I looked elsewhere, on the built server with Chromium and in throwaway scenes. I tried the team screen, two head masons removing each other or editing one house, double presses, late repairs and corrections, errands at midnight, the register, the spreadsheet, listing 1,150 walls in one press, drafts and photos across a sign-out, a sign-out with no signal, photos of 3 and 8 MB on slow lines, stalled uploads, and an upgrade through three releases with a report and a photo unsent. I couldn't try a backup, since `stet deploy docker` needs a tool that this machine lacks.

I found two bugs, both in the report forms. Neither gives a wrong verdict for the reports that the server has.

### Bugs, worst first
1. **A change that's begun on the Unsent screen can vanish without a word.**
   - *Input:* With no signal, Awa saves slight cracks on 4/5 from house 5. She taps "1 report unsent", presses "Change", picks severe cracks and types a note. A tap beside the form closes it. The signal returns.
   - *Right answer:* Her change is listed at the foot of that screen. NOTES.md says that what's entered "stays on the device until it's saved, and is listed at the foot of that screen". The same steps on the house's sheet leave "You typed this earlier, and it hasn't been saved.", with the severe cracks.
   - *What it did:* Nothing was listed. The report went with slight cracks, and the screen said "Nothing is unsent." After that, neither Unsent, the sheet nor "Correct" showed the severe cracks or the note, and the wall wasn't in the warning.
2. **An answer that she has taken back, and can't see, counts as a change.**
   - *Input:* Awa has reported severe cracks on 1/2, and the head mason has marked it repaired. She presses "Correct", taps "Damp: Slight" and "Left", and then goes back to "Damp: None". Every answer on the form is now as it was, and she saves.
   - *Right answer:* The wall stays repaired, as it does if she saves the form untouched. NOTES.md says that sending the same report again changes nothing.
   - *What it did:* The wall lost its "Repaired" mark and went back into the severe warning, though her report reads just as before. The same taps on a report that had been set aside reopened the head mason's choice. On a waiting report, where another device had filed the same answers, they got "You already have a different report on this face.", with both shown as "Serious cracks in the middle".

### For the owner to decide
I tried each of these. They follow the written rules, or no rule covers them, but they could hurt someone.
- **A disabled head mason can come back.** Hama invites his own second address as a head mason, under another name, and is then disabled. The link still works, and the new account disabled the head mason who had removed him. The team screen shows the invitation, but not who sent it.
- **The repair of carried damage drops out of the wall's record.** Severe cracks are carried from 2027, and marked repaired in 2028. Once that face is inspected and found clean, the wall's screen shows the cracks of 2027 and no repair at all. NOTES.md says both that this screen shows a wall's repairs, and that a wall that's off the list never shows as repaired.
- **Visits ignores carried severe damage.** A severe wall is half-told when 2027 closes. In 2028 the house that nobody has seen it from is seventh of eight, with "No report is waiting on this house."
- **"Remove this photo" deletes it for good at one tap.** It's beside "Close", and doesn't ask, though discarding an unsent photo does.
- **Saving a report restarts the photo that's being sent.** A 3 MB photo that was three quarters sent began again from nothing. One takes 8 minutes at 50 kbit/s, so on such a line it can't finish while she saves reports more often than that.
- **Each report costs far more data than README.md suggests.** With 300 houses, four fifths surveyed and some notes, the copy is 70 KB where README.md says 35, and one report fetched it twice. At 20 kbit/s, a report that arrived in 2 s was "Waiting to send" for a minute, which gives the first review's bug 2 that much longer to happen.
- **A very long backlog freezes the page.** README.md says that a phone holds a few thousand reports. With a fast line and a desktop, 150 went in 2 s, 1,000 froze the page for 11 s, and 3,000 for 107 s.
