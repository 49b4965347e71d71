# Reviews

## 2027-01-08, at 0dd705f (after Update time)
**No bug found.** Six cases that follow the stated rules, but could hurt a dispatcher, are below for the owner to decide.

### What was tried
All of it was on the built page in Chromium, apart from the frozen tab and its undo, which used the simulated browser.
- 450 generated boards, opened as files, with rings, broken links, overlapping towers, and teams that were sent, overdue or updated. A separate minute-by-minute model agreed with who has signal, each outage's people, 1,159 steps' trips and figures, and 5,721 scheduled jobs' lengths and dry spells. It also agreed with each schedule's person-hours, and no finished ranking left out any signal.
- **Update time** with 16 odd entries, such as `1,5`, `1:30`, `4,320` and 20 digits. Also from two tabs, with the clock 10 hours behind, and while the board was replaced and brought back.
- Files that were cut short, empty, nested, out of range or dated in the years 1 and 9999, and the board's own save opened over it and undone.
- Double clicks, a held Enter, shortcuts and Escape in an open form, markup in names, a phone's width, full storage, a frozen tab, and boards of 200 sites.

### For the owner to decide
These are worst first. It's 9:00 AM, Hub has its own line, and fuel has just been read.

1. **Should a free truck cover for a repair that no crew can get to?** Hub feeds Mast (repaired, 10 h in a 72-hour tank, a 6-hour trip) and Alto (assessed, 2 h), which serve the same 5,000 people. It also feeds Baras (assessed, 3,000 others). Send the only crew to Baras, and update it to 60 h. The one step is "Repair Alto", which is under "Doesn't fit". The truck is "free, with nothing scheduled", and refueling Mast is in neither list. So 5,000 people go dark from hour 10 on, and the schedule adds 0 where one trip would add 190,000 person-hours. With 30 h they're dark for 22 hours, and nothing is under "Doesn't fit". "Going dark next" does still warn of Mast. This is the README's "a better one may exist".
2. **Should a truck that's long overdue still be expected in an hour?** Hub serves 5,000 people, with 10 h in a 72-hour tank and a 6-hour trip. Send Bowser, leave Tanker free, and wait 20 hours. Bowser is 14 hours late, and Hub has been dark for 10. The ranking says "Nothing to send". The schedule and the report say just "overdue" and "tank dry for 1 h", since that counts only from now.
3. **Should a delivery by someone else free a truck that's far away?** On that Hub with a 12-hour tank, send the only truck and update it to 30 h. A step offers fuel for the hours before it. Pressing that step's own **Mark refueled** ends the 30-hour trip, and the truck is scheduled to leave again at 3 PM. The message says only "Hub has a full tank."
4. **Should a gap of under an hour always be covered?** On the board of case 2, give Hub 10 h 5 min of fuel, and update Bowser to 10 h 55 min. The README's open question says that a free truck is then scheduled. At 9:00 there's no step and Tanker is free, as the 50 dark minutes fall between two hourly samples. With no change to the board, the page gives Tanker the trip when the clock says 9:05 or 9:54, drops it at 9:55, and has it again at 10:05.
5. **Should a card's button be refused if the card has moved meanwhile?** On the example, one tab marks Viga repaired while another is frozen. Before that one catches up, which takes up to a minute, press its **Assign crew** for Viga. The repaired site goes back to Crew assigned, with no question.
6. **Are deeper networks quick enough?** The README's changes take up to 0.55 s. These boards had 200 sites, 85% of them damaged, with 1,000 villages, 40 teams and the Schedule tab open. In one run each, saving a time held the page for 0.6 s on a tree, 1.4 s on a ring of 40 with branches, and 1.9 s with about four links to a site. On one chain of all 200, which is unlikely, it was 13 s.

## 2027-01-08, at a1617c2 (a second look)
**One bug found:** a large board becomes very slow after **Rank more**. Three more cases are below for the owner to decide.

### What was tried
All of it was on the built page in Chromium, in places that the review above didn't look.
- **Rank more** pressed to the end on boards of 100 and 200 sites. The schedule was the same before and after on the two boards where that was compared. With the worker's script blocked, it caught up within 2 s and gave the same person-hours.
- 400 small generated boards, against a model that tries every group of jobs. The first step was the best possible on 396, and never under 87% of the best. All 830 steps had the right person-hours, "Counts on" and "only help together".
- About 12,900 random presses and entries, with the clock moving. There was no error, and each of the 1,009 changes that were undone and redone came back exactly.
- The site and village forms, with 26 odd numbers in each of three languages. Also removing one link of three, Enter and Escape in the pickers, and a new village from a site's form.
- Dragging cards by mouse and by keyboard, also while another tab removed the site or replaced the board. The previews, the chart, the villages' search and sorting, and a night when the clocks change.
- Killing the browser 0.1 s after a change, which lost nothing. Coming back to a page by Back after another tab's changes, and storage that's denied.

### Bug
1. **After Rank more, a board of 200 sites freezes at every change and every minute, until it's reloaded.**
   - **Input.** Hub is repaired, on the grid and has its own line. It feeds 199 assessed sites, each with 4 h of repair, 10 h in a 24-hour tank, a 2-hour trip and its own village of 1,000. There's one crew and one truck. Press **Rank more** until it goes, which is the only way to see the later steps or "Not ranked". Then leave the page alone for three minutes, and press a **Mark refueled**.
   - **The right answer.** The page stays usable. The owner set the size at about 200 sites, and asked in the schedule's ticket that changes stay quick at that size. The README gives up to 0.55 s for a change, with no exception. On this board a change takes 0.2 s before the presses, and the schedule has the order of all 199 steps 0.6 s later.
   - **What it did.** The 19 presses held the page for 77 s in all, and the last for 12 s. Left alone, it then froze once a minute, for 14, 9 and 13 s. **Mark refueled** held it for 13 s. No button shortens the list again. A reload does, but that loses Undo.
   - **Other boards.** On a random tree of 200 sites with 85% damaged, 12 presses gave 124 steps, and a minute's tick then took 16 s. With the 199 sites on the grid a change took 6 s, and with 99 generator sites 1.6 s. Each was timed once.

### For the owner to decide
These are worst first. It's 9:00 AM, Hub has its own line, and fuel has just been read.

1. **Should "Replace this board?" promise an Undo that another tab can take away?** It says "Undo brings this one back, but only until the page is closed or reloaded." With two tabs open, choose **Start an empty board** in the first, and **Replace**. In the second, add a team and undo that. Undo is now disabled in both, and the old board is gone, though neither tab was closed or reloaded. That another tab's change ends Undo is deliberate and tested, but neither the question nor the README says so.
2. **Should a truck be scheduled for a step whose repair doesn't fit?** Hub feeds Ridge (assessed, 4 h), which feeds Town (repaired, 20,000 people, a dry 8-hour tank, an 8-hour trip). Hub also feeds Mast (repaired, 3,000 people, 10 h in a 72-hour tank, an 8-hour trip). There's one truck and no crew. The truck gets five trips to Town, which stays cut off throughout, and Mast's one trip is under "Doesn't fit". So 3,000 people go dark at hour 10, and the schedule adds 0 where that trip would add 114,000 person-hours. The README drops a site's trips only when its own repair doesn't fit.
3. **Should fuel that's typed again count as a new reading?** Hub has a full 12-hour tank. Open its form, which shows 12.00, and leave it open until noon. The tank has just been filled, so clear the field, type 12 and save. The form closes as usual, but the reading isn't taken, and Hub is to go dark in 9 h. A field counts as changed only if its number differs, though the README calls it proved that "fuel that's typed in is saved to the minute".
