# Reviews

## 2027-01-08, at 0dd705f (after Update time)
**No bug found.** Six cases that follow the stated rules, but could hurt a dispatcher, are below for the owner to decide.

### What was tried
All of it was on the built page in Chromium, apart from the frozen tab and its undo, which used the simulated browser.
- 450 generated boards, opened as files, with rings, broken links, overlapping towers, and teams that were sent, overdue or updated. A separate minute-by-minute model agreed with who has signal, each outage's people, 1,159 steps' trips and figures, and 5,721 scheduled jobs' lengths and dry spells. It also agreed with each schedule's person-hours, and no finished ranking left out any signal.
- **Update time** with 16 odd entries, such as `1,5`, `1:30`, `4,320` and 20 digits. Also from two tabs, with the clock 10 hours behind, and while the board was replaced and brought back.
- Files that were cut short, empty, nested, out of range or dated in the years 1 and 9999, and the board's own save opened over it and undone.
- Double clicks, a held Enter, shortcuts and Escape in an open form, markup in names, a phone's width, full storage, a frozen tab, and boards of 200 sites.

### For the owner to decide
These are worst first. It's 9:00 AM, Hub has its own line, and fuel has just been read.

1. **Should a free truck cover for a repair that no crew can get to?** Hub feeds Mast (repaired, 10 h in a 72-hour tank, a 6-hour trip) and Alto (assessed, 2 h), which serve the same 5,000 people. It also feeds Baras (assessed, 3,000 others). Send the only crew to Baras, and update it to 60 h. The one step is "Repair Alto", which is under "Doesn't fit". The truck is "free, with nothing scheduled", and refueling Mast is in neither list. So 5,000 people go dark from hour 10 on, and the schedule adds 0 where one trip would add 190,000 person-hours. With 30 h they're dark for 22 hours, and nothing is under "Doesn't fit". "Going dark next" does still warn of Mast. This is the README's "a better one may exist".
2. **Should a truck that's long overdue still be expected in an hour?** Hub serves 5,000 people, with 10 h in a 72-hour tank and a 6-hour trip. Send Bowser, leave Tanker free, and wait 20 hours. Bowser is 14 hours late, and Hub has been dark for 10. The ranking says "Nothing to send". The schedule and the report say just "overdue" and "tank dry for 1 h", since that counts only from now.
3. **Should a delivery by someone else free a truck that's far away?** On that Hub with a 12-hour tank, send the only truck and update it to 30 h. A step offers fuel for the hours before it. Pressing that step's own **Mark refueled** ends the 30-hour trip, and the truck is scheduled to leave again at 3 PM. The message says only "Hub has a full tank."
4. **Should a gap of under an hour always be covered?** On the board of case 2, give Hub 10 h 5 min of fuel, and update Bowser to 10 h 55 min. The README's open question says that a free truck is then scheduled. At 9:00 there's no step and Tanker is free, as the 50 dark minutes fall between two hourly samples. With no change to the board, the page gives Tanker the trip when the clock says 9:05 or 9:54, drops it at 9:55, and has it again at 10:05.
5. **Should a card's button be refused if the card has moved meanwhile?** On the example, one tab marks Viga repaired while another is frozen. Before that one catches up, which takes up to a minute, press its **Assign crew** for Viga. The repaired site goes back to Crew assigned, with no question.
6. **Are deeper networks quick enough?** The README's changes take up to 0.55 s. These boards had 200 sites, 85% of them damaged, with 1,000 villages, 40 teams and the Schedule tab open. In one run each, saving a time held the page for 0.6 s on a tree, 1.4 s on a ring of 40 with branches, and 1.9 s with about four links to a site. On one chain of all 200, which is unlikely, it was 13 s.
