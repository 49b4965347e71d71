# Tower Restoration Board

After a typhoon, a carrier can repair a tower and still have no signal, because the tower that feeds it is down. This page shows a dispatcher which sites are really live and which go dark next. It ranks repairs and fuel trips by the signal that they'd add, and schedules them for the crews and trucks that there are. It has no server, and keeps the board in the browser.

## Run it
It's written in Stet, and needs Node 22.15 or later.

    stet run --watch    # serves it at http://127.0.0.1:8080
    stet release        # writes the site to site/dist

## Send your first team
The page opens on a made-up storm on Catanduanes. If you've used it before, choose **Load the example** from the **⋯** menu. The figures below are those of the first minute, and they drift as fuel burns.

1. Read the top of the page. It says that 37,400 people have signal, and that Bato Ridge goes dark in 4 h, when 7,500 of them lose it.
2. Read step 1 under **What to do next**. "Refuel Bato Ridge" takes "1 trip of 2 h, leave within 2 h". It keeps 11,000 people connected, and is worth 438,500 person-hours. A person-hour is one person with signal for one hour.
3. Press that job's **Send**, and then the **Send** beside Fuel Truck 1. The job moves above the steps, and says "Fuel Truck 1 is on it, due in 2 h". Bato Ridge is still to go dark in 4 h, since no fuel has arrived.
4. Open the **Schedule** tab. The truck goes on to Igang and then San Miguel, and all the teams' work adds 1,633,100 person-hours.
5. Suppose that the truck has delivered, and press **Mark refueled** beside its job. The truck is free, and the next site to go dark is San Miguel, in 17 h.

To enter a real storm, press **Start your own board**. These are the parts of the page:

- **Add site** takes a site's links, villages and generator hours. Click a tower, or a card's name, to change them.
- **Network** shows where signal flows, what goes dark next and what each repaired site is waiting for. Drag along the chart to look two days ahead, or press a step's eye to preview it. The map follows the window's size, unless you've zoomed or moved it.
- **Site cards** move through Unreachable, Assessed, Crew assigned and Repaired, by dragging or by their buttons. A site that was never damaged goes under Repaired.
- **Schedule** is where you add teams, and **Send now** there gives one its next job. Click a team's name to rename or remove it.
- **Villages** lists who has signal, and from where.
- The **⋯** menu copies a situation report, and downloads or opens a board for a change of shift.

## What's proved, and what's tested
`stet prove --thorough` proves the claims, and `stet test --thorough --scripts` runs the tests. The claims are in site/src/rules, and their main definitions are in liveness.stet, plan_spec.stet and schedule_spec.stet.

### What the proofs suppose
The proofs cover every board, but don't show that the page never hangs or stops with an error. Those about the ranking and its fuel trips make two suppositions, which the schedule's times and figures don't use.

- Every job can start now, however few crews and trucks there are.
- Work that needs more than 47 hours from now, sent or not, ends at hour 47. So that last hour's signal may be promised too soon.

### Proved
- **Signal.** The live sites are exactly those that the rules below say, now and in each of the 48 hours if the chosen work is done on time. A ring can't feed itself, and planned work never counts as done. The people and person-hours count each village once.
- **Warnings.** Each site that will go dark if nothing is done is listed at the exact moment, with its cause and the people lost, and no other is. Each repaired site that's dark is listed once, with just what it lacks.
- **Fuel.** A running generator lasts exactly the minutes of its last reading, and no clock can add to them. Moving a card, or saving a form whose power wasn't changed, neither adds fuel nor loses any. Changed fuel is saved to the minute.
- **Refueling jobs.** A job has a trip just when the tank would be dry and a truck could be there, allowing for sent trucks, and is charged for each. With those trips, a repaired site has power from when a truck could first come.
- **The ranking.** A step's people and person-hours are just what it adds to the steps above it and the work under way. Each job is real work with its real hours, and none is ranked twice or while it has a crew. No ready step follows one that has to wait. A finished ranking leaves out no job that would add signal by itself, and each damaged site with no crew or step is under "Not ranked".
- **The schedule.** Even while it catches up, no team has two jobs at once or one of the wrong kind, and no job has two crews. Sent work holds its team until it's expected. All other work could be sent and has its real hours. Crew work starts before hour 48, and trips arrive before it. The forecast counts on exactly the listed work, at the listed times. Trips that no step asked for move nothing, and add nothing to "Doesn't fit". All this would hold even if no new work were scheduled.
- **Teams.** **Send**, **Update time**, and adding, renaming or removing a team are accepted exactly when the rules say. Sending changes only that team and a repair's card, an update changes only that sending's time, and neither changes which sites are live. Sent work is due when the rules say. **Recall**, **Mark refueled** and changes to a site free just the teams whose jobs they end.
- **The board.** However it was made, it keeps the rules for ids, names, links, villages and teams. A new site or village, or an edit of one that's on the board, is accepted exactly when its name is free and isn't blank. A change alters no other site or village, except to drop a link to what was removed, or a listing of it. A site's form changes its stage, own line, villages and links only where they were changed in the form. A renumbered save has plenty of ids. A board with work in it is replaced only after a yes, apart from Undo and Redo.

Four things are checked on every call, and not proved. Each step adds some signal, and a ready step has no blocked job. Trips that no step asked for add signal, by the proved forecast. The clock is before about the year 17,800.

### Only tested
- **Choosing the steps.** On generated boards they restore all that the offered jobs could, and each scores at least as well as any single job. Tests also cover the quick sums that the search uses, what a step counts on, and the reason that a site is left out.
- **Placing the work.** A slow model that tries every minute checks each job's team and time, which trips are added or left out, how long a tank is dry and what doesn't fit. Another checks each hour of the forecast. Tests also show that sent work which is due after hour 47 keeps its real time.
- **Catching up.** The later steps and the schedule come out the same in the background, with or without a worker, and no old figure shows meanwhile. test/long_ranking.mjs checks in Chromium that nothing holds its boards of 200 sites for a second.
- **What the claims take as given.** That's which spellings are one name, what counts as a dispatcher's work, which changes end a job, a job's hours, and telling one sending from the next.
- **Saving.** Tests cover the other fields of forms, that a change to a village leaves the teams alone, undo, files, older or unreadable saves, and that no id is given out twice.
- **The page.** No claim says what a view draws, or that a button calls the right rule. Page tests read the figures back against answers worked out by hand, including the example above. They also try two tabs, a frozen tab, a wrong clock and a phone's width.

## The rules
### These must always hold
- A site is live only if it has power and a working path to the main network.
- Each village's population counts once, even where towers overlap.
- Repaired sites that remain cut off are shown with the links that they're waiting for.
- Fuel never keeps a useful repair out of the ranking.
- A step promises only the signal that its listed trips and repairs would really give, and is charged for every trip.
- Once it has caught up, the ranking has the same steps and figures as if it had been made at once.
- The schedule promises only the signal that its work would give at its listed times.
- No team, sent or scheduled, ever has two jobs at once, and no job has two crews.
- A trip that no step asked for never moves other work, and is scheduled only if its site's trips add signal.
- Neither sending work nor updating its time changes who has signal now. An update changes only that one sending.
- Another board never replaces a dispatcher's own work without a question.

### Signal and fuel
- A site carries signal only once it's repaired. Its power is the grid or fuel, and its path is its own line, or any one unbroken link from a live site. A link runs one way.
- A generator burns fuel by the device's clock while its site is repaired, even if it's cut off or the page is closed. A delivery fills the tank. In a forecast, a damaged site starts to burn fuel when its repair ends.
- What goes dark next counts on no sent or planned work. The headline is the first outage that loses people, or else the first of all.
- A fuel reading, a sending or an update that's ahead of the clock counts as made now. In a file, it counts down from when that's opened. If the clock was set back, the page says so, and asks before it changes what's saved.

### The ranking
- A job is a repair, a link fix or a site's refueling, and its hours include travel. A step is one job, or a group that does more together.
- A step is worth the person-hours that it adds in the next 48 hours, sampled hourly, to the steps above it and the work under way. Its figures and its preview make the two suppositions above. Sent work counts from when it's expected, and a card that's put in Crew assigned without **Send** holds no team and counts as starting now.
- Steps are chosen one at a time, by their worth for each hour of work. Work at an unreachable site, or on a link with an unreachable end, comes last.
- A step *restores* people who'd have no signal in those hours, *reaches sooner* those who'd wait longer for it, and *keeps connected* those who'd have it just as soon but for fewer hours.
- A refueling job is considered whenever a tank would run dry before hour 48, however full it is, and is shown if it adds signal. Each of its trips arrives as the tank runs dry, or as soon after that as a truck could. Its work is the hours of all the trips that arrive before hour 48.
- A sent truck fills the tank when it's expected. If an update puts that after the tank runs dry, and another truck could get there first, the ranking offers a trip before it. The schedule gives that trip only to a truck that would be there first.
- A damaged site is left out if no chain of links leads to it, if its people are reached without it, or if it serves nobody. A village of no people doesn't count. For a site that serves nobody, the page says whether it's a relay that every chain to some other site passes through.
- The ranking and the schedule are worked out again at each change and each minute. The first ten steps come at once, and so do more on a board of up to 90 sites. The rest follow in the background, even if the network is down, and the page and the report say so. Meanwhile those steps keep their order, jobs and buttons but show no rank or figure, and the schedule places them on the board as it now stands.

### Teams and sending
- **Send** gives a free crew a repair or a link fix, or a free truck one trip. It refuses unreachable work, and crew work that's under way. A repair's card moves to Crew assigned. Several trucks may be on their way to one site.
- Sent work is due its hours after sending, so changing those hours moves it, unless its time has been updated. From its due time it's overdue.
- **Update time** makes a sending due from 1 minute to 72 hours from now, as often as needed. It takes whole hours and minutes, neither negative. Either may be blank, and 90 minutes is fine. It's refused once that sending has ended, even if the team has been sent to the same job again.
- Marking a job done frees its team. **Mark refueled** records one delivery, and ends the site's trip that's due first, whoever delivered. In a tie that's the one that left first, and then the truck that's listed first.
- **Recall** frees a team, and returns its repair to Assessed. A team is also freed if its card leaves Crew assigned, its link is unbroken or removed, its generator gives way to the grid, or its site is removed. Marking a site unreachable frees neither a truck that's on its way there nor a crew on one of its links. A team that's out can't be removed.

### The schedule
- After sent work, it places every ready step in ranking order, even those behind **Rank more**. A step's jobs go in their listed order, with fuel last. Nothing that's placed is moved for a later job, and a tie goes to the team that's listed first.
- A repair or a link fix goes to the crew that's free first, starting then.
- A trip holds a truck for its hours, until it arrives. It takes the latest free slot that arrives by the time the tank runs dry, or else the earliest after that, and says how long the tank is dry. It never goes to a full tank, or before the trip ahead of it. The next is due as the tank runs out again, until hour 48.
- A step's trips are scheduled only if their site could bring someone signal, itself or through the sites that it feeds. That supposes fuel everywhere, and all the crew work that's listed to end before hour 48. A village that other towers reach counts, but one of no people doesn't. Nor does a link into a site with its own line, or back to a site that the signal has to come through. Sent trips always stay.
- Then each reachable generator site that no ready step refuels is offered trips in the trucks' free time, and keeps those that fit. Sites go soonest dry first, and then in the board's order. That time counts on a sent truck, unless the tank runs dry before it comes and another could get there first.
- "Doesn't fit" lists the crew work that can't start before hour 48, and a step's trips that can't arrive before it. It never has trips that no step asked for, or that couldn't bring anyone signal.
- Its person-hours are what its work adds to doing nothing, sampled hourly. They include repairs that were assigned without **Send**, which it lists with their share. With teams, the chart and the map's forecast follow the schedule.

### The board and its saves
- No name is blank. No two sites, two villages or two teams have names that differ only in case, accents, spaces or invisible characters. A village has no town, so its name has to tell it apart.
- A site can't link to itself, to a missing site or twice to one site. It can't serve a missing village, or list one twice.
- A file that breaks those rules, or those for teams, is refused with the reason.
- A board counts as a dispatcher's work unless it's empty or is the untouched example. Teams count, and so does a save that can't be read.
- Undo takes back a change, and even brings back a replaced board. It ends when the page is closed or reloaded, or another tab makes a change. The old board is then gone for good, unless it was downloaded.
- With several tabs open, a form saves only the fields, links and villages that were changed in it. It can't be saved once what it edits has been removed, or the board has been replaced.

### Older saves
- A board from before there were teams opens with none, and an older copy of the example counts as work.
- A save with faulty names, links or villages is mended as it's read. Villages with one name become one, with the largest of their populations. A site with another's name gets "(duplicate)" after it, and faulty links are dropped. A notice names each change, with the populations that the villages had, until a change is saved.
- A save whose next id is negative or over 10^15 is renumbered, so that it still takes new sites and villages.
- If a save can't be read, or its teams break the rules, the page shows the example, and a notice downloads the saved text exactly. A change to that example is saved with no question, so from then on the **⋯** menu downloads the text.

### Limits
- A board is one province, of up to about 200 sites, and has at most 40 teams. Long chains of sites, and sites with many links, rank more slowly. One chain of all 200 can hold the page for over a second.
- The ranking is advice. It tries single jobs, the cheapest routes to each site and bundles of those, so a better grouping or schedule may exist. Neither knows how far apart the sites are.
- Sites that no step refuels are tried one at a time, so those that only help together may be missed.
- A dry spell that falls between two hourly samples may get no trip.
- An overdue team is expected in an hour, however late it is. "Tank dry for" counts from now, and not from when the tank ran dry.
- Retyping the fuel that a form opened with isn't a new reading.
- The device's clock is trusted.
- Undo goes back only 100 changes, and a reload may drop an open form.
- A frozen tab's button can move a card that another tab has moved meanwhile.
- Stet's pages are experimental, and have been tried mostly in Chromium.

## For programmers
The rules are in site/src/rules, the state is in site/src, and the views are in site/src/views. Keep the claims' definitions and the slow models (replay.tests and schedule_model.tests) apart from the code that they check.

The saved board is read through drafts.stet, mending.stet, names.stet and teams.stet. After a change to their code, `stet check` spends a few minutes comparing it with saved/, and may ask for a `stet accept`.

Of Stet's parts, the page uses the look, icons, sortable, data_table, zoomable, undo, uploads, dialog, toasts, tabs, menus, tooltips, shortcuts and MultiSelect. It leaves out tree_view, since a site can have several sources, and panes, since the two columns have to stack on a phone and the page scrolls as a whole. Stet has no part for charts, so the chart and the map are plain SVG, and the schedule's bars are plain boxes.
