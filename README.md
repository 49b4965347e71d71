# Tower Restoration Board

After a typhoon, a carrier can repair a tower and still have no signal, because the tower that feeds it is down. This page works out which sites are really live and which go dark next, ranks repairs and fuel trips by the service that they'd add, and schedules them for the crews and trucks that there are. It has no server, and keeps the board in the browser.

It's written in Stet, whose pages are experimental and have been tried mostly in Chromium.

    stet run --watch    # serves it at http://127.0.0.1:8080, with Node 22.15 or later
    stet release        # writes the site to site/dist

## What the owner has decided
- A board is one province, of up to about 200 sites. At that size, ranking should take about as long as it did when it planned one trip to a site.
- Villages get no town. The name tells them apart.
- The device's clock is trusted. The question before changing fuel readings stands.
- A reload may drop an open form.
- The ranking's measure, one-way links, fuel that burns only at repaired sites and unreachable work coming last all stand.
- The schedule's person-hours include a card that was put in Crew assigned without **Send**. The tab lists such repairs, and gives their share.
- The ranking gives sent work that's expected after hour 47 the last hour, like any long job. The schedule never does this.
- Marking a site unreachable frees neither a truck that's on its way there nor a crew on one of its links. **Recall** does.
- If a truck's updated time is after the tank runs dry, and another could get there first, that one is offered and scheduled.

These limits stand:
- An overdue team is expected in an hour, however late it is. "Tank dry for" counts from now, and not from when the tank ran dry.
- **Mark refueled** ends the trip that's due first, whoever delivered.
- A dry spell that falls between two hourly samples may get no trip.
- A frozen tab's button can move a card that another tab has moved meanwhile.
- Retyping the fuel that a form opened with isn't a new reading.
- Long chains of sites rank more slowly.

These must always hold:
- Fuel never keeps a useful repair out of the ranking.
- A step promises only the signal that its listed trips and repairs would really give, and is charged for every trip.
- Another board never replaces a dispatcher's own work without a question.
- No team, sent or scheduled, ever has two jobs at once, and no job has two crews.
- The schedule promises only the signal that its work would give at its listed times.
- Sending work never changes who has signal now.
- Updating a time changes only that one sending, and never who has signal now.
- A trip that no step asked for never moves other work, and is scheduled only if its site's trips add signal.
- Once it has caught up, the ranking has the same steps and figures as if it had been made at once.
- A board with no updated time gives the same answers as it did before times could be updated, apart from which trips the schedule adds or leaves out, and what follows from that.

## Using it
It opens on a made-up storm on Catanduanes. **Start your own board** clears that.

- **Add site** takes a site's links, villages and generator hours. Click a tower, or a card's name, to change them.
- **Site cards** go through unreachable, assessed, crew assigned and repaired, by dragging or by their buttons. A site that was never damaged goes under Repaired.
- **Network** shows where signal flows, what goes dark next, and what each repaired site is waiting for. Drag along the chart to look up to two days ahead. The map follows the window's size, unless you've zoomed or moved it.
- **What to do next** is the ranking. A refueling job says how many trips it takes, when the first must leave and how often the others follow. The eye on a step previews it on the map.
- **Schedule** is where crews and fuel trucks are added, and shows each one's next 48 hours as bars with clock times. Click a team's name to rename or remove it.
- **Send**, on a job or a card, records that a team has left. **Send now** in the schedule gives a team its next job. Sent work is at the top of the ranking, with its countdown, **Update time** and **Recall**.
- **Villages** lists who has signal, and from where.
- The **⋯** menu copies a situation report, and downloads or opens a board for a change of shift.

## The rules
From the brief:
- A site is live only if it has power and a working path to the main network. Here that means it's repaired, is on the grid or has fuel, and has either its own line or an unbroken link from a live site.
- Each village's population counts once, even where towers overlap.
- Repaired sites that remain cut off are shown with the links that they're waiting for.

Where the brief is silent:
- A link runs one way, and can itself be broken. Any one working link is enough.
- A generator burns fuel by the device's clock while its site is repaired, even if it's cut off or the page is closed. Refueling fills the tank. Hours of repair count down only once a crew has been sent.
- A job's hours include travel. That goes for a repair, a link fix and a fuel trip.
- "Next to go dark" headlines the first outage that loses people, or else the first of all.
- A fuel reading that's ahead of this device's clock counts as made now, so the tank never seems to last longer than what's in it. In a file, it counts down from when that's opened. If the clock was set back, the page says so, and asks before it changes the saved readings.
- A job is worth the person-hours of signal that it adds in the next 48 hours, sampled once an hour, from when it would finish if it started now. Steps are chosen one at a time, by that worth for each hour of work. A job that would finish later is given the last hour, so that it's still ranked. So is a trip that's longer than the 48 hours.
- A step is credited only with what it adds to the steps above it, and to the work under way.
- A step *restores* people who'd have no signal in those hours, *reaches sooner* those who'd wait longer for it, and *keeps connected* those who'd have it just as soon but for fewer hours.
- A damaged site is left out of the ranking if no chain of links leads to it, if its people are reached without it, or if it serves nobody. A village of no people doesn't count. For a site that serves nobody, the page says whether another needs it as a relay, which means that every chain to that one passes through it.
- The first ten steps are ranked at once, and so are more on a board of up to 90 sites. Any others that **Rank more** has shown are ranked again in the background after each change and each minute. Meanwhile the page and the report say so, and those steps show their jobs and buttons, but no rank or figure.
- Work at an unreachable site, or on a link with an unreachable end, comes after all other work.
- Refueling a site is one job, which holds every trip that keeps its generator running for the 48 hours. It's offered whenever the tank would run dry before hour 48, however full it is. At a site that isn't repaired, fuel starts to burn when the repair would finish if it started now.
- The first trip arrives just as the tank runs dry, or after the trip's hours if that's later. Each fills the tank, as a sent one does, and the next arrives as that runs out. The job's hours of work are the trips that arrive before hour 48, times the hours of one trip.
- **Mark refueled** records one delivery, and the job is then worked out afresh. Who has signal now, and what goes dark next, count on no planned trip.
- Two villages, or two sites, can't have names that differ only in case, accents, spaces or invisible characters, and no name is blank.
- A site can't link to itself, to a missing site or twice to one site. It can't serve a missing village, or list one twice.
- A file that breaks those last two rules is refused, with the reason. A board that an earlier version let in and saved is mended as it's read. Villages with one name become one, with the largest of their populations. A site with another's name gets "(duplicate)" after it, and faulty links are dropped. A notice names each village and site that was changed, with the populations that the villages had, until a change is saved.
- An empty board, the example or a sound file replaces the board only after a question, unless that's empty or is the untouched example. A save that can't be read gets the question too.
- Undo brings a replaced board back, but only until the page is closed or reloaded. A change in another tab also ends Undo, and it goes back only 100 changes. The old board is then gone for good, unless it was downloaded.
- The notice about a save that can't be read downloads its text exactly. A change to the example that's shown meanwhile is saved with no question, so from then on the **⋯** menu downloads that text.
- A saved board whose next id is negative or over 10^15 is renumbered as it's read, so it and the boards after it always take new sites and villages.
- With several tabs open, a form saves only the fields, links and villages that were changed in it. It can't be saved once its site or village has been removed, or the board has been replaced.

Teams and sending:
- A board has up to 40 teams, each a crew or a fuel truck. They follow the sites' rules for names, saving, undo and files, and count as a dispatcher's work. An older board opens with none, and an older copy of the example counts as work. A file whose teams break these rules is refused, and such a save is treated as one that can't be read.
- **Send** gives a free crew a repair or a link fix, or a free truck one trip. It refuses unreachable work, and crew work that's under way. A repair's card moves to Crew assigned. Several trucks may be on their way to one site.
- Sent work is due its hours after sending, so changing those hours moves it, unless its time has been updated. From its due time it's overdue, and expected an hour from now. A time of sending or of an update that's ahead of the clock is treated as such a fuel reading is.
- **Update time** makes one sending due from 1 minute to 72 hours from now, as often as needed. It takes whole hours and minutes, neither negative. Either may be blank, and 90 minutes is fine. The time of sending, the site's and the link's hours, and the team's next sending aren't affected.
- An update is refused once its sending has ended, even if the team has been sent to the same job again.
- Marking a job done frees its team, and **Mark refueled** ends the site's trip that's due first, or longest overdue. In a tie that's the one that left first, and within one minute the truck that's listed first. **Recall** frees the team, and returns a repair to Assessed. A team is also freed if its card leaves Crew assigned, its link is unbroken or removed, its generator gives way to the grid, or its site is removed. A team that's out can't be removed.
- A card that's put in Crew assigned without **Send** holds no team, and counts as starting now.
- The ranking counts on sent work at its expected time, or in the last hour if that's later. A sent trip fills the tank on arrival, so the refueling job holds only later trips, unless an update has made it so late that the tank runs dry and another truck could get there first. Then the job has the trips before it too. What goes dark next counts on none of it.

The schedule:
- After sent work, it places every ready step in ranking order, even those behind **Rank more**. A step's jobs go in their listed order, with fuel last. Nothing that's placed is moved for a later job, and a tie goes to the team that's listed first.
- A repair or a link fix goes to the crew that's free first, starting then.
- A trip holds a truck for its hours, until it arrives. It takes the latest free slot that arrives by the time the tank runs dry, or else the earliest after that, and says how long the tank is dry. It has to add fuel, so it comes after the trip before it, and never to a full tank. The next is due as the tank runs out again, until hour 48.
- If the tank runs dry before a sent truck is expected, another is scheduled only if it would get there first.
- At a damaged site, fuel starts to burn when the scheduled repair ends.
- A step's trips are scheduled only if their site could bring someone signal, itself or through the sites that it feeds. That's judged with fuel everywhere, and with all the crew work that's listed to end before hour 48, whether it's sent, scheduled or assigned by hand. Trips that are left out this way aren't under "Doesn't fit", and sent ones stay.
- There, a village of no people doesn't count, but one that other towers reach does. A link into a site with its own line doesn't count, and nor does one back to a site that the signal has to come through.
- After the steps, it takes each generator site that no ready step refuels and that can be reached, soonest dry first, with ties in the board's order. The site gets trips by the same rules, in the trucks' free time, if those that fit add person-hours to the schedule so far. They can be sent like any other, and are never under "Doesn't fit".
- Those sites are tried once each, one at a time, so **sites that only help together may be missed**. "Soonest dry" counts from a damaged site's scheduled repair, and counts on a sent truck unless it's so late that another could get there first.
- Crew work that can't start before hour 48, and needed trips that can't arrive before it, are listed under "Doesn't fit".
- Its person-hours are what its work adds to doing nothing, sampled once an hour. Nothing counts before it ends, even in the last hour.
- With teams, the chart and the map's forecast follow the schedule. A step's own figures and its preview still suppose that it starts now.
- The steps behind **Rank more** are ranked in the background, and the page and the report say so meanwhile. Until then those jobs keep their last order, and are placed on the board as it now stands.

The ranking is advice. It tries single jobs, the cheapest routes to each site and bundles of those, so a better grouping may exist. Its figures don't depend on how many crews there are, and neither it nor the schedule knows how far apart the sites are. The schedule follows the ranking, so a better one may exist too.

Both are worked out again at each change and each minute. The later steps are ranked in a worker, or between events if the network is down and the worker can't be loaded.

On eight boards of 200 sites in Chromium, with up to 40 teams, a passing minute held the page for under 0.2 s, however many steps were showing. So did each change, on the three where those were timed. With one hub and 199 steps, or on a tree, the later steps caught up in about a second or less. With four links to a site they took 9 s. On one chain of all 200, the first ten steps alone held the page for 1.5 s here, and for 13 s in a review.

## What's proved, and what's tested
These are proved for every board, though not that the page never hangs or stops with an error. The code is in site/src/rules, where liveness.stet has the definitions that the claims use.

What's proved about the ranking and its fuel trips rests on two suppositions. The schedule's times and figures use neither.
- Every job can start now, however few crews and trucks there are.
- Work that needs more than 47 hours from now, sent or not, ends at hour 47. So that last hour's signal may be promised too soon.

**The board**
- However it was made, typed in or read from a file, no id or name is on it twice, and its links and villages keep the rules above. Which spellings count as one name is only tested.
- A new site or village is accepted exactly when its name is free and isn't blank, and so is an edit of one that's on the board. Adding, editing, changing a stage, refueling and mending a link change just the site or village that they name, and the teams whose jobs they end. Removing one leaves all the others, and takes from them only its own link or listing. That a change to a village leaves the teams alone is neither proved nor tested.
- Renumbering a saved board leaves it plenty of ids for new sites and villages. One that already had plenty is left as it was.
- Another board never replaces one with work in it without a yes to "Replace this board?". What counts as work is only tested. Undo and Redo don't ask.
- A site's form changes its stage, its own line, a village, a link or whether that link is broken only if that was changed in the form. For its other fields, and for a village's form, that's only tested.

**Teams and sending**
- However it was made, a board has at most 40 teams, no two with one id or name. A team that's out is on one job of its kind that hasn't ended, and no job has two crews.
- A new team is accepted exactly when there's room, and its name is free and isn't blank. A team's new name only has to be free and not blank. Removing a team is refused exactly when it's out.
- **Send** is accepted exactly for a free team of the right kind, and work that's there to do, can be reached and, if it's a crew's, isn't under way. It changes only that team and a repair's card, and never which sites are live.
- **Recall** frees just that team, and returns its repair to Assessed. **Mark refueled** frees just the truck that's due first at that site, with ties settled as above. Changing a stage, mending a link, and editing or removing a site free just the teams whose jobs have ended. Which changes end a job is only tested.
- A typed time is accepted exactly when it's from 1 minute to 72 hours, with neither field negative.
- **Update time** is accepted exactly when the team is still on the sending that the form was opened for. Telling one sending from the next is only tested.
- An update changes only that sending's time, and never which sites are live. The team's next sending starts with no update. That an update survives undo and files is only tested.
- Sent work is due at its updated time, or else its hours after sending. No clock puts it further off than the time that was typed, or than those hours. Looking up a job's hours is only tested.
- The ranking expects all sent work at its due time, or in an hour once it's overdue.

**The schedule**
- No team has two jobs at once, or one that's not of its kind, and no job has two crews.
- A sent job holds its team until it's due, or for another hour once it's overdue. For a job that's due after hour 47, that it keeps its real time is only tested.
- All else that a team is given is work that could be sent, with its real hours. Crew work starts before hour 48, and trips arrive before it. This holds while the schedule is catching up too.
- Its forecast counts on exactly the work that it lists, each job from the minute that it's listed to end.
- Offering trips to a site that no step refuels moves no other work, and adds nothing to "Doesn't fit". They're kept only if they add person-hours to the work that's listed so far, which is checked on every call with the proved forecast.
- Those would hold even if no new work were scheduled. The rest is only tested, against a slow model that tries every minute: that every ready step is placed, which steps' trips are left out, which other sites are offered trips and in what order, which team and time each job gets, when another truck covers for a late one, how long a tank is dry, what doesn't fit and which repairs have no team.

**Fuel**
- A running generator gives power for exactly the minutes of fuel that it had at its last reading, counted from that reading's time, and one that isn't running burns none. No clock can make the fuel more than that reading. The forecast, the outages and the ranking share one reading, which is never in the future.
- Moving a card to another stage neither adds fuel nor loses any. Nor does saving a form whose power is as it was when the form opened, even if the same fuel was typed again. If its stage is as it was too, the fuel stays the same at every other moment, so a wrong clock can't spoil it.
- Fuel that differs from the number that the form opened with is saved to the minute.
- The ranking's refueling job has a trip arrive each time that the tank would be dry, and at no other time, from when a truck could get there until hour 48. It allows for the trucks that have been sent, and is charged for each of its own trips.
- The ranking considers that job exactly when it has a trip. It shows it only if it adds signal, so a tank can run dry with no step for it.
- Unless a truck to that site has had its time updated, the job's trips begin once the sent trucks' fuel is gone, and are a tank apart.
- If all of those trips are made, a repaired site has power in every hour from when a truck could get there, however late the sent ones are. That the ranking then finds every useful repair is only tested.

**Who has signal**
- The sites counted as live now are exactly those with a chain of repaired, powered sites and unbroken links to the main network. So a ring can't feed itself, and planned work never counts as done.
- The same goes for each of the 48 hours, on the board as it would be if the chosen jobs were marked done on time, with fuel coming only by their listed trips and the sent ones. With no jobs, an hour's forecast is what the board will show when that hour comes, unless a saved reading is still ahead of the clock.
- The number of people with signal is the sum of the villages that a live site serves, each once, and is never more than the whole population. Person-hours are each village's people times its hours of signal.

**What goes dark, and what's waiting**
- Every site that will go dark is listed in an outage, at the exact moment, and no other is. Outages come soonest first. Each says rightly which sites run out of fuel, which are cut off and how many people lose signal. The headline is the first that loses people, or else the first.
- The list of waiting sites has every site that's repaired but dark, once, and no other. Each needs fuel exactly if it has no power, needs signal exactly if none reaches it, and needs at least one of them. One that needs signal comes with all of its links, none of which is bringing any.

**The ranking**
- These hold for the board and the minute that a ranking was made for, whether it was made at once or in batches. That the page shows no figure from an older one is only tested.
- A step's person-hours, and the people that it restores, reaches sooner or keeps connected, are what it adds to the steps above it and to the work under way. So the steps add up to just what doing them all would give.
- No job is ranked twice, or while a crew is on it. Each is work that its site needs, with its real hours. No step that's shown as ready comes after one that has to wait.
- Once there's no **Rank more**, no single job is left out that would add signal to the steps listed. Each damaged site that has no crew and no step is then under "Not ranked".
- Finding the jobs that only help together, and choosing the best step, aren't proved. Nor are the quick sums that this search uses, but no figure on the page comes from those.

These are checked on every call, and not proved: each step adds some service, a step that's shown as ready has no blocked job, and the device's clock is before about the year 17,800.

All the rest is only tested.
- The order of the steps, and the grouping. On generated boards, the steps add up to all that the offered jobs could restore, reach everyone whom grid power would once there's been time for the work, and each scores at least as well as any single job that could be started.
- That a ranking which is made in batches is the same as one that's made at once, and that the steps behind **Rank more** reach the schedule in its order. Ranking them for the schedule without a worker was only tried by hand.
- That nothing holds a board of 200 sites for a second. test/long_ranking.mjs times the built page in Chromium, with every step showing, and with and without a worker.
- Which earlier jobs a step counts on, and the reason that's given for a site that's left out. On generated boards, each reason is true of its site, and skipping them all leaves nobody without signal.
- That a board with no updated time gives its old answers, apart from the schedule's trips. The older tests still expect theirs, and the ranking, the schedule and **Mark refueled** were compared once with the last build's in 13,500 generated cases.
- That an id is never given out again after an undo or a new board, and that a board's new ids change nothing else.
- Mending an old board and the notice of it, downloading a save that can't be read, and the page's refusal of a faulty file.
- That each button calls the right rule, with the right time. No claim says what a view draws. Page tests read back the figures, cards, map, chart, schedule, lists and report against answers worked out by hand. They also cover forms, names, undo, files, a clock that's behind, two tabs at once, a tab that was frozen, what ends Undo, a phone's width, and the size of the map's names on it and after the window's size changes.

Beside its proof, every hour of the forecast is compared on generated boards with a slow model that really does the jobs, minute by minute, and counts its trips. So is the schedule's. The search's quick sums are compared with the proved ones.

The saved board is read through drafts.stet, mending.stet, names.stet and teams.stet. After a change to their code, `stet check` spends a few minutes comparing it with saved/, and may ask for a `stet accept`.

## Stet's parts
It uses the look, icons, sortable, data_table, zoomable, undo, uploads, dialog, toasts, tabs, menus, tooltips, shortcuts and MultiSelect. It leaves out tree_view, since a site can have several sources, and panes, since the two columns have to stack on a phone and the page scrolls as a whole. Stet has no part for charts, so the chart and the map are plain SVG, and the schedule's bars are plain boxes.
