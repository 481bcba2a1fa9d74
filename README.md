# Away Match Bus Caravan

A supporters' club is taking twelve buses overnight from Belo Horizonte to a match in São Paulo. They
have to be at Mairiporã, outside the city, when their escort leaves. This page lets the trip's
organizer, called "she" below, rehearse that night. She spreads the drivers' rests over the roadside
stops, breaks a bus down to see how its fans would be rescued, and prints a sheet for each bus's captain.

The page has no server, and saves the rehearsal in the browser. It's written in Stet, whose pages are
experimental. To open it, run this and go to http://127.0.0.1:8080.

    stet run --watch

## Rehearsing a night

A fresh page has 444 made-up passengers. The first bus leaves at 21:40, and the escort at 08:00.

1. Press **Set up**, and paste these rows. The preview says "6 passengers in 3 families".

   ```
   Name;Family;Bus
   Ana;Silva;6
   Caio;Silva;
   Davi;Lima;2
   Elisa;Lima;
   Rui;Lima;
   Bruno;;7
   ```

2. Press **Apply**. The headline is "2 buses will miss the 08:00 escort". The fans on time are "3 of 6",
   the last bus is in at 08:06, and there are 13 overflows, which are rests at a stop with no bay free.
3. Press **Stagger the rests**, which also sends the slowest buses first. Now there are no overflows,
   "6 of 6" are on time, and the last bus is in at 06:57.
4. Drag the clock to 22:40, pick Bus 6 on the road, and press **Break it down**. The headline is "2 fans
   are stranded". The page proposes that "Bus 10 takes 2 at km 62, by 22:51", and says "Everyone makes the
   escort. The last bus is in at 07:08."
5. Press **Send this rescue**. The panel says "Help is on the way", and "6 of 6" are on time again.
6. Press **Print bus sheets**. There are 12 sheets, with 6 boxes to tick. Bus 6's says "Broke down at
   km 62", and Bus 10's says "Pick up 2 at km 62, by 22:51: Silva family (2)".

She can also **Play** the night, or hold a bus for 15 minutes. **Set up** changes the hours and the
tickets sold, and opens a CSV file. The tabs under the road give each bus's latest safe departure from
each stop, a chart of the bays, and where every passenger is. Pressing a departure adds or drops a rest
there. The Passengers tab has **Download the list**, and **Add a relative**, which sells a late ticket.
Each hold, breakdown, change of plan and rescue is an *event* in the night's log.

## What is proved, and what is only tested

The proofs cover every minute of any rehearsal on the simulated road, where a bus keeps its speed and a
full stop only makes a rest longer. They take as given the table of towns, and the code that says where
a bus is, what it's doing and how many seats it has spare. They don't rule out a panic or a hang.

### The rules in SPEC.md

| Rule | Proved | Only tested |
|-|-|-|
| Every passenger is on one bus or at one known stop. | Every minute has all the families that set out. Each has exactly one place, which is a stop or a bus that exists. | Every made-up ticket becomes a passenger. |
| No bus is overfilled. | No bus has more people than seats, counting those that it has promised to pick up. | A bus has 44 seats. |
| A transfer never splits a family. | Passengers have no place apart from their family's, and no family changes size during the night. | |
| No plan skips a driver's rest. | Whatever its orders, no bus moves for over 4 hours without standing still for 30 minutes on end. The forecast that times a plan never has a bus in sooner than its driving and its rests allow. | A hold or a pickup doesn't count as that rest. Each rest is taken at the right stop. |

### The other rules

| Rule | Proved | Only tested |
|-|-|-|
| The latest safe departure is safe. | A bus that leaves by then makes the escort, whatever happens to the others, unless she later holds it, breaks it down, changes its plan or sends it on a rescue. | A minute later isn't safe. |
| A stop has only so many bays. | No stop has more buses in its bays than it has bays. A bus only overflows if working buses have them all. | The first to come get the bays, and an overflow takes an hour. |
| The forecast's times are the night's. | An arrival is the first minute that the bus is in. Each departure is the minute that it pulls out, with the latest safe one as worked out then. Each fan is counted once, and is on time just when their bus is working and in by the escort. Only a bus that ends the night with somebody on it is counted as late. | The times of reaching stops and ending rests agree with a timetable that's worked out another way. The other figures are right. |
| Only the stranded move. | A family only leaves a stop or a broken bus, for a place that's level with it or under 1½ km ahead. A bus can be sent for a family that needs a ride just when it's under way, has the seats and hasn't gone by. No family is still waiting for that bus when the night ends, though they're stranded again if it breaks down. | A proposed rescue seats everyone, and gets them to the meeting point. |
| The escort comes before the cost of a relief bus. | Of the plans that the search compares, within the limit on relief buses, the proposal has the fewest fans late by the search's own count, and then the fewest relief buses. Neither of her other choices has fewer late. It only hires more than *Use spare seats first* if that gets more fans in on time. | The search counts the late as the forecast does, and knows how many relief buses are left. No other bus would do better for a single stranded family. The panel shows and sends the rescue that she chose. |
| A list is taken whole or not at all. | If a list is taken, each row that was read is exactly one passenger, booked with their whole family on any bus that one of them names. The seating overfills no bus, and each booking sets out whole, on its bus. The passengers' rows are called faulty just when one has a blank name, a bad bus or a second bus for its family, or was marked as misread. | The text is read into the right rows, and misread ones are marked, so no proof says that every line becomes a passenger. Families are matched, named and seated as described below, and faults name the right rows. A sound list that fits is taken, a refused one changes nothing, and a download loads back the same. |
| A new list's preview says who would lose their seat. | Each name and family is counted as missing just as many times as her list has it more often than the new one. | The names are gathered, matched, ordered and shown as described below. |
| A late ticket adds one passenger, drops no event and moves nobody else. | The family that she chose gains the newcomer as its last member, on the same bus. Every other booking, the hours and the events stay as they were. A new family name isn't empty or another family's. That nobody moves is checked on every sale, by playing the night with and without the newcomer. That check catches any family that's in another place, or waiting for another bus, at any minute. | The check plays all of her events. A ticket with a name is sold whenever there's a seat all night, and a refusal gives the right reason. No bus's times change, even in the forecasts for earlier minutes. The page passes the family that she pressed. |
| The sheets have one box for each passenger. | Each family is listed once, for the bus or the stop where it is at that minute. | The page draws a box for each member, and the stops and pickups. It prints in black on white, with 44 passengers on a page. |
| No sheet invites cutting a rest. | No latest safe departure on a sheet is earlier than the end of the rest beside it. | That end is when the bus stops resting, and the forecast departure is no earlier. Every other safe time is given. |

Whatever isn't called proved here is only tested. That includes the searches for rests and rescuers,
which events the page plays, whether each takes effect at all, and everything that it draws.

Three things are checked as the page runs. A rehearsal is checked against its limits whenever it's read
or added to, and a list against the seats whenever it's made or read. The rescue search panics if the
trip refuses one of its transfers.

## How it behaves

### On the road

- A bus has one driver. With no plan, the driver rests at the last stop within reach.
- A rest takes 30 minutes, or 60 if no bay is free when the bus pulls in. A pickup takes 8.
- "Safe" allows for every later rest overflowing, so a bus can leave later than is safe and still be forecast on time. A bus that arrives in the escort's own minute is on time.
- The forecast uses only what has happened by the minute on the clock.
- Staggering counts late fans, and not late buses.
- All twelve buses go. One that ends the night empty doesn't count in the headline, a rescue's forecast, "Last bus in" or "First to last", though it takes a bay and its overflows count.

### Breakdowns and rescues

- Fans stay on a bus that breaks down on the road, and get off one that breaks down at a stop. A broken bus gives up its bay, and no bus turns back.
- An empty bus can make a rescue. If it breaks down, the page speaks of no rescue.
- A relief bus is hired from the last town, and leaves it after 45 minutes. One rescue may use both relief buses and spare seats.
- When a bus is hired only to keep fans on time, the panel says how many would be late without it, and offers *Use spare seats first*, which only hires if somebody doesn't fit.
- That choice and *Use only relief buses* exclude each other. Any change to the rehearsal clears her choice, including Undo, Redo and another tab's change, but moving the clock keeps it. At a minute when it isn't on offer, she gets the proposal.

### Starting over, and Undo

- The night starts over, with no events, when she presses *Start over*, or applies another number of tickets, *Use made-up passengers* or a list, even the one that's in use.
- A change made in the past drops the events after it.
- The page doesn't ask before it drops events, but a notice says how many went, if any did.
- A change can be undone until the page is reloaded, or another tab changes the rehearsal. Undo and Redo pause the clock at the minute that they restore. With nothing to undo or redo, their keys do nothing.
- Her list, with its late tickets, survives a reload, *Start over* and new hours.

### The passenger list

- The first row that isn't blank names the columns, in any order or case: name, family and bus, or nome, família and ônibus, with or without the accents. Only name is required. If two columns have one meaning, the first counts.
- Cells are separated by commas, semicolons or tabs, whichever finds the most of those columns. Ties go to the tab and then the semicolon, so in a list of one column a comma or a semicolon is part of a name.
- Cells may be quoted. Blank rows, a byte order mark and spaces around a cell are ignored.
- Each row under the headings is one passenger, even if names repeat. Rows with the same family, ignoring case, are one family, spelled as in its first row. A blank family travels alone. The bus is 1 to 12, or blank.
- Families that name no bus are seated largest first, each on the bus with the most free seats. Ties go by the list's order, and to the lowest bus.
- A row is misread if it has a tab inside its name, or anything but blanks beyond the heading row's last cell, which may itself be blank.
- Two ditto marks (`"`) read as the quotes around one cell, and would swallow the rows between them. So a row is also misread if a cell of several lines starts in it, and that cell is a name, family or bus, or holds the separator, or begins with a line break and ends with another, a tab or a space.
- The page shows every faulty row, numbered as in a spreadsheet. A row with only a phone number has a blank name. Reading stops at a row whose quotes can't be made out.
- A list is also refused if it isn't UTF-8, or has no name column, no passengers, more than the 528 seats, over 44 booked on one bus, or a family that can't be seated.
- While her own list is in use, a sound list's preview counts the passengers that it lacks, and names the first ten with their families, in her list's order. They're matched ignoring case, so any other correction counts as a missing passenger. She can still apply it.
- The download gives everybody's booked bus. It has semicolons, and is UTF-8 with a byte order mark, as a spreadsheet in Brazil expects. A cell that a spreadsheet would run or change gets a ' in front, which loading takes off.
- So that a download loads back, a late ticket or a saved list gets a space for any tab in a name, and for any line break in a name or a family.

### Late tickets

- The newcomer counts as having been on the list from the start. A sale leaves the clock at its minute, and is one step for Undo. With their first late ticket, the made-up passengers become her own list.
- The name can't be blank, and may repeat another. A lone fan with no family name is asked for one, which is compared with the other families' ignoring case. Spaces around either are ignored.
- A ticket is refused if the family's booked bus is full, or if one more would cost anybody their seat in a rescue that she has sent, even one that's later than the clock. The page names the bus and the rescue's time, and never reseats anyone to make room.
- It's also refused if another tab has changed that family since she opened the form.
- A refusal keeps what she typed. Neither it nor Cancel changes anything.

### The sheets

- Each bus's sheet, a relief bus's too, starts a new A4 page, and shows the minute on the clock. It has everybody aboard, the pickups to come and the stops that the bus has yet to leave, including one that it leaves in that minute.
- Lone fans share one heading, and fans standing at stops go on one last sheet. A pickup's time is when the fans are aboard.
- Where a latest safe departure would cut a rest short, with a bay or without, the sheet says "Rest first", though the Safe departures tab still gives the time. Every sheet that lists a rest says "Never cut a rest short, even if the bus is late."

## Limits

**The road and the searches**

- The towns are real, but the distances are rounded, and the bays and speeds are made up. The route can't be edited on the page.
- Both searches can miss a better plan. So more fans may be late than need be, or a relief bus may be hired when a tighter packing would have seated everyone.
- Once the escort has left, the rescue search counts fans who arrived in time as late. That hasn't been seen to show on the page.

**A night's size**

- A night has at most 500 changes and 50 relief buses, so that it opens in seconds. The page refuses one more, so stranded fans may get no rescue until she undoes something or winds back.
- No bus is hired to save time if it would pass that limit, and *Use only relief buses* is disabled if it would.
- A saved rehearsal gives way to a fresh one, with a notice, if it's damaged or over those limits. So does one that has a list that the buses can't carry, has events out of order or past three days, or orders a bus to wait over a day or rest at more than 8 stops.

**The clock**

- Events move with the starting hour. If the first bus leaves an hour earlier, a breakdown at 22:40 becomes one at 21:40.
- Times have no day, so a bus that's held for a day or more can show an hour that looks on time.
- Sending a rescue at the clock's end can move the clock on, if the escort was moved earlier.

**Lists.** Some mistakes get no warning, so the preview's totals are worth a look.

- A heading that isn't recognized, such as `Nº do ônibus`, is ignored with its column, without a word.
- Inner spaces, apostrophes and accents tell families apart, so D'Ávila and D’Ávila may ride different buses. Lone fans whose family is "-" become one family.
- A footer or a repeated heading gets a seat, unless it has another fault, such as "Ônibus" for its bus.
- An unquoted separator shifts a row's cells if its last ones are blank or left off. Under `Nome,Endereço,Família`, `Ana,Rua A, 10,` is of the family "10".
- A row with commas or semicolons, under a list with another separator, is all one cell, which may be taken for a name. A tab in a family is kept.
- In an ignored column, a quote that ends one row and a later one that touches a word, as in `Bia"`, read as a note of several lines if no separator comes between. That can lose a fan.
- A ditto mark never means "the same as above". Two side by side read as one cell, so that fan has a seat, but may lose their family or bus.
- The seating can refuse a nearly full list that would fit if it were packed another way.
- Closing Set up, even by a click beside it, discards a pasted list without asking.
- A file with a million blank rows, as a spreadsheet may save, is read rightly, but freezes Set up for most of a minute, and then for seconds at each key.

**Paper**

- A lone fan's family is added to their name unless the name ends with exactly that, so a box can read "Maria Silva Santos Silva".
- A sheet runs on to another page if very many fans are at stops, or if a full bus has names too long for half a page's width.

## The code

    stet prove
    stet test --scripts    # some tests need Chromium, and test/print.py prints the sheets from it

site/src/rules/ has the rules and their claims, with no vars or views. Start with bus.stet,
manifest.stet and rehearsal.stet.

| For | Read |
|-|-|
| The caravan at one minute | route, driver, bus, fleet, manifest, trip |
| A night, and when it starts over | rehearsal |
| What is read off a night | forecast, deadline, outcome, rides, sheets |
| The two searches | stagger, and rescue with packing |
| The setup and its passengers | club, made_up, names, late_ticket, missing |
| Reading a list | spreadsheet, which has lines split the text and seating book the rows |
| Proofs over a whole night | hours, sightings |
| A small helper | lists |

In site/src/, console.stet holds the saved rehearsal, the clock and Undo. playback.stet runs the clock,
proposal.stet holds the rescue on offer, keys.stet has the shortcuts, and words.stet has shared wording.
app.stet and views/ draw the page. A file's tests are beside it. They share views/steps.tests and
rules/samples.tests, and app.tests runs the example above.

The page uses Stet's look, icons, data_table, undo, dialog, toasts, tabs, tooltips and shortcuts, and the
file button from uploads. It leaves out extra/zoomable, since the road fits a desktop and only has to
scroll sideways on a phone. It leaves out extra/panes, since the page scrolls as one, and combobox,
since the passenger table has its own search.
