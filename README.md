# Away Match Bus Caravan

A console for rehearsing a supporters' club's overnight trip. Twelve buses leave Belo Horizonte, and
have to be at Mairiporã, outside São Paulo, when the escort goes. It's a web page with no server,
written in Stet, whose pages are experimental.

    stet run --watch    # serves the page
    stet test           # some of the tests need Chromium, and --scripts prints the bus sheets from it
    stet prove

## Using it

- **Play** the night, or drag the clock to any minute. With no plan, the stops overflow and three buses are late.
- **Stagger the rests** spreads them over the stops, and may send the slowest buses first. To move a rest by hand, press its cell under *Safe departures*.
- Pick a bus on the road, and **hold it** or **break it down**. The page finds seats on the buses behind, hires a relief bus if someone wouldn't fit or would be late, and says how the night would end before you send the rescue. **Use spare seats first** and **Use only relief buses** show another rescue in its place.
- The tabs have the latest safe departure of each bus from each stop, a chart of the bays, and where every passenger is.
- **Set up** changes the hours and the tickets sold, or takes the club's own passenger list, from a CSV file or pasted rows. The rehearsal is saved in the browser, and a change can be undone until the page is reloaded.
- **Download the list**, on the Passengers tab, gives everybody with their booked bus. **Print bus sheets** shows a page for each bus's captain, as things stand at the minute on the clock.
- **Add a relative**, beside each family on that tab, sells a late ticket and keeps the night that she has rehearsed.

## The rules

The proofs cover every minute of any rehearsal. They're about the simulated road, where a bus keeps its
speed, and a stop with no free bay only makes a rest longer.

| Rule | Proved | Only tested |
|-|-|-|
| A list is taken whole or not at all. | If a list is taken, each row that was read is exactly one passenger, booked with their whole family. If one of them names a bus, that's their bus, and the seating overfills none. Rows are called faulty if, and only if, there's a blank name, a bad bus, a second bus for a family, or a row that was marked as misread. Each booking sets out whole, on its bus. | Reading the text into rows and columns, and marking the misread ones, so no proof says that every line of her list becomes a passenger. Ditto marks are tried in every cell of two short rows. Which spellings are one family, and what it's called. Which rows the faults name, that a sound list that fits is taken, and which bus the seating rule picks, which is compared with a slow model. That a refused list changes nothing, and that a download loads back the same. |
| A late ticket adds one passenger, drops no event and moves nobody else. | If a ticket is sold, the family that she chose has the newcomer as its last member, on the same bus, and every other booking, the hours and the events are as they were. A new family name isn't empty or another family's. That nobody moves is checked on every sale, by playing the night with and without the newcomer. The check is proved to catch any family that's in another place, or waiting for another bus, at any minute. | That the check plays all of her events. That a blank name is refused. That a ticket is sold whenever there's a seat all night, which is compared with a slow model, and the reason for a refusal. That the buses' times don't change, nor the forecasts for earlier minutes. That the page passes the family that she pressed, keeps the clock, and saves, undoes and redoes the ticket. |
| A new list's preview says who would lose their seat. | Each name and family is counted as missing just as many times as her list has it more often than the new one. | Gathering the names from each list, which spellings match, their order, and that the page shows the count and the first ten. |
| The sheets have one box for each passenger. | Each family is listed once for the bus or the stop where it is at that minute, and nowhere else. | That the page draws a box for each of its members, and the stops and the pickups. That the paper is A4, in black on white, with 44 passengers on a page. |
| No sheet invites cutting a rest. | No latest safe departure on a sheet is earlier than the end of the rest that's listed beside it. | That the listed end is when the bus stops resting, and that the forecast departure is no earlier. That every other safe time is still given, and the sheet's words. |
| Every passenger is on one bus or at one known stop. | A family has exactly one place, which is a stop or a bus that exists. Every minute has all the families that set out. | That every made-up ticket becomes a passenger. |
| Only the stranded move. | A family only changes place if it's at a stop or on a broken bus, and its new place is level with it or under 1½ km ahead. A bus can be sent for a family that needs a ride if, and only if, it's under way, has the seats and hasn't gone by. No family is left waiting for that bus when the night ends, though they're stranded again if it breaks down. | That a proposed rescue has a seat for everyone, and gets them to the meeting point. |
| The escort comes before the cost of a relief bus. | Of the plans that the search compares, within the night's limit on relief buses, the proposal has the fewest fans late, and then the fewest relief buses. Neither of her other choices has fewer late, and the proposal only hires more than *Use spare seats first* if that gets more fans in on time. All of this goes by the search's own count of who is late. | That the search counts the late as the forecast does, and is told how many relief buses are left. Which plans it tries, and that no other bus would do better for a single stranded family. That the panel shows and sends the rescue that she chose, and that a change to the rehearsal clears her choice. |
| No bus is overfilled. | No bus has more people than seats, counting those that it has promised to pick up. | That there are 44 seats. |
| A transfer never splits a family. | Passengers have no place apart from their family's, and no family changes size during the night. | |
| No plan skips a driver's rest. | Whatever its orders, no bus moves for over 4 hours without standing still for 30 minutes on end. The forecast that times a suggested plan never has a bus in sooner than its driving and its required rests allow. | That a hold or a pickup doesn't count as that rest, and where each rest is taken. |
| A stop has only so many bays. | No stop has more buses in its bays than it has bays, and a bus only overflows if working buses have them all. | Which bus gets the last bay, and that an overflow takes an hour. |
| The forecast's times are the night's. | An arrival is the first minute that the bus is in. For each stop that it leaves, the forecast has the minute that it pulls out, and its latest safe departure, worked out in that minute. Each fan is counted once, and is on time if, and only if, their bus is working and in by the escort. A bus is only counted as late if it ends the night with somebody on it. | When a bus reaches each stop, when its rest ends, and the forecast's other figures. The times are compared with a timetable that's worked out another way. |
| The latest safe departure is safe. | A bus that leaves by then makes the escort, whatever happens to the others, unless she later holds it, breaks it down, changes its plan or sends it on a rescue. | That a minute later isn't safe, so that the time isn't needlessly early. |

**Where the proofs stop.** These are only tested: the searches for rests and for rescuers, which of her
events the page plays, and all that it draws. So is that a breakdown, a hold, a new plan or a rescue takes
effect at all. Both searches can miss a better plan, so a relief bus may be hired when a tighter packing
would have seated everyone. The proofs take as given the table of towns, and the code that says where a
bus is, what it's doing and how many seats it has spare. They don't rule out a panic or a hang.

**Checked at run time.** A rehearsal is checked against the limits below each time that it's read or
added to, and a passenger list against the seats each time that it's made or read. The rescue search panics if the trip refuses one of its transfers.

## The passenger list

- The first row that isn't blank names the columns, in any order or case: name, family and bus, or nome, família and ônibus, which may also be spelled familia and onibus. Only name is required. If two columns have one meaning, the first counts.
- That row also decides whether cells are separated by commas, semicolons or tabs: it's whichever finds the most of the three columns, ties going to the tab and then the semicolon. If it has just one cell, a comma or a semicolon is part of a name. Cells may be quoted. Other columns, blank rows, a byte order mark and spaces around a cell are ignored.
- A cell that runs over several lines is a fault if it holds the list's separator, or is a name, family or bus, since two ditto marks would otherwise swallow the rows between them. So is one that begins with a line break and ends with another, a tab or a space, which is how a ditto mark at the end of one row and the start of another reads. The fault names the row where the cell starts.
- A row with anything but blanks beyond the heading row's last cell is a fault, and so is a name with a tab inside it. A blank heading still counts as a cell.
- Those rules don't catch every misread row, so the preview's totals are worth a look:
  - A footer or a repeated heading still gets a seat, unless it has another fault, such as "Ônibus" for its bus.
  - An unquoted separator still shifts a row's cells if its last ones are blank or left off. Under `Nome,Endereço,Família`, `Ana,Rua A, 10,` is of the family "10".
  - A row with commas or semicolons, under a list with another separator, is all one cell, which may be taken for a name. A tab in a family is kept.
  - In a column that's ignored, a quote that ends one row and a later one that touches a word, as in `Bia"`, read as a note of several lines if no separator comes between.
  - A ditto mark never means "the same as above". Two side by side read as one cell, so that fan has a seat, but may lose their family or bus.
- Each further row is one passenger, even if names repeat. Rows with the same family, ignoring case, are one family, spelled as in its first row. A blank family travels alone. The bus is 1 to 12, or blank.
- If any member names a bus, the whole family rides it. The others are seated largest first, ties in the list's order, each on the bus with the most free seats, ties to the lowest number.
- A faulty list changes nothing. The page shows every row that's misread, or has a blank name, a bad bus or a second bus for its family, numbered as in a spreadsheet. A row that has only a phone number, say, has a blank name. Reading stops at a row whose quotes can't be made out.
- Once the rows are sound, a list is still refused if it has no passengers or over 528, over 44 booked on one bus, or a family that the seating rule can't place. So is one with no name column, and a file that isn't UTF-8.
- While her own list is in use, the preview of a sound list says how many of her passengers it lacks, and names the first ten with their families, in her list's order. They're matched by name and family, ignoring case and counting repeats, so a corrected spelling counts as a missing passenger. She can still apply it.
- Applying a list starts the night over, even if it's the list that's in use. So does *Use made-up passengers*, once it's applied. The list survives a reload, *Start over* and new hours.
- All twelve buses go, and an empty one can rescue. A bus that ends the night empty doesn't count in the headline, the rescue's forecast, "Last bus in" or "First to last", though it takes a bay and its overflows count. If an empty bus breaks down, the page speaks of no rescue.
- Staggering counts late fans, and not late buses.
- The download is UTF-8 with a byte order mark, and has semicolons, as a spreadsheet in Brazil expects. A cell that a spreadsheet would run or change gets a ' in front, which loading takes off. So that it always loads back, a saved list opens with a space for any line break in a name or a family, and for any tab in a name.
- Each bus's sheet, a relief bus's too, starts a new A4 page. It has the stops that the bus has yet to leave, a box for everybody aboard, and its pickups to come. Lone fans share one heading. Fans standing at stops go on one last sheet, which runs on if there are very many, as would a full bus of names too long for half a page's width. In the minute that a bus pulls out, it has yet to leave, and a pickup's time is when the fans are aboard.
- Where a latest safe departure is earlier than the end of that stop's rest, with a bay or without, the sheet says "Rest first" in its place. The Safe departures tab still gives the time. Every sheet that lists a rest also says "Never cut a rest short, even if the bus is late."

## Late tickets

- A late ticket adds exactly one passenger, as the last member of the family that she chose, as if they had been on the list from the start. It drops no event, moves nobody else, and leaves the clock at its minute. It's one step for Undo, and survives a reload, *Start over* and new hours.
- The name can't be blank, and may repeat another. A lone fan with no family name needs one, which can't be blank or, ignoring case, another family's. Spaces around either are ignored, and a tab inside the name becomes a space, so that the download loads back.
- The newcomer needs a seat wherever the family goes, all night. So a ticket is refused if the family's booked bus is full, or if one more would cost anybody their seat in a rescue that she has sent, even one that's later than the clock. The page names the bus and the rescue's time. It never reseats anyone to make room.
- It's refused too if another tab has changed that family since she opened the form.
- A refusal keeps what she typed and changes nothing, and neither does Cancel.
- With their first late ticket, the made-up passengers become her own list.

## What the brief left open

- The towns are real. The distances are rounded, and the bays and speeds are made up, as are the people until a list is loaded. The route can't be edited on the page.
- A bus has one driver, who rests 30 minutes for every 4 hours. Without a plan, that's at the last stop within reach. A hold or a pickup never counts as rest.
- A rest takes 60 minutes if the stop has no bay free when the bus pulls in. A pickup takes 8.
- "Safe" allows for every later rest overflowing. So a bus can leave later than is safe, and still be forecast on time.
- Fans stay on a bus that breaks down on the road, and get off one that breaks down at a stop. A broken bus gives up its bay. No bus turns back.
- A relief bus can always be hired from the last town, and leaves it after 45 minutes.
- Missing the escort is worse than hiring a bus. Of the rescues that it tries, the page proposes the one with the fewest fans late, and then the fewest relief buses. That may use both a relief bus and spare seats.
- When a bus is hired only to keep fans on time, the panel says so, and how many would be late without it. *Use spare seats first* is then offered, which only hires if somebody doesn't fit. It and *Use only relief buses* exclude each other, and any change to the rehearsal clears her choice, including Undo, Redo and another tab's change. Moving the clock keeps it. At a minute when her choice isn't on offer, she gets the proposal.
- No bus is hired to save time if it would take the night over its relief buses, and *Use only relief buses* is disabled if it would.
- A bus that arrives in the escort's own minute is on time.
- The forecast uses only what has happened by the minute on the clock.
- *Start over*, new tickets and a new list drop every event, and a change made in the past drops those after it. The page doesn't ask first, but a notice says how many went, if any did. Undo brings them back until the page is reloaded, or another tab changes the rehearsal.
- Undo and Redo pause the clock at the minute that they restore. With nothing to undo or redo, their keys do nothing.
- A night has at most 500 changes and 50 relief buses, so that it opens in seconds. The page refuses one more, so at either limit stranded fans may get no rescue until she undoes something or winds back.
- A saved rehearsal gives way to a fresh one, with a notice, if it's damaged, is over those limits, has a list that the buses can't carry, has events out of order or past three days, or orders a bus to wait over a day or rest at more than 8 stops.

## Known limits

- Events move with the starting hour. If the first bus leaves an hour earlier, a breakdown at 22:40 becomes one at 21:40.
- Closing Set up, even by a click beside it, discards a pasted list without asking.
- Times have no day, so a bus that's held for a day or more can show an hour that looks on time.
- A file with a million blank rows, as a spreadsheet may save, is read rightly but slowly: it freezes Set up for most of a minute, and then for seconds at each key.

## The code

site/src/rules/ has the rules and their claims, with no vars or views. Start with bus.stet,
manifest.stet and rehearsal.stet. A passenger list goes through spreadsheet.stet and then
seating.stet, late_ticket.stet adds to one, and missing.stet compares two. hours.stet and sightings.stet are only for proofs,
and carry what one minute does to a bus (`is_one_minute`) over a whole night. The state is in
console.stet, playback.stet and proposal.stet, and site/src/views/ draws it.

It uses Stet's look, icons, data_table, undo, dialog, toasts, tabs, tooltips, shortcuts and uploads,
of which it needs only the file button, since no file is sent anywhere. It leaves out extra/zoomable,
since the road fits a desktop and only has to scroll sideways on a phone, extra/panes, since the page
scrolls as one, and combobox, since the passenger table has its own search.
