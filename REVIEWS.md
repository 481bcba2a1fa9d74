# Reviews

## 2027-01-08, at f5fece0

**Tried,** on the built page in Chromium: late tickets among plans and rescues, in two tabs at once, on
a phone and just before printing; double clicks, and shortcuts under a dialog; a save cut short, and
full storage; all twelve buses broken down; lists of 528 and 20,000 rows; and 84 random steps, counting
the boxes, families and seats on the sheets after each. On the rules alone: 20 odd lists, 898 tight
rescues against an exact packing, and 3,000 random nights with 3,621 rescues and 8,057 late tickets.
Nobody was lost on the road, no family was split by a rescue, no bus was overfilled, and nothing
panicked or hung. No bug was found in late tickets.

### Bugs, worst first

Each begins from a fresh page.

1. **Two ditto marks lose a passenger, with no warning.** In Set up, paste these rows, with a tab for
   each `→`, and apply them:

       Nome→Telefone→Família
       Ana→9999→Silva
       Caio→"→Silva
       Bia→"→Silva
       Davi→8888→Lima

   There should be 4 passengers, or a fault for row 3, since "each further row is one passenger" and
   other columns are ignored. The page says "3 passengers in 2 families" and takes the list. Bia has no
   seat, and no box on any sheet. The text can also be read as one quoted cell of two lines, but only
   the total shows that it was, and she wouldn't notice that among 400 rows.

2. **A comma in the name's heading scatters the families, with no warning.** Paste and apply:

       Nome, apelido;Família;Ônibus
       Ana, Aninha;Silva;3
       Caio, Cacá;Silva;3

   It should be refused for having no name column, or else be one family on Bus 3. The page takes it
   as two lone fans, Ana on Bus 1 and Caio on Bus 2, and ignores Família and Ônibus, which are spelled
   as the README asks.

3. **A choice of rescue outlasts its night.** Set the escort to 08:20, break Bus 6 down at 22:40, and
   tick *Use spare seats first*. Press *Start over*, and break Bus 6 down at 22:40 again. She should get
   the proposal, in which everyone makes the escort, since the README says that a choice lasts for one
   rescue. The box is still ticked, and the rescue on offer makes 40 fans late. *Use only relief buses*
   likewise outlasts *Start over* and a new list: with TICKET.md's short list and Bus 1 broken at 22:40,
   it offers a hired bus for 3 fans, and after a reload offers Bus 8.

4. **Sending a rescue can make the clock jump.** Set the escort to 09:00, break Bus 1 down at 22:40,
   and drag the clock to its end. Set the escort to 08:00, so that the clock reads 08:06, and send the
   rescue. The clock should stay at 08:06, as it does for any other change. It jumps to 09:00.

### For the owner to decide

All of these were seen, and the README allows them.

- **Should a list that replaces late tickets say so?** Sell Rita a ticket, and apply the club's
  spreadsheet again, say to correct a name. Rita is gone, and no notice mentions it. Undo brings her
  back, but only until a reload.
- **Should a late ticket be refused for a rehearsed rescue?** Stagger, break Bus 1 down at 22:40 and
  send the rescue. Araújo Martins, on Bus 4, is then refused a relative, though Bus 4 sets out with 10
  free seats, and the relief bus comes for only 3 fans. The refusal doesn't say what she could do.
- **Is a needless relief bus acceptable?** Set the escort to 10:00. Book families of 6, 6, 4, 3 and 2 on
  Bus 9, and 39, 36 and 35 fans on Buses 10 to 12, and break Bus 9 down at 22:10. The page says "No room
  was found behind" and hires a bus, though 4, 6 + 2 and 6 + 3 fit the 5, 8 and 9 spare seats. It never
  missed a fit for the made-up passengers.
- **Should the preview name the columns that it ignores?** With the heading `Nº do ônibus`, a fan who
  is booked on Bus 7 is put on Bus 1, and nothing says why.
- **Should family names match more loosely?** "da Silva" with one space and with two are different
  families, on different buses, and look the same on the page. So are D'Ávila and D’Ávila. Lone fans
  whose family is "-" become one family.
- **Should a lone fan's family be added to their name?** The sheets print Maria Silva Santos, of Silva,
  as "Maria Silva Santos Silva", and ANA LIMA, of Lima, as "ANA LIMA Lima".
- **Should a list that fits be refused?** Two families of 3 and 261 couples fill the 528 seats if the
  threes share a bus, but the seating rule parts them and refuses the list.

Also noticed: once the escort has left, the rescue search counts fans who arrived in time as late,
unlike the forecast. No way was found for that to show on the page.

## 2027-01-08, second review, at e057cd7

**Tried,** where the first review didn't look. On the built page in Chromium: 3,000 random steps across
two tabs with dialogs left open, comparing the tabs' logs, the sheets' boxes and each sent rescue with its
proposal; Back to a tab that another had changed; clicks while the clock runs; keys after a button has gone; the
passenger table's search, filter and pages as its rows change; the sheets' times under a tight escort; UTF-16,
very wide and very long files; and nights of 44 relief buses and of 500 changes. On the rules alone: 24 odd
lists, 1,028 proposals against a rival rescue, and 474 staggerings, mostly after breakdowns or with empty
buses. Nothing panicked, no box was lost, every rescue ended as its panel said, and staggering was never seen
to make more fans late. The first review's bugs weren't tried again, and the code hasn't changed since.

### Bugs

One was found, and it's minor.

1. **Blank rows at the end of a file freeze Set up.** A spreadsheet whose whole columns were formatted
   can be saved with all 1,048,576 of its rows. Make such a file, of 5 MB, and open it in Set up:

       rows = ["Nome;Telefone;Família;Ônibus"] + [f"Fan {i};9999;F{i // 4};" for i in range(400)]
       rows += [";;;"] * (1048576 - len(rows))
       open("list.csv", "w", encoding="utf-8", newline="").write("\r\n".join(rows) + "\r\n")

   It should be ready to correct in a few seconds, since blank rows are ignored, and the same 400 fans
   open in 0.2 s without them. The page froze for 34 to 43 s, then for 20 s when the cursor was put in
   the box, and for 6 to 8 s at each key. So mending one name takes about two minutes. The list is read
   rightly. With 65,536 rows, it takes under 3 s to open and 0.4 s a key.

### For the owner to decide

All of these were seen, each from a fresh page, and the README doesn't rule them out. The first three
matter most.

- **Should a captain's sheet give a "safe" time that falls inside a required rest?** Set the escort to
  07:15, stagger, and print. Bus 12 rests at Perdões from 00:53 to 01:23, and the page calls that rest
  required. Its sheet says "Latest safe departure 01:08" beside "Until 01:23", so a captain who obeys the
  first gives the driver 15 minutes. The whole rest gets the bus in at 07:00, in time. The sheet has no
  warning mark, and doesn't say that the rest comes first. SPEC.md says that no suggested plan skips a
  rest. The forecast skips none, but the captain may take this column for the plan.
- **Should a row that doesn't match its headings be a fault?** Each of these is taken with no warning:
  - Under `Nome;Família;Ônibus`, `Ana;Silva;3` and `Caio;Silva;3`, paste the spreadsheet row Rita, Silva, 3,
    which has tabs. She becomes a lone fan called "Rita Silva 3" on Bus 1, away from her family on Bus 3.
    Opening a CSV file and pasting a few more rows into the box is enough for this.
  - Under `Nome,Endereço,Família`, the rows `Ana,Rua A, 10,Silva` and `Caio,Rua B, 10,Dias` have a cell too
    many. Ana and Caio become one family, called "10".
  - Under `Nome;Família`, a repeat of that heading and the footer `Total: 2;` each get a seat.
- **Is it acceptable for a proposal to leave 44 more fans late than it need?** With no plan, break Bus 6
  down at 02:20. The proposal hires one bus, and leaves 107 fans late. The same rescue with Machado Ribeiro
  on Bus 9, and not on the relief bus, leaves 63 late. The page plays that from a saved night, but she has no
  way to ask for it. With no plan, 46 of 360 single breakdowns had some better rescue, and after staggering
  none of 168 did. Staggering after this rescue narrows the gap, to 33 late against 28.
- **Should a click outside Set up throw away a pasted list?** Paste a list, and click beside the dialog. It
  closes without asking, and the box is empty when it's opened again, so her corrections are gone.
- **Should a new starting hour move her events?** Break Bus 1 down at 22:40, and set the first bus to 20:40.
  The log now has the breakdown at 21:40. Neither the page nor the README says that events move with the start.
