# Reviews

## 2027-01-08, at f5fece0

**Tried,** on the built page in Chromium: late tickets among plans and rescues, in two tabs at once, on
a phone and just before printing; double clicks, and shortcuts under a dialog; a save cut short, and
full storage; all twelve buses broken down; lists of 528 and 20,000 rows; and 84 random steps, counting
the boxes, families and seats on the sheets after each. On the rules alone: 20 odd lists, 898 tight
rescues against an exact packing, and 3,000 random nights with 3,621 rescues and 8,057 late tickets.
Nobody was lost on the road, no family was split by a rescue, no bus was overfilled, and nothing
panicked or hung. No bug was found in late tickets.

### Bugs, worst first

Each begins from a fresh page.

1. **Two ditto marks lose a passenger, with no warning.** In Set up, paste these rows, with a tab for
   each `→`, and apply them:

       Nome→Telefone→Família
       Ana→9999→Silva
       Caio→"→Silva
       Bia→"→Silva
       Davi→8888→Lima

   There should be 4 passengers, or a fault for row 3, since "each further row is one passenger" and
   other columns are ignored. The page says "3 passengers in 2 families" and takes the list. Bia has no
   seat, and no box on any sheet. The text can also be read as one quoted cell of two lines, but only
   the total shows that it was, and she wouldn't notice that among 400 rows.

2. **A comma in the name's heading scatters the families, with no warning.** Paste and apply:

       Nome, apelido;Família;Ônibus
       Ana, Aninha;Silva;3
       Caio, Cacá;Silva;3

   It should be refused for having no name column, or else be one family on Bus 3. The page takes it
   as two lone fans, Ana on Bus 1 and Caio on Bus 2, and ignores Família and Ônibus, which are spelled
   as the README asks.

3. **A choice of rescue outlasts its night.** Set the escort to 08:20, break Bus 6 down at 22:40, and
   tick *Use spare seats first*. Press *Start over*, and break Bus 6 down at 22:40 again. She should get
   the proposal, in which everyone makes the escort, since the README says that a choice lasts for one
   rescue. The box is still ticked, and the rescue on offer makes 40 fans late. *Use only relief buses*
   likewise outlasts *Start over* and a new list: with TICKET.md's short list and Bus 1 broken at 22:40,
   it offers a hired bus for 3 fans, and after a reload offers Bus 8.

4. **Sending a rescue can make the clock jump.** Set the escort to 09:00, break Bus 1 down at 22:40,
   and drag the clock to its end. Set the escort to 08:00, so that the clock reads 08:06, and send the
   rescue. The clock should stay at 08:06, as it does for any other change. It jumps to 09:00.

### For the owner to decide

All of these were seen, and the README allows them.

- **Should a list that replaces late tickets say so?** Sell Rita a ticket, and apply the club's
  spreadsheet again, say to correct a name. Rita is gone, and no notice mentions it. Undo brings her
  back, but only until a reload.
- **Should a late ticket be refused for a rehearsed rescue?** Stagger, break Bus 1 down at 22:40 and
  send the rescue. Araújo Martins, on Bus 4, is then refused a relative, though Bus 4 sets out with 10
  free seats, and the relief bus comes for only 3 fans. The refusal doesn't say what she could do.
- **Is a needless relief bus acceptable?** Set the escort to 10:00. Book families of 6, 6, 4, 3 and 2 on
  Bus 9, and 39, 36 and 35 fans on Buses 10 to 12, and break Bus 9 down at 22:10. The page says "No room
  was found behind" and hires a bus, though 4, 6 + 2 and 6 + 3 fit the 5, 8 and 9 spare seats. It never
  missed a fit for the made-up passengers.
- **Should the preview name the columns that it ignores?** With the heading `Nº do ônibus`, a fan who
  is booked on Bus 7 is put on Bus 1, and nothing says why.
- **Should family names match more loosely?** "da Silva" with one space and with two are different
  families, on different buses, and look the same on the page. So are D'Ávila and D’Ávila. Lone fans
  whose family is "-" become one family.
- **Should a lone fan's family be added to their name?** The sheets print Maria Silva Santos, of Silva,
  as "Maria Silva Santos Silva", and ANA LIMA, of Lima, as "ANA LIMA Lima".
- **Should a list that fits be refused?** Two families of 3 and 261 couples fill the 528 seats if the
  threes share a bus, but the seating rule parts them and refuses the list.

Also noticed: once the escort has left, the rescue search counts fans who arrived in time as late,
unlike the forecast. No way was found for that to show on the page.
