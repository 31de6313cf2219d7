# Notes

## Rules that must always hold
1. Every pupil has exactly one bed, and nobody shares one.
2. A girl who needs a low bunk or the ground floor has it.
3. Two girls who are to be kept apart never share a room. If that can't be done, there are no lists.
4. The posted lists never show a request to be kept apart.
5. No room holds a newcomer without a senior, unless the report says so.
6. The report names every two girls who would both rather be together, unless they're kept apart.
7. The matron is never told that no plan exists when one keeps every fix, closed bed, need and
   request.
8. Quote marks never make a girl, a bed or a request vanish: the row is read, or the run stops. The
   owner has accepted one exception, which is among the limits in README.md. These lines could be Asha
   and Neema, or Asha alone with an address and a number, and nothing tells which:

       name,year,role,study,needs,wishes,room,bed,# village,# phone
       Asha,2,,,,,,,"Moshi
       Neema",2

9. A name that slips out of "apart from" into the next column stops the run, however it's spelled.
10. What a marked note says never changes the lists, and is never shown.
11. A fixed girl is always in her fixed room and bed, or there are no lists.
12. Nobody is ever given a closed bed.
13. The section on friends who asked to share never changes who gets which bed.
14. A wish that isn't returned is never posted.
15. A column in the beds' or pupils' sheet is never ignored unless it's marked with `#`.
16. With `--moves 0`, one late girl makes nobody change rooms if just giving her an empty bed would
    keep every rule, and leave no newcomer without a senior. If she needs a low bunk, she may take one
    from a roommate who doesn't, and the report lists that change of bed.

## Other rules
These are the ones that neither SPEC.md nor README.md gives.

### Rooms and beds
- Girls who are kept apart are in different rooms, even if they wish for each other. The rooms may be
  next door.
- Every settled girl who changes rooms uses up the allowance of moves, whatever the cause, and even if
  her bed is closed or fixed for another. A change of bed within a room doesn't.
- A settled girl who stays in her room keeps her bed, unless it's closed, she needs a low bunk or is
  fixed in another bed, or another girl needs hers or is fixed in it. Spare low bunks go to the youngest.
- A room counts as shared if it has two or more open beds.
- Study hours are compared by the half hour, and a half hour counts if she studies in any part of it.

### The lists and the report
- The bed lists mark a willing senior only if she has a newcomer to look after.
- A row under "Friends who asked to share" gives no reason and no ranks. The girl who's earlier in the
  pupils' sheet comes first, and the rows are in that order, by her and then her friend.
- The report always ends with the fixed girls, in the order of the pupils' sheet, or with `none`.

### The sheets
- No known heading may be repeated, even an optional one. A row with a note has to have a request too.
- A row may leave off its last cells, but a cell that seems to have been pushed along by a stray comma
  is a mistake. That's a cell with no heading, a second need in a column of the matron's own that
  follows `needs`, or any filled cell outside the required columns in a row with more cells than there
  are headings, even if the extra ones are blank.
- A heading with just a line break is a mistake if what follows it could be the rest of a row that two
  stray quotes have hidden. That's when the later headings aren't all blank, none is a required one or
  the confidential sheet's `note`, there are at least as many as the required columns less one, and no
  row reaches the last of them.

### Messages
- Each unknown heading in the beds' or pupils' sheet has a message of its own. Stray quotes, a missing
  or repeated heading, and a cell with no heading are reported first.
- Fixes are tried in the order of the pupils' rows, given those girls' needs. The message for one that
  can't be kept names the room, and a row that's refused doesn't count against those below it.
- A message about the confidential sheet gives the row, and never a girl's name or a room's. A request
  between two girls who are fixed in one room is a mistake in that sheet.
- A message that there's no plan names no girl, and counts only open beds. If those would be enough
  but for the fixes, it counts the girls who aren't fixed and the beds that are left for them. If any
  girl is fixed, it says that a fixed place may be the cause.
