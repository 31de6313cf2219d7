# Notes

## Rules that must always hold
1. Every pupil has exactly one bed, and nobody shares one.
2. A girl who needs a low bunk or the ground floor has it.
3. Two girls who are to be kept apart never share a room. If that can't be done, there are no lists.
4. The posted lists never show a request to be kept apart.
5. No room holds a newcomer without a senior, unless the report says so.
6. The report names every two girls who would both rather be together, unless they're kept apart.
7. The matron is never told that no plan exists when one keeps every fix, closed bed, need and
   request.
8. Quote marks never make a girl, a bed or a request vanish: the row is read, or the run stops.
   The owner has accepted one limit to this, since a cell with just a line break is still read. Say
   that in the beds' or the pupils' sheet one stray `"` opens a line's last cell, and another ends the
   next line's first cell. The two lines are then one row. That's noticed, unless they leave off so
   many cells that the second fits into columns of the matron's own. These could be Asha and Neema,
   or Asha alone with an address and a number, and nothing tells which:

       name,year,role,study,needs,wishes,room,bed,# village,# phone
       Asha,2,,,,,,,"Moshi
       Neema",2

9. A name that slips out of "apart from" into the next column stops the run, however it's spelled.
10. What a marked note says never changes the lists, and is never shown.
11. A fixed girl is always in her fixed room and bed, or there are no lists.
12. Nobody is ever given a closed bed.
13. The section on friends who asked to share never changes who gets which bed.
14. A wish that isn't returned is never posted.
15. A column in the beds' or pupils' sheet is never ignored unless it's marked with `#`.
16. With `--moves 0`, one late girl makes nobody change rooms if just giving her an empty bed would
    keep every rule, and leave no newcomer without a senior. If she needs a low bunk, she may take one
    from a roommate who doesn't, and the report lists that change of bed.

## Other rules
- A senior is a returning pupil whom the matron marks as willing, and only for newcomers in an
  earlier year than hers. So a willing girl in year 4 isn't a senior to a newcomer in year 5.
- Two girls "would both rather be together" when each ranks the other above everyone in her own room.
  The other mutual wishes that weren't met are listed after those pairs.
- Only the bed lists are posted. The report shows more of the wishes, so it's for the matron.
- The bed lists end with "Friends who asked to share", unless it would be empty. It has a row for each
  two girls who would both rather be together, and gives no reason and no ranks. The girl who's
  earlier in the pupils' sheet comes first, and the rows are in that order, by her and then her friend.
- Such a row says `cannot share` if no room has two open beds that meet those two girls' own needs and
  fixes, and otherwise `waiting`. Full rooms, other girls' fixes, seniors and the allowance of moves
  don't count.
- Girls who are kept apart are in different rooms, which may be next door to each other.
- If two girls wish for each other and are also to be kept apart, the request wins, and the report
  leaves the pair out, so that nobody is prompted to put them together.
- Friends who are kept apart are posted as they'd be with no request, even as `waiting`, and the matron
  tells them herself. So the wall can have more pairs than the report, and the two mustn't be shown
  side by side.
- One in ten of the settled girls may be moved, or two if that's more. The matron can choose another
  number. A fix, a closed bed, a need, a request or a senior for a newcomer can take it higher.
- After fixes, closed beds, needs and requests, the order is: a senior for as many newcomers as
  possible, then no more moves than are allowed, and then wishes, study hours and years. No amount of
  a later one makes up for an earlier. src/points.stet has the weights of the last three.
- So a senior for a newcomer is worth any number of moves, even with `--moves 0`. Two whole
  dormitories may be exchanged so that one more newcomer has a senior.
- The search may give up, or miss the best plan, as README.md says. Without requests, it never gives
  up.
- A move that a fix, a closed bed, a need, a request or a senior calls for uses up the allowance too.
  A change of bed within a room doesn't.
- A girl whose bed is closed, or is fixed for another, is still settled in that room.
- Taking the pupils' rows in order, a fix is a mistake if it can't be kept along with the fixes above
  it, given those girls' needs and hers. The message names the room. A row that's refused doesn't
  count against the rows below it.
- A request between two girls who are fixed in one room is a mistake in the confidential sheet.
- A message that there's no plan names no girl, and counts only open beds. If those would be enough
  but for the fixes, it counts the girls who aren't fixed and the beds that are left for them. If any
  girl is fixed, it says that a fixed place may be the cause.
- The report always ends with the fixed girls, in the order of the pupils' sheet, or with `none`. The
  posted lists don't say who's fixed, though a fix can be the cause of a `cannot share`.
- A mutual wish counts three times as much as one that isn't returned.
- A girl isn't left alone in a shared room without a reason. A room is shared if it has two or more
  open beds.
- Study hours are compared by the half hour, and a half hour counts if she studies in any part of it.
- A settled girl who stays in her room keeps her bed, unless it's closed, she needs a low bunk or is
  fixed in another bed, or another girl needs hers or is fixed in it. Spare low bunks go to the youngest.
- The bed lists mark a willing senior only if she has a newcomer to look after.
- Names match whatever their case and spacing. A name that matches no pupil is a mistake, and stops
  the run, even in a wish for a girl who has left.
- The confidential sheet may only add `note`, so that a request in a stray column can't be missed.
- Each unknown heading in the beds' or pupils' sheet has a message of its own. Stray quotes, a missing
  or repeated heading, and a cell with no heading are reported first.
- A heading with just a line break is a mistake if what follows it could be the rest of a row: it's
  all headings of the matron's own, there are as many as the sheet's required columns less one, or
  more, and no row reaches the last of them. That's how two stray quotes can hide the first row.
  Here unknown headings, `closed`, `fixed room` and `fixed bed` count as her own, since a row could
  have those words.
- There may be only one column each of `closed`, `fixed room`, `fixed bed` and `note`. A row with a
  note has to have a request too.
- A row may leave off its last cells, though a stray comma in such a row can push a wish or a need
  into a column of the matron's own, unnoticed.
- If a column of the matron's own follows `needs`, a second need in it is a mistake, since a comma in
  place of a `;` puts it there.
- A row with more cells than there are headings is a mistake, even if the extra ones are blank, when
  it has something in an optional column or in one of the matron's own.
- A message about the confidential sheet gives the row, and never a girl's name or a room's.
- `--post` and `--save` refuse to write over an input, or over each other.
