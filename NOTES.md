# Notes

## Open questions
SPEC.md leaves these open. Each has the answer that the program takes for now.
- **Who is a senior?** A returning pupil whom the matron marks as willing, and only for newcomers in
  an earlier year than hers. So a willing girl in year 4 isn't a senior to a newcomer in year 5.
- **When would two girls "both rather be together"?** When each ranks the other above everyone in
  her own room. The other mutual wishes that weren't met are listed after those pairs.
- **Which lists are posted?** Only the bed lists. The report shows wishes, so it's for the matron.
- **What if two girls wish for each other and are also to be kept apart?** The request wins, and the
  report leaves the pair out, so that nobody is prompted to put them together.
- **How far apart is "apart"?** In different rooms, which may be next door to each other.
- **How few moves are "few"?** One in ten of the settled girls, or two if that's more. The matron can
  choose another number. A need, a request or a senior for a newcomer can take it higher.
- **How many moves is a senior worth?** Any number, even with `--moves 0`. Two whole dormitories may
  be exchanged so that one more newcomer has a senior. The other way would be to leave her without,
  and say so in the report.
- **May a row leave off its last cells?** Yes, for now. But in such a row a stray comma can push a
  wish or a need into a column of the matron's own, unnoticed. Refusing every pupil's name or need in
  those columns would stop that, but would also refuse a column for a sister or for her present bunk.

## Rules that must always hold
1. Every pupil has exactly one bed, and nobody shares one.
2. A girl who needs a low bunk or the ground floor has it.
3. Two girls who are to be kept apart never share a room. If that can't be done, there are no lists.
4. The posted lists never show a request to be kept apart.
5. No room holds a newcomer without a senior, unless the report says so.
6. The report names every two girls who would both rather be together, unless they're kept apart.
7. The matron is never told that no plan exists when one does.
8. Quote marks never make a girl, a bed or a request vanish: the row is read, or the run stops.
9. A name that slips out of "apart from" into the next column stops the run, however it's spelled.
10. What a marked note says never changes the lists, and is never shown.

## Other rules
- After needs and requests, the order is: a senior for as many newcomers as possible, then no more
  moves than are allowed, and then wishes, study hours and years. No amount of a later one makes
  up for an earlier. src/points.stet has the weights of the last three.
- So when seniors are scarce, settled girls may be moved to gather the newcomers around them.
- A move that a need, a request or a senior calls for uses up the allowance too. A change of bed
  within a room doesn't.
- A mutual wish counts three times as much as one that isn't returned.
- A girl isn't left alone in a shared room without a reason.
- Study hours are compared by the half hour, and a half hour counts if she studies in any part of it.
- A settled girl who stays in her room keeps her bed, unless she needs a low bunk or another girl
  needs hers. Spare low bunks go to the youngest.
- The bed lists mark a willing senior only if she has a newcomer to look after.
- Names match whatever their case and spacing. A name that matches no pupil is a mistake, and stops
  the run, even in a wish for a girl who has left.
- The beds' and pupils' sheets may have other columns. The confidential sheet may only add `note`,
  so that a request in a stray column can't be missed.
- A heading with just a line break is a mistake if what follows it could be the rest of a row: it's
  all headings of the matron's own, there are as many as the sheet's required columns less one, or
  more, and no row reaches the last of them. That's how two stray quotes can hide the first row.
- There may be only one `note` column, and a row with a note has to have a request too.
- If a column of the matron's own follows `needs`, a second need in it is a mistake, since a comma in
  place of a `;` puts it there.
- A row with more cells than there are headings is a mistake, even if the extra ones are blank, when
  it has something under `note` or in a column of the matron's own.
- A message about the confidential sheet gives the row, and never a name.
- `--post` and `--save` refuse to write over an input, or over each other.
