# Reviews

## 2027-01-09, at 3762177

### What was tried
- 900 nearly full hostels of up to 170 girls, each built around a known plan, with needs, fixes,
  requests and wishes. A separate checker found the beds, the needs, the fixes, the requests and the
  friends' section (its rows, order and endings) right in all of them.
- 800 hostels with up to 30 requests that could all be kept. Each got a plan.
- 984 hostels of 2 to 6 dormitories with 1 to 4 seniors, against the fewest moves, worked out exactly.
- Odd sheets: other separators and line endings, a byte-order mark, short and blank rows, stray quotes,
  files cut short, doubled or given in the wrong order, and names such as `007` or `=A` through
  `--save` and back. Outputs that lead to an input by a link, a pipe for an input, and a full disk.
- Time: 200 girls who each rank all the others took 15 s, and 3,000 girls took 63 s, on a busy machine.

### Bug: ten settled girls are moved where one move would do, and two are allowed
Tembo has 40 beds, with a senior and 20 other settled girls. Twiga has 30 empty beds. 29 newcomers
arrive. There are no wishes, needs, fixes or requests.

    { echo room,floor,bed,bunk; seq -f Tembo,0,%g,low 40; seq -f Twiga,0,%g,low 30; } > beds.csv
    { echo name,year,role,study,needs,wishes,room,bed,fixed room
      echo Asha,4,senior,,,,Tembo,40,
      for i in $(seq 20); do echo Old$i,2,,,,,Tembo,$i,; done
      seq -f New%g,1,new,,,,,, 29; } > pupils.csv
    echo pupil,apart from > apart.csv
    tmp/main beds.csv pupils.csv apart.csv

- **The right answer:** Asha moves to Twiga with the 29 newcomers, and nobody else moves. The program
  prints that plan if she's fixed in Twiga. SPEC.md asks that few settled girls move. NOTES.md allows
  two here, and more only when a fix, a closed bed, a need, a request or a senior calls for it.
- **What it did:** it kept Asha and the newcomers in Tembo, and sent ten settled girls to Twiga
  (`Settled girls who change rooms: 10`), with exit 0 and no warning. `--moves 0` gives the same.
- **How common:** NOTES.md says that the search may miss the best plan, but this isn't a rare or a
  near miss. In 45 of the 984 hostels above it moved more girls than were either needed or allowed.
  It did so in 4 of the 900 too, all with rooms of 8 to 20 beds. No newcomer lacked a senior in any.
- **The worst seen** was 30 moves where 8 would do and 7 are allowed. Fixing the seniors in the second,
  fourth and sixth rooms gives the 8. There are 33 newcomers in year 1 and 10 in year 5, and:

  | Beds | 30 | 12 | 12 | 16 | 24 | 20 |
  |-|-|-|-|-|-|-|
  | Settled girls who aren't seniors | 30 | 0 | 6 | 7 | 24 | 1 |
  | Settled seniors' years | | 6, 4 | 6 | | | |

### Gaps, for the owner to decide
Each of these was seen. All are deliberate or already known, but each could hurt someone.
1. **Friends who are kept apart are posted as `waiting`, and the wall can still give them away.** Take
   two twin rooms, and only Asha and Neema, who wish for each other. With no request they share. With
   one, each is alone beside an empty bed, above `Asha (R0)  and Neema (R1)  waiting`. The wall then
   shows that both asked, that no need or fix is in the way, and that there's room, which leaves only a
   request. They're also told to go on hoping, against the ticket. NOTES.md's open question has the
   second harm, but not the first.
2. **The printed output shows which friends are kept apart.** They're in the friends' section, and
   missing from the report just below it. NOTES.md says that the two mustn't be shown side by side, but
   every run prints them together.
3. **A misspelled optional heading is ignored without a word.** With the heading `closed?`, a girl was
   given a bed marked `yes`. With `fixed room,fixed bunk`, a girl fixed in bed 2 got bed 1.
4. **A slip in a hand-typed pupils' sheet can lose a girl or a need,** with exit 0. The two stray quotes
   of rule 8 in NOTES.md left Neema with no bed. And under
   `name,year,role,room,bed,wishes,study,needs,remark`, the row `Asha,2,,Up,1,,19:00-21:00,,low`, with
   one comma too many, left her in a high bunk.
5. **`cannot share` can show a girl's need.** Two friends who both need a low bunk get it when no room
   has two. If nobody is fixed, the other girls can tell that a need is the cause.
6. **The search can give up on 22 requests.** With 22 separate pairs, and dormitories of 45 and 21 beds,
   no plan exists, but the matron is told that "there may be one". It never gave up where one did exist.

## 2027-01-09, at 5c309ac
A second look at the same code, where the review above didn't go.

### What was tried
- 160 hostels through a term: a first plan, the saved sheet run again, a late arrival, a late newcomer
  and a new request, with `--moves 0`. Running it again, or adding a late girl who isn't a newcomer,
  changed no bed. A newcomer moved one girl at most, and a request two.
- 72 hostels of 120 to 175 girls, built so that every first wish could be met. Every one was.
- 200 full hostels with newcomers in years 1 and 5, and just enough seniors. Every newcomer had one.
- 1,000 full hostels with needs and many requests that could all be kept. Each got a plan.
- One girl kept apart from a group, and one group from another, in about 1,800 hostels. That found the
  bug below.
- 4,000 sheets with odd names of girls, rooms and beds, in four separators. Each of the 3,831 that were
  accepted came back from `--save` with its other cells intact, and gave the same lists again.
- The saved sheet piped into a second run, and outputs that fail or lead to standard output.
- Time in large dormitories: 190 girls in two took up to 6 s, and 570 in three took 41 s.

### Bug: a late girl's request moves 13 settled girls, where an empty bed would move nobody
Tembo has 10 girls in 12 beds, and Twiga has 29 in 30. Neema arrives late, and is to be kept apart
from seven of Tembo's girls. There are no wishes, needs, fixes, newcomers or seniors.

    { echo room,floor,bed,bunk; seq -f Tembo,0,%g,low 12; seq -f Twiga,0,%g,low 30; } > beds.csv
    { echo name,year,role,study,needs,wishes,room,bed,fixed room
      for i in $(seq 10); do echo A$i,2,,,,,Tembo,$i,; done
      for i in $(seq 29); do echo B$i,2,,,,,Twiga,$i,; done
      echo Neema,2,,,,,,,; } > pupils.csv
    { echo pupil,apart from; seq -f Neema,A%g 7; } > apart.csv
    tmp/main beds.csv pupils.csv apart.csv --moves 0

- **The right answer:** Neema takes Twiga's empty bed, and nobody moves. The program moves nobody if
  she's fixed in Twiga. SPEC.md asks that few settled girls move, and this is how README.md says to
  add a late arrival. NOTES.md allows a move beyond the allowance only when something calls for it.
- **What it did:** it put Neema in Tembo, sent all seven to Twiga, and brought six of Twiga's girls to
  Tembo (`Settled girls who change rooms: 13`), with exit 0 and no warning. Without `--moves 0`, three
  moves are allowed, and it still makes 13.
- **It also points at the request.** On the day that Neema comes, the girls who leave her room are
  exactly those whom she's kept from.
- **A settled girl's request does the same.** Leave Neema out, and keep A10 apart from A1 to A8.
  Moving A10 alone would do, and the program moves 15.
- **How common:** 600 hostels with wishes, needs, newcomers and one to three such girls were each built
  around a plan that moves nobody. With `--moves 0`, 12 of the 252 that had two dormitories moved 2 to
  15 girls, some with just five requests. It was never seen with three rooms or more.
- **It isn't the bug above,** though the harm is alike. That one needs seniors and newcomers, and this
  one has neither. So README.md's warning about few seniors doesn't cover it, and its advice to fix the
  seniors can't help. A cure for either should be tried on both.

### Gaps, for the owner to decide
Each of these was seen.
1. **A run that fails can still replace the file for the wall.** With `--post wall.txt` and a `--save`
   into a folder that doesn't exist, it exits with 3, but wall.txt has the new lists, and no sheet
   records them.
2. **A request typed into the pupils' sheet is ignored without a word.** A column there headed
   `apart from` counts as the matron's own, and the two girls named in it shared a room.
3. **The saved sheet is less private than the one it copies.** A pupils' sheet that only its owner
   could read was saved to a new file that anyone on the computer could, with the needs and wishes.
