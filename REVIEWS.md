# Reviews

## 2027-01-08, at 4f2bcfd

I ran the built program in a terminal. I tried the forms of a grade, with answers, undo and roster changes; titles, suffixes, strangers and odd Unicode in the copy; odd roster files; a second editor through a link, a closed terminal, a book.json that's cut short or is a link, and a folder removed while in use. I saw no lost work, and no crash in 300 random sessions of 500 steps on four sizes of screen. With 3,000 students all named on one page, a key takes 0.2 s and moving everyone up a grade takes 0.4 s.

### Bugs, worst first

**1. An adult after "Sgt." or "coach" counts for a student, and is renamed with her.**
- Input: with sample-roster.csv, write `Maya Chen hugged her father, Sgt. Chen, and thanked coach Chen.` Export. Then correct Maya's surname to Cheng.
- Right: Maya counts 1 and is on the too-rare list, and the correction changes only her name. NOTES.md says that a bare name after a title is an adult's, and neither it nor README.md limits which titles. A query would do too, as `Pastor Chen` gets.
- Seen: there's no query, Maya counts 3, and too-rare.txt leaves her out. The correction gives `Maya Cheng hugged her father, Sgt. Cheng, and thanked coach Cheng.` `Lt.`, `Capt.`, `Fr.`, `Sra.`, `Mme.`, `Supt.`, `Sen.`, `Drs.` and `principal` count for her too.

**2. A student's full name with "Sr." after it counts for the student, and is renamed with him.**
- Input: with sample-roster.csv, write `Bobby Diaz and his father, Robert Diaz Sr., came.` Then correct Robert's first name to Roberto.
- Right: `Robert Diaz Sr.` is queried and left as typed, as `Diaz Sr.` is. NOTES.md takes a suffix as part of the name, even after a comma, and rule 3 links only a name that's spelled as the roster has it.
- Seen: there's no query, and Bobby counts 2. The correction gives `his father, Roberto Diaz Sr., came.` `Robert Diaz, Sr.`, `Robert Diaz Jr.` and `Robert Diaz III` count for him too.

**3. A `year` or `nickname` column silently replaces the `grade` or `preferred` column to its right.**
- Input: start a book from this file, and write `Alex Kim (12) passed to Alex Kim (9).`

      year,first,last,grade
      2027,Alex,Kim,12
      2030,Alex,Kim,9

- Right: the grades are 12 and 9, and both names are linked. README.md names the `grade` column, and says nothing of `year`.
- Seen: both names are queried, and too-rare.txt lists `Alex Kim (grade 2027)` and `Alex Kim (grade 2030)`. With `year` as the last column, it works.
- Likewise, `first,nickname,preferred,last` with the row `Robert,,Bobby,Diaz` loses "Bobby". `Bobby Diaz` is queried, and Tab writes `Robert Diaz`.

**4. Tab deletes an ordinary word before the name.**
- Input: the roster has So-yeon Kim and Dana Kim. Type `It rained, so Ki` and press Tab.
- Right: both Kims are offered, and "so" stays. Rule 5 says that a completion changes only the name.
- Seen: only So-yeon is offered, and the copy becomes `It rained, So-yeon Kim`.
- Also, with sample-roster.csv, Tab after `Maya Chen's` completes the "s", and gives `Maya Chen'Seun Adeyemi`.

**5. A grade is ignored after a name that a correction made shared, though the writer gave no answer.**
- Input: the roster has Alex Kim in grade 12 and Alex Kimm in grade 9. Write `Alex Kimm`, and correct that student's surname to Kim. Then type ` (12)` after the name.
- Right: it counts for the one in grade 12. The correction keeps the link, but the ticket and README.md say that a typed grade then decides, and that only the writer's own answer comes first.
- Seen: `Alex Kim (12)` counts for the one in grade 9, with no query. If the copy began as `Alex Kimm (9)`, retyping the grade does move the link.

### For the owner to decide
These follow README.md or NOTES.md, but could hurt.
- **Should an ordinary word or a place be queried in mid-sentence too?** With those two students, `May Chen and Georgia Hall flew to Georgia in May.` counts each twice, and correcting May to Mae writes `in Mae`. The listed limit does the same: correcting Ed Lane to Layne writes `Layne closures`. `Chen Center` counts for a Maya Chen above it.
- **Should a bare name with someone else's grade be queried?** `Alex Kim (12) sang. Kim (9) bowed.` counts 2 for the one in grade 12 and 0 for the other, with no query.
- **Should a match between namesakes be listed for review, even if nothing differs?** Without IDs, Alex Kims in grades 9 and 10 move up to 10 and 11. The older one is matched to the younger one's row as "unchanged", which isn't listed and so can't be split. The only pair on offer is 9 → 11. After it, the older one's mention is reported under `Alex Kim (grade 10)`, who is now the younger.
- **Are the listed miscounts acceptable?** Below their students' full names, `Diaz, Bobby` and `Robert 'Tank' Diaz` each count twice, and `Ana ter Horst` counts for Ana de la Cruz. None is queried, so each can take a student off the too-rare list.
