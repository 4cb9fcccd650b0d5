# Reviews

## 2027-01-08, at 4f2bcfd

I ran the built program in a terminal. I tried the forms of a grade, with answers, undo and roster changes; titles, suffixes, strangers and odd Unicode in the copy; odd roster files; a second editor through a link, a closed terminal, a book.json that's cut short or is a link, and a folder removed while in use. I saw no lost work, and no crash in 300 random sessions of 500 steps on four sizes of screen. With 3,000 students all named on one page, a key takes 0.2 s and moving everyone up a grade takes 0.4 s.

### Bugs, worst first

**1. An adult after "Sgt." or "coach" counts for a student, and is renamed with her.**
- Input: with sample-roster.csv, write `Maya Chen hugged her father, Sgt. Chen, and thanked coach Chen.` Export. Then correct Maya's surname to Cheng.
- Right: Maya counts 1 and is on the too-rare list, and the correction changes only her name. NOTES.md says that a bare name after a title is an adult's, and neither it nor README.md limits which titles. A query would do too, as `Pastor Chen` gets.
- Seen: there's no query, Maya counts 3, and too-rare.txt leaves her out. The correction gives `Maya Cheng hugged her father, Sgt. Cheng, and thanked coach Cheng.` `Lt.`, `Capt.`, `Fr.`, `Sra.`, `Mme.`, `Supt.`, `Sen.`, `Drs.` and `principal` count for her too.

**2. A student's full name with "Sr." after it counts for the student, and is renamed with him.**
- Input: with sample-roster.csv, write `Bobby Diaz and his father, Robert Diaz Sr., came.` Then correct Robert's first name to Roberto.
- Right: `Robert Diaz Sr.` is queried and left as typed, as `Diaz Sr.` is. NOTES.md takes a suffix as part of the name, even after a comma, and rule 3 links only a name that's spelled as the roster has it.
- Seen: there's no query, and Bobby counts 2. The correction gives `his father, Roberto Diaz Sr., came.` `Robert Diaz, Sr.`, `Robert Diaz Jr.` and `Robert Diaz III` count for him too.

**3. A `year` or `nickname` column silently replaces the `grade` or `preferred` column to its right.**
- Input: start a book from this file, and write `Alex Kim (12) passed to Alex Kim (9).`

      year,first,last,grade
      2027,Alex,Kim,12
      2030,Alex,Kim,9

- Right: the grades are 12 and 9, and both names are linked. README.md names the `grade` column, and says nothing of `year`.
- Seen: both names are queried, and too-rare.txt lists `Alex Kim (grade 2027)` and `Alex Kim (grade 2030)`. With `year` as the last column, it works.
- Likewise, `first,nickname,preferred,last` with the row `Robert,,Bobby,Diaz` loses "Bobby". `Bobby Diaz` is queried, and Tab writes `Robert Diaz`.

**4. Tab deletes an ordinary word before the name.**
- Input: the roster has So-yeon Kim and Dana Kim. Type `It rained, so Ki` and press Tab.
- Right: both Kims are offered, and "so" stays. Rule 5 says that a completion changes only the name.
- Seen: only So-yeon is offered, and the copy becomes `It rained, So-yeon Kim`.
- Also, with sample-roster.csv, Tab after `Maya Chen's` completes the "s", and gives `Maya Chen'Seun Adeyemi`.

**5. A grade is ignored after a name that a correction made shared, though the writer gave no answer.**
- Input: the roster has Alex Kim in grade 12 and Alex Kimm in grade 9. Write `Alex Kimm`, and correct that student's surname to Kim. Then type ` (12)` after the name.
- Right: it counts for the one in grade 12. The correction keeps the link, but the ticket and README.md say that a typed grade then decides, and that only the writer's own answer comes first.
- Seen: `Alex Kim (12)` counts for the one in grade 9, with no query. If the copy began as `Alex Kimm (9)`, retyping the grade does move the link.

### For the owner to decide
These follow README.md or NOTES.md, but could hurt.
- **Should an ordinary word or a place be queried in mid-sentence too?** With those two students, `May Chen and Georgia Hall flew to Georgia in May.` counts each twice, and correcting May to Mae writes `in Mae`. The listed limit does the same: correcting Ed Lane to Layne writes `Layne closures`. `Chen Center` counts for a Maya Chen above it.
- **Should a bare name with someone else's grade be queried?** `Alex Kim (12) sang. Kim (9) bowed.` counts 2 for the one in grade 12 and 0 for the other, with no query.
- **Should a match between namesakes be listed for review, even if nothing differs?** Without IDs, Alex Kims in grades 9 and 10 move up to 10 and 11. The older one is matched to the younger one's row as "unchanged", which isn't listed and so can't be split. The only pair on offer is 9 → 11. After it, the older one's mention is reported under `Alex Kim (grade 10)`, who is now the younger.
- **Are the listed miscounts acceptable?** Below their students' full names, `Diaz, Bobby` and `Robert 'Tank' Diaz` each count twice, and `Ana ter Horst` counts for Ana de la Cruz. None is queried, so each can take a student off the too-rare list.

## 2027-01-08, at 519008d

I ran the built program in a terminal, and looked where the review above didn't. Its findings aren't repeated here. I tried surnames that are part of another's; interviews, lists, addresses and word processors' punctuation in the copy; 20 CSV files with odd separators, line ends and quotes; pastes that are split, badly encoded or 5 MB; resizing each screen down to 1×1; moving and removing pages, and undoing that; saving during steady typing, and Ctrl-C; and updates with changed IDs or after a decline. I saw no lost work and no crash. The slowest step took 6 s: Ctrl-N on `Nguyen`, on a page that names 3,000 students, 150 of them Nguyễn.

### Bugs, worst first

**1. A bare surname that two students above share is given to one, if the other has a suffix.**
- Input: the roster has Sarah King and Marcus King Jr., whose surname is `King Jr.`, as in sample-roster.csv. Write `Sarah King passed to Marcus King Jr., and King scored.` Then correct Sarah's surname to Kingsley.
- Right: `King` is queried, counts for nobody and isn't respelled. SPEC.md links a bare surname only when one student named earlier has it, and both are Kings. With only Marcus above it, the editor itself queries `King`.
- Seen: there's no query, and Sarah counts 2. The correction gives `and Kingsley scored.`, so his goal becomes hers.
- Likewise `Cruz` counts for Luis Cruz below both him and Ana de la Cruz, and `Kowalski` for Tom Kowalski below both him and Zoë O'Brien-Kowalski.

**2. "Her", "He" or "Will" counts for a student at the start of some sentences, and is respelled.**
- Input: the roster has Mai Her and Will Young. Write this, and then correct Her to Herr and Will to Wil:

      Mai Her spoke. One fan said, "Her speech was great."
      Will Young agreed.
      Q: Will you be back?
      - Young players shone.

- Right: the second `Her`, `Will` and `Young` are queried, and each student counts 1. NOTES.md queries an everyday or listed word that begins a sentence, and says that a quotation after a comma begins one. All three are on the lists, and `Her` and `Will` are queried after a period.
- Seen: there's no query. Mai counts 2, and Will is left off the too-rare list. The corrections give `"Herr speech was great."` and `Q: Wil you be back?`
- It's the same for `A: He is` below a Lin He, and for a listed word after `•`, `…`, or a period and a no-break space.

**3. Accepting the roster's spelling garbles a name that has a look-alike hyphen or apostrophe.**
- Input: the roster has Mary-Kate Olsen. Paste `Mary‑Kate Olsen ran.`, with the non-breaking hyphen (U+2011) that keeps a name on one line. Press Ctrl-N and 1.
- Right: `Mary-Kate Olsen ran.` NOTES.md makes a name with other punctuation a near miss, and says that an answer replaces the start or the end of the name if it's already there.
- Seen: the query is on `Kate Olsen`. The answer gives `Mary‑Mary-Kate Olsen ran.`, which is linked, and exported with no warning.
- With sample-roster.csv, `Zoë O'Brien‑Kowalski` gets two queries. Choosing her in both gives `Zoë O'Brien-Kowalski‑O'Brien-Kowalski`, which counts 2. For Sean O'Brien, `Sean O‘Brien`, with a left quotation mark, becomes `Sean O'Brien‘O'Brien` in the same way. An en dash or `´` splits a name too.

**4. An email address counts as two mentions, and a correction rewrites it.**
- Input: with sample-roster.csv, write `Maya Chen won. Write to Maya.Chen@school.org.` Then correct her surname to Cheng.
- Right: the address stays as typed, since rule 4 says that a correction changes no other words. It doesn't count twice.
- Seen: there's no query, and Maya counts 3, which is enough to leave the too-rare list. The address becomes `Maya.Cheng@school.org`. `school.org/Chen` and `#Chen` are counted and rewritten too.

**5. A misspelled full name isn't queried if part of it is in lower case.**
- Input: with sample-roster.csv, write `Priya Raghunathan won. Priya ragunatan bowed. priya ragunathan left.`
- Right: both are queried. NOTES.md makes a full name of thirteen letters a near miss within 3 slips, and excepts only a single word in lower case. `priya raghunathan`, which is spelled right, is queried.
- Seen: there's no query, and Priya counts 2. `Katelyn van den burg` below Katelyn van der Berg passes too, though `Katelyn van den Burg` is queried.

### For the owner to decide
These follow README.md or NOTES.md, or fall between their rules, but could hurt.
- **Should a student's full name inside a longer name be queried?** With students Ann Lee and Maria Garcia, `Mary Ann Lee and Maria Garcia Lopez came.` counts for both with no query, and correcting Ann to Anne writes `Mary Anne Lee`. `Mr. Robert Diaz` and `Maya Chen Hall` count too. Asking would also query `Goalie Ann Lee`.
- **Should a name that's broken across two lines be queried whole?** Pasted email is often wrapped that way. With a line break after `Dana` in `Alex Kim (12) sang with Dana Kim.`, the `Kim` counts for Alex. `Dana` is queried, and choosing her writes `Dana Kim` and leaves the other `Kim` on the next line, now queried.
- **Should a row that has a missing student's name, but another ID, be undecided?** A spreadsheet turns the ID `00101` into `101`. The review then says "0 undecided" and lists everyone as both new and missing. `a` doubles the roster and queries their mentions, and the only other way to take the file is to pair each row by hand.
- **Should a match by ID be splittable when both names differ?** If the `id` column only numbers the rows, a new first row turns each student into another, and `Maya Chen and Dana Kim.` becomes `Bo Adams and Maya Chen.` The review lists those as corrections, which can be declined but not split.
- **Should declining a misspelling also decline the new grade, for good?** The office changes Maya Chen, grade 11, to Chenn, grade 12, and I decline it. Its next file has Chen, grade 12. That's taken in "with nothing to review", and she stays in grade 11.
