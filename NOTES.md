# Notes

## Rules that must always hold
README.md's limits give the known exceptions to rules 3 to 6.

1. A mention counts for exactly one student, and no words are in two mentions. One that's queried counts for nobody until it's settled, and no correction respells it.
2. A bare surname is linked only when one student named earlier on that page has it, whole or as part of their surname.
3. A name is linked only if it's spelled as the roster has it, and a student's first linked mention on each page is in full.
4. A correction, by hand or from a newer roster, respells every linked mention of its student, changes no other words, and never passes a mention to another student.
5. An answer or a completion changes only the name, and leaves no piece of it behind.
6. Nobody who's mentioned too rarely is left off the list.
7. What I've written isn't lost: not when I quit, not to a second copy of the editor, and not to a crash, apart from its last second.
8. A file that repeats the office's remembered spelling never undoes my fix.
9. No two students share an ID.
10. A name that's linked by its grade counts for a student who has that name and is in that grade. A grade never overrules an answer of mine, and never changes the copy.

## Other rules

### Reading a name
- A name is matched with its case, accents and punctuation. "MAYA CHEN" is a near miss. So is a name with U+2010, U+2011 or an en dash for its hyphen, or with `’`, `‘` or `´` for its straight apostrophe, and it gets one query.
- Any of those dashes separates two names, as in "Chen–Diaz", unless they spell a hyphenated name on the roster or both are bare and inside a near miss of a full name. It always separates two full names, and never joins a word to one that already has an answer.
- The longest name wins, and a full name counts even after a title.
- A student's only name is their full name. But if it's one word, the rules for a title, a word beside it and a listed word treat it as a bare name. As an everyday word that begins a sentence, it's always queried.
- A surname or a full name before a hyphen and a lower-case word, as in "Chen-led", is a mention, and its ending always stays. A first name there isn't one. The word is read whole if that makes it a roster name or a near miss of one, as "Min-jun" and "Min-jum" are, or if a capital follows the hyphen.
- The quotes in `Robert "Bobby" Diaz` may be straight or curly. A full name or a near miss of one is queried whole if its quoted part is misspelled, or is a nickname that the roster lacks. A nickname has no punctuation but hyphens, apostrophes and an abbreviation's periods.
- A comma before Jr., Jnr., Sr., Snr., II, III or IV doesn't end a name. So "Marcus King, Jr." is a near miss of Marcus King Jr., and "Chen, Jr." is queried.

### Bare names
- A part of a surname is any of its words or hyphenated halves, or several in a row, in any case but with the same accents. A part makes a bare name shared, but is never linked to the student who has the whole.
- A bare name that may belong with a word beside it is queried.
  - That's any capitalized word, as in "Pat Kim", but not an everyday one such as "Then" or "Senior".
  - Listed particles join the two, with or without a capital. So "Omar al-Rashid" and "Maria del Rio" are queried whole, "Mr. del Rio" is an adult, and "Chen-van Dyke" isn't Chen.
  - It reaches past an ending too. In "Min-ho Lee" or "Chen-led Tigers", a surname that would be linked is queried, and so is a bare name in the place of that "Lee".
- A bare name after an adult's title is still queried if it was a student's mention until the roster changed.
- In a word that only may be a title, such as "Sgt.", the case and an abbreviation's period don't matter. The end of a longer name, as in "Priya Sen.", isn't a title.
- Where it begins a sentence, an everyday word such as "He" is queried only if a student of that name is above it, and a listed name such as "Will" is queried if it would otherwise be linked. A sentence begins after another's end and any kind of space, after a colon or an ellipsis, at a quotation after a comma, and at a line's first word. Any bullet or dash may come before that, and so may `1)`, `(a)` or `o`.

### Near misses
- A full name is a near miss within 1 slip, 2 from eight letters, or 3 from thirteen. So is one with only part of a long surname.
- If it begins or ends in lower case, it gets those slips only with a surname of eight letters or more, or such a part of one. An everyday word in lower case is never a slip. Those extra slips don't take in a lower-case word before a surname, or after a full name, if more than a third of its letters would be wrong, or half of an ending's. So "preeya Raghunathan" is queried whole, but "said Kowalski" is a bare surname.
- A misspelled bare name is queried if its student is above it, if it has seven letters or more, or if only its accents, case or punctuation differ. One word in lower case, such as "young", is taken for an ordinary word.
- A misspelled surname's query takes in the capitalized word before it, as in "Katie van der Burg". Saying that only part of it is the name leaves just the misspelling queried.

### Grades
- A grade settles a shared name if just one of the students whom it fits is in that grade, and it's that student's full name. Its case matters, and `()` says nothing of a student who has no grade.
- One of the roster's grades in that form isn't read as a name, so `Alex Kim (Junior)` doesn't mention a student called Junior.

### Answers and completions
- An answer is about one mention, so each mention of namesakes is asked about separately.
- The editor itself writes a student's preferred name. It gives a surname such as "de la Cruz" a capital at the start of a line, or after `.`, `!` or `?`.
- Choosing a student for a bare name writes it in full if two students on the page share it, or if it was queried for a title or an ending. The title, or the ending and the word after it, stays.
- Choosing the student for a listed name such as "Will", by an answer or by Tab, keeps it short. That only says that it's a name, so the other rules for a bare name still apply to it.
- An answer, a completion and a correction all keep the form `Robert "Bobby" Diaz`. The student's preferred name goes in the same quotation marks, in place of any other nickname, and the quoted part goes if they have none. Tab does so however little of the surname is typed.
- An answer or a completion also replaces the start or the end of the name if it's already there, as "Minh" is before "Nguyen" for Minh Anh Nguyễn. A name that has a suffix replaces any suffix that was typed.
- Tab keeps a space, a hyphen or an apostrophe that was typed last, unless the name goes on with it, as after "Maya " or "O'".

### The roster
- A student needs a first name. The surname may be blank.
- One bad row refuses the whole file, and so does an ID that's on two rows. Two identical rows without IDs are two students.
- An ID is optional text, trimmed and compared exactly, and is never completed. A form that gives a student another's ID is refused. If a file has several ID columns, the first is used.
- A search finds an ID by its start, and lists a student who has exactly that ID first.
- Zero-width spaces, word joiners, soft hyphens, byte order marks and direction marks are dropped from a name that's imported or entered. Zero-width joiners and non-joiners stay. A name that was saved with one of those marks keeps it, as its mentions do, until that student's form is saved again.

### Changing the roster
- A correction adds no capital to a surname that was written in lower case. Giving a student a preferred name for the first time puts it in place of their first name. A mention that's corrected to a listed name, such as "Long", stays linked.
- A name shares its final period with its sentence, as "King Jr." does. When a correction drops the "Jr.", the period stays if a capital or the end of the line comes next, past any quotation marks. Punctuation at either end of a name stays if it touches a word, so correcting Andre' to Andre leaves "Andre's", and .Bo to Bo leaves "ran.Bo".
- A change closes a query only if its words now spell a student's name, and never by leaving an ambiguous mention one candidate. So a query about the old spelling stays open after a correction.
- A change queries any link that it can't keep. That goes for a removed student's mentions, and for words that have become part of another student's name. It also queries a name that was marked as not a student, if that becomes a student's full name.
- Gaining a namesake makes a student's mentions queries again, except those that the writer chose, or whose grade says that they're that student's. A student whose name is corrected keeps theirs. One who only has their grade or note corrected doesn't.
- A link that a grade made still depends on that grade after a correction, for as long as the name is shared. So it's queried if its student leaves that grade, or a namesake joins it.
- A name that a change has left queried isn't settled by the grade that's already after it. Nor is a queried `Alex Kim (10)` when the roster moves one of them to grade 10. An answer settles it, and so does typing or retyping the grade.

### Taking in a newer roster
- A book with no students takes the whole file without a review.
- Among the rows that no ID matches, one fits a student who has exactly its first name and surname, both now or both as last imported, unless they have two different IDs. They match if each fits only the other.
- Those left are tried once more, comparing preferred name, grade and note too, each now or as last imported. A blank cell counts, so a row with no note fits the namesake who has none. A column that's absent, or blank in every row, isn't compared.
- An unmatched student is missing, and is always something to review. An unmatched row is undecided while it fits a missing student by name, until I call it new. Any other is new. So pairing or splitting can change which rows are undecided.
- A field is proposed only if the file differs both from what the office last said and from ours. Where nothing is remembered, any difference is. A new ID alone isn't a correction.
- Every matched row is remembered, even if I declined its correction, and a blank cell erases nothing that's remembered. A declined addition isn't remembered, so it's proposed again. Notes and homerooms are remembered apart, so a new homeroom alone turns "band, C2" into "band, D1".
- A pair that I make stays on the list even if nothing differs, so that I can split it, and counts as unchanged. Pairing or splitting takes back a decline or a mark for removal. The totals include what's declined.
- An update's corrections, additions and removals all happen together, so the order of the rows never affects the copy or the counts.
- Nothing else can change the book during a review, and quitting cancels it.

### Pages and files
- Pages are numbered by their order, and listed by their first line. There's always at least one.
- Undo goes back 500 steps, within one session.
- A paste's tabs become spaces, and its control characters other than line breaks are dropped.
- Exporting replaces both files, and works with queries open. Both files then say so.
- A failed save is shown and tried again. If the last one fails, the book is printed and the exit code is 1. A damaged book.json is refused, and never overwritten.
