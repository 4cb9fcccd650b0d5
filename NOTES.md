# Notes

## Rules that must always hold
1. A mention counts for exactly one student, and no words are in two mentions. One that's queried counts for nobody until it's settled, and no correction respells it.
2. A bare surname is linked only when one student named earlier on that page has it, whole or as part of their surname.
3. A name is linked only if it's spelled as the roster has it, and a student's first linked mention on each page is in full.
4. Correcting the roster updates every linked mention, and changes no other words.
5. An answer or a completion changes only the name, and leaves no piece of it behind.
6. Nobody who's mentioned too rarely is left off the list.
7. What I've written isn't lost: not when I quit, not to a second copy of the editor, and not to a crash, apart from its last second.
8. An update respells every linked mention of each corrected student, changes no other words, and never passes a mention to another student.
9. A file that repeats the office's remembered spelling never undoes my fix.
10. No two students share an ID.
11. A name that's linked by its grade counts for a student who has that name and is in that grade.
12. A grade never overrules an answer of mine, and never changes the copy.

## Other rules

### Linking
- A name is matched with its case, accents and punctuation. "MAYA CHEN", or a curly apostrophe where the roster's is straight, is a near miss.
- A name with U+2010, U+2011 or an en dash for its hyphen, or `‘` or `´` for its apostrophe, is one near miss. Any of those dashes separates two names, as in "Chen–Diaz", unless they spell a hyphenated name on the roster or both are bare and inside a near miss of a full name. It always separates two full names, and never joins a word to one that already has an answer.
- A surname such as "de la Cruz" is also accepted with a capital, and gets one when the editor writes it at the start of a line, or after `.`, `!` or `?`.
- A full name has the first name or the preferred one. The editor itself writes the preferred one.
- `Robert "Bobby" Diaz` is one full name too, with straight or curly double quotes. A near miss of it is queried whole. An answer, a completion and a correction all keep its form, but the quoted part goes if the preferred name is removed.
- A full name, or a near miss of one, around a quoted nickname that the roster lacks is queried whole. Choosing the student writes the roster's name, with their preferred name in the same quotation marks if they have one. So does Tab, however little of the surname is typed. A nickname has no punctuation but hyphens, apostrophes and an abbreviation's periods.
- A bare first name follows the rule for a bare surname. Settling one that two students on the page share writes it out in full.
- A part of a surname is any of its words or hyphenated halves, or several in a row, in any case but with the same accents. A part makes a bare name shared, but is never linked to the student who has the whole.
- The longest name wins, and a name never runs across a line break. A full name counts even after a title or inside a stranger's, as Ann Lee does in "Mary Ann Lee".
- A surname or a full name before a hyphen and a lower-case word, as in "Chen-led", is a mention, and its ending always stays. A first name there isn't one. The word is read whole if that makes it a roster name or a near miss of one, as "Min-jun" and "Min-jum" are, or if a capital follows the hyphen.
- A bare surname that would be linked is queried if a capitalized word, other than an everyday one, follows its ending, as in "Min-ho Lee" or "Chen-led Tigers". So is a bare name in the place of that "Lee". Choosing the student writes the name in full, and keeps the ending and the word.
- Each mention of namesakes is asked about separately, unless its grade settles it. Choosing from the list of completions settles it too.
- A grade settles a shared name if just one of the students whom it fits is in that grade, and it's that student's full name. The form is the name, one space, and the roster's grade in parentheses, with its case. `()` says nothing of a student who has no grade.
- A grade doesn't settle a bare name, so `Kim (9)` and `Alex (9)` below both Alex Kims are queried.
- One of the roster's grades in that form isn't read as a name, so `Alex Kim (Junior)` doesn't mention a student called Junior.
- A bare name stays queried while an open query above it might be another student who has that name.
- A bare name after a title, as in "Mr. Kim" or "Coach Kim", is taken for an adult's and ignored, unless it was a student's mention until the roster changed.
- A bare name that would be linked is queried after a word that only may be a title, such as "Sgt." or "coach". README.md lists them. An abbreviation's case and period don't matter, but the end of a longer name, as in "Priya Sen.", isn't a title. Choosing the student writes the name in full, and keeps the title.
- A bare name beside another capitalized word, as in "Pat Kim", is queried, unless that's an everyday word such as "Then" or "Senior".
- Listed particles, with or without a capital, join those words too. So "Ana del Rio", "Omar al-Rashid" and "Maria del Rio" are queried whole, "Mr. del Rio" is an adult, and "Chen-van Dyke" isn't Chen.
- An everyday word that begins a sentence, such as "He", is queried only if a student of that name is above it.
- A listed name that's also a word, such as "Will", is queried where it begins a sentence and would otherwise be linked. Choosing the student, there or by Tab, keeps it short. That answer only says that it's a name, so the other rules for a bare name still apply to it.
- For both kinds of word, a sentence begins after another's end and any kind of space, after a colon or an ellipsis, at a quotation after a comma, and at a line's first word. Any bullet or dash may come before that, and so may `1)`, `(a)` or `o`.
- A student's only name is their full name. But if it's one word, it's ignored after a title, and queried beside a capitalized word or as a listed word, as a bare name is. As an everyday word that begins a sentence, it's always queried.
- A full name is a near miss within 1 slip, 2 from eight letters, or 3 from thirteen. So is one with only part of a long surname. A misspelled bare name is queried if its student is above it, if it has seven letters or more, or if only its accents, case or punctuation differ. One word in lower case, such as "young", is taken for an ordinary word.
- A full name that begins or ends in lower case gets those slips only if its surname has eight letters or more, and so does any part that's written in its place. Otherwise it gets 1, or none if it's all in lower case. An everyday word in lower case is never a slip.
- Those extra slips don't take in a lower-case word before a surname, or after a full name, if more than a third of its letters would be wrong, or half of an ending's. So "preeya Raghunathan" is queried whole, but "said Kowalski" is a bare surname, and no misspelling of Sam Kowalski.
- A misspelled surname's query takes in the capitalized word before it, as in "Katie van der Burg". Saying that only part of it is the name leaves just the misspelling queried.
- A comma before Jr., Jnr., Sr., Snr., II, III or IV doesn't end a name. So "Marcus King, Jr." is a near miss of Marcus King Jr., and "Chen, Jr." is queried.
- An answer or a completion also replaces the start or the end of that name if it's already there, as "Minh" is before "Nguyen" for Minh Anh Nguyễn. A name that has a suffix replaces any suffix that was typed.
- Tab keeps a space, a hyphen or an apostrophe that was typed last, unless the name goes on with it, as after "Maya " or "O'".
- An answer writes a short name only where that would be linked to the student who was chosen. Elsewhere it writes the name in full.
- An answer is about one mention, and is dropped if that mention's words are edited.

### Changing the roster
- One bad row refuses the whole file, and so does an ID that's on two rows. Two identical rows without IDs are two students.
- An ID is optional text, trimmed and compared exactly. It's never exported or completed. A form that gives a student another's ID is refused. If a file has several ID columns, the first is used.
- A search finds an ID by its start, and lists a student who has exactly that ID first.
- Zero-width spaces, word joiners, soft hyphens, byte order marks and direction marks are dropped from a name that's imported or entered. Zero-width joiners and non-joiners stay. A name that was saved with one of those marks keeps it, as its mentions do, until that student's form is saved again.
- A student needs a first name. The surname may be blank.
- A correction keeps each mention's form, and adds no capital to a surname that was written in lower case. Giving a student a preferred name for the first time puts it in place of their first name.
- A mention that's corrected to a listed word, such as "Long", stays linked.
- A change never settles an ambiguous mention by leaving one candidate. It stays queried, and so do a removed student's mentions.
- A change closes a query only if its words now spell a student's name. So one about the old spelling stays open after a correction.
- A change never passes a link to another student, or drops it without a query. If its words have become part of another student's name, that name is queried.
- A name shares its final period with its sentence, as "King Jr." does. When a correction drops the "Jr.", the period stays if a capital or the end of the line comes next, past any quotation marks. Punctuation at either end of a name stays if it touches a word, so correcting Andre' to Andre leaves "Andre's", and .Bo to Bo leaves "ran.Bo".
- Gaining a namesake makes a student's mentions queries again, except those that the writer chose, or whose grade says that they're that student's. A student whose name is corrected keeps theirs. One who only has their grade or note corrected doesn't.
- A link that a grade made still depends on that grade after a correction, for as long as the name is shared. So it's queried if its student leaves that grade, or a namesake joins it.
- A name that a change has left queried isn't settled by the grade that's already after it. Nor is a queried `Alex Kim (10)` when the roster moves one of them to grade 10. An answer settles it, and so does typing or retyping the grade.
- A name that was marked as not a student is queried again if it becomes a student's full name.

### Taking in a newer roster
- A book with no students takes the whole file without a review.
- A row matches the student who has its ID. Among the rest, a row fits a student who has exactly its first name and surname, both now or both as last imported, unless they have two different IDs. They match if each fits only the other.
- Those left are tried once more, comparing preferred name, grade and note too, each now or as last imported. A blank cell counts, so a row with no note fits the namesake who has none. A column that's absent, or blank in every row, isn't compared.
- An unmatched student is missing. An unmatched row is undecided while it fits a missing student by name, until I call it new. Any other is new. So pairing or splitting can change which rows are undecided.
- A field is proposed only if the file differs both from what the office last said and from ours. Where nothing is remembered, any difference is.
- A blank cell or an absent column erases nothing, in the student or in what's remembered. Notes and homerooms are remembered apart, so a new homeroom alone turns "band, C2" into "band, D1". An older book doesn't know which part was the homeroom, so there it proposes replacing the whole note. A row still needs a first name.
- Every matched student takes their row's ID, if it has one, and has the row remembered, even if I declined the correction. A new ID alone isn't a correction. A declined addition isn't remembered, so it's proposed again.
- A pair that I make stays on the list even if nothing differs, so that I can split it, and counts as unchanged. Pairing or splitting takes back a decline or a mark for removal. The totals include what's declined.
- A missing student stays unless I mark them, but is always something to review.
- The rules for correcting, adding and removing all apply, but the changes happen together, as one step to undo. The order of the rows never affects the copy or the counts.
- Nothing else can change the book during a review. Cancelling or quitting leaves it as it was.

### The tally
- Too rare is fewer than 3 mentions, until someone changes that on the tally screen. Every linked mention counts, even two on one page.

### Pages and files
- Pages are numbered by their order, and listed by their first line. There's always at least one.
- Undo goes back 500 steps, within one session.
- A paste's tabs become spaces, and its other control characters are dropped.
- Exporting replaces both files, and works with queries open. Both files then say so.
- A failed save is shown and tried again. If the last one fails, the book is printed and the exit code is 1. A damaged book.json is refused and left as it is.
