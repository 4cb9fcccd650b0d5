# Notes

## Open questions
- **How rare is too rare?** The spec gives no number. It's fewer than 3 mentions, until someone changes that on the tally screen. Every linked mention counts, even two on one page.
- **Can a writer settle a bare surname that two students on the page share?** The spec links one "only when" one student has it, so settling it writes the name out in full.
- **What about a bare first name?** The spec is silent. It follows the rule for a bare surname.
- **Is the roster's first name wrong for a student who has a preferred name?** Both are accepted as a full name. The editor itself always writes the preferred one.

## Rules that must always hold
1. A mention counts for exactly one student. One that's ambiguous counts for nobody until it's settled.
2. A bare surname is linked only when one student named earlier on that page has it.
3. A name is linked only if it's spelled as the roster has it, and a student's first linked mention on each page is in full.
4. Correcting the roster updates every linked mention, and changes no other words.
5. Nobody who's mentioned too rarely is left off the list.
6. What I've written isn't lost: not when I quit, not to a second copy of the editor, and not to a crash, apart from its last second.
