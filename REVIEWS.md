# Reviews

## 2027-01-09, at 2fb7ea1

One small bug was found. Nothing was found wrong with correcting a title, or with the checker's pointers.

### Bug: a winner is entered again if its quotes, dashes or dots are typed in another style

- **Input:** Ann wins golds from Jo with `Jack's Pier` and `The "Ark"`. For Kit's meeting she enters `Jack´s Pier` (an acute accent, U+00B4, which many European keyboards give for an apostrophe) and `The «Ark»`.
- **Right answer:** both are refused as having won, as `Jack’s Pier` and `The “Ark”` are. SPEC.md says that a print that has won can't be entered again. NOTES.md says that titles are the same "apart from case, spacing, the style of quotes, dashes and dots".
- **What it did:** the built server accepted both as new prints. Kit gave them golds, and Ann was promoted to Intermediate on four golds for two pictures.
- **Also accepted after a win:** ``Jack`s Pier``, `‹Owl›` after `'Owl'`, `Dawn—Loch` after `Dawn - Loch`, `Wait . . .` after `Wait...`, `−5` (U+2212) after `-5`, and the Turkish `IŞIK` after `Işık`. Guests' names have the same fault: `Sam «Lens» Roe` was added beside `Sam "Lens" Roe`.

### For the owner to decide

Each of these was seen, and could hurt someone. README.md or NOTES.md names all but the last two.

1. **A slip can become permanent.** Ann's `Fgo` won nothing, and she enters it next month as `Fog`, without correcting it first. That counts as a first try, and once it has been shown, `Fgo` can never be corrected to `Fog`. In the same way `Herron` won a gold, and then `Heron` won another.
2. **Two shown prints that were given each other's titles can't be put right,** even by way of a spare title. This is NOTES.md's open question.
3. **A correction can be any title, and others aren't told.** `Fgo` became `Sunset` in March's results while it waited for its second try.
4. **A secretary can undo the lock on a night's prints.** After a meeting was moved from two days ago to today, a title that had been locked was corrected and a print was withdrawn untried. Reopening on the night also allowed a withdrawal.
5. **One person can count as two judges.** A second judge called Kit was invited with no warning, and a judge renamed themselves to a guest's name.
6. **A maker can be found out.** A judge is told who made a print that won nothing, and can be booked for its second try. A secretary who makes a member a judge, and tries to book them, is told that they've entered.
7. **Any member can see that nothing has won,** if the count of marks jumps from none to all with one press.
8. **Two saves shift the grades' names.** Renaming Novice to Beginner, and then Intermediate to Novice, showed a promoted member as a Novice.
9. **A double click on Gold leaves no mark,** since the second click takes it back. "No award for the rest" then gives that print no award, and its question gives only a count.
10. **A member can take another member's name.** Bo renamed himself Ann, and the standings, the results and the list of checkers show only names.

### What was tried

- **On the built server:** 60 meetings of 135 to 180 prints, entered by nine members at once, with the standings compared with a separate model after each. Four corrections at once, corrections by a secretary, a judge and a stranger, a repeated request, and kills and restarts. Closing the last meeting took 17 ms.
- **The checker's screen:** marks that changed in a hidden tab, across a restart, and around a late or lost confirmation. A checker was named 150 times with their screen open in Chromium, and no number was wrongly pointed out.
- **Other screens:** the correction's dialog when stale, canceled, reloaded, pressed twice, or open as the judging starts. Marks that were late, lost or repeated, a remark across a reopening, two secretaries editing the grades, 120 results on a phone, and a sheet of 180 rows as a PDF.
- **Titles:** each character below U+3100, alone and beside unseen ones. None made the tidying panic.
- **Not tried:** data that an earlier release saved, and real mail.
