# Reviews

## 2027-01-09, at 2fb7ea1

One small bug was found. Nothing was found wrong with correcting a title, or with the checker's pointers.

### Bug: a winner is entered again if its quotes, dashes or dots are typed in another style

- **Input:** Ann wins golds from Jo with `Jack's Pier` and `The "Ark"`. For Kit's meeting she enters `Jack´s Pier` (an acute accent, U+00B4, which many European keyboards give for an apostrophe) and `The «Ark»`.
- **Right answer:** both are refused as having won, as `Jack’s Pier` and `The “Ark”` are. SPEC.md says that a print that has won can't be entered again. NOTES.md says that titles are the same "apart from case, spacing, the style of quotes, dashes and dots".
- **What it did:** the built server accepted both as new prints. Kit gave them golds, and Ann was promoted to Intermediate on four golds for two pictures.
- **Also accepted after a win:** ``Jack`s Pier``, `‹Owl›` after `'Owl'`, `Dawn—Loch` after `Dawn - Loch`, `Wait . . .` after `Wait...`, `−5` (U+2212) after `-5`, and the Turkish `IŞIK` after `Işık`. Guests' names have the same fault: `Sam «Lens» Roe` was added beside `Sam "Lens" Roe`.

### For the owner to decide

Each of these was seen, and could hurt someone. README.md or NOTES.md names all but the last two.

1. **A slip can become permanent.** Ann's `Fgo` won nothing, and she enters it next month as `Fog`, without correcting it first. That counts as a first try, and once it has been shown, `Fgo` can never be corrected to `Fog`. In the same way `Herron` won a gold, and then `Heron` won another.
2. **Two shown prints that were given each other's titles can't be put right,** even by way of a spare title. This is NOTES.md's open question.
3. **A correction can be any title, and others aren't told.** `Fgo` became `Sunset` in March's results while it waited for its second try.
4. **A secretary can undo the lock on a night's prints.** After a meeting was moved from two days ago to today, a title that had been locked was corrected and a print was withdrawn untried. Reopening on the night also allowed a withdrawal.
5. **One person can count as two judges.** A second judge called Kit was invited with no warning, and a judge renamed themselves to a guest's name.
6. **A maker can be found out.** A judge is told who made a print that won nothing, and can be booked for its second try. A secretary who makes a member a judge, and tries to book them, is told that they've entered.
7. **Any member can see that nothing has won,** if the count of marks jumps from none to all with one press.
8. **Two saves shift the grades' names.** Renaming Novice to Beginner, and then Intermediate to Novice, showed a promoted member as a Novice.
9. **A double click on Gold leaves no mark,** since the second click takes it back. "No award for the rest" then gives that print no award, and its question gives only a count.
10. **A member can take another member's name.** Bo renamed himself Ann, and the standings, the results and the list of checkers show only names.

### What was tried

- **On the built server:** 60 meetings of 135 to 180 prints, entered by nine members at once, with the standings compared with a separate model after each. Four corrections at once, corrections by a secretary, a judge and a stranger, a repeated request, and kills and restarts. Closing the last meeting took 17 ms.
- **The checker's screen:** marks that changed in a hidden tab, across a restart, and around a late or lost confirmation. A checker was named 150 times with their screen open in Chromium, and no number was wrongly pointed out.
- **Other screens:** the correction's dialog when stale, canceled, reloaded, pressed twice, or open as the judging starts. Marks that were late, lost or repeated, a remark across a reopening, two secretaries editing the grades, 120 results on a phone, and a sheet of 180 rows as a PDF.
- **Titles:** each character below U+3100, alone and beside unseen ones. None made the tidying panic.
- **Not tried:** data that an earlier release saved, and real mail.

## 2027-01-09, second review, at 8209957

This one looked where the first didn't, and found one more small bug. The code is unchanged, so the bug above is still open.

### Bug: a starting grade is saved as a different grade, if the grades change meanwhile

- **Input:** a new club has the usual grades and two secretaries. On Bo's page, Sue presses "Set starting grade", chooses Advanced, and presses Save while her connection is down for a few seconds. Meanwhile Dee saves the grades as Novice, Improver, Intermediate, Advanced, Salon, Master. Sue's connection comes back.
- **Right answer:** Bo starts as Advanced, or Sue's save is refused because the grades have changed. Her screen said Advanced when she pressed Save, and nobody chose any other grade for him.
- **What it did:** the built server accepted the save with no warning, and Bo "Started as Intermediate". Once he had won a silver, putting that right was refused. A scene with `:late_request(5s)` does the same.
- **With a good connection,** if Dee saves while the dialog is open, Sue's choice turns from Advanced to Intermediate with no message, and Save accepts that.

### For the owner to decide

Each of these was seen, and neither README.md nor NOTES.md names it.

1. **Sending an invitation again can change a role.** The only way is the Invite form, which starts at Member. Lee was invited as a judge and booked. Invited again with the role left alone, Lee became a member with no warning, and the meeting still showed "Lee" as its judge.
2. **A second tap can land on the next row.** On a phone, two taps half a second apart on "Let in as a member" let in two people, and on "Withdraw" took out two prints. Quicker double taps and double clicks acted once.
3. **A second try's maker can be worked out from one screen.** With three prints each, the results named Bo three times and Ann twice, beside one that was "Unnamed until its second try is judged".
4. **The secretary isn't told that an invitation was refused by the mail relay.** The server's log has it, but the call succeeds as any other does.
5. **Only a sheet's first page is headed "Sheet 1",** unless the browser adds its own header. So after a reopening, the later pages of the old and new sheets have nothing to say which is which.

### What was tried

- **Earlier releases' data:** five earlier commits were built, filled, and killed during a judging. Today's build opened each with the same results, standings and marks, then corrected a title and closed the meeting. Each earlier build refused the newer data and left it whole.
- **Mail, through a relay on this machine:** odd addresses, 150 invitations at once, and a relay that was down, hung, deferring or refusing, with kills. Also used links, joining while invited, and adding a new first secretary.
- **Roles that change at any moment:** 36,000 random steps on the built server, with paper, guests, reopenings, changes to the grades and kills. Standings and who sees marks matched a separate model, and nothing gave a 500. Two secretaries demoted each other at once 400 times, and just one succeeded each time.
- **In Chromium:** the forms for planning, grades, inviting and joining, screens left open over the club's midnight, marks given in a 40-second outage, and Back after someone else signs in. Also titles with HTML or control characters, tablets, other locales, lists of 150 rows, and a sheet of 1,200 prints.
- **The data folder:** a second server on it, and a journal cut in half. Both were refused at the start.
- **Not tried:** `stet deploy docker` and backups, since this copy of Stet lacks the tool that writes them, and mail over TLS.
