# Camera Club

A web app for a camera club's monthly print contest. Members enter the titles of their prints, a visiting judge marks them on screen or on paper without knowing whose they are, and the secretary closes the meeting. The app then counts the awards, promotes whoever has earned it, and shows everyone what they still need. SPEC.md is the brief, and NOTES.md has the rules.

## Starting it

    ADMIN_EMAIL=you@example.com ADMIN_PASSWORD=a-long-password stet run --watch

Open http://127.0.0.1:8081 and sign in with those, as the club's secretary. It needs Node 22.15 or later, and prints the mail that it would send. It also starts with no settings, but then there's no secretary to let anyone in.

1. Under **People**, invite the members and the judges, or let in those who have joined by themselves. To send someone a new link, invite them again under the same role. A judge who needs no account can be added as a guest, by name alone.
2. Under **Grades**, set the club's grades and points. Do that first, since no grade can be added below a settled one (see Limits). If a member has a grade already, open their page from **Standings** and set it.
3. Under **Meetings**, plan a meeting and book its judge. Members then enter prints from their home screen.
4. On the night, start the judging, on screen or on paper. A guest always judges on paper.
   - On screen, close the meeting when the judge has marked every print.
   - On paper, print the sheet for the judge. Whoever started the judging copies in its marks, and names another member to check them. Once they've confirmed, any secretary can close the meeting.

A member can correct a title of their own, from **My prints** or from among their entries. Any secretary can demote or disable any other.

## Limits

- **No grade can be added below a settled one,** which is any grade at or below the highest that someone holds or has shown a print in. Until a print has been shown or someone is above the lowest grade, none is settled. A settled grade can take a name that no grade has, so a secretary who shifts the names along in several saves isn't stopped, and renames everyone's grade.
- **A closed meeting's date never changes.** If an earlier release closed one under a date that's still to come, it's listed after meetings that have closed since, and is the latest results until one closes under that date or a later one.
- **A judge may remember a second try.** Its maker is hidden again in old results, but it may go before the judge who was told their name after the first.
- **The app goes by titles, accounts and guests' names.** It can't tell that a picture has come back under a new title. One person under two names, or with two accounts, counts as two judges.
- **Any difference that NOTES.md doesn't list makes another title,** or another guest's name. Case, spacing and the style of quotes, dashes and dots don't, but a dropped apostrophe, dash or accent does, and so do two apostrophes typed for one double quote. So `Jacks Pier` can be entered after `Jack's Pier` has won.
- **A print that has been shown keeps its old titles,** even one that it was given by mistake, so its maker can't use those for another picture.
- **A correction can be any title.** The app can't tell a mended slip from a different picture's name, and shows nobody what a print used to be called.
- **A guest can't become an account.** Someone who judges as a guest, and with an account under another name, counts as two judges.
- **The app never sees the paper.** It knows only that the checker confirmed the copy, so keep the sheet. If the copier can't finish, the entries have to be reopened and the marks copied again, from a sheet whose numbers may be out of date.
- **How many prints have a mark isn't secret.** Someone who watches that count can tell how many got no award from one press, and if that's all of them, that nothing has won.
- **The club trusts its secretary,** who may also compete.
  - They can invite a second address of their own as a judge or a checker, or make up a guest. As copier they choose the checker, and whoever they name sees the marks. If they make a member a judge and try to book them, they're told if that person has a print in the meeting. A grade that can't be removed or moved may tell them that an unnamed print was once shown in it, or above it.
  - They can move or cancel a past meeting that hasn't closed, or reopen one on the night, since the app can't tell whether it took place. If it did, prints that won nothing can then be withdrawn with their tries unused, and grades can change before the marks are put in.

## What's proved, and what's tested

These gaps apply to all of the proofs:
- They're about the server. Everything on the page is only tested, such as that it sends what it showed, that pressing a mark gives it, that a second tap acts on no other row, and which changed marks it points out to a checker.
- They take Stet's word for how its store and sign-in work, and say nothing of a call that panics.
- Deciding whether two titles, or two people's names, are the same is only tested. The tests try every quotation mark, dash and space that Unicode lists.

### Proved for every change to the saved data

These rules (`State.rules`) also bind any call that's added later. They say what can't happen, and not that a proper request is accepted. They don't know the club's time zone, so here a meeting is "past" from noon UTC on the day after its date, and "today" is the date in some time zone.

Prints:
- A print that has won, or has been shown twice, is never entered again.
- Only its maker enters or withdraws a print, and only before the judging starts and before the meeting is past. The secretary can still move or cancel its meeting, even a past one.
- Only its maker changes a print's title, while they're a member, and never while it's entered in a meeting that's being judged or is past. Its results and its entry stay as they were.
- A print keeps every title that it has had since it was first shown. No print is given a title that another of its maker's has, or has kept.
- No print is left waiting for a meeting that has closed or been canceled.

Judging:
- Marks and remarks are only given during the judging, and on screen only by the meeting's judge. Nobody is the judge of their own print, though a copier may copy its mark.
- A guest judges on paper. The choice of screen or paper stands until the entries are reopened.
- On paper there are no remarks. Only the secretary who started the judging puts in marks or names a checker, and only while they're a secretary.
- Only the checker confirms the marks, while they're a member and every print has a mark. The checker is never the copier.
- A meeting on paper closes only with the marks that its checker confirmed. Changing a mark, or naming another checker, undoes the check.
- Reopening the entries wipes the marks, the remarks, the copier, the checker and the check.

Meetings and results:
- Only the secretary changes meetings, guests and grades.
- No guest is given a name that another guest or an account has, or is removed while a meeting has them as its judge.
- Meetings are judged one at a time, each only once every earlier one has closed. Only closed meetings share a date, and the one that closed later counts as later.
- A meeting closes under its own date, or under today's if that's sooner. A promotion that's won there has the same date.
- A result is saved with the print's last mark and remark, the meeting's judge, and the grade that its maker held just before the meeting closed. It never changes, apart from its print's title, and neither does a closed meeting. That the results and a member's page report what was saved is only tested.

Grades:
- A promotion is by one grade, and is never taken back. It takes the new grade's points and awards from two judges, all won by that member in the grade below.
- Whoever has earned a promotion gets it when a meeting closes, or when the points that it takes are changed.
- The only other change to a member's grade is to their starting one, before their first award.
- No grade, or the points that it takes, changes while a meeting is being judged. Nor does one change while a past meeting awaits its judging, except by a promotion as an earlier one closes.
- No save moves a name to or from a settled grade (see Limits).

Some of these proofs need the saved data to be sound to begin with. So the server checks what another build saved, and doesn't start if the meetings are out of order, or if a print waits for a meeting that's over or has its own maker as judge.

### Proved of today's calls

- **Dates go by the club's own time zone.** From its midnight after a meeting's date until that meeting closes, its prints can't be entered, withdrawn or corrected, and the secretary can't change the grades or a starting grade. A meeting that's closed early takes the day of its closing, and any other keeps its date.
- **Entering.** Only a member enters a print. Until that midnight, their entry is accepted exactly when the meeting takes entries, they aren't its judge, they have a place left, and the title can be seen and is free to enter. It's free if it's new, or if it's that of a print of theirs that has a try left, isn't entered, and shares no title with another. The entry then goes on that same print.
- **Second tries.** A print is only offered for one if its title is free to enter. That every such print is offered, and that a member's page agrees, are only tested.
- **Correcting a title.** A correction is accepted exactly when it comes from the member who made the print, the title is still the one that they saw, the print isn't entered in a meeting that's being judged or is past that midnight, and the new title can be seen and is free. It's free if this print has or has kept it, or if none of their prints has. The print then has the new title, tidied. How it's tidied is only tested.
- **A correction changes nothing but that print's title** and its list of old ones, so nobody's results, points or grade. A title whose print has won or been shown twice still can't be entered afterward.
- **A starting grade** that's accepted puts the member in the grade whose name stood at the chosen place, in the list of names that was sent with it. That a proper one is accepted, and that any other change to the names gets it refused, are only tested.
- **Standings.** A member's standing has their grade, all of their points in it, and just the points and the number of judges that they still lack. A gold is 2 points and a silver 1. The names in it, and who is listed, are only tested.
- **The wall** has as many prints as are entered, numbered from 1, and calls one "yours" only if a print of that title is. That each print is there once, in the order of the titles and by lot for a tie, and that the sheet matches the wall, are only tested.
- **Marking.** "No award for the rest" gives no award to each of the meeting's unmarked prints, and changes no other. A single mark that's accepted is saved as it was sent, whatever the print had before, on a print of that title in that meeting, and changes no other print. That it's the print whose maker was told that number is only tested.
- **Confirming** is refused unless it brings the marks that the checker would now be sent, each of which is that of a print with its title. Who can be named as checker, and that a proper check is accepted, are only tested.
- **After a reopening,** a mark, a remark, "No award for the rest", naming a checker or confirming is refused if it was sent for the earlier judging. That a stale Close or Reopen is refused is only tested.
- **The calendar** is in the order of the dates, and then the order in which meetings closed. It gives a judge only the meetings that they're booked for, and someone who is waiting to be let in gets none. That every call gets its meetings that way is only tested, and so is the order on a member's page.

### Proved about secrets

What someone is sent, even as a refusal, would be exactly the same if an entered print had another maker, or if a print had another mark or remark, unless they may know that (src/state/privacy.stet).
- While a print is entered, only its maker may know whose it is. A remark is only for its judge and, once the meeting has closed, the print's maker.
- Until a meeting closes, only its judge may know its marks, and on paper its copier and its checker, while those two have their roles. The sheet keeps makers and marks even from whoever prints it.
- That covers the calendar, a meeting, its wall with its numbers, its sheet, its results, giving a mark or a remark, "No award for the rest", confirming, correcting a title, a member's own entries, a member's page, and each row of the standings.
- It doesn't cover entering, withdrawing, the secretary's other calls, such as naming a checker, or a call that's added later. Today's are tested, by playing a scene twice with a different maker, mark or remark, and comparing all that others are sent (src/secrets.tests). During the judging, closing and the changes to grades are only seen to be refused there. Limits, above, says what a secretary can find out.
- It doesn't hide which prints have been marked so far, which could give away the winners if those are marked first. Today others are sent only how many.
- It doesn't cover how long a reply takes, or what someone remembers from an earlier one.

### Not proved

**Checked on every change:** no grade that's in use is removed, and one change doesn't give two of a maker's prints the same new title.

**The rest is only tested,** such as that nobody is made a judge under a guest's name, and that inviting someone again doesn't change their role. Generated seasons, evenings on paper, presses of the marks and invitations are compared with plain models, and scenes cover stale screens, races, lost replies and crashes. The search for a request that breaks a rule can't make up the calls that run a meeting, which `stet test` lists.

## Working on it

    stet test     # checks the code and runs its tests. With --scripts, it also opens the built server in Chromium
    stet prove    # proves the claims
    stet accept   # records the stored types, after they change
    stet release  # writes a release of the server, with the page in it, to out/

- Start at src/state.stet, which has the saved data. The rules, every change to a print, and the proofs about secrets are in src/state/. src/access.stet says who may see what, and is the only way for a query to get at a print.
- src/promotion.stet and src/prints.stet have the contest's rules as plain functions. Most other files in src/ export what the screens in site/src/ call.
- The page uses Stet's look, data table, dialogs, menus, toasts, avatars and icons. It leaves out the combobox, since a club has few enough judges and members for a plain select, and sortable lists, since results refer to grades by position and prints hang in the order of their titles.

## Putting it online
Stet's pages are experimental, and `stet doc KNOWN.pages` lists their known bugs.

For a hosting service, run `stet release --verify --target x86_64-linux-gnu` and then `stet deploy docker`, which adds a Dockerfile and out/backup. Ship everything in out/, and give it these settings. `stet doc DEPLOY BACKUPS` has the rest.
- HOST=0.0.0.0 serves other machines, and PORT is 8080 by default. HOSTS lists the names that people call it by, separated by commas, such as notes.example.com or a router's nas.lan or nas.fritz.box. The server refuses any other, apart from an address or a local name such as localhost.
- STET_BEHIND_PROXY=https says that a proxy in front of it handles TLS. With no proxy, as on a local network, set it to `none`. Passwords and cookies then travel unencrypted.
- DATA is the folder that it saves in, which has to be on a disk that lasts. After the first start, set DATA_THERE=1, so that it won't start empty if that disk is missing. Back it up with `out/backup --from FOLDER --to NEW_FOLDER`, and never with cp.
- ADMIN_EMAIL and ADMIN_PASSWORD add the first secretary. Use an address that's yours, since its mail can reset the password. If no secretary can sign in, a new address adds another.
- TZ is the club's time zone, such as Europe/London. It decides when a meeting's day is over, and the date of one that's closed early. Meetings can't be closed while it gives a date that no real zone has.
- SMTP is the mail relay's HOST:PORT, and SMTP_LOGIN is user:password@HOST if it needs a login. MAIL_FROM is the sender's address, and SITE_URL is where a mail's links lead.
