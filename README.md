# Camera Club

This is a web app for a camera club's monthly print contest. Members enter the titles of their prints, and a visiting judge gives each a gold, a silver or nothing, without knowing whose it is. When the secretary closes the meeting, the app counts the awards, promotes whoever has earned it, and shows everyone what they still need. SPEC.md is the brief, and NOTES.md has the rules.

## Running a first meeting

Start an empty club from this folder. You need Stet, and Node 22.15 or later.

    ADMIN_EMAIL=you@example.com ADMIN_PASSWORD=a-long-password stet run

Once it prints `ready 8080`, open http://127.0.0.1:8080. You'll play three people, and the account menu at the top right signs each of them out.

1. Sign in with that address and password, which makes you the secretary.
2. Under **People**, use **Invite someone** to invite Ann (ann@example.com) as a member, and Jo (jo@example.com) as a judge. No mail is sent. Each invitation's link is printed in the terminal instead, among the lines of the log:

       mail: not sent, to "ann@example.com": "You're invited"
       mail:   "http://127.0.0.1:8080/reset#…"

3. Under **Meetings**, press **Plan a meeting**. Choose today's date and Jo as the judge, and add it to the calendar.
4. Open each of the two links, set a password, and press **Sign in with it**.
5. Sign in as Ann, and enter Heron and then Owl on her home screen.
6. As the secretary, open the meeting from **Meetings**. Press **Start the judging**, and then **Start**.
7. As Jo, open the meeting. Give Heron **Gold**, and Owl **No award**.
8. As the secretary, open the meeting again. Press **Close the meeting**, and then **Close it**.
9. Open **Standings**. Ann is a Novice with 2 of 6 points, and needs "4 more points, with an award from a second judge".

The club is saved in data/, so remove that folder to start again.

A real club should set its own **Grades** before its first meeting. If a member has a grade already, the secretary sets it on their page, which opens from **Standings**. People can also join by themselves, and wait to be let in.

A meeting can be judged on paper instead, and always is if its judge is a guest, who has a name and no account. The secretary who starts it prints a sheet and copies in its marks, and another member checks them before the meeting can close.

## What's proved, and what's only tested

In short, the server is proved to keep the contest's main rules whenever it saves. No print is shown again after a win or a second try, a result is the mark that was given, and a promotion is earned. The replies that are listed below are also proved not to depend on a hidden maker, mark or remark, though Limits says what can be worked out from the rest.

Everything on the page is only tested, and so is deciding whether two titles or two names are the same. The proofs take Stet's word for its store and its sign-in, and say nothing of a call that panics.

### Proved of every change to the saved data

These rules also bind any call that's added later. They say what can't happen, and not that a proper request is accepted. They don't know the club's time zone, so to them a meeting is past from noon UTC on the day after its date.

- A print that has won, or has been shown twice, is never entered again. It keeps every title that it has had since it was first shown, and no print is given a title that another of its maker's has or has kept.
- Only its maker enters or withdraws a print, and only before its meeting is being judged or is past, though a secretary can cancel the meeting. Only its maker changes its title, and never while it's in such a meeting.
- Only the judge marks a print, or on paper the copier, and only during the judging. Nobody is the judge of their own print.
- A meeting on paper closes only with the marks that its checker confirmed, and the checker is never the copier. Reopening wipes the marks and the check.
- Meetings are judged one at a time, in date order. Each closes under its own date, or if that's sooner, under the date that it then is in some time zone.
- A result is saved with the print's last mark, the meeting's judge and the grade that its maker then held. It never changes, apart from the print's title.
- A promotion is by one grade, and takes the new grade's points and awards from two judges, all won in the grade below. Whoever has earned one gets it when a meeting closes or the club's grades are changed, and it's never taken back.
- No grade or target changes while a meeting is being judged. Nor does one change while a past meeting awaits its judging, except by a promotion as an earlier one closes.
- Only a secretary changes meetings, guests and grades. No guest is given a name that another guest or an account has.

Some of these proofs need sound data to begin with. So the server doesn't start if the saved meetings are out of order, or if a print waits for a meeting that's over or has its own maker as judge.

### Proved of today's calls

- From the club's own midnight after a meeting's date until it closes, its prints can't be entered, withdrawn or corrected, and the secretary can't change the grades.
- Until then, a member's entry is accepted exactly when the meeting takes entries, they aren't its judge, they have a place left, and the title can be seen and has a try left.
- A correction is accepted exactly when the print's maker sends it in time, from the title that's saved, and the new title can be seen and is free. It changes nobody's results, points or grade.
- A print is offered for a second try only if it has one left. That every such print is offered is only tested.
- A mark that's accepted is saved as it was sent, on a print of that title in that meeting. That it's the print whose maker was told that number is only tested, as is the order of the wall.
- A standing has the member's grade, their points in it, and just the points and the number of judges that they still lack. Its names, and who is listed, are only tested.

### Proved about secrets

A reply or a refusal would be exactly the same if a print had another maker, mark or remark that its reader may not know. That's proved of the calendar, a meeting, its wall, its sheet and its results, and of a member's entries, page and standing. It's also proved of giving marks and remarks, confirming them, and correcting a title.

It's only tested of entering, withdrawing and the secretary's other calls, by playing a scene twice with different secrets and comparing what others are sent. During the judging, those tests see closing and the changes to grades only being refused. The proofs don't cover which prints have been marked so far, how long a reply takes, or what someone remembers.

### Not proved

Two rules are checked on every change instead. No grade that's in use is removed, and one change doesn't give two of a maker's prints the same new title.

Take anything else as only tested, such as invitations, and that the results and a member's page report what was saved. The tests compare generated seasons, evenings on paper, presses of the marks and invitations with plain models. They also play scenes with stale screens, races, lost replies and crashes. The search for a request that breaks a rule can't make up the calls that run a meeting, which `stet test` lists.

## Limits

The club has accepted these.

- **No grade can be added below a settled one,** which is any grade at or below the highest that someone holds or has shown a print in. Until a print has been shown or someone is above the lowest grade, none is settled. A settled grade can take a name that no grade has, so a secretary who shifts the names along in several saves isn't stopped, and renames everyone's grade.
- **A closed meeting's date never changes.** If the saved data has one under a date that's still to come, it's listed after meetings that have closed since, and is the latest results until one closes under that date or a later one.
- **A judge may remember a second try.** Its maker is hidden again in old results, but it may go before the judge who was told their name after the first.
- **A second try's maker can be worked out** by counting the names in its first results.
- **The app goes by titles, accounts and guests' names.** It can't tell that a picture has come back under a new title. One person under two names, or with two accounts, counts as two judges.
- **Any difference that NOTES.md doesn't list makes another title,** or another guest's name. Case, spacing and the style of quotes, dashes and dots don't, but a dropped apostrophe, dash or accent does, and so do two apostrophes typed for one double quote. So `Jacks Pier` can be entered after `Jack's Pier` has won.
- **A print that has been shown keeps its old titles,** even one that it was given by mistake, so its maker can't use those for another picture.
- **A correction can be any title.** The app can't tell a mended slip from a different picture's name, and shows nobody what a print used to be called.
- **A slip that's entered again under its right title is a new print,** unless it was corrected first. The first print can't then be corrected to that title.
- **Two accounts can have one name,** and the results and the standings show only names.
- **A guest can't become an account.** Someone who judges as a guest, and with an account under another name, counts as two judges.
- **The app never sees the paper.** It knows only that the checker confirmed the copy, so keep the sheet. If the copier can't finish, the entries have to be reopened and the marks copied again, from a sheet whose numbers may be out of date.
- **Only a sheet's first page has its heading.**
- **The copier's rows can move.** At some widths, changing a mark that has been checked moves them down a line.
- **The secretary isn't told when the mail relay refuses an invitation.**
- **How many prints have a mark isn't secret.** Someone who watches that count can tell how many got no award from one press, and if that's all of them, that nothing has won.
- **The club trusts its secretary,** who may also compete.
  - They can invite a second address of their own as a judge or a checker, or make up a guest. As copier they choose the checker, and whoever they name sees the marks. If they make a member a judge and try to book them, they're told if that person has a print in the meeting. A grade that can't be removed or moved may tell them that an unnamed print was once shown in it, or above it.
  - They can move or cancel a past meeting that hasn't closed, or reopen one on the night, since the app can't tell whether it took place. If it did, prints that won nothing can then be withdrawn with their tries unused, and grades can change before the marks are put in.

## Working on it

    stet test     # checks the code and runs its tests. With --scripts, it also opens the built server in Chromium
    stet prove    # proves the claims. With --list-claims, it also prints each of them
    stet accept   # records the stored types, after they change
    stet release  # writes a release of the server, with the page in it, to out/

With `stet run --watch` the page follows your edits, at http://127.0.0.1:8081. An invitation's link still names port 8080, so change that to 8081.

- src/state.stet has the saved data, and is the place to start. Its parts in src/state/ have the rules, each kind of change to a print, the order of the wall, and the proofs about secrets.
- src/access.stet says who may see and do what.
- src/promotion.stet and src/prints.stet have the contest's rules as plain functions. Most other files in src/ export what the screens in site/src/ call.
- The page uses Stet's look, data table, dialogs, menus, toasts, avatars and icons. It leaves out the combobox, since a club has few enough judges and members for a plain select. It leaves out sortable lists too, since results refer to grades by position and prints hang in the order of their titles.

## Putting it online
Stet's pages are experimental, and `stet doc KNOWN.pages` lists their known bugs.

For a hosting service, run `stet release --verify --target x86_64-linux-gnu` and then `stet deploy docker`, which adds a Dockerfile and out/backup. Ship everything in out/, and give it these settings. `stet doc DEPLOY BACKUPS` has the rest.
- HOST=0.0.0.0 serves other machines, and PORT is 8080 by default. HOSTS lists the names that people call it by, separated by commas, such as notes.example.com or a router's nas.lan or nas.fritz.box. The server refuses any other, apart from an address or a local name such as localhost.
- STET_BEHIND_PROXY=https says that a proxy in front of it handles TLS. With no proxy, as on a local network, set it to `none`. Passwords and cookies then travel unencrypted.
- DATA is the folder that it saves in, which has to be on a disk that lasts. After the first start, set DATA_THERE=1, so that it won't start empty if that disk is missing. Back it up with `out/backup --from FOLDER --to NEW_FOLDER`, and never with cp.
- ADMIN_EMAIL and ADMIN_PASSWORD add the first secretary. Use an address that's yours, since its mail can reset the password. If no secretary can sign in, a new address adds another.
- TZ is the club's time zone, such as Europe/London. It decides when a meeting's day is over, and the date of one that's closed early. Meetings can't be closed while it gives a date that no real zone has.
- SMTP is the mail relay's HOST:PORT, and SMTP_LOGIN is user:password@HOST if it needs a login. MAIL_FROM is the sender's address, and SITE_URL is where a mail's links lead.
