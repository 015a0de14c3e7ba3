# Pages Due for Checking

An office's how-to pages, each of which earns its own review interval. A confirmation doubles it and a correction halves it, between limits that the person in charge sets.

- **Readers** search the pages, see when each was last checked, flag a doubt that makes one due at once, and see what came of it.
- **Checkers** also write pages, are led from one overdue page to the next, see what each correction changed, and see eight weeks of load.
- **Admins** also set the limits and the time zone, and invite everyone else. Any admin can demote or disable another.

NOTES.md has the rules, and the questions that the brief leaves open.

## Starting it

    ADMIN_NAME=Ada ADMIN_EMAIL=ada@example.com ADMIN_PASSWORD=… stet run --watch

That needs Node 22.15 or later. Sign in at http://127.0.0.1:8081, and invite people from the menu under your name. `stet run` prints their invitations in place of mailing them. The server also starts with no settings, but nobody can sign in until it has an admin. To try a review on the first day, add a page and flag a doubt on it.

To check a change, run `stet prove --thorough` and `stet test --thorough --scripts`. If it changes a saved type, run `stet accept` too.

## What's proved and what's tested

**Proved for every change that the server can save** (src/page_rules.stet):
- A confirmation doubles the interval and a correction halves it, rounded down and within the limits. Nothing else that's done to a page starts a new interval.
- New wording is always saved as a correction by whoever wrote it, and she can't confirm the page until someone else has corrected it.
- Only a page that's due is confirmed, and its interval then starts again from today. So one review can't lengthen it twice.
- A doubt that has been saved stands until the page is confirmed or corrected.
- A reader can't add, check, move or archive a page, and only an admin changes the limits or the time zone.
- Each change to a page is in its history, under the account that made it. No entry is rewritten, and no page is deleted.

**Proved of the functions that decide:**
- An interval is within the limits, and a page is due exactly when that has run out or it's in doubt (src/schedule.stet).
- The saved copies of replaced wording are only opened for a checker or an admin (src/access.stet).

**Only tested:**
- That a proper request is accepted, and which day it is in the office's time zone.
- That nobody confirms wording or settles a doubt that wasn't on her screen, and that a call counts once through lost replies and crashes.
- That a visitor sees no pages, that a reader can't tell what an archived page or an old wording said, and that only admins see email addresses.
- The queue's order, the forecast, the search, the formatting and everything that the screens show.
- That the built server copes with 2,000 pages. Each list reads every page, so it isn't meant for many times that.

## The code

Start with src/schedule.stet, which says when a page is due, and then src/records.stet, src/page_rules.stet and src/access.stet. The other files in src/ export what the screens in site/src/ call, and both sides use share/.

The screens use Stet's look, data table, diff view, dialogs, menus, tabs, toasts, combobox, avatars and icons. They leave out tree_view because topics don't nest, code_view because pages are prose, and panes because the editor's tabs also fit a phone. They leave out shortcuts because a check shouldn't be one stray key away. The table's own search is replaced by the server's, which reads the text of the pages too. Stet has no part for charts or Markdown here, so those are written by hand.

## Putting it online
Stet's pages are experimental, and `stet doc KNOWN.pages` lists their known bugs.

For a hosting service, run `stet release --verify --target x86_64-linux-gnu` and then `stet deploy docker`, which adds a Dockerfile and out/backup. Ship everything in out/, and give it these settings. `stet doc DEPLOY BACKUPS` has the rest.
- HOST=0.0.0.0 serves other machines, and PORT is 8080 by default. HOSTS lists the names that people call it by, separated by commas, such as notes.example.com or a router's nas.lan or nas.fritz.box. The server refuses any other, apart from an address or a local name such as localhost.
- STET_BEHIND_PROXY=https says that a proxy in front of it handles TLS. With no proxy, as on a local network, set it to `none`. Passwords and cookies then travel unencrypted.
- DATA is the folder that it saves in, which has to be on a disk that lasts. After the first start, set DATA_THERE=1, so that it won't start empty if that disk is missing. Back it up with `out/backup --from FOLDER --to NEW_FOLDER`, and never with cp.
- ADMIN_EMAIL and ADMIN_PASSWORD add an admin, and ADMIN_NAME is the name that colleagues will see. Use an address that's yours, since its mail can reset the password. If no admin can sign in, a new address adds another.
- SMTP is the mail relay's HOST:PORT, and SMTP_LOGIN is user:password@HOST if it needs a login. MAIL_FROM is the sender's address, and SITE_URL is where a mail's links lead.
