# Pages Due for Checking

An office's how-to pages, each of which earns its own review interval. A confirmation doubles it and a correction halves it, between limits that the person in charge sets.

- **Readers** search the pages, see when each was last checked, flag a doubt that makes one due at once, and see what came of it.
- **Checkers** also write pages, are led through their own due pages, pass one that they can't judge, see what each correction changed and what theirs would replace, and see who keeps each topic and eight weeks of load.
- **Admins** also set the limits and the time zone, name each topic's keepers, rename a topic or join it to another, hide a doubt's reason or a checker's note from readers, and invite everyone else. Any admin can demote or disable another, which withdraws the invitations that she sent and nobody has accepted.

A correction is refused as no change exactly when the title and text would be drawn as before, with two limits:
- Six unseen characters count as nothing: U+00AD, U+200B, U+200E, U+200F, U+2060 and U+FEFF. So taking out only a soft hyphen that breaks a link is refused. Make a visible change with it.
- Other characters are compared by their codes, and not by how they look. So adding U+200D or U+FE0F, retyping "é" as two characters, or swapping a space for a no-break one counts as a change, though readers may see none. Spaces of any kind at the end of a line don't count, and a line of only spaces, U+200C and U+200D is an empty one.

A rename leaves a topic's archived pages under the old name. To rename those too, restore them first. If two topics that an earlier release saved look the same, join them by a rename.

NOTES.md has the rules.

## Starting it

    ADMIN_NAME=Ada ADMIN_EMAIL=ada@example.com ADMIN_PASSWORD=… stet run --watch

That needs Node 22.15 or later. Sign in at http://127.0.0.1:8081, and invite people from the menu under your name. `stet run` prints their invitations in place of mailing them. The server also starts with no settings, but nobody can sign in until it has an admin. To try a review on the first day, add a page and have someone else flag a doubt on it.

To check a change, run `stet prove --thorough` and `stet test --thorough --scripts`. If it changes a saved type, run `stet accept` too.

## What's proved and what's tested

All of the proofs trust Stet's store, and its sign-in to say who is calling. No change skips them. They stop at the server, so what the screens draw and send is only tested.

Several of the proved rules rely on these four jobs, which are only tested:
- **Telling what a reader can't see,** within the two limits above. The server reads a text with the code that draws it, and src/drawing.tests compares its answers with the drawn pages.
- **Tidying a typed name, and telling whether two names are one topic.**
- **Working out which day it is** in the office's time zone.
- **Working out how long a page has been due,** and so when its seven days with its keepers are over. Whether it's due is proved.

**Proved for every change that the server can save** (src/page_rules.stet):
- A confirmation doubles the interval and a correction halves it, rounded down and within the limits. Nothing else that's done to a page starts a new interval.
- New wording is always saved as a correction by whoever wrote it, with a true copy of what it replaced. She can't confirm the page until someone else has confirmed or corrected it.
- A correction has to change something that a reader can see, and a title, topic or text can't be blank. What's proved is that the server always applies its test for those, and not that the test is right.
- Only a page that's due is confirmed, and its interval then starts again from today. So one review can't lengthen it twice.
- Until a page's interval has run out, nobody can confirm the page or lengthen the interval, unless someone else has a doubt waiting on it. New limits still apply to every page at once.
- A page records who last checked it, and whether she confirmed or corrected it. A new page has no check, corrector or doubt.
- A page is in doubt from the day of its first open doubt until it's confirmed or corrected. A later doubt doesn't move that day.
- Nothing is done to an archived page but restoring it.
- A reader can't add, check, move, archive or restore a page. Only an admin changes the limits or the time zone, and only to a zone that's known.
- Only an admin hides or shows a reason or a note, one at a time, and the history says which. That leaves the page's interval, its last check and the day of its doubt as they were.
- Each change to a page has exactly one entry in its history, and there are no other entries. It says truly what was done, by which account, on which day, and the interval before and after. No entry is rewritten, and no page is deleted.

These are checked again as each change is saved. They say nothing of data that another release saved. That a doubt's reason or a note is saved as it was typed is only tested.

**Proved: nobody confirms wording, or settles a doubt, that she wasn't sent** (src/pages.stet, src/reviews.stet, src/main.stet):
- An opened page comes with its wording, the reason for every open doubt, and the version of the page that those belong to. A reason is only left out if it's hidden and she's a reader.
- A confirmation is refused if anything has been done to the page since the version that it names. A correction is refused if it began from other wording than the page has, or if a doubt has come since.
- Any new way to confirm or correct a page has to make the same comparison with what the browser sent, provided that it's written outside src/state.stet.

**Proved of what a reader is sent** (src/privacy.stet):
- Seven calls are covered: searching, listing the topics, opening a page, opening its history, listing her doubts, flagging one and asking for the archive.
- None of them tells her what an archived page or its history holds, what a hidden reason or note says, or who keeps a topic or has passed a page. She gets the same reply or refusal whatever those are.

She can still tell that a page has been archived, and whose words are hidden. If the same words are also in a page or another note, she sees them there. The proof says nothing of timing or panics. That other calls tell her nothing is only tested, by a test that finds new ones by itself.

**Proved of keepers and passes** (src/owners.stet, src/queue.stet, src/passes.stet, src/topics.stet):
- Every due page in use belongs to a checker or an admin. If anyone may confirm it and hasn't passed it, it belongs to at least one such person.
- A due page counts as a checker's exactly when the rule in NOTES.md says so, and none of hers is dropped as her "Yours" is built.
- Naming or removing a keeper, passing and taking a pass back change no page, history or limit. Whether a confirmation or a correction is accepted doesn't depend on keepers or passes.
- A pass is accepted exactly when she may confirm the page and hasn't passed it. A checker can take one back exactly when it's there. Neither changes anyone else's pass. A confirmation or a correction ends that page's passes, and no other entry in a history ends any.

The first two assume that the queue is given the right checkers, and that an admin who can sign in is among them. That's only tested, and so is sending her the list that was built.

**Proved of a rename** (src/topics.stet):
- It's never a check. Each page keeps its wording, its interval, the day it's due, its doubts, its passes and who may confirm it, and its history gains only a move.
- Whoever kept a page's topic keeps the one that it has afterwards, even if the page is archived.
- A refused rename changes nothing.
- An accepted one gives each of the topic's pages in use the new name, as it's tidied and capitals aside, and changes no other page.

The rest is only tested: which renames are accepted, that only an admin makes one, the capitals that the pages get, the history's note, the order of the keepers, and that nobody else becomes a keeper.

**Also proved:**
- A page's interval is within the limits. The page is due exactly when its interval has run out or it's in doubt (src/schedule.stet).
- A checker's request to add, confirm, correct, archive or restore a page is accepted whenever the rules allow it and her screen is up to date. So is a doubt on a page in use, from anyone who has none waiting on it. So is an admin's request to hide or show words on a page in use, unless they're already as asked. Each changes that page and no other. Telling which entries have words is only tested.
- Someone's list of her doubts has as many as she has flagged on pages in use, up to 50. What it says of each is only tested.
- The saved copies of replaced wording are only opened for a checker or an admin (src/access.stet).

**Only checked at run time,** as each change is saved: that only an admin sets someone else's name, that only an admin names a keeper and only a checker is named, that no invitation stands whose sender is known and is disabled or no longer an admin, and that a new page's topic isn't made blank by taking another page's spelling.

**Only tested:**
- That the rules are strict enough. src/page_rules.tests breaks each one, and tries a slip in every field of a page under every action.
- That a checker who's asked whether to keep her wording is shown every line in which it differs from the page, and who last corrected that.
- That an invitation is saved under whoever last sent it, and that a withdrawn one's link is refused. src/people.tests compares those with a plain model.
- That a move, a further doubt and an admin's other requests are accepted.
- That a call counts once through lost replies and crashes, and that calls which arrive together take turns.
- That a visitor sees no pages, that a reader sees neither the queue, the Topics screen nor the load and can't tell what an old wording said, and that only admins see email addresses.
- The queue's order, which page a checker is offered next, and the days, names and history that people are told. src/model.tests compares those with a plain model of the office, through stale screens, new limits and restarts.
- Who keeps a topic after people and pages come and go or it's renamed, how it's spelled, the order of "Yours", and the names in "All". src/model.tests compares those with the model too.
- The forecast, the search and the formatting.
- That the built server copes with 2,000 pages, all of them due and shared among ten keepers. Each list reads every page, and an open one does that every two seconds, so it isn't meant for many times that. A rename of all 2,000 is one change, and takes under a second. The store refuses a change of over 64 MiB, so a topic with more text than that can't be renamed, and stays as it was. That's over 800 pages of 20,000 emoji each.

## The code

Start with src/schedule.stet, which says when a page is due, and then src/records.stet, src/page_rules.stet and src/access.stet. src/owners.stet says whose a due page is, and share/formatting.stet how a text is drawn. The other files in src/ export what the screens in site/src/ call, and both sides use share/.

The screens use Stet's look, data table, diff view, dialogs, menus, tabs, toasts, combobox and its MultiSelect, avatars and icons. They leave out tree_view because topics don't nest, code_view because pages are prose, and panes because the editor's tabs also fit a phone. They leave out shortcuts because a check shouldn't be one stray key away. The table's own search is replaced by the server's, which reads the text of the pages too. Stet has no part for charts or Markdown here, so those are written by hand.

## Putting it online
Stet's pages are experimental, and `stet doc KNOWN.pages` lists their known bugs.

For a hosting service, run `stet release --verify --target x86_64-linux-gnu` and then `stet deploy docker`, which adds a Dockerfile and out/backup. Ship everything in out/, and give it these settings. `stet doc DEPLOY BACKUPS` has the rest. Once any words have been hidden, a release that can't hide them won't start on the data. Nor will one from before keepers and passes, once any have been saved, or one that doesn't save an invitation's sender, once anyone has been invited.
- HOST=0.0.0.0 serves other machines, and PORT is 8080 by default. HOSTS lists the names that people call it by, separated by commas, such as notes.example.com or a router's nas.lan or nas.fritz.box. The server refuses any other, apart from an address or a local name such as localhost.
- STET_BEHIND_PROXY=https says that a proxy in front of it handles TLS. With no proxy, as on a local network, set it to `none`. Passwords and cookies then travel unencrypted.
- DATA is the folder that it saves in, which has to be on a disk that lasts. After the first start, set DATA_THERE=1, so that it won't start empty if that disk is missing. Back it up with `out/backup --from FOLDER --to NEW_FOLDER`, and never with cp.
- ADMIN_EMAIL and ADMIN_PASSWORD add an admin, and ADMIN_NAME is the name that colleagues will see. Use an address that's yours, since its mail can reset the password. If no admin can sign in, a new address adds another.
- SMTP is the mail relay's HOST:PORT, and SMTP_LOGIN is user:password@HOST if it needs a login. MAIL_FROM is the sender's address, and SITE_URL is where a mail's links lead.
