# Pages Due for Checking

This is a web app for an office's how-to pages, which go out of date at very different speeds. Each page earns its own review interval. Confirming that a page is right doubles its interval, and correcting it halves the interval, between limits that the person in charge sets.

- **Readers** search the pages and see when each was last checked. They can flag a doubt, which makes a page due at once, and see what came of it.
- **Checkers** also write pages, and confirm or correct those that are due, or pass one that they can't judge. They see what each correction changed, and the load for the next eight weeks.
- **Admins** also set the limits and the time zone, and invite everyone else. They rename topics, and name each topic's keepers, who get its due pages first. They can hide a doubt's reason or a checker's note from readers.

## Trying it

You need Stet, and Node 22.15 or later. Start the server from this folder, with Ada as its admin:

    ADMIN_NAME=Ada ADMIN_EMAIL=ada@example.com ADMIN_PASSWORD=try-it-at-home stet run

The first build takes a few minutes. When it prints `ready 8080`, take a page through its first review:

1. Open http://127.0.0.1:8080, and sign in as `ada@example.com` with the password `try-it-at-home`.
2. Press **New page**. Give it the title `Wi-Fi`, the topic `Office` and the text `Ask Jo for the password.`, and press **Add page**. It says that it's checked every 14 days.
3. Choose **People** from the menu under Ada's name, and press **Invite someone**. Enter `Rae` and `rae@example.com`, and press **Invite**. No mail is sent, and the server prints her link instead, which begins `http://127.0.0.1:8080/reset#`.
4. Open that link in a private window, so that Ada stays signed in. Set the password `another-long-one`, press **Sign in with it**, and sign in as `rae@example.com`.
5. As Rae, open Wi-Fi and press **Flag a doubt**. Write `Hasn't Jo left?`, and press **Send to the checkers**.
6. As Ada, open **Due now**, press **Check this page**, and then press **Confirm it**. The page is now checked every 28 days, and its history says "14 → 28 days".

Ctrl-C stops the server. What you saved stays in the folder data/.

## What's proved and what's tested

The proofs are about the server, and they trust Stet's store and its sign-in. They say nothing of data that another release saved.

**These hold for every change that the server can save** (src/page_rules.stet, src/state.stet):
- A confirmation doubles the interval and a correction halves it, rounded down and within the limits. Nothing else that's done to a page starts a new interval.
- Only a page that's due is confirmed, and its interval then starts again, so one review can't lengthen it twice. Nobody confirms a page before its interval has run out, unless someone else has a doubt waiting on it.
- New wording is always a correction by whoever wrote it. She can't confirm the page until someone else has confirmed or corrected it.
- A doubt stands until the page is confirmed or corrected. Nothing is done to an archived page but restoring it.
- All that a reader can do to a page is flag a doubt. Only an admin changes the settings, or hides or shows words.
- Each change to a page has exactly one entry in its history, which says truly what was done, by which account and on which day. No entry is rewritten, and no page is deleted.

**These are proved too:**
- A page is due exactly when its interval has run out or it's in doubt (src/schedule.stet).
- Nobody confirms wording, or settles a doubt, that she wasn't sent (src/pages.stet, src/reviews.stet). A checker's request to add, confirm, correct, archive or restore a page is accepted whenever the rules allow it and her screen is up to date.
- Seven of a reader's calls, which are those that read pages, give her the same answer whatever is in an archived page or in hidden words, and whoever keeps a topic or has passed a page (src/privacy.stet). She can still tell that a page was archived, and whose words are hidden. The proof doesn't cover timing or panics.
- Only a checker or an admin can open the saved copy of wording that a correction replaced (src/access.stet).
- Every due page in use belongs to a checker or an admin, and to someone who may confirm it if any such person hasn't passed it (src/owners.stet). That assumes that the queue is given the right checkers, with an admin among them, which is only tested.
- Naming or removing a keeper, passing a page and taking a pass back change no page or history (src/topics.stet, src/passes.stet).
- A rename is never a check, and a refused one changes nothing. An accepted one moves just the topic's pages in use, and whoever kept a page's topic still does (src/topics.stet).

**The proofs rely on some jobs that are only tested.** Those are telling what a reader can't see, tidying and comparing topics' names, working out the day in the office's time zone, and counting how long a page has been due. So it's proved that the server always applies its tests for a blank and for an unchanged correction, but not that those tests are right.

**A few rules are only checked as each change is saved.** Only an admin sets someone else's name or names a keeper, and only a checker is named. No invitation stands whose known sender is disabled or no longer an admin. A topic isn't made blank by taking another page's spelling.

**Everything else is only tested.** That includes:
- What the screens draw and send, the search, the forecast and the formatting.
- That a visitor sees nothing, that a reader learns nothing from any other call, and that only admins see email addresses.
- The queue's order, a topic's spelling, who keeps it as people and pages come and go, and which renames are accepted. src/model.tests compares those with a plain model of the office.
- That a call counts once through lost replies and crashes, and that calls which arrive together take turns.
- That the rules on saved changes are strict enough. src/page_rules.tests breaks each one on pages.

## Limits

**Size**
- A title may have 120 characters, a topic 40, a text 20,000, and a reason or a note 500.
- The app is tested with 2,000 pages. Each list reads every page, and an open list does that every two seconds, so it isn't meant for many times that number.
- A topic with over 64 MiB of text can't be renamed, and stays as it was. That's over 800 pages of 20,000 emoji each.

**Writing and finding pages**
- Code inside bold makes the wrong words bold.
- A leading `> ` always makes a note, and indented steps are drawn level.
- "What changed" says "No changes" of a split paragraph or renumbered steps, and can freeze for minutes on one line with thousands of changes.
- Six unseen characters, which NOTES.md lists, count as nothing. So a correction that only takes out a soft hyphen is refused even if that mends a link, and you have to make a visible change with it.
- Other characters are compared by their codes, and not by how they look. So adding U+200D or U+FE0F, retyping "é" as two characters or swapping a space for a no-break one counts as a correction, though readers may see no change.
- Search takes punctuation literally, so `wifi` doesn't find "Wi-Fi".

**Reviews**
- Each doubt that's answered by a confirmation doubles the interval, even on the same day.
- Putting the limits back doesn't mend a page that was added or checked meanwhile.
- Words on an archived page can't be hidden until it's restored.

**Topics and people**
- A rename leaves a topic's archived pages under the old name, so restore them first if you want them renamed.
- A restored page or an open form can bring back a topic's old name, and the page can bring back a removed keeper too.
- Topics that an earlier release saved may look the same, and they stay apart until an admin joins them by a rename.
- Two people can have the same name.

Stet's pages are experimental, and `stet doc KNOWN.pages` lists their known bugs.

## Putting it online

For a hosting service, run `stet release --verify --target x86_64-linux-gnu` and then `stet deploy docker`, which adds a Dockerfile and out/backup. Ship everything in out/, and give it these settings. `stet doc DEPLOY BACKUPS` has the rest.
- HOST=0.0.0.0 serves other machines, and PORT is 8080 by default. HOSTS lists the names that people call it by, separated by commas, such as notes.example.com or a router's nas.lan or nas.fritz.box. The server refuses any other, apart from an address or a local name such as localhost.
- STET_BEHIND_PROXY=https says that a proxy in front of it handles TLS. With no proxy, as on a local network, set it to `none`. Passwords and cookies then travel unencrypted.
- DATA is the folder that it saves in, which has to be on a disk that lasts. After the first start, set DATA_THERE=1, so that it won't start empty if that disk is missing. Back it up with `out/backup --from FOLDER --to NEW_FOLDER`, and never with cp.
- ADMIN_EMAIL and ADMIN_PASSWORD add an admin, and ADMIN_NAME is the name that colleagues will see. Nobody can sign in until there's an admin. Use an address that's yours, since its mail can reset the password. If no admin can sign in, a new address adds another.
- SMTP is the mail relay's HOST:PORT, and SMTP_LOGIN is user:password@HOST if it needs a login. MAIL_FROM is the sender's address, and SITE_URL is where a mail's links lead.

An older release won't start on data that uses something it lacks. That applies once any words have been hidden, any keepers or passes have been saved, or anyone has been invited.

## Changing the code

NOTES.md has the rules, and AGENTS.md says where things are and how to check a change.

The screens use Stet's look, data table, diff view, dialogs, menus, tabs, toasts, combobox and its MultiSelect, avatars and icons. They leave out tree_view because topics don't nest, code_view because pages are prose, and panes because the editor's tabs also fit a phone. They leave out shortcuts because a check shouldn't be one stray key away. The table's own search is replaced by the server's, which reads the text of the pages too. Stet has no part for charts or Markdown here, so those are written by hand.
