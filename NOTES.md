# Notes

## Open questions
The first three each allow a harm, so please answer them before a release.

- **Should confirming a doubted page double its interval?** The brief says that a doubt makes a page due and that a confirmation doubles, so it does, even on the day of its last check. One checker can therefore add a page, doubt and confirm it four times, and take it from 14 days to 180 in a minute, with nobody else having read it. Each step is in its history. The alternative is that such a confirmation settles the doubt, and only doubles an interval that has run out.
- **What counts as confirming "her own correction"?** She can't confirm a page until someone else corrects it, even after a colleague has confirmed it. So an office needs two people who can check. But any visible change is a correction, even a full stop. After a colleague's, she may confirm words that are nearly all hers. With one of her own, she settles a doubt about her last correction, and readers see "Up to date". The alternatives are to bar everyone who has corrected the page since it was last confirmed, and to keep such a doubt open for a colleague.
- **Should anyone be able to hide a doubt's reason, or a checker's note?** Nobody can, and every reader sees them in the history. So if a doubt quotes a door code that a correction then removes, or insults someone, the only cure is to archive the page and write it again. The alternative is to let an admin hide one from readers.
- **May the person who added a page confirm it?** The brief only bars her own correction, so she may, once it's due.
- **May a page be confirmed before it's due?** No, since a second person could then lengthen the interval again for the same review. It may be corrected at any time.
- **May a reader know that a page was archived?** An old link tells her so, and nothing else about the page. To hide that too, it would have to say that there's no such page.

## Rules that always hold

### Who may see and do what
| Who | May |
|-|-|
| A visitor | Sign in, and nothing else. People join by invitation. |
| A reader | Read and search the pages, see when each was last checked and its history, and flag a doubt. |
| A checker | Also add, confirm, correct, move, archive and restore pages, and see what's due, the coming weeks, the archive and what each correction changed. |
| An admin, who is in charge | Also set the limits and the time zone, invite people, give roles and disable accounts. |

- Only admins see email addresses.
- A reader never sees an archived page, or wording that a correction has replaced, unless a doubt or a note quotes it.

### Reviews
- A confirmation doubles the page's interval, up to the longest limit.
- A correction halves it, rounded down to whole days, and no lower than the shortest limit.
- Nothing else changes what a page has earned, or the day on which it was last checked.
- A page's interval is always within today's limits.
- A page's wording changes only by a correction, and a correction has to change it. Spaces and blank lines that a reader can't see don't count.
- Nobody confirms her own correction.
- Only a page that's due can be confirmed, and it's then no longer due. So two people who confirm the same review lengthen the interval once.
- A doubt makes a page due at once, and it stays due until someone confirms or corrects it. A later doubt doesn't move the day on which it fell due.
- Nobody confirms wording, or settles a doubt, that wasn't on her screen.
- A page says truly who last checked it, and how. A new page hasn't been checked.
- Nothing is done to an archived page but restoring it.
- Everything that's done to a page goes in its history, as what it was and under the name of whoever did it, and nothing else goes there. The history is never rewritten, and no page is deleted.

## Other rules
- A new office has limits of 3 and 180 days, and a new page starts at 14.
- A page's next review is its interval after its last check, or after the day it was added. A late check counts from the day it was made.
- Days begin at midnight in the office's time zone, which is UTC until an admin sets it. Changing it leaves saved days alone, so for some hours a page may say that it was checked "tomorrow".
- New limits apply to every page at once. A page keeps what it has earned until its next check, so putting the limits back undoes a slip.
- A doubt needs a reason, which everyone sees with its author's name. One person may have three waiting on a page. Each sees what came of their latest 50, apart from those on archived pages. Only a doubt's day is saved, so those of one day are listed by page, the newest page first.
- The queue goes by the day that each page fell due, which for a doubt is the day it was flagged. In a tie, a doubted page comes first, and then the shorter interval. A checker's own corrections are listed, but never offered as her next page.
- The load covers this week and the next seven, from Monday to Sunday. Besides each page's next review, it shows the later ones that would come if every check confirmed the page on time.
- Moving a page to another topic isn't a correction. Changing its title is.
- A topic is spelled as any other page already spells it, even an archived one, whatever capitals are typed.
- An archived page's clock keeps running, so it may come back overdue.
- If a page is confirmed while someone else is correcting it, both count, in the order that they arrive.
- Each step of a list is shown with the number that was typed, so "1. 1. 1." isn't renumbered as it is in Markdown.
- A search looks for its first ten words, and ignores the rest.
