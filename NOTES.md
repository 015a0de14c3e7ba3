# Notes

## Open questions
- **May new limits lengthen an interval before it has run out?** They do, since an interval is always within today's limits. An admin who raises the shortest to 30 days makes a 14-day page wait for 30. So "nobody lengthens an interval" is taken to be about what's done to a page. The alternative is for a longer limit to wait for each page's next check.
- **Should an admin be able to hide a move's "From Office to Payroll"?** She can't, since it's neither a reason nor a checker's note. So readers can still see a topic that should never have been typed.
- **Is it a correction to take out an unseen character that does harm?** One that's pasted into a link breaks it, and one before "# " keeps the line from being a heading. The six count as nothing wherever they are, so she has to make some other change with it. The alternative is to leave them out of links and marks as a page is drawn.

## Rules that always hold

### Who may see and do what
| Who | May |
|-|-|
| A visitor | Sign in, and nothing else. People join by invitation. |
| A reader | Read and search the pages, see when each was last checked and its history, and flag a doubt. |
| A checker | Also add, confirm, correct, move, archive and restore pages, and see what's due, the coming weeks, the archive and what each correction changed. |
| An admin, who is in charge | Also set the limits and the time zone, invite people, give roles, disable accounts, and hide a doubt's reason or a checker's note from readers or show it again. |

- Only admins see email addresses.
- A reader never sees an archived page, or wording that a correction has replaced, unless a doubt or a note that isn't hidden quotes it.
- While a reason or a note is hidden, no reader is sent its words, even if she wrote them. Checkers and admins still are.

### Reviews
- A confirmation doubles the page's interval, up to the longest limit, on a doubted page too.
- A correction halves it, rounded down to whole days, and no lower than the shortest limit.
- Nothing else changes what a page has earned, or the day on which it was last checked.
- A page's interval is always within today's limits.
- A page's wording changes only by a correction, and a correction has to change it. Spaces and blank lines that a reader can't see don't count. Any visible change does, even a full stop.
- Nobody saves a blank title, topic, text, reason or name.
- In judging whether something is blank, or whether a correction changes anything, U+00AD, U+200B, U+200E, U+200F, U+2060 and U+FEFF count as nothing.
- The first confirmation after a correction is never by that correction's author. Once a colleague has confirmed it, she may confirm at later reviews.
- A correction's author vouches for the whole page. So it settles the doubts, and only she is barred, and not the authors of earlier corrections.
- Nobody lengthens an interval before it has run out, unless someone else has a doubt waiting on that page. So a checker can't confirm a page that's due only through her own doubts, though she may correct it.
- Only a page that's due can be confirmed, and it's then no longer due. So two people who confirm the same review lengthen the interval once.
- A doubt makes a page due at once, and it stays due until someone confirms or corrects it. A later doubt doesn't move the day on which it fell due.
- Nobody confirms wording, or settles a doubt, that wasn't on her screen.
- A page says truly who last checked it, and how. A new page hasn't been checked.
- Hiding or showing words isn't a check. The interval, the day that the page is due and its waiting doubts stay as they were.
- Nothing is done to an archived page but restoring it.
- Everything that's done to a page goes in its history, as what it was and under the name of whoever did it, and nothing else goes there. The history is never rewritten, and no page is deleted.

## Other rules
- A new office has limits of 3 and 180 days, and a new page starts at 14.
- Whoever added a page may confirm it.
- A page's next review is its interval after its last check, or after the day it was added. A late check counts from the day it was made.
- Days begin at midnight in the office's time zone, which is UTC until an admin sets it. Changing it leaves saved days alone, so for some hours a page may say that it was checked "tomorrow".
- New limits apply to every page at once. A page keeps what it has earned until its next check, so putting the limits back undoes a slip.
- A doubt needs a reason, which everyone sees with its author's name, unless it's hidden. One person may have three waiting on a page. Each sees what came of their latest 50, apart from those on archived pages. Only a doubt's day is saved, so those of one day are listed by page, the newest page first.
- The queue goes by the day that each page fell due, which for a doubt is the day it was flagged. In a tie, a doubted page comes first, and then the shorter interval. A page that a checker can't confirm, for her own correction or her own doubts, is listed and says that a colleague has to confirm it. It's never offered as her next page.
- The load covers this week and the next seven, from Monday to Sunday. Besides each page's next review, it shows the later ones that would come if every check confirmed the page on time.
- Moving a page to another topic isn't a correction. Changing its title is.
- A topic is spelled as any other page already spells it, even an archived one, whatever capitals are typed.
- An admin hides or shows one reason or note at a time, from the page's history. That's refused for an entry with no words, and for one that's already as asked.
- In place of hidden words a reader sees "Hidden by an admin", and still sees who did what, and when. Checkers and admins see the words, marked "Hidden from readers". The history says whose words were hidden or shown, and doesn't quote them.
- Hiding or showing words is a change to the page, as a move is. So a checker who already had it open is asked to look again before she confirms.
- A page that was saved with an unseen title, topic or text still opens, and is listed as it was saved. Its next correction has to leave a title and a text that aren't blank.
- An old link tells a reader that its page was archived, and nothing else about it.
- An archived page's clock keeps running, so it may come back overdue.
- If a page is confirmed while someone else is correcting it, both count, in the order that they arrive.
- Each step of a list is shown with the number that was typed, so "1. 1. 1." isn't renumbered as it is in Markdown.
- A search looks for its first ten words, and ignores the rest.
