# Notes

## Open questions
None.

## Rules that always hold

### Who may see and do what
| Who | May |
|-|-|
| A visitor | Sign in, and nothing else. People join by invitation. |
| A reader | Read and search the pages, see when each was last checked and its history, and flag a doubt. |
| A checker | Also add, confirm, correct, move, archive and restore pages, pass a due page, and see what's due, the coming weeks, the topics' keepers, the archive and what each correction changed. |
| An admin, who is in charge | Also set the limits and the time zone, invite people, give roles, disable accounts, name and remove keepers, rename a topic, and hide a doubt's reason or a checker's note from readers or show it again. |

- Only admins see email addresses.
- Once someone stops being an admin or is disabled, no invitation known to be hers lets anyone in.
- What a reader is sent is the same whoever keeps or has passed anything.
- A reader never sees an archived page, or wording that a correction has replaced, unless a doubt or a note that isn't hidden quotes it.
- While a reason or a note is hidden, no reader is sent its words, even if she wrote them. Checkers and admins still are.

### Reviews
- A confirmation doubles the page's interval, up to the longest limit, on a doubted page too.
- A correction halves it, rounded down to whole days, and no lower than the shortest limit.
- Nothing else changes what a page has earned, or the day on which it was last checked.
- A page's interval is always within today's limits.
- A page's wording changes only by a correction, and a correction has to change it. Unseen characters aside, it counts as a change exactly when readers would see one, even a full stop. It's refused if the title and text would be drawn as before.
- Nobody saves a blank title, topic, text, reason or name.
- In judging whether something is blank, or whether a correction changes anything, U+00AD, U+200B, U+200E, U+200F, U+2060 and U+FEFF count as nothing. So taking out only one of those is no change, even where it breaks a link or a heading.
- The first confirmation after a correction is never by that correction's author. Once a colleague has confirmed it, she may confirm at later reviews.
- A correction's author vouches for the whole page. So it settles the doubts, and only she is barred, and not the authors of earlier corrections.
- Nobody does anything to a page that lengthens its interval before that has run out, unless someone else has a doubt waiting on it. So a checker can't confirm a page that's due only through her own doubts, though she may correct it.
- Only a page that's due can be confirmed, and it's then no longer due. So two people who confirm the same review lengthen the interval once.
- A doubt makes a page due at once, and it stays due until someone confirms or corrects it. A later doubt doesn't move the day on which it fell due.
- Nobody confirms wording, or settles a doubt, that wasn't on her screen.
- No checker's form replaces a colleague's correction without having shown it to her.
- A page says truly who last checked it, and how. A new page hasn't been checked.
- Hiding or showing words isn't a check. The interval, the day that the page is due and its waiting doubts stay as they were.
- Nothing is done to an archived page but restoring it.
- Everything that's done to a page goes in its history, as what it was and under the name of whoever did it, and nothing else goes there. The history is never rewritten, and no page is deleted.

### Keepers and passes
Here a checker is a checker or an admin who has joined and isn't disabled.
- Every due page in use is in the "Yours" of at least one person who can sign in, and of someone who may confirm it whenever such a checker hasn't passed it.
- Keepers and passes never change a page's interval, the day it's due, its doubts, or who may confirm or correct it. They go in no history, and never make a colleague look again.
- Only a checker is a keeper. Someone who's disabled or made a reader loses her topics at once, and doesn't get them back by returning.
- A topic keeps its keepers while any page has it, even an archived one, and through a change of capitals. With no page it has none, and can't be given any.
- A checker passes only a due page that she may confirm, and only once. Her pass lasts until the page is next confirmed or corrected, or she takes it back. So it outlasts her being disabled or made a reader, and a new doubt doesn't end it.

### Renaming a topic
- A rename is never a check. Each page keeps its wording, its interval, the day it's due, its doubts, its passes and who may confirm it.
- Whoever kept a page's topic before a rename keeps that page's topic after it.
- A rename doesn't reach archived pages. So Topics still lists the old name, with its keepers and no page in use, and a page that's restored comes back under it.
- A refused rename changes nothing.

## Other rules
- A new office has limits of 3 and 180 days, and a new page starts at 14.
- An invitation belongs to whoever last sent it. When she's disabled or given another role, those that nobody has accepted are withdrawn, and they don't return if she does. People who have joined stay, and so do invitations whose sender an earlier release didn't save.
- Whoever added a page may confirm it.
- A page's next review is its interval after its last check, or after the day it was added. A late check counts from the day it was made.
- Days begin at midnight in the office's time zone, which is UTC until an admin sets it. Changing it leaves saved days alone, so for some hours a page may say that it was checked "tomorrow".
- New limits apply to every page at once, even where that lengthens an interval that hasn't run out. A page keeps what it has earned until its next check, so putting the limits back undoes a slip.
- A doubt needs a reason, which everyone sees with its author's name, unless it's hidden. One person may have three waiting on a page. Each sees what came of their latest 50, apart from those on archived pages. Only a doubt's day is saved, so those of one day are listed by page, the newest page first.
- The queue goes by the day that each page fell due, which for a doubt is the day it was flagged. In a tie, a doubted page comes first, and then the shorter interval. A page that a checker can't confirm, for her own correction or her own doubts, is listed in "All" and says that a colleague has to confirm it. It's never offered as her next page.
- Of the checkers who may confirm a due page and haven't passed it, it belongs to those who keep the topic that it has now. If none of them does, or it fell due seven or more days ago, it belongs to all of them. If there are none at all, it belongs to every admin, is marked "Nobody left to check this", and is nobody's next page.
- Due now opens on "Yours": her pages in the topics that she keeps, and then her others, each part in the queue's order. Her next page comes from that list, and the number beside "Due now" counts it. If it's empty while other pages are due, it says so.
- "All" says who has passed each page, and whom it's waiting for: the keepers that it belongs to, "Anyone", or the mark. Keepers are listed in the order that they were named, and passes in the order that they were made.
- After a pass, as after a check, the page stays open with a button to her next one. She takes a pass back there too, even if new limits have left the page no longer due. Taking back one that isn't there is refused. A pass outlasts a move and a spell in the archive, and is shown again once its page is restored.
- Topics lists a topic whose pages are all archived, with none in use. Naming someone who's already its keeper, or removing someone who isn't, is accepted and changes nothing.
- The load covers this week and the next seven, from Monday to Sunday. Besides each page's next review, it shows the later ones that would come if every check confirmed the page on time.
- The load is everyone's, one keeper's, or that of topics with no keeper. It goes by topic alone, whatever the passes and whoever may confirm. A shared topic counts in full for each keeper, and once for everyone. The "Due now" bar leads to "All", whoever's load it counts.
- Until a week is chosen, Coming weeks shows the first in which that load has a review, whether scheduled or expected again, or else this week.
- A page that's due says when it "Fell due", and any other gives its "Next review".
- Moving a page to another topic isn't a correction. Changing its title is.
- When a page is added or moved, or a topic renamed, the typed name is tidied first. The six unseen characters are dropped, and so are the spaces at its ends, and each run of spaces of any kind, tabs or line breaks becomes one space. It then has to have 1 to 40 characters and not be blank.
- Look-alike topics that an earlier release saved keep their pages and keepers until an admin joins them by a rename. A page that's added or moved to one gets the tidied name, even if that makes a new topic with no keeper.
- A page that's added or moved spells its topic as any other page already does, even an archived one, whatever capitals are typed.
- A rename moves each of the topic's pages in use at once, under the admin's name, so a checker who had one open looks again before she confirms. The keepers come too, in the same order.
- A change of capitals alone is a rename. The very same name is accepted and changes nothing. Any other is refused if the topic has no page in use.
- Renaming a topic to another's name, whatever the capitals, joins it to that one, even if that one's pages are all archived. The other's spelling stays, and its keepers come first, each person once. The form says so first, and if the other topic is too new for it to have said so, the save is refused and she can save again.
- An archived page keeps its spelling through a change of capitals, and is still in the same topic. A topic is listed, and given to pages, as its oldest page in use spells it, or else its oldest archived one. So restoring a page can bring back the old capitals, until that page is moved to the topic again.
- An admin hides or shows one reason or note at a time, from the page's history. That's refused for an entry with no words, and for one that's already as asked. A move's "From Office to Payroll" is neither, so it can't be hidden.
- In place of hidden words a reader sees "Hidden by an admin", and still sees who did what, and when. Checkers and admins see the words, marked "Hidden from readers". The history says whose words were hidden or shown, and doesn't quote them.
- Hiding or showing words is a change to the page, as a move is. So a checker who already had it open is asked to look again before she confirms.
- A page that was saved with an unseen title, topic or text still opens, and is listed as it was saved. Its next correction has to leave a title and a text that aren't blank.
- An old link tells a reader that its page was archived, and nothing else about it.
- An archived page's clock keeps running, so it may come back overdue.
- If a page is confirmed while someone else is correcting it, both count, in the order that they arrive.
- If a page is corrected while someone else is correcting it, or has a draft of it, her save is stopped, and she chooses "Keep mine" or "Use theirs" for a title or a text that both changed. Under her text she sees each line in which hers differs from the page as it now stands, and who last corrected it, with his note. That follows her typing, and stays after she has chosen.
- Each step of a list is shown with the number that was typed, so "1. 1. 1." isn't renumbered as it is in Markdown.
- Only a run of exactly two asterisks, or a lone backtick, is a mark, and only in a pair round something that isn't blank. Any other is shown as it was typed. A line's marks pair off from the left, so neither mark of `** **` pairs with a later one.
- Making a space or a heading's words bold is no change, since it doesn't show.
- A search looks for its first ten words, and ignores the rest.
