# Notes

## Open questions
None.

## Rules that always hold

### Who may see and do what
| Who | May |
|-|-|
| A visitor | Sign in, and nothing else. People join by invitation. |
| A reader | Read and search the pages, see when each was last checked and its history, and flag a doubt. |
| A checker | Also add, confirm, correct, move, archive and restore pages, pass a due page, and see what's due, the coming weeks, the topics' keepers, the archive and what each correction changed. |
| An admin, who is in charge | Also set the limits and the time zone, invite people, give roles to others and disable them, even other admins, name and remove keepers, rename a topic, and hide a doubt's reason or a checker's note from readers or show it again. |

- Only admins see email addresses.
- Once someone stops being an admin or is disabled, no invitation known to be hers lets anyone in.
- What a reader is sent is the same whoever keeps or has passed anything.
- A reader never sees an archived page, or wording that a correction has replaced, unless a doubt or a note that isn't hidden quotes it.
- While a reason or a note is hidden, no reader is sent its words, even if she wrote them. Checkers and admins still are.

### Reviews
- A confirmation doubles the page's interval, on a doubted page too, and a correction halves it, rounded down to whole days. The interval is always within today's limits.
- Only those two are checks. Nothing else changes what a page has earned or when it was last checked, settles a doubt or ends a colleague's pass. Moves, renames, hiding words, keepers and passes also leave alone the day that it's due and who may confirm or correct it.
- Only a page that's due can be confirmed, and it's then no longer due. So two people who confirm the same review lengthen the interval once.
- The first confirmation after a correction is never by that correction's author. She vouches for the whole page, so the authors of earlier corrections aren't barred. Once a colleague has confirmed it, she may confirm at later reviews.
- Nobody does anything to a page that lengthens its interval before that has run out, unless someone else has a doubt waiting on it. So a checker can't confirm a page that's due only through her own doubts, though she may correct it.
- A doubt makes a page due at once, and it waits until someone confirms or corrects the page. A later doubt doesn't move the day on which the page fell due.
- Nobody confirms wording, or settles a doubt, that wasn't on her screen.
- No checker's form replaces a colleague's correction without having shown it to her.
- A page says truly who last checked it, and how. A new page hasn't been checked.

### Pages
- A page's title and text change only by a correction, which is refused exactly when they would be drawn as before. Even a full stop is a change.
- Nobody saves a blank title, topic, text, reason or name.
- Six unseen characters count as nothing in both of those rules, and are dropped from a topic's typed name: U+00AD, U+200B, U+200E, U+200F, U+2060 and U+FEFF.
- Nothing is done to an archived page but restoring it, so a rename doesn't reach it.
- Everything that's done to a page goes in its history, as what it was and under the name of whoever did it, and nothing else goes there. The history is never rewritten, and no page is deleted.

### Topics, keepers and passes
Here a checker is a checker or an admin who has joined and isn't disabled.
- Every due page in use is in the "Yours" of at least one person who can sign in, and of someone who may confirm it whenever such a checker hasn't passed it.
- Keepers and passes only share out the work. They go in no history, and never make a colleague look again.
- Only a checker is a keeper. Someone who's disabled or made a reader loses her topics at once, and doesn't get them back by returning.
- A topic keeps its keepers while any page has it, even an archived one, and through a change of capitals. With no page it has none, and can't be given any.
- Whoever kept a page's topic before a rename keeps that page's topic after it. A refused rename changes nothing.
- A checker passes only a due page that she may confirm, and only once. Her pass lasts until the page is next checked or she takes it back, whatever else happens to her or to the page.

## Other rules

### Intervals and days
- A new office has limits of 3 and 180 days, and a new page starts at 14. Whoever added a page may confirm it.
- A page's next review is its interval after its last check, or after the day it was added. A late check counts from the day it was made. An archived page's clock keeps running, so it may come back overdue.
- Days begin at midnight in the office's time zone, which is UTC until an admin sets it. Changing it leaves saved days alone, so for some hours a page may say that it was checked "tomorrow".
- New limits apply to every page at once, even where that lengthens an interval that hasn't run out. A page keeps what it has earned until its next check.
- A page that's due says when it "Fell due", and any other gives its "Next review".

### Doubts and hidden words
- A doubt needs a reason, which everyone sees with its author's name. One person may have three waiting on a page. Each sees what came of their latest 50, apart from those on archived pages. Those of one day are listed by page, the newest page first.
- An admin hides or shows one reason or note at a time, from the page's history. That's refused for an entry with no words, such as a move, and for one that's already as asked.
- In place of hidden words a reader sees "Hidden by an admin", and still sees who did what, and when. Checkers and admins see the words, marked "Hidden from readers". The history says whose words were hidden or shown, and doesn't quote them.

### The queue and the load
- The queue goes by the day that each page fell due, which for a doubt is the day it was flagged. In a tie, a doubted page comes first, and then the shorter interval.
- Of the checkers who may confirm a due page and haven't passed it, it belongs to those who keep the topic that it has now. If none of them does, or it fell due seven or more days ago, it belongs to all of them. If there are none at all, it belongs to every admin, is marked "Nobody left to check this", and is nobody's next page.
- Due now opens on "Yours": her pages in the topics that she keeps, and then her others, each part in the queue's order. Her next page comes from that list, and the number beside "Due now" counts it. If it's empty while other pages are due, it says so.
- "All" says who has passed each page, in the order that they did, and whom it's waiting for: the keepers that it belongs to, "Anyone", or the mark. If her own correction or doubts bar her from a page, it says that a colleague has to confirm it.
- After a pass, as after a check, the page stays open with a button to her next one. She takes a pass back there too, even if new limits have left the page no longer due. Taking back one that isn't there is refused.
- The load covers this week and the next seven, from Monday to Sunday. Besides each page's next review, it shows the later ones that would come if every check confirmed the page on time. Until a week is chosen, it shows the first that has a review of either kind, or else this week.
- The load is everyone's, one keeper's, or that of topics with no keeper. It goes by topic alone, whatever the passes and whoever may confirm. A shared topic counts in full for each keeper, and once for everyone. The "Due now" bar leads to "All", whoever's load it counts.

### Topics
- A typed name is tidied when a page is added or moved, or a topic renamed. The spaces at its ends are dropped, and each run of spaces of any kind, tabs or line breaks becomes one space. Its 40 characters are counted after that. Saved names aren't tidied, so a page that's put in an earlier release's look-alike may make a new topic with no keeper.
- Names that differ only in capitals are one topic. It's spelled as its oldest page in use has it, or else its oldest archived one, so restoring a page can bring back old capitals. A page that's added, moved or joined to it gets that spelling, whatever capitals are typed. A page that's moved within its topic counts as the newest in use, and if it's the only page it gets what was typed.
- Topics lists a topic whose pages are all archived, with its keepers and no page in use. Keepers are listed in the order that they were named. Naming one twice, or removing someone who isn't one, is accepted and changes nothing.
- A rename moves all of the topic's pages in use at once, under the admin's name, and the keepers come too, in the same order. A change of capitals alone is a rename. The very same name is accepted and changes nothing, and any other is refused if the topic has no page in use.
- Renaming a topic to another's name joins it to that one, even if that one's pages are all archived. The other's keepers come first, each person once. The form says so first, and if the other topic is too new for it to have said so, the save is refused and she can save again.

### Working at the same time
- A move, a rename, and hiding or showing words are changes to a page. So a checker who already had it open is asked to look again before she confirms.
- If a page is confirmed while someone else is correcting it, both count, in the order that they arrive.
- If a page is corrected while someone else is correcting it, or has a draft of it, her save is stopped, and she chooses "Keep mine" or "Use theirs" for a title or a text that both changed. Under her text she sees each line in which hers differs from the page as it now stands, and who last corrected it, with his note. That follows her typing, and stays after she has chosen.

### Reading a page
- Each step of a list is shown with the number that was typed, so "1. 1. 1." isn't renumbered as it is in Markdown.
- Only a run of exactly two asterisks, or a lone backtick, is a mark, and only in a pair round something that isn't blank. Any other is shown as it was typed. A line's marks pair off from the left, so neither mark of `** **` pairs with a later one.
- Bold doesn't show on a space or in a heading, and spaces of any kind don't show at the end of a line, so none of those is a change. A line of only spaces, U+200C and U+200D is an empty one.
- A search looks for its first ten words, and ignores the rest.
- An old link tells a reader that its page was archived, and nothing else about it.

### Invitations
- An invitation belongs to whoever last sent it. When she's disabled or given another role, those that nobody has accepted are withdrawn, and they don't return if she does. Any admin can also withdraw one until it's accepted.
