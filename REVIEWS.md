# Reviews

## 8 January 2027, of 7a9034d

Three bugs, none of which loses saved data or shows anyone what isn't theirs. I found none in renaming. Ada is the admin, Ann and Bo are checkers, and Rae is a reader. The limits are the usual ones.

### What I tried
- **On the built server:** eight calls as a visitor, a reader and a checker. 40 races of three confirmations, two renames and a pass. A kill and a restart. Inviting someone who has joined, and a restart with a reader's address as ADMIN_EMAIL. Odd characters in corrections, topics and searches. 2,000 pages of 20,000 letters, where no list or search took half a second.
- **In the page, by scenes and in Chromium:** a rename under an open list and an open form, and with a page archived and restored. A correction interrupted by a reload, an archiving, a doubt or another correction. Midnight with Due now open. Bad addresses, 63 topics, a correction of 5,000 lines, and ordinary text that looks like formatting.

### Bugs, worst first

**1. A blank line that no reader can see is saved as a correction.**
- Input: on 3 March Ann corrects a page to `# Steps⏎1. Open the lid⏎2. Press Start`, where ⏎ is a new line. It's then at 7 days. On 10 March Rae flags "There's no Start button." Bo opens "Correct it", adds only an empty line after `# Steps`, and saves.
- Right answer: it's refused as no change, and the page stays in doubt at 7 days. NOTES.md says "Spaces and blank lines that a reader can't see don't count", and the text is drawn exactly as before.
- What it did: it saved the correction, halved the interval to 3 days, settled Rae's doubt and marked the page "Up to date". "See what changed" says "No changes". On 13 March Ann confirmed the page, so she confirmed her own wording when no colleague had confirmed or visibly changed it.
- It also accepts adding an empty line between `Do this:` and `- a`, or removing one between `1. a` and `> n`.

**2. Four asterisks vanish from a page.**
- Input: add a page whose text is `Wait until the display shows **** and press OK.` or `Use the card ending ****1234.`
- Right answer: the asterisks are shown. They're the usual way to write a masked PIN or number, and there's nothing between them to make bold.
- What it did: readers see "Wait until the display shows and press OK." and "Use the card ending 1234." The saved text is intact. A page whose whole text is `****` is accepted and drawn empty, though NOTES.md says that nobody saves a blank text.
- Backticks go the same way: a line of three, as round a pasted block of code, is drawn as one.

**3. "What changed" says "No changes" of some visible corrections.**
- Input: correct `Ask Jo⏎Then go` to `Ask Jo⏎⏎Then go`, which makes one paragraph into two, and open "See what changed".
- Right answer: it shows the split. Readers can see it, it halved the interval, and README.md says that checkers see what each correction changed.
- What it did: it says "No changes", and marks nothing. Renumbering `1. a⏎2. b` to `2. a⏎3. b` is headed "No changes" too, though each step is marked "(was …)".

### For the owner to decide
I saw each of these. They're deliberate, already named as gaps, or not covered by any rule, but could hurt someone.
- **A disabled admin's invitations still work.** Admin Eve invited a second address of hers as an admin, and Ada then disabled Eve. Eve used the link and was an admin again. Should disabling someone end the invitations that she sent?
- **Doubts that prove unfounded lengthen an interval quickly.** Rae flagged a new page and Ann confirmed it, four times in one day: 14, 28, 56, 112 and then 180 days. So the page that's doubted most is checked least.
- **Other unseen characters still count.** Adding only U+200D, U+FE0F or U+202C, or retyping "é" as two characters, is a correction, with the effects of bug 1. So is changing a bullet from `-` to `*`. A text of only U+3164 or U+2800 isn't refused as blank.
- **A rename leaves archived pages behind** (the open question in NOTES.md), **and a removed keeper can come back with them.** IT has an archived page, and Bo keeps it. Ada renames it to Computers, and replaces Bo there with Ann. The page is restored under IT, as Bo's. When she renames IT to Computers again, Bo keeps all of Computers.
- **Open screens keep a topic's old name.** Ann was writing a new page in IT during the rename, and saving it made a new IT with no keeper. Rae's list, narrowed to IT, turned to "No page matches that", with no topic shown as chosen.
- **Two topics can look the same.** Renaming Office to "Finance" with U+200B after it, as might be pasted, lists Finance twice and doesn't join them.
- **A very large topic can't be renamed,** as README.md says. 2,000 pages of 20,000 Russian letters were refused with the store's own message, and nothing changed. 800 pages of 20,000 emoji were renamed, and survived a kill.
- **Formatting can change what a line means,** and only Preview shows that before it's saved. `> 500 GBP needs approval` loses its `>`, and the password `Tr**4x**9` reads as Tr4x9. Indented steps are drawn level with the outer ones, as 1, 1, 2, 2.
