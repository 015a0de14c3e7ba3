# Reviews

## 8 January 2027, of 7a9034d

Three bugs, none of which loses saved data or shows anyone what isn't theirs. I found none in renaming. Ada is the admin, Ann and Bo are checkers, and Rae is a reader. The limits are the usual ones.

### What I tried
- **On the built server:** eight calls as a visitor, a reader and a checker. 40 races of three confirmations, two renames and a pass. A kill and a restart. Inviting someone who has joined, and a restart with a reader's address as ADMIN_EMAIL. Odd characters in corrections, topics and searches. 2,000 pages of 20,000 letters, where no list or search took half a second.
- **In the page, by scenes and in Chromium:** a rename under an open list and an open form, and with a page archived and restored. A correction interrupted by a reload, an archiving, a doubt or another correction. Midnight with Due now open. Bad addresses, 63 topics, a correction of 5,000 lines, and ordinary text that looks like formatting.

### Bugs, worst first

**1. A blank line that no reader can see is saved as a correction.**
- Input: on 3 March Ann corrects a page to `# Steps⏎1. Open the lid⏎2. Press Start`, where ⏎ is a new line. It's then at 7 days. On 10 March Rae flags "There's no Start button." Bo opens "Correct it", adds only an empty line after `# Steps`, and saves.
- Right answer: it's refused as no change, and the page stays in doubt at 7 days. NOTES.md says "Spaces and blank lines that a reader can't see don't count", and the text is drawn exactly as before.
- What it did: it saved the correction, halved the interval to 3 days, settled Rae's doubt and marked the page "Up to date". "See what changed" says "No changes". On 13 March Ann confirmed the page, so she confirmed her own wording when no colleague had confirmed or visibly changed it.
- It also accepts adding an empty line between `Do this:` and `- a`, or removing one between `1. a` and `> n`.

**2. Four asterisks vanish from a page.**
- Input: add a page whose text is `Wait until the display shows **** and press OK.` or `Use the card ending ****1234.`
- Right answer: the asterisks are shown. They're the usual way to write a masked PIN or number, and there's nothing between them to make bold.
- What it did: readers see "Wait until the display shows and press OK." and "Use the card ending 1234." The saved text is intact. A page whose whole text is `****` is accepted and drawn empty, though NOTES.md says that nobody saves a blank text.
- Backticks go the same way: a line of three, as round a pasted block of code, is drawn as one.

**3. "What changed" says "No changes" of some visible corrections.**
- Input: correct `Ask Jo⏎Then go` to `Ask Jo⏎⏎Then go`, which makes one paragraph into two, and open "See what changed".
- Right answer: it shows the split. Readers can see it, it halved the interval, and README.md says that checkers see what each correction changed.
- What it did: it says "No changes", and marks nothing. Renumbering `1. a⏎2. b` to `2. a⏎3. b` is headed "No changes" too, though each step is marked "(was …)".

### For the owner to decide
I saw each of these. They're deliberate, already named as gaps, or not covered by any rule, but could hurt someone.
- **A disabled admin's invitations still work.** Admin Eve invited a second address of hers as an admin, and Ada then disabled Eve. Eve used the link and was an admin again. Should disabling someone end the invitations that she sent?
- **Doubts that prove unfounded lengthen an interval quickly.** Rae flagged a new page and Ann confirmed it, four times in one day: 14, 28, 56, 112 and then 180 days. So the page that's doubted most is checked least.
- **Other unseen characters still count.** Adding only U+200D, U+FE0F or U+202C, or retyping "é" as two characters, is a correction, with the effects of bug 1. So is changing a bullet from `-` to `*`. A text of only U+3164 or U+2800 isn't refused as blank.
- **A rename leaves archived pages behind** (the open question in NOTES.md), **and a removed keeper can come back with them.** IT has an archived page, and Bo keeps it. Ada renames it to Computers, and replaces Bo there with Ann. The page is restored under IT, as Bo's. When she renames IT to Computers again, Bo keeps all of Computers.
- **Open screens keep a topic's old name.** Ann was writing a new page in IT during the rename, and saving it made a new IT with no keeper. Rae's list, narrowed to IT, turned to "No page matches that", with no topic shown as chosen.
- **Two topics can look the same.** Renaming Office to "Finance" with U+200B after it, as might be pasted, lists Finance twice and doesn't join them.
- **A very large topic can't be renamed,** as README.md says. 2,000 pages of 20,000 Russian letters were refused with the store's own message, and nothing changed. 800 pages of 20,000 emoji were renamed, and survived a kill.
- **Formatting can change what a line means,** and only Preview shows that before it's saved. `> 500 GBP needs approval` loses its `>`, and the password `Tr**4x**9` reads as Tr4x9. Indented steps are drawn level with the outer ones, as 1, 1, 2, 2.

## 8 January 2027, second review, of 66c5c08

Four more bugs, all in writing or showing a page's text. None shows anyone what isn't theirs. The code hasn't changed since the first review, so its findings stand. The people and the limits are the same.

### What I tried
- **On the built server:** inviting twice, withdrawing, disabling someone who's invited, old links and odd addresses. Restarts with a disabled, an invited and a new ADMIN_EMAIL, and missing or wrong mail settings. Some 600 time zones. Data from 0814a68 opened by this release, and then by that one again. Two servers on one folder, and each of the store's files cut short or removed: it either kept its data or refused to start. 2,000 topics, with every page due daily.
- **In Chromium:** double clicks on "Next due". Two corrections at once, an old draft, and being demoted or disabled with a screen open. Sorting and paging the tables, topics such as `R&D`, the settings form, a phone's width, pasted lists, odd links, and "What changed" for small and very large corrections.
- **In scenes:** midnight after the clocks go forward, a browser in a far time zone, the keepers' seventh day, going offline, and lost or repeated replies to a doubt and a new page, with a reload.

### Bugs, worst first

**1. A checker is asked whether to overwrite a colleague's correction, and isn't shown what it changed.**
- Input: a page has six lines: `Send the form to room 12.`, then `Attach a receipt for everything that you claim.` four times, then `Questions: call 555 0100.` Rae flags "That number is dead." Ann opens "Correct it" and changes the room to 14. Meanwhile Bo corrects the number to `555 0199`, with the note "New number". Ann saves.
- Right answer: she can see Bo's change before she chooses. The form offers to tell her what the text "changed to", and she can't choose well without that.
- What it did: it stopped the save, and said "This changed to “…d the form to room 12. Attach a receipt for everything that you claim. […] Attach a receipt for everything that you …” while you were editing", with "Keep mine" and "Use theirs". Every word of that is the old text, so the only difference that she sees is her own. The new number, Bo's name and his note are nowhere on the screen.
- She pressed "Keep mine" and saved. Readers then had the dead number on a page marked "Up to date", while Rae's doubt was still answered "Corrected by Bo", "New number". Bo's wording survives only in "See what changed". "Use theirs" drops her own edit, and Undo doesn't bring it back.

**2. Mending a pasted list is refused as no change.**
- Input: add `1.⇥Open the lid⏎2.⇥Press Start⏎⏎•⇥A4⏎•⇥A3`, where ⇥ is a tab, as in a list pasted from a word processor. It's drawn as two plain paragraphs. Ann corrects it by replacing each tab with a space, and Preview now draws a numbered list and a bulleted one. She saves.
- Right answer: it's saved as a correction. NOTES.md says that any visible change counts, and its only exception is for six other characters.
- What it did: it refused, with "You haven't changed anything, so there's no correction to save." Rae's doubt, "The list looks wrong", stayed open.

**3. Code inside bold makes the wrong words bold.**
- Input: add a page whose text is ``**Type `yes` first** and only then **press Enter**``. The editor offers both marks.
- Right answer: "Type yes first" and "press Enter" are bold, or at worst the line is shown as it was typed.
- What it did: only "and only then" is bold, which is the one part that wasn't marked, and the line begins and ends with `**`. ``**Never run `reset` here**`` isn't bold at all, and shows its asterisks.

**4. "See what changed" freezes the tab for minutes if one line has thousands of changes.**
- Input: a page lists the codes 1000 to 3999 on one line, with `, ` between them, which is 17,998 characters. Correct each comma to a semicolon, and open "See what changed".
- Right answer: a few seconds. A table of 300 lines with more changes than that took under 4.
- What it did: the tab didn't respond for nearly four minutes (231 seconds in headless Chromium). The first 500 codes alone took 6 seconds. Ordinary prose of the same length took under 2.

### For the owner to decide
I saw each of these. They follow the rules or aren't covered by any, but could hurt someone.
- **Putting the limits back doesn't undo a slip for pages that were added or checked meanwhile.** Ada typed 30 and 140 for 3 and 14, and then put them back. A page added in between stayed at 140 days. One that Bo corrected in between went from 14 days to 30, and stayed there.
- **Words on an archived page can't be hidden until readers can see them again.** Rae's doubt gave away a door code, and Bo, who can't hide it, archived the page. Ada's request to hide it was refused. Restoring the page sent the code to readers again, as it would until she hid it.
- **Two people can have the same name, and nobody's name can be changed once she has joined.** A second "Ada" was accepted. Histories and keepers show only the name.
- **Search takes punctuation literally.** `"feed the"` with its quotation marks, or `cat?`, doesn't find "Don't feed the café cat", and `wifi` doesn't find "Wi-Fi". A reader may conclude that there's no such page.
