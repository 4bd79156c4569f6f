# Reviews
Each is a record of the commit that it names. The bugs in these two have since been fixed, and the owner has settled their questions, as NOTES.md and README.md now say.

## 2027-01-09, of 3b1c6ef
I found four small bugs, all in what the page shows. I found no wrong total, lost data or way into a sealed thread. Each case below was seen on the built server, in Chromium.

### Bugs, worst first
1. **The record can appear to call the wrong witness a fake.**
   - Input: Ed gives an account. Cy changes his name to "Ed " with a space at the end, and gives one too. A coordinator sets Cy's aside as "Not genuine".
   - Right answer: "Ed #1" and "Ed #2", on the cards and in the record. NOTES.md numbers accounts that share a name, and a reader can't see the space.
   - Seen: both cards say "Ed", and the record says "Set aside Ed 's account: Not genuine". "Zoë" spelled with a combining mark and without one isn't numbered either.
   - Also: with accounts by "Bo", "Bo" and "Bo #1", in that order, the cards say "Bo #1", "Bo #2" and "Bo #1". Setting aside the third records "Set aside Bo #1's account: Not genuine", which names the first.
   - Also: a name that ends in U+202E turns the rest of its entry backward, as in "Set aside Aleniuneg toN :tnuocca s'".
2. **The form misses details that a story names outright.**
   - Input: tick nothing, and write "It kept flashing and there was a booming noise." or "It was sparkling, left two trails, and the dogs went mad."
   - Right answer: the reminder about a flash and a boom, or about sparks and a trail. NOTES.md says that the form "points out any detail that the story mentions and that isn't ticked", and it's the last chance for that detail to count as independent.
   - Seen: no reminder for either story. "a flash and a boom" does get one.
3. **One witness's name can hide everyone's marks in the side-by-side view.**
   - Input: a member whose name is 100 W's, which is allowed, gives an account. Anyone opens "Side by side" in a window that's 768, 1,200 or 1,920 pixels wide.
   - Right answer: the marks can be read, as they can on a phone.
   - Seen: the names fill the table wherever it's scrolled to, and none of the five marks ever shows. An ordinary name of 96 characters was fine.
4. **On a phone, a member's list cuts off the meteor's time.**
   - Input: a meteor on 30 September 2026 at 10:42 pm in Melbourne, and a witness's list opened from the People screen at 360 pixels wide.
   - Right answer: the whole time, which the ticket asks for on each line.
   - Seen: "Wednesday 30 September 2026, 10:42 p…", with no city.

### For the owner to decide
README.md or NOTES.md already allows each of these, but each could hurt someone.
- **Should a member's list pick out their account?** With two Eds in a thread, the line for ed+2@ leads to "Ed #1" and "Ed #2", and nothing says which is his. The ticket was written for names that aren't unique, and a wrong guess marks an honest witness as not genuine.
- **Should the People screen count sealed threads?** Ed gave two accounts, and a coordinator who had answered one of those threads was shown 1. To check the other, they have to answer it, for good. This is NOTES.md's open question.
- **Should a correction stop an account once, as it stops "I saw nothing"?** Fay had "Send your account?" open for the Mallee on 1 January when the thread was corrected to Cue on 7 January. Her account was taken with no warning, and counts as independent for Cue.
- **Should a coordinator be told that their reason wasn't saved?** One chose "Saw something else" just after another had chosen "Not genuine". The dialog closed as if it had worked, and the account says "Not genuine".
- **Should ed@ and ed+2@ be one member?** Both joined and ticked a smell, and the findings counted them as two independent sources.

### What else I tried
- 480 random accounts, later details, decisions and parties in eight threads. At 48 points, the open findings and side-by-side view matched a separate model, and so did the People screen's numbers after each thread.
- An outsider's open page while three people answered. Not a byte was sent to it. Also a visitor's and an outsider's download, and Back and other tabs after signing out.
- Drafts across threads, a reload, a closing and another member's sign-in. Formulas, control characters and 5,000 emoji in a story and its spreadsheet. Years from 1 to 20270.
- Sixteen first accounts at once from one member, two admins demoting each other, two corrections at once, inviting someone who is already a member or invited, and a restart after a kill.
- One thread with 2,000 witnesses and 4,000 posts. Its slowest tab opened in 4.5 s, and each followed a change within 0.3 s. With 1 GB of memory, a thread with 5,000 of the largest posts and 1,200 of the largest accounts still opened, though its reply was 156 MB.

## 2027-01-09, a second review, of 9a4cb0e
I looked where the review above didn't, and found four more small bugs, all in what the page shows. I too found no wrong total, lost data or way into a sealed thread. Each case was seen on the built server, in Chromium. No code has changed since the review above, so its bugs still stand.

### Bugs, worst first
1. **A printout leaves out just the independent ticks.**
   - Input: Ann ticks Green and A boom, Bo had heard about it and ticks Green, and Cy adds Green later. Print "Side by side" or Green's screen, or save it as a PDF, with background graphics off, as they are by default.
   - Right answer: a mark for each of the four ticks. NOTES.md says that the side-by-side view and the timelines tell the three kinds apart.
   - Seen: Bo and Cy each have a box, and Ann's two cells are empty. On the timeline, Bo and Cy have bars and Ann has none. So on paper, Green seems to come only from hearsay and talk, and A boom from nobody. The printed numbers are right.
2. **In high contrast, the side-by-side view and the timelines have no marks at all.**
   - Input: the same thread, with forced colors on, as in Windows' contrast themes. I used Chromium's `forced-colors: active`.
   - Right answer: the three kinds can be seen and told apart, by the same rule.
   - Seen: every tick's cell is empty, so the only mark left is the dot for "not reported". The timeline has three names and no bars, and both keys are blank.
3. **One witness's long name pushes the menu off every reader's phone.**
   - Input: a witness gives "margaret.featherstonehaugh1957@bigpond.example.com" as their name, and adds a detail later. Someone else has the Discussion tab open at 360 by 740 pixels.
   - Right answer: the name wraps, as it does on an account's card, and the page stays as wide as the phone.
   - Seen: the name runs off the edge, the page becomes 433 pixels wide, and the bar with Meteors and Settings drops below the screen. A detail's screen overflows too. With a name of 100 W's, both are over 1,400 pixels wide.
4. **On a phone, a thread's title cuts off a long place name.**
   - Input: a meteor over "Cadibarrawirracanna and Mamungkukumpurangkuntjunya Hill, SA", opened at 360 pixels wide.
   - Right answer: the whole place, as on the list of meteors.
   - Seen: the word stops at "Mamungkukumpurangkuntj", and the rest can't be scrolled to.

### For the owner to decide
README.md or NOTES.md already allows each of these, but each could hurt someone.
- **Should the reminder name details that a witness never described?** "I was out having a smoke in the Blue Mountains, and saw it for a split second" gets "Your story may mention something that you haven't ticked: blue, fragments and a lasting trail". "We were driving to Orange in broad daylight" gets "orange or red and shadows". A tick that this prompts counts as independent, and AGENTS.md says to suggest no detail before someone has answered. Weigh this before mending the first review's bug 2, since more words would mean more such prompts.
- **Should a timeline tell apart members who share a name?** One Bo saw nothing and posted about green, and then another Bo sent a first account. Green's timeline reads "Bo mentioned it in the discussion", and then "Bo ticked it before reading anything", as if he had got round the seal. Where both are witnesses, a screen reader also calls both of their buttons "Hide Bo's words".
- **Should a coordinator be able to recover a flooded discussion?** With 25 members at spam+0@ to spam+24@, I filled one in 7 s. After the admin had removed all 5,000 posts, the tab said "Discussion (0)" above the markers, and the admin's own post was refused with "This discussion is full."
- **Should the spreadsheet change what a witness wrote?** To stop formulas, the place "-37.81, 144.96" becomes "'-37.81, 144.96", and each line of a story that begins "- " gains an apostrophe. Every Australian latitude is negative, and nothing tells a researcher that the marks were added.

### What else I tried
- Joining and resetting a password on the page. Joining while invited or disabled, a reset link after being disabled, a coordinator inviting an invited coordinator again, and a member's address as ADMIN_EMAIL. A mail relay that was down, stalled or refused one address, with a kill in between.
- Double clicks, typing during a slow post, sending while offline or while the server was down, Back during a confirmation, one draft in two tabs, and nine tabs at once. Someone else's change while a correction, a party, a later detail or "I saw nothing" was open.
- An outsider signing in over an insider's ended session and going Back, a coordinator demoted while reading hidden words, and an outsider's own calls for live changes. None gave anything away.
- Odd text as a name, place, story, post and note, such as NUL, `__proto__` and markup. Odd addresses, and browsers in three other time zones.
- A data file that was cut short, damaged or missing, and a second server on the same folder. Each was refused with a clear message. A linked folder worked.
- 500 readers following a thread of 500 accounts, during two posts a second. No post took over 30 ms, and everyone had the last within a second. With 201 threads and 20,500 accounts, the People screen opened in under a second.
- Not tried: backups. README.md's `stet release` passed, though unverified, but `stet deploy docker`, which makes out/backup, needs one of Stet's extra tools that wasn't installed.
