# Reviews

## 2027-01-09, of 3b1c6ef
I found four small bugs, all in what the page shows. I found no wrong total, lost data or way into a sealed thread. Each case below was seen on the built server, in Chromium.

### Bugs, worst first
1. **The record can appear to call the wrong witness a fake.**
   - Input: Ed gives an account. Cy changes his name to "Ed " with a space at the end, and gives one too. A coordinator sets Cy's aside as "Not genuine".
   - Right answer: "Ed #1" and "Ed #2", on the cards and in the record. NOTES.md numbers accounts that share a name, and a reader can't see the space.
   - Seen: both cards say "Ed", and the record says "Set aside Ed 's account: Not genuine". "Zoë" spelled with a combining mark and without one isn't numbered either.
   - Also: with accounts by "Bo", "Bo" and "Bo #1", in that order, the cards say "Bo #1", "Bo #2" and "Bo #1". Setting aside the third records "Set aside Bo #1's account: Not genuine", which names the first.
   - Also: a name that ends in U+202E turns the rest of its entry backward, as in "Set aside Aleniuneg toN :tnuocca s'".
2. **The form misses details that a story names outright.**
   - Input: tick nothing, and write "It kept flashing and there was a booming noise." or "It was sparkling, left two trails, and the dogs went mad."
   - Right answer: the reminder about a flash and a boom, or about sparks and a trail. NOTES.md says that the form "points out any detail that the story mentions and that isn't ticked", and it's the last chance for that detail to count as independent.
   - Seen: no reminder for either story. "a flash and a boom" does get one.
3. **One witness's name can hide everyone's marks in the side-by-side view.**
   - Input: a member whose name is 100 W's, which is allowed, gives an account. Anyone opens "Side by side" in a window that's 768, 1,200 or 1,920 pixels wide.
   - Right answer: the marks can be read, as they can on a phone.
   - Seen: the names fill the table wherever it's scrolled to, and none of the five marks ever shows. An ordinary name of 96 characters was fine.
4. **On a phone, a member's list cuts off the meteor's time.**
   - Input: a meteor on 30 September 2026 at 10:42 pm in Melbourne, and a witness's list opened from the People screen at 360 pixels wide.
   - Right answer: the whole time, which the ticket asks for on each line.
   - Seen: "Wednesday 30 September 2026, 10:42 p…", with no city.

### For the owner to decide
README.md or NOTES.md already allows each of these, but each could hurt someone.
- **Should a member's list pick out their account?** With two Eds in a thread, the line for ed+2@ leads to "Ed #1" and "Ed #2", and nothing says which is his. The ticket was written for names that aren't unique, and a wrong guess marks an honest witness as not genuine.
- **Should the People screen count sealed threads?** Ed gave two accounts, and a coordinator who had answered one of those threads was shown 1. To check the other, they have to answer it, for good. This is NOTES.md's open question.
- **Should a correction stop an account once, as it stops "I saw nothing"?** Fay had "Send your account?" open for the Mallee on 1 January when the thread was corrected to Cue on 7 January. Her account was taken with no warning, and counts as independent for Cue.
- **Should a coordinator be told that their reason wasn't saved?** One chose "Saw something else" just after another had chosen "Not genuine". The dialog closed as if it had worked, and the account says "Not genuine".
- **Should ed@ and ed+2@ be one member?** Both joined and ticked a smell, and the findings counted them as two independent sources.

### What else I tried
- 480 random accounts, later details, decisions and parties in eight threads. At 48 points, the open findings and side-by-side view matched a separate model, and so did the People screen's numbers after each thread.
- An outsider's open page while three people answered. Not a byte was sent to it. Also a visitor's and an outsider's download, and Back and other tabs after signing out.
- Drafts across threads, a reload, a closing and another member's sign-in. Formulas, control characters and 5,000 emoji in a story and its spreadsheet. Years from 1 to 20270.
- Sixteen first accounts at once from one member, two admins demoting each other, two corrections at once, inviting someone who is already a member or invited, and a restart after a kill.
- One thread with 2,000 witnesses and 4,000 posts. Its slowest tab opened in 4.5 s, and each followed a change within 0.3 s. With 1 GB of memory, a thread with 5,000 of the largest posts and 1,200 of the largest accounts still opened, though its reply was 156 MB.
