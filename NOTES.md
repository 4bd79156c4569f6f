# Notes

## Rules that always hold
1. Until someone has answered a thread, they learn nothing of its accounts, totals, discussion or decisions, or of how many people have answered. That goes for coordinators and admins too, even in a thread that they opened.
2. Everyone answers a thread once, only for themselves, and only for a place and time that they were shown. Nobody can change, replace or remove an answer.
3. Nothing in a witness's story prompts a detail. Only ticks count, and no witness is counted twice for one detail.
4. A tick is independent only if it's in a first account whose witness hadn't heard about the meteor. A detail is backed up only if it has two such ticks, from accounts that aren't set aside or in the same party. No later detail or post changes its sources.
5. Only a witness adds a detail later, only to their own account, and only one that they haven't reported yet. It can't be changed or removed.
6. Only someone who has answered a thread posts in it, and only as themselves. Nobody rewords a post. Only its author or a coordinator removes it.
7. Only a coordinator opens, corrects, closes or reopens a thread. A closed thread takes no new posts and no later details, and none is ever deleted.
8. No thread comes to be near another unless a coordinator was shown that one, and confirmed that it's a different meteor.
9. Only a coordinator who has answered a thread hides an account's words or makes a decision in it. Every decision stays on record, and changes no answer. Undoing it gives the totals that there would have been without it.
10. No spreadsheet has an account's hidden words, whoever downloads it.
11. No two accounts in a thread have the same number, and an account's number never changes.
12. Only coordinators and admins get a member's counts and list of accounts, and looking changes nothing. The counts agree with the list, and each line agrees with what its reader finds in that thread.
13. Nobody changes the name of someone else whom they couldn't disable or enable.

## Other rules

### Threads
- A thread has no title or description, since those would put details in a witness's head. It's named by its place and time.
- A meteor's time is given by the clocks of an Australian city. It can't be in the future, or in the hour that daylight saving skips. In the hour that's repeated, the first is taken.
- Two threads are *near* if their meteors' instants are 60 minutes apart or less, whatever their places, and whether they're open or closed.
- If a new thread would be near others, nothing is saved. The form keeps what was typed, and lists each by place and time, earliest first, with a link that opens in a new tab. A correction is treated likewise, but only for threads that it wasn't near already.
- "This is a different meteor" then saves it. The coordinator is asked again if there's another near thread by then, if one of those listed has been corrected and is still near, or if they change what they typed.
- A correction may change the place and time to anything, since a new thread would let the old one's readers answer afresh. Its form says that it's only for the same meteor, and that every answer stays. If it puts the meteor after an account was sent, that account says how long before the meteor it was written, and still counts.

### Answering
- An account needs a place and a story, but may have no ticks.
- It has to answer yes or no to "Had you already seen a video of it, or read or heard anyone else's description?", and neither is chosen beforehand. Merely knowing that there was a meteor is a no. The answer shows on the account, even a hidden one, and an account from before the question shows "not asked".
- After each correction, the next answer from a page that showed the earlier place or time is refused. The page scrolls to a warning above both answers, which says why and gives the new place and time. The member keeps all that they entered, and may then give either answer.
- An unsent account or post stays on the device, for its writer alone, until it's sent or discarded. If its form isn't showing, it's at the foot of the thread.
- People who saw nothing are counted, but aren't listed, and aren't among the witnesses that a detail is measured against. Not even a coordinator is told who they are, unless they post or make a decision. Naming one in a hiding or a decision is refused in the same words as naming someone who hasn't answered.

### Posts
- Removed posts count toward the limits on posts, so a full discussion stays full. A full thread still takes answers and later details.
- No member can read a removed post again, and a marker stays in its place. Its text can stay in the server's files for a day, and stays in older backups.
- A post has the Coordinator badge if its author was a coordinator when they sent it.
- A detail's timeline finds the posts that mention it by their words.

### Decisions
- A decision may be about any account, including the coordinator's own. The record lists them oldest first: what, about whom, by whom and when.
- An account is set aside as "Not genuine", "Same person as another account" or "Saw something else". Setting it aside again keeps the first reason.
- While it's aside, its first and later ticks leave every total, bar and timeline, the side-by-side view, and the lines between the posts, and the findings say how many accounts are aside. It stays among the accounts, marked with its reason, and can be in a party. Its author can still read, post and add details, and their posts stay, on a detail's timeline too.
- An account shows its party on its card, and beside its name in the side-by-side view. To change a party, dissolve it and make another. Dissolving one that was never made is refused.

### The findings
- A detail's group is the first that fits: "Independent, and backed up" for two or more sources, "Independent, from one source", "Only from witnesses who had heard about it" for any first tick, "Only after people talked" for any later tick, and "Not reported".
- Each detail shows its sources, and three counts of people: independent, had heard about it, and added later. A group's details go by most sources first, and then by those counts in turn. A detail "grew in the telling" if it has a source, and the last two counts together exceed the first.
- The figures, bars, side-by-side view and timelines all tell those three kinds of tick apart. On paper and in high contrast they and their keys do so without colour, even with backgrounds off: solid for independent, dotted for had heard about it, and striped for added later.
- The last line lists any details that aren't reported. It begins "No account that counts reported" if any account in the thread is set aside, and otherwise "Nobody reported".

### The spreadsheet
- A hidden account's row has "Hidden" for its place, and "A coordinator has hidden these words." for its story.
- Every row ends with "Had heard about it" (yes, no or not asked), "Party" (its number) and "Set aside" (the reason).

### Names and numbers
- A member may change their own name, even after being renamed, unless they're disabled. A new name shows on all that they've written. Only coordinators see a member's email address.
- Every account is called by its name and number, as in "Ed #2": on its card, in the side-by-side view, on timelines, wherever a decision or a button names it, and on its line in a member's list. On a timeline its witness's posts have the number too, even if it's set aside. Accounts from before the order of saving was kept are numbered before any others.
- The page leaves out any characters in a name or a place that override direction, and right-to-left writing keeps its direction to itself. It's saved, and goes in the spreadsheet, with those characters.
- Places and times show whole, at any width, though a phone's side-by-side view has no column of places. A long name wraps. In the side-by-side view and a timeline's chart it's shortened instead, with its number still showing, and so is the reader's own in the top bar.

### A member's accounts on the People screen
- A count of accounts above 0 opens their list, under the member's name and email address, in the order of the list of meteors. A line has none of the account's words or ticks, and links to its thread's Accounts tab.
- The counts and an open list follow new accounts, decisions and corrections without a reload. The table's search doesn't match the counts.
