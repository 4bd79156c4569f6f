# Notes

## Rules that always hold
1. Nobody sees a thread's accounts, totals or discussion until they've sent their own account or said that they saw nothing. That includes how many people have answered. "Nobody" includes coordinators and admins, even in a thread that they opened.
2. Everyone answers a thread once, and only for themselves. Nobody can change, replace or remove an answer.
3. A tick is independent only if it's in a first account whose witness hadn't heard about the meteor. Only ticks count, and never a story's words.
4. No witness is counted twice for one detail.
5. Only a witness adds a detail later, only to their own account, and only one that they haven't reported yet. It can't be changed or removed.
6. Only someone who has answered a thread posts in it, and only as themselves. Nobody rewords a post. Only its author or a coordinator removes it.
7. Only a coordinator opens, corrects, closes or reopens a thread, or hides an account's words. A thread is never deleted.
8. A closed thread takes no new posts and no later details.
9. Nobody changes the name of someone else whom they couldn't disable or enable.
10. No spreadsheet has an account's hidden words, whoever downloads it.
11. No thread comes to be near another unless a coordinator was shown that one, and confirmed that it's a different meteor.
12. A detail is backed up only if two first accounts have it that aren't set aside, hadn't heard about it, and aren't in the same party. No later detail or post changes its sources.
13. Only a coordinator who has answered a thread makes a decision in it. Every decision stays on record, and changes no answer. Undoing it gives the totals that there would have been without it.
14. Someone who hasn't answered a thread learns nothing of its decisions.
15. A member's two numbers on the People screen agree with their list, and each line agrees with what the coordinator finds in that thread.
16. Only coordinators and admins get those numbers and lists, and looking at them changes nothing.
17. Nothing in a witness's story prompts a detail.
18. No answer is taken for a place or time that its sender wasn't shown.
19. No two accounts in a thread have the same number, and an account's number never changes.

## Who may do what
| Who | May |
|-|-|
| A visitor | Read what the forum is for, join and sign in |
| A member who hasn't answered a thread | See where and when the meteor was, and whether the thread is closed. Send an account, or say that they saw nothing |
| A member who saw nothing | Also read the whole thread and its record of decisions, download its details, and post |
| A witness | Also add details that they remember later |
| A coordinator | Also open, correct and close threads, invite, rename, disable and enable members, and moderate, make decisions and list a member's accounts in the threads that they've answered |
| An admin | Also give out roles, and rename, disable and enable coordinators and other admins |

## Other rules
- Anyone may join, since most witnesses are members of the public. Each email address is a member, even if two share a mailbox. A thread takes any number of accounts, since refusing one would shut a witness out.
- A thread has no title or description, since those would put details in a witness's head. It's named by its place and time.
- A meteor's time is given by the clocks of an Australian city. It can't be in the future, or in the hour that daylight saving skips. In the hour that's repeated, the first is taken.
- Two threads are *near* if their meteors' instants are 60 minutes apart or less, whatever their places, and whether they're open or closed. Threads that are already near stay as they are.
- If a new thread would be near others, nothing is saved. The form keeps what was typed, and lists each by place and time, earliest first, with a link that opens in a new tab. It says nothing of what's inside them. A correction is treated likewise, but only for threads that it wasn't near already.
- "This is a different meteor" then saves it. That covers only the threads that were listed, with the place and time that they had. The coordinator is asked again if there's another by then, if one of them has been corrected and is still near, or if they change what they typed.
- A correction may change the place and time to anything, since a new thread would let the old one's readers answer afresh. Its form says that it's only for the same meteor, and that every answer stays.
- An account or "I saw nothing" is refused once if the thread's place or time has been corrected since it was shown. The page scrolls to a warning above both answers, which says why and gives the new place and time. The member keeps all that they entered, and may then give either answer. Closing the thread causes no refusal.
- If a correction puts the meteor after an account was sent, that account says how long before the meteor it was written. It still counts.
- An account needs a place and a story, but may have no ticks. The form never reacts to the story's words. Above the checklist it always says "Only ticks are counted, so tick a detail even if your story describes it."
- A first account has to answer yes or no to "Had you already seen a video of it, or read or heard anyone else's description?", and neither is chosen beforehand. Merely knowing that there was a meteor is a no. The answer shows on the account, even a hidden one. An account from before the question shows "not asked", and counts as a no.
- An unsent account or post stays on the device, for its writer alone, until it's sent or discarded. If its form isn't showing, it's at the foot of the thread.
- A closed thread still takes first accounts. They count like any other, and a late witness shouldn't have to deny what they saw in order to read.
- People who saw nothing are counted, but aren't listed, and aren't among the witnesses that a detail is measured against. Not even a coordinator is told who they are, unless they post or make a decision. Only a witness's account can be hidden, set aside or put in a party, and naming someone who saw nothing is refused in the same words as naming someone who hasn't answered.
- Hiding an account hides its place, its story and its later notes from all but its author and the coordinators, who still read them on the page. Its ticks still count, so hiding can't shape the totals.
- Everyone who may download a thread's spreadsheet gets the same one. A hidden account's row has its name and its ticks, with "Hidden" for its place and "A coordinator has hidden these words." for its story.
- The spreadsheet has a row for every account, with all of its ticks, even if it's set aside. Every row ends with "Had heard about it" (yes, no or not asked), "Party" (its number) and "Set aside" (the reason).
- A thread takes 5,000 posts, and at most 200 from each member who isn't a coordinator. Removed posts count toward both, so a full discussion stays full. A full thread still takes answers and later details.
- No member can read a removed post again, and a marker stays in its place. Its text can stay in the server's files for a day, and stays in older backups. A post can be removed from a closed thread.
- A detail's timeline finds the posts that mention it by their words. No total depends on that.
- A person may change their name, and so may anyone who could disable or enable them, on the People screen. That changes it on all that they've written. Someone who has been renamed may change it again, unless they're disabled.
- Names needn't be unique. Other members see a person's name, and only coordinators see their email address.
- A disabled member's accounts stay, and their ticks count unless they're set aside.

## Numbers and names
- An account's *number* is its place among its thread's accounts, from 1, in the order that they were saved, whatever the server's clock said. Hidden accounts and those that are set aside keep their places, and "I saw nothing" takes none. Accounts that were saved before that order was kept come first, by their times.
- Every account is called by its name and number, as in "Ed #2": on its card, in the side-by-side view, on timelines, wherever a decision or a button names it, and on its line in a member's list. On a timeline its witness's posts have the number too, even if it's set aside. The discussion and the spreadsheet have names alone.
- No name or place changes how the words around it read. The page leaves out any characters in it that override direction, and right-to-left writing keeps its direction to itself. It's saved, and goes in the spreadsheet, as it was typed.
- Places and times show whole, at any width, though a phone's side-by-side view has no column of places. A long name wraps. In the side-by-side view and a timeline's chart it's shortened instead, with its number still showing, and so is the reader's own in the top bar.

## A member's accounts
- The People screen has each member's number of first accounts, and how many of those are set aside now. An account counts even if its thread is closed, its words are hidden or its author is disabled. "I saw nothing" isn't an account.
- The numbers and lists cover only the threads that the coordinator or admin who is looking has answered, so two of them may see different numbers. The screen says so.
- A number of accounts above 0 opens their list, under the member's name and email address, in the order of the list of meteors. A line has the meteor's place and time, the account's number, and the reason if the account is set aside, but none of its words or ticks. It links to that thread's Accounts tab.
- The numbers and an open list follow new accounts, decisions and corrections without a reload. The table's search doesn't match the numbers.

## A coordinator's decisions
- They may be about any account, including the coordinator's own, and the thread may be closed.
- An account is *set aside* as "Not genuine", "Same person as another account" or "Saw something else", and can be restored. Its first and later ticks leave every total, bar and timeline, the side-by-side view, and the lines between the posts. It isn't counted as a witness, in the thread or on the list, and the findings say how many are set aside.
- It stays among the accounts, marked with its reason. Its author can still read, post and add details, and can't answer again. Their posts stay, on a detail's timeline too.
- A *party* is two or more accounts whose witnesses watched together, each named once. An account is in one party at most, and shows which, on its card and beside its name in the side-by-side view. Setting it aside leaves it there, and one that's set aside can be put in one. To change a party, dissolve it and make another.
- Parties are numbered from 1 in each thread, and no number is reused.
- The record lists the decisions, oldest first: what, about whom, by whom and when.
- Setting aside what's already aside changes nothing and adds no entry, even if the reason differs, so the first reason stands. Nor does restoring an account that isn't aside, or dissolving a party again. Dissolving one that was never made is refused.

## The findings
- They leave out the accounts that are set aside. A detail's *sources* are the parties that have an independent tick of it, and the witnesses in no party who have one.
- Its group is the first that fits: "Independent, and backed up" for two or more sources, "Independent, from one source", "Only from witnesses who had heard about it" for any first tick, "Only after people talked" for any later tick, and "Not reported".
- Each detail shows its sources, and three counts of people: independent, had heard about it, and added later. A group's details go by most sources first, and then by those counts in turn. The figures, bars, side-by-side view and timelines all tell the three kinds apart. On paper and in high contrast they and their keys do so without colour, even with backgrounds off: solid for independent, dotted for had heard about it, and striped for added later.
- The last line lists the details that aren't reported. It begins "No account that counts reported" if any account in the thread is set aside, and otherwise "Nobody reported".
- A detail "grew in the telling" if it has a source, and the last two counts together exceed the first.
