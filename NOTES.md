# Notes

## Open questions
None.

## Rules that always hold
1. Nobody sees a thread's accounts, totals or discussion until they've sent their own account or said that they saw nothing. That includes how many people have answered. "Nobody" includes coordinators and admins, even in a thread that they opened.
2. Everyone answers a thread once, and only for themselves. Nobody can change, replace or remove an answer.
3. A detail counts as independent only if the witness ticked it in their first account. Only ticks count, and never a story's words. Nothing that's added later raises or lowers that count.
4. No witness is counted twice for one detail.
5. Only a witness adds a detail later, only to their own account, and only one that they haven't reported yet. It can't be changed or removed.
6. Only someone who has answered a thread posts in it, and only as themselves. Nobody rewords a post. Only its author or a coordinator removes it.
7. Only a coordinator opens, corrects, closes or reopens a thread, or hides an account's words. A thread is never deleted.
8. A closed thread takes no new posts and no later details.
9. Nobody changes the name of someone else whom they couldn't disable or enable.
10. No spreadsheet has an account's hidden words, whoever downloads it.
11. No thread comes to be near another unless a coordinator was shown that one, and confirmed that it's a different meteor.

## Who may do what
| Who | May |
|-|-|
| A visitor | Read what the forum is for, join and sign in |
| A member who hasn't answered a thread | See where and when the meteor was, and whether the thread is closed. Send an account, or say that they saw nothing |
| A member who saw nothing | Also read the whole thread, download its details, and post |
| A witness | Also add details that they remember later |
| A coordinator | Also open, correct and close threads, invite, rename, disable and enable members, and moderate the threads that they've answered |
| An admin | Also give out roles, and rename, disable and enable coordinators and other admins |

## Other rules
- Anyone may join, since most witnesses are members of the public. A thread takes any number of accounts, since refusing one would shut a witness out.
- A thread has no title or description, since those would put details in a witness's head. It's named by its place and time.
- A meteor's time is given by the clocks of an Australian city. It can't be in the future, or in the hour that daylight saving skips. In the hour that's repeated, the first is taken.
- Two threads are *near* if their meteors' instants are 60 minutes apart or less, whatever their places, and whether they're open or closed. Threads that are already near stay as they are.
- If a new thread would be near others, nothing is saved. The form keeps what was typed, and lists each by place and time, earliest first, with a link that opens in a new tab. It says nothing of what's inside them. A correction is treated likewise, but only for threads that it wasn't near already.
- "This is a different meteor" then saves it. That covers only the threads that were listed, with the place and time that they had. The coordinator is asked again if there's another by then, if one of them has been corrected and is still near, or if they change what they typed.
- A correction may change the place and time to anything, since a new thread would let the old one's readers answer afresh. Its form says that it's only for the same meteor, and that every answer stays.
- Saying "I saw nothing" is refused once if the thread's place or time has been corrected since it was shown.
- If a correction puts the meteor after an account was sent, that account says how long before the meteor it was written. It still counts.
- An account needs a place and a story, but may have no ticks. Before it's sent, the form points out any detail that the story mentions and that isn't ticked.
- An unsent account or post stays on the device, for its writer alone, until it's sent or discarded. If its form isn't showing, it's at the foot of the thread.
- A closed thread still takes first accounts. They're as independent as ever, and a late witness shouldn't have to deny what they saw in order to read.
- A detail is "independent, and backed up" if two or more first accounts have it, and "independent, from one witness" if just one does. If none does and someone added it later, it came "only after people talked". It "grew in the telling" if it was in a first account and more witnesses added it later than had it at first.
- People who saw nothing are counted, but aren't listed, and aren't among the witnesses that a detail is measured against. Not even a coordinator is told who they are, unless they post, and only a witness's account can be hidden.
- Hiding an account hides its place, its story and its later notes from all but its author and the coordinators, who still read them on the page. Its ticks still count, so hiding can't shape the totals.
- Everyone who may download a thread's spreadsheet gets the same one. A hidden account's row has its name and its ticks, with "Hidden" for its place and "A coordinator has hidden these words." for its story.
- A thread takes 5,000 posts, and at most 200 from each member who isn't a coordinator. Removed posts count toward both. A full thread still takes answers and later details.
- No member can read a removed post again, and a marker stays in its place. Its text can stay in the server's files for a day, and stays in older backups. A post can be removed from a closed thread.
- A detail's timeline finds the posts that mention it by their words. No total depends on that.
- A person may change their name, and so may anyone who could disable or enable them, on the People screen. That changes it on all that they've written. Someone who has been renamed may change it again, unless they're disabled.
- Names needn't be unique. Other members see a person's name, and only coordinators see their email address.
- A disabled member's accounts stay, and for now their ticks still count.
