# Reviews

## 2027-01-08, after the search box (4484178)
Three small bugs, all on My plan. I saw no lost data, no panic, no day over its limit, and nobody seeing or changing what isn't theirs.

**Tried on the built server:** a stranger and each role calling what isn't theirs; odd addresses, time zones and phrases; repeated ticks at once; two edits racing to make a circle; a restart, a kill, and an ADMIN_EMAIL that's already taken; searches of 1,000 posts of 50,000 Cyrillic characters (0.4 s); 200 posts that each need all the earlier ones; and the reports for 2,000 hires.

**Tried in Chromium and in scenes:** Back, reload and signing out around a search; an outage, a new role and a disabled account while results show; long titles on a phone; drafts and clashing edits; a move west; and the gaps that README.md and NOTES.md name.

### Bugs
**1. Back from a result loses the search if the plan has changed at all.**
- Input: Hal has Laptop and Lunch on today's list. On My plan he types "laptop" and opens the result. Someone posts Safety, and a few seconds later Hal presses Back.
- Right: the results for "laptop". NOTES.md says "Back from a result returns to the results."
- Seen: the calendar, with a blank box. The same happens if Safety is posted while the results are showing, or if Hal ticks off Laptop and presses Back twice, through the post. With no change to the plan, the results do come back.

**2. The link to My plan doesn't clear a search.**
- Input: on My plan, Hal types "laptop", and then clicks My plan in the top bar.
- Right: a blank box and the calendar. NOTES.md says "The link to My plan starts with a blank box."
- Seen: the phrase and its results stay. The link only clears them from another screen.

**3. After a move west, a post that was read has no link on My plan.**
- Input: at 21:00 UTC on Monday 1 March, Hal's zone is Pacific/Auckland, where it's Tuesday. He ticks off Welcome. A coordinator corrects his zone to America/Los_Angeles.
- Right: Welcome is a link. NOTES.md lets a hire open what they've read, and My plan says "You can open anything that you've read again."
- Seen: it's plain text, both in the calendar and in a search's results. Today does link to it.

### For the owner to decide
Each of these was seen. A rule allows it, or it's a gap that's already named, but it could hurt a user.
- **Words that a hire can see may give "Nothing found",** since every character stands for itself.
  - A post typed with two spaces, as "Lunch is at noon.  Bring your badge.", is shown with one. That sentence, copied from the post into the box, isn't found. A tab, or two spaces in a department, does the same.
  - A title pasted with a no-break space looks like "Guest Wi-Fi" on My plan, but typing that doesn't find it. This strains the rule that a post is always found by its title.
  - "it's" doesn't find "It’s", "istanbul" doesn't find "İstanbul", and "café" doesn't find an é that's saved as an e and an accent.
- **A search gets round the pacing.** 18 searches gave the whole of a 689-character post that couldn't fit and wouldn't open. A hire whose start is two weeks away gets passages too. Locked posts gave nothing.
- **A hire who missed a day can be blamed wrongly, or let off.** Hal misses Monday in each of these.
  - A and B take 30 minutes, are due on day 1, and his limit is 30. B is rightly "crowded out". Once A is withdrawn, B is put down to falling behind.
  - His limit is 45, and A (45) crowds out B (20). Once the limit is lowered to 30, B is put down to falling behind.
  - A is his only post. Shortening it from 30 minutes to 29 takes him from 30 minutes behind to none.
  - He misses Tuesday too, with A and C (30 each, day 2) and P (5, day 9). A new post that needs P and is due on day 1 takes him from 60 minutes behind to 35, and C is then said to have had no room.
- **An author can follow one hire's reading.** If a team has one hire, the counts on a post for that team show when that person ticks it off.
- **Late posts is slow when most posts are late.** With 2,000 hires and 197 of 200 posts late, the reply is 96 MB and took 5 to 8 seconds. With 100 hires it's 5 MB.
