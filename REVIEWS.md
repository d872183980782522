# Reviews

## 2027-01-08, after the search box (4484178)
Three small bugs, all on My plan. I saw no lost data, no panic, no day over its limit, and nobody seeing or changing what isn't theirs.

**Tried on the built server:** a stranger and each role calling what isn't theirs; odd addresses, time zones and phrases; repeated ticks at once; two edits racing to make a circle; a restart, a kill, and an ADMIN_EMAIL that's already taken; searches of 1,000 posts of 50,000 Cyrillic characters (0.4 s); 200 posts that each need all the earlier ones; and the reports for 2,000 hires.

**Tried in Chromium and in scenes:** Back, reload and signing out around a search; an outage, a new role and a disabled account while results show; long titles on a phone; drafts and clashing edits; a move west; and the gaps that README.md and NOTES.md name.

### Bugs
**1. Back from a result loses the search if the plan has changed at all.**
- Input: Hal has Laptop and Lunch on today's list. On My plan he types "laptop" and opens the result. Someone posts Safety, and a few seconds later Hal presses Back.
- Right: the results for "laptop". NOTES.md says "Back from a result returns to the results."
- Seen: the calendar, with a blank box. The same happens if Safety is posted while the results are showing, or if Hal ticks off Laptop and presses Back twice, through the post. With no change to the plan, the results do come back.

**2. The link to My plan doesn't clear a search.**
- Input: on My plan, Hal types "laptop", and then clicks My plan in the top bar.
- Right: a blank box and the calendar. NOTES.md says "The link to My plan starts with a blank box."
- Seen: the phrase and its results stay. The link only clears them from another screen.

**3. After a move west, a post that was read has no link on My plan.**
- Input: at 21:00 UTC on Monday 1 March, Hal's zone is Pacific/Auckland, where it's Tuesday. He ticks off Welcome. A coordinator corrects his zone to America/Los_Angeles.
- Right: Welcome is a link. NOTES.md lets a hire open what they've read, and My plan says "You can open anything that you've read again."
- Seen: it's plain text, both in the calendar and in a search's results. Today does link to it.

### For the owner to decide
Each of these was seen. A rule allows it, or it's a gap that's already named, but it could hurt a user.
- **Words that a hire can see may give "Nothing found",** since every character stands for itself.
  - A post typed with two spaces, as "Lunch is at noon.  Bring your badge.", is shown with one. That sentence, copied from the post into the box, isn't found. A tab, or two spaces in a department, does the same.
  - A title pasted with a no-break space looks like "Guest Wi-Fi" on My plan, but typing that doesn't find it. This strains the rule that a post is always found by its title.
  - "it's" doesn't find "It’s", "istanbul" doesn't find "İstanbul", and "café" doesn't find an é that's saved as an e and an accent.
- **A search gets round the pacing.** 18 searches gave the whole of a 689-character post that couldn't fit and wouldn't open. A hire whose start is two weeks away gets passages too. Locked posts gave nothing.
- **A hire who missed a day can be blamed wrongly, or let off.** Hal misses Monday in each of these.
  - A and B take 30 minutes, are due on day 1, and his limit is 30. B is rightly "crowded out". Once A is withdrawn, B is put down to falling behind.
  - His limit is 45, and A (45) crowds out B (20). Once the limit is lowered to 30, B is put down to falling behind.
  - A is his only post. Shortening it from 30 minutes to 29 takes him from 30 minutes behind to none.
  - He misses Tuesday too, with A and C (30 each, day 2) and P (5, day 9). A new post that needs P and is due on day 1 takes him from 60 minutes behind to 35, and C is then said to have had no room.
- **An author can follow one hire's reading.** If a team has one hire, the counts on a post for that team show when that person ticks it off.
- **Late posts is slow when most posts are late.** With 2,000 hires and 197 of 200 posts late, the reply is 96 MB and took 5 to 8 seconds. With 100 hires it's 5 MB.

## 2027-01-08, a second look at the same code (6cd4159)
Four more small bugs, and the three above are still open. I saw no lost data, no panic and no day over its limit.

**Tried on the built server:** a mail relay that refuses, hangs or defers, with a restart while mail waits; replaced and withdrawn invitations; a journal that's cut short, altered, missing, linked or opened by two servers; old names for time zones; and a hire's requests while six coordinators load the reports for 2,000 hires (0.02 s at worst). I didn't try a release, or a backup and restore.

**Tried in scenes, with Chromium for the layout:** tabs left open for days; a session that ends; due days that move after a missed day; the tables' filters and sorting; posting with a lost reply and a reload; clashing changes to audiences, prerequisites and teams; odd links in a post; and the coordinator's screens on a phone.

### Bugs
Hal's limit is 30, and he starts on Monday 1 March, in UTC.

**1. A later due day forgives missed reading, or puts a hire behind who wasn't.**
- Input: Handbook (30 minutes, day 1) and Parking (5, day 3). Hal misses Monday, and on Tuesday he's behind by 30. Handbook's due day is changed to 4, which is what Late posts advises.
- Right: he's still behind by 30. NOTES.md says "A later due day forgives nothing."
- Seen: "Behind by 5 min", though he has read nothing.
- The other way: A and B take 30 minutes, and are due on day 1. Hal misses Monday and reads A on Tuesday, so he's behind by 0, and B is crowded out. Once A is put off to day 5, he's behind by 30, and B is put down to falling behind.
- NOTES.md also says that a missed day is judged by the posts as they are now, which would allow this. If that rule is meant to win, the one about a later due day is untrue as it stands.

**2. After signing in again, a post is taken away while it's being read.**
- Input: Hal opens Handbook (25 minutes, day 5) on Monday, and switches tabs. His session ends, because he changes his password elsewhere. On Tuesday he comes back to the tab, signs in, and is shown Handbook. Safety (20, day 2) is then posted.
- Right: Handbook stays, as it does if his session hadn't ended. NOTES.md says that coming back to the tab begins the post again, and "A new post never takes away one that I've begun today."
- Seen: the text is replaced by "That isn't on today's list. It's planned for March 3." The only hint was "You're signed in now. Please try again.", which doesn't say what to try. A session that runs out after its 30 days does the same.

**3. A tab that's left showing over a weekend begins its post by itself.**
- Input: on Friday 5 March, Hal opens Handbook (25 minutes, day 9), and leaves the tab showing. He never touches it again. On Monday, Safety (20, day 6) is posted.
- Right: Safety on Monday, and Handbook on Tuesday. NOTES.md says that a tab which was left open begins a post again "only when the hire comes back to that tab, or reloads it."
- Seen: Handbook holds Monday, so Safety is late, and that's put down to Hal's falling behind. It doesn't happen from Thursday to Friday, or if the tab is hidden.

**4. Some web addresses in a post get no link, or a wrong one.** The editor says "Web addresses become links."
- Input: the lines `# Enrol at https://benefits.example/enrol` and `詳しくは（https://wiki.example/vpn）を見てください。`
- Right: links to `https://benefits.example/enrol` and `https://wiki.example/vpn`.
- Seen: the first has no link. The second leads to `https://wiki.example/vpn）を見てください`.

### For the owner to decide
Each of these was seen.
- **A hire may be unable to sign in, and nobody is told.** An invitation lasts a week, though the start date may be a year away. Once it has expired, People still says "Invited", and the hire is reported as falling behind. If the relay refuses the address, only the server's log says so.
- **Narrowing a post doesn't hide what's then added to it.** Hal read a post for everyone. It was then made for Finance alone and rewritten as "Salary bands", and he could open the new text.
- **A disabled coordinator's invitations still work.** One that they had sent for another coordinator was accepted after they were disabled.
- **An author can restore their post after a coordinator has withdrawn it.**
- **Reading in the evening can get a hire blamed.** Quiz (5 minutes, day 1) needs Policy (45, day 1), which is cut to 20 at 18:00 on Monday. If Hal leaves both, he isn't behind. If he reads just Policy that evening, he's behind by 5, and is blamed for Quiz.
- **An earlier due day marks past reading as late.** A post that was read on day 2, when it was due on day 5, says "Read late" once it's moved to day 1.
- **In the editor,** two departments' posts with the same title look alike among the prerequisites, and 10,000 characters of Chinese are said to take "about 1 min".
- **On a phone,** a prerequisite whose title is one long word, such as a file's name, makes two screens scroll sideways: the post that needs it, as an author sees it, and the refusal that a hire gets for opening that post early.

**Since mended:** bugs 1, 2 and 3 of this review, expired invitations, a disabled coordinator's invitations, and passages before the start date. The other findings of both reviews are still open.
