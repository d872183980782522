# Notes

This page has the rules that must always hold, and then the others that neither SPEC.md nor README.md gives. Where the program falls short of one, the rule points to README.md's [known faults](README.md#known-faults-and-limits).

## Rules that always hold

### Who may see and do what
- A **hire** sees their own list, plan, teams and finished reading, and nothing about another hire.
- An **author** sees every post, writes posts, and changes only their own. They see how many hires have read a post or will be late with it, but not their names. They see the teams' names, but never who's in them. The [known faults](README.md#known-faults-and-limits) say what the counts give away about a team of one.
- A **coordinator** does what an author does, to anyone's post. Only a coordinator invites people, changes a name, gives roles, sets a start date or a daily limit, creates, renames or deletes a team, sets a hire's teams, and sees each hire's plan.
- A visitor can only sign in, or choose a password by a mailed link.
- An invitation never changes someone who's already invited or has an account.
- Once a coordinator is disabled or demoted, no invitation of theirs makes anyone an author or a coordinator.

### A hire's reading
- No day's reading exceeds my daily limit, counting what I've already read that day, even if my teams or a post's audience change.
- I get no reading on a Saturday or a Sunday, or before my start date.
- An unread post never opens for me before I've read its prerequisites.
- A new post never takes away one that I've begun today.
- Only I can begin a post, or mark my reading done. A coordinator can't do it for me.
- What I've read never comes back, whatever happens to the post, its audience, my schedule or my teams.
- Every post of mine that I haven't read is either in my plan or reported to the coordinator.
- I never get the title or text of a post that isn't for me, unless I've read it.
- Moving a due day later never changes how far behind I am at that moment.

### A hire's searches
- A search tells me nothing of an unread post's text until my start date has come and I've read its prerequisites.
- Searching never begins a post, ticks one off or changes my plan.
- A post that I can see on My plan is always found by its title. The [known faults](README.md#known-faults-and-limits) have titles that only look like what I type.

### Posts and teams
- A post always belongs to the account that wrote it.
- No post waits for itself, even by way of others. Only a withdrawn post can wait for a withdrawn one.
- Unless a post is withdrawn, each of its prerequisites is for everyone, or for every team that the post is for. So whatever teams a hire is in, they get the prerequisites of their unread posts.
- A team can't be deleted while any post or hire has it, even a withdrawn or finished one.

## Other rules

### People and invitations
- A coordinator changes names from People, for anyone, including themselves and those still invited. Two people may be given the same name. A post shows its author's present name.
- Inviting a colleague or adding a hire refuses an address that's already invited, whatever its capitals, and sends no mail. That holds even once the link has expired. From People, a coordinator can send the invitation again, or withdraw it to free the address.
- Until someone accepts, People says "Invited". For a hire, so do Hires and their page, which offers "Send the invitation again". A week after a coordinator last sent it, that becomes "Invitation expired". An older one whose date isn't known stays "Invited", and a disabled account says neither.
- An invitation counts as that of each coordinator who sent it, sent it again or gave that person their present role. An older one whose first sender isn't known counts as that of any coordinator who has accepted their own.
- Disabling a coordinator, or giving them another role, withdraws each invitation that counts as theirs, unless it's a hire's. A message names those people. Enabling the coordinator brings none back.
- If someone who hasn't accepted is made an author or a coordinator, and their link isn't known to be from a present coordinator, they get the role, that link ends, and they're mailed a new one. That's what happens to a hire whose coordinator has left.
- An upgrade withdraws no invitation. If a coordinator left before senders were recorded, their links work until their week is up.

### Schedules
- Each hire has a time zone, which says when their day begins. A new time zone may begin a new day, with a new list. If a move west takes a hire back to yesterday, they get what's left of that day's limit, but aren't behind if they leave it.
- A new start date has to be within a year of today. If it's on a weekend, day 1 is the Monday after. Public holidays are working days.
- A daily limit is from 1 to 480 minutes. If it's lowered below what has been read today, that reading stands, and today gets no more.
- A hire gets a plan, and is judged by it, from when they're added, even if they haven't accepted. They keep getting new posts until a coordinator finishes their onboarding, disables them or gives them another role. A finished hire can open what they've read, and gets no more until a coordinator resumes it.

### Posts
- A reading time is from 1 to 480 minutes, and a post has up to 50,000 characters. A due day is from 1 to 90, and is a working day of each hire's own, so "day 3" is their third.
- A post is withdrawn and never deleted. It can't be withdrawn while another needs it. Those who had read it keep their tick, but can no longer open it.
- A save or a restore that would leave a prerequisite too narrow is refused, from either side, and names the other post. A post for everyone can only need posts for everyone, even if another is for every team that there is.
- A withdrawn post doesn't stop its prerequisite from being narrowed. While that's too narrow or is withdrawn, the withdrawn post can only be edited by a save that mends this.
- A post's counts and forecast cover the current hires that it's for, and those who have read it. The forecast follows the audience in the editor.

### Teams and audiences
- A team's name has up to 30 characters, isn't blank, and is unique whatever its capitals or surrounding spaces. A team's minutes are those of the posts, apart from withdrawn ones, that someone in that team alone would get.
- A hire may have no team, or several. A post is for everyone, or for one or more teams, and is a hire's if it's for everyone or any of their teams.
- An unread post that isn't a hire's takes none of their room, and is in none of their lists, progress, reports or suggested limit. Asking for it is refused just as for a post that doesn't exist. One that they've read opens and counts, whoever it's for now.
- A save that names a team which has since been deleted is refused. The post never goes to everyone in its place.
- Filtering Posts by a team shows just the posts that name it. "Everyone" is a choice of its own in that filter, so ticking both gives all that the team reads.

### Planning and reading
- Of two posts that are due on the same day, the older is planned first. A prerequisite moves up to just before the first post that needs it, unless the hire has read that one, or it can't fit for them. It moves up even for a post that will be late anyway.
- Each post takes the first day that has room for all of it. So a short post may fill a gap ahead of a long one that's due sooner, but never delays it.
- A post may be on the same day as its prerequisite, and is locked until that's ticked off. A new prerequisite doesn't lock a post for those who have read it.
- The brief's "can't fit" covers both a post that's longer than the daily limit, which is never planned, and one that finds no room by its due day, which is planned late. Both are reported.
- A new post, schedule, audience or set of teams takes effect at once, so it can move a post that isn't begun off today's list.
- A hire can open only what's on today's list, and what they've already read. The [known faults](README.md#known-faults-and-limits) say how a search gets round that, and when a post that was read has no link.
- A post is ticked off at its end, and a tick can't be undone.

### Begun posts
- An unread post that a hire opens is begun until their midnight, on any device, and is then planned like any other. A tab begins its post only on a day when the hire has opened it, come back to that tab, reloaded it or signed in there. Otherwise it may show the post again by itself, as after a weekend, but doesn't begin it.
- Begun posts take what's left of today's limit first, in the order that they were first opened. The rest are planned around them, and reports, counts and forecasts follow that plan. A day's list is shown earliest due first, whatever is begun.
- A begun post loses its place only while it's withdrawn, isn't the hire's, has an unread prerequisite or doesn't fit, or while the hire has no reading today. If that ends on the same day, it has its old turn again.

### Falling behind, and why a post is late
- A hire is "behind" by the unread minutes that they'd have read before today, had they finished each day's list since they were last caught up. The days before a post arrived don't count.
- A post arrives for a hire at the latest of three times:
  - when their plan began, or began again by being resumed or getting a new start date or time zone;
  - when it was written, restored, or retimed by a new reading time, other prerequisites or an earlier due day;
  - when a change of teams or audience last made it theirs while it was unread. Such a change forgives nothing on a post that's theirs both before and after it.
- If a post arrived after its due day, it's reported as late, and the reason is the first of those three that came too late, with its real date.
- Work ends at 17:00 in the hire's time zone. What comes then or later takes effect at once, but leaving it isn't falling behind. For "behind" and for reasons, a post that arrives that late counts from the next working day, and a day is judged by the lower of its limit just before 17:00 and the one that it ended with. For a hire who's caught up, that evening's reasons follow their real plan. If an older change of limit has no time, its day is judged by the limit that it ended with.
- A later due day counts from the hire's date when it's saved, even after 17:00. Earlier days are judged with the due day that they had, unless it was moved before those were recorded. A post is only late by its present due day.
- Apart from that, a missed day is judged by the posts as they are now. So an unread post that's no longer the hire's is treated as withdrawn, and losing it can change the blame for another that stays. Gaining a post never changes a missed day.
- If a hire who was caught up leaves a begun post, they're behind by that post, and aren't blamed for one that it crowded out. While they're behind, what they begin is judged as what they tick is: by the list that they'd have had if they had kept up.
- A late post is put down to falling behind only if it would otherwise be on time. It's never put down to a prerequisite that the hire had read by its due day. The [known faults](README.md#known-faults-and-limits) have cases where the blame is wrong, after a missed day or an evening's reading.
- The limit that's suggested to a coordinator is a multiple of 5, and at most about twice the present one unless a post is longer than that.

### Searching
- A search covers the posts that are on My plan, so for a finished hire, just those that they've read. It looks in titles, departments and text, but not in the text of a withdrawn post, a locked one, or any unread one until the start date begins in the hire's time zone. Any other post's text is searched, even if it's planned for a later day or can't fit.
- A search ignores capitals, and spaces around the phrase. Every other character stands for itself, so "cafe" doesn't find "café", nor "ss" "ß". A match may be part of a word, but doesn't run from one line to the next. A phrase of over 100 characters, not counting the spaces around it, is refused with a message.
- Until the box is blank again, results take the place of the calendar and its warning about what can't fit. Each post comes once, in the calendar's order, and those that can't fit come last.
- A result has the title, the department, and the date when it was read or is planned, or says that it can't fit. It's a link wherever the calendar's card is one. If the phrase was found in the text, it has a passage. That's the line with the first match, as it was typed, cut to 40 characters on each side of the highlighted match, with "…" at each end that was cut.
- Back from a result returns to the results. The link to My plan starts with a blank box. Neither always holds, as the [known faults](README.md#known-faults-and-limits) say.
