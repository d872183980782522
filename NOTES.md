# Notes

## Open questions
- **Does sending an invitation again count as inviting that person?** It does, since the link is then that coordinator's. It doesn't let off whoever sent it first, so it's withdrawn if either leaves.
- **What if a hire whom a leaver invited is given another role before accepting?** The ticket keeps a hire's invitation, but lets none of a leaver's make an author or a coordinator. So the role is given, the old link ends, and a new one is mailed.
- **Should an upgrade withdraw the invitations of coordinators who had already left?** It doesn't, since nothing says which are theirs. Those links work until their week is up, so look over People after upgrading.

## Rules that always hold
Who may see and do what:
- A **hire** sees their own list, plan, teams and finished reading, and nothing about another hire.
- An **author** sees every post, writes posts, and changes only their own. They see how many hires have read a post or will be late with it, but not their names. They see the teams' names, but never who's in them.
- A **coordinator** does what an author does, to anyone's post. Only a coordinator invites people, changes a name, gives roles, sets a start date or a daily limit, creates, renames or deletes a team, sets a hire's teams, and sees each hire's plan.
- A visitor can only sign in, or choose a password by a mailed link.
- An invitation never changes someone who's already invited or has an account.
- Once a coordinator is disabled or demoted, no invitation of theirs makes anyone an author or a coordinator.

Reading:
- No day's reading exceeds my daily limit. What I've already read today counts toward it.
- I get no reading on a Saturday or a Sunday, or before my start date.
- An unread post never opens for me before I've read its prerequisites. Until then, a search tells me nothing of its text.
- Before my start date, a search tells me nothing of an unread post's text.
- A new post never takes away one that I've begun today.
- Only I can begin a post, or mark my reading done. A coordinator can't do it for me.
- What I've read never comes back, whatever happens to the post or to my schedule.
- Every post of mine that I haven't read is either in my plan or reported to the coordinator.
- I never get the title or text of a post that isn't for me, unless I've read it.
- Whatever teams I'm in, every prerequisite of an unread post of mine is for me too.
- No change of teams or audience undoes a tick, or takes a day over my limit.
- Searching never begins a post, ticks one off or changes my plan.
- Moving a due day later never changes how far behind I am at that moment.
- A post that I can see on My plan is always found by its title.

Posts:
- A post always belongs to the account that wrote it.
- No post waits for itself, even by way of others. Only a withdrawn post can wait for a withdrawn one.
- Unless a post is withdrawn, each of its prerequisites is for everyone, or for every team that the post is for.
- A team can't be deleted while any post or hire has it, even a withdrawn or finished one.

## Other rules
- A due day is a working day of each hire's own, so "day 3" is their third.
- For now, public holidays are working days.
- A team's name has up to 30 characters, isn't blank, and is unique whatever its capitals or surrounding spaces. A hire may have no team, or several.
- A post is for everyone, or for one or more teams. It's a hire's if it's for everyone or any of their teams. A post for everyone can only need posts for everyone, even if another is for every team that there is.
- An unread post that isn't a hire's takes none of their room, and is in none of their lists, progress, reports or suggested limit. Asking for it is refused just as for a post that doesn't exist. One that they've read stays read, still opens, and counts as before.
- A save or a restore that would leave a prerequisite too narrow is refused, from either side, and names the other post. A withdrawn post doesn't stop its prerequisite from being narrowed. While that's too narrow or is withdrawn, the withdrawn post can only be edited by a save that mends this.
- A save that names a team which has since been deleted is refused. The post never goes to everyone in its place.
- Filtering Posts by a team shows just the posts that name it. "Everyone" is a choice of its own in that filter, so ticking both gives all that the team reads.
- A post's counts and forecast cover the current hires that it's for, and those who have read it. The forecast follows the audience in the editor.
- A team's minutes are those of the posts, apart from withdrawn ones, that someone in that team alone would get.
- The brief's "can't fit" covers both a post that's longer than the daily limit, which is never planned, and one that finds no room by its due day, which is planned late. Both are reported.
- Posts are planned earliest due first, and the older first if they tie. A prerequisite moves up to just before the first post that needs it, unless the hire has read that one, or it can't fit for them. It moves up even for a post that will be late anyway.
- Each post takes the first day that has room for all of it. So a short post may fill a gap ahead of a long one that's due sooner, but never delays it.
- A post may be on the same day as its prerequisite, and is locked until that's ticked off.
- Nobody reads ahead, apart from a search's passages. A hire can open only what's on today's list, and what they've already read.
- A new prerequisite doesn't lock a post for those who have read it.
- A new post, schedule, audience or set of teams takes effect at once, so it can move a post that isn't begun off today's list.
- An unread post that a hire opens is begun for the rest of their day, on any device. Begun posts take what's left of today's limit first, in the order they were first opened. The rest are planned around them, and reports, counts and forecasts follow that plan. A day's list is still shown earliest due first.
- A begun post loses its place only while it's withdrawn, isn't the hire's, has an unread prerequisite or doesn't fit, or while the hire has no reading today. If that ends on the same day, it has its old turn again, ahead of those that were opened later.
- A begun post that's unticked at midnight is planned like any other. A tab begins its post only on a day when the hire has opened it, come back to that tab, reloaded it or signed in there. Otherwise it may show the post again by itself, as after a weekend, but doesn't begin it.
- A post is ticked off at its end, and a tick can't be undone.
- Each hire has a time zone, which says when their day begins. If their start date is on a weekend, day 1 is the Monday after.
- If a limit is lowered below what has been read today, that reading stands, and today gets no more.
- A post is withdrawn and never deleted. It can't be withdrawn while another needs it. Those who had read it keep their tick, but can no longer open it.
- A reading time and a daily limit are from 1 to 480 minutes, a due day is from 1 to 90, and a post has up to 50,000 characters.
- A new start date has to be within a year of today.
- A hire keeps getting new posts until a coordinator finishes their onboarding. Disabling them or giving them another role does that too. A finished hire can still open what they've read, and gets no more until a coordinator resumes it.
- A hire is "behind" by the unread minutes that they'd have read before today, had they finished each day's list since they were last caught up. Days before a post was written, was retimed or became theirs, or before their plan began, don't count.
- A limit that's raised at 17:00 or later, in the hire's time zone, still gives room that day. But for "behind" and for reasons, a day is judged by the lower of the limit just before 17:00 and the one that it ended with. For a hire who's caught up, that evening's reasons still follow their real plan. A change that was saved before this rule has no time, so its day is judged by the limit that it ended with.
- When a change of teams or audience makes an unread post a hire's, it arrives then, for that hire alone. If that's after its due day, the reason is that it only became theirs on that date, unless their plan or the post itself came too late.
- Such a change forgives nothing on a post that's theirs both before and after it. A post that stops being theirs and comes back arrives afresh.
- A post that's written, restored, retimed or made theirs at 17:00 or later, in the hire's time zone, is still offered that day, but leaving it isn't falling behind. For "behind" and for the reason, it counts as arriving on their next working day. So does a plan that begins, or begins again, that late. A reason still gives the real date.
- If a hire who was caught up leaves a begun post, they're behind by that post, and aren't blamed for one that it crowded out. While they're behind, what they begin is judged as what they tick is: by the list that they'd have had if they had kept up.
- Apart from a later due day, a missed day is judged by the posts as they are now, and not as they were then. So an unread post that's no longer theirs is treated as withdrawn, and losing it can change the blame for another that stays. Gaining a post never changes a missed day.
- A post is retimed by a new reading time, other prerequisites or an earlier due day.
- A later due day counts from the hire's date when it's saved, even after 17:00. Earlier days are judged with the due day that they had, unless it was moved before those were recorded. A post is only late by its present due day.
- A plan begins again when it's resumed, or gets a new start date or time zone. That forgives missed reading, though late posts are still reported.
- A new time zone may begin a new day, with a new list. If a move west takes a hire back to yesterday, they get what's left of that day's limit, but aren't behind if they leave it.
- A late post is put down to falling behind only if it would otherwise be on time. It's never put down to a prerequisite that the hire had read by its due day.
- The limit that's suggested to a coordinator is a multiple of 5, and at most about twice the present one unless a post is longer than that.
- Inviting a colleague or adding a hire refuses an address that's already invited, whatever its capitals, and sends no mail. That holds even once the link has expired. From People, a coordinator can send the invitation again, or withdraw it to free the address.
- Until someone accepts, People says "Invited". For a hire, so do Hires and their page, which offers "Send the invitation again". A week after a coordinator last sent it, that becomes "Invitation expired". An older one whose date isn't known stays "Invited", and a disabled account says neither. A hire who hasn't accepted is planned and judged like any other.
- Disabling a coordinator, or giving them another role, withdraws the invitation of each author or coordinator who hasn't accepted, if they sent it, sent it again or gave that person their present role. A message names those people. Hires' invitations stay, and enabling the coordinator brings none back.
- An older invitation whose first sender isn't known counts as that of any coordinator who leaves, unless that coordinator never accepted their own.
- If someone who hasn't accepted is made an author or a coordinator, and their link isn't known to be from a present coordinator, that link ends and they're mailed a new one.
- A coordinator changes names from People, for anyone, including themselves and those still invited. Two people may be given the same name. A post shows its author's present name.
- A search on My plan covers the posts that are on it, so for a finished hire, just those that they've read. It looks in titles, departments and text.
- A search finds three kinds of post only by their title or department, with no passage: one that's locked, a withdrawn one that the hire had read, and any unread one until the start date begins in the hire's time zone.
- From the start date on, an unlocked post gives a passage even if it's planned for a later day, or can't fit. So with many searches a hire can see all of it before it opens.
- A search ignores capitals, and spaces around the phrase. Every other character stands for itself, so "cafe" doesn't find "café", nor "ss" "ß". A match may be part of a word, but doesn't run from one line to the next.
- A phrase of over 100 characters, not counting the spaces around it, is refused with a message.
- Until the box is blank again, results take the place of the calendar and its warning about what can't fit. Each post comes once, in the calendar's order, and those that can't fit come last. A result has the title, the department, and the date when it was read or is planned, or says that it can't fit. It's a link wherever the calendar's card is one.
- Where the phrase is in the text, a result has a passage. That's the line with the first match, as it was typed, cut to 40 characters on each side of the highlighted match, with "…" at each end that was cut.
- Back from a result returns to the results. The link to My plan starts with a blank box.
