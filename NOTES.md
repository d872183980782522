# Notes

## Open questions
- **Should a begun post that lost its place get it back ahead of one that was opened since?** It does, since they go in the order they were first opened. So if Handbook is withdrawn, the hire opens Safety, and Handbook is restored that day, Safety may no longer fit, and closes.
- **Should a limit that's raised at 17:00 or later count only from the next day?** It counts at once, since a day is judged by the limit that it ended with. So a hire can be behind by reading that only found room after work.

## Rules that always hold
Who may see and do what:
- A **hire** sees their own list, plan and finished reading, and nothing about another hire.
- An **author** sees every post, writes posts, and changes only their own. They see how many hires have read a post or will be late with it, but not their names.
- A **coordinator** does what an author does, to anyone's post. Only a coordinator invites people, changes a name, gives roles, sets a start date or a daily limit, and sees each hire's plan.
- A visitor can only sign in, or choose a password by a mailed link.
- An invitation never changes someone who's already invited or has an account.

Reading:
- No day's reading exceeds my daily limit. What I've already read today counts toward it.
- I get no reading on a Saturday or a Sunday, or before my start date.
- An unread post never opens for me before I've read its prerequisites.
- A new post never takes away one that I've begun today.
- Only I can begin a post, or mark my reading done. A coordinator can't do it for me.
- What I've read never comes back, whatever happens to the post or to my schedule.
- Every post that I haven't read is either in my plan or reported to the coordinator.

Posts:
- A post always belongs to the account that wrote it.
- No post waits for itself, even by way of others. Only a withdrawn post can wait for a withdrawn one.

## Other rules
- A due day is a working day of each hire's own, so "day 3" is their third.
- For now, public holidays are working days, and every post is for every hire.
- The brief's "can't fit" covers both a post that's longer than the daily limit, which is never planned, and one that finds no room by its due day, which is planned late. Both are reported.
- Posts are planned earliest due first, and the older first if they tie. A prerequisite moves up to just before the first post that needs it, unless the hire has read that one, or it can't fit for them. It moves up even for a post that will be late anyway.
- Each post takes the first day that has room for all of it. So a short post may fill a gap ahead of a long one that's due sooner, but never delays it.
- A post may be on the same day as its prerequisite, and is locked until that's ticked off.
- Nobody reads ahead. A hire can open only what's on today's list, and what they've already read.
- A new prerequisite doesn't lock a post for those who have read it.
- A new post or a new schedule takes effect at once, so it can move a post that isn't begun off today's list.
- An unread post that a hire opens is begun for the rest of their day, on any device. Begun posts take what's left of today's limit first, in the order they were first opened. The rest are planned around them, and reports, counts and forecasts follow that plan. A day's list is still shown earliest due first.
- A begun post loses its place only while it's withdrawn, has an unread prerequisite or doesn't fit, or while the hire has no reading today. If that ends on the same day, it has its old turn again, ahead of those that were opened later.
- A begun post that's unticked at midnight is planned like any other. A tab that was left open begins it again only when the hire comes back to that tab, or reloads it.
- A post is ticked off at its end, and a tick can't be undone.
- Each hire has a time zone, which says when their day begins. If their start date is on a weekend, day 1 is the Monday after.
- If a limit is lowered below what has been read today, that reading stands, and today gets no more.
- A post is withdrawn and never deleted. It can't be withdrawn while another needs it. Those who had read it keep their tick, but can no longer open it.
- A reading time and a daily limit are from 1 to 480 minutes, a due day is from 1 to 90, and a post has up to 50,000 characters.
- A new start date has to be within a year of today.
- A hire keeps getting new posts until a coordinator finishes their onboarding. Disabling them or giving them another role does that too. A finished hire can still open what they've read, and gets no more until a coordinator resumes it.
- A hire is "behind" by the unread minutes that they'd have read before today, had they finished each day's list since they were last caught up. Days before a post was written or retimed, or before their plan began, don't count, and each day is judged by the limit that it ended with.
- A post that's written, restored or retimed at 17:00 or later, in the hire's time zone, is still offered that day, but leaving it isn't falling behind. For "behind" and for the reason, it counts as arriving on their next working day. So does a plan that begins, or begins again, that late. A reason still gives the real date.
- If a hire who was caught up leaves a begun post, they're behind by that post, and aren't blamed for one that it crowded out. While they're behind, what they begin is judged as what they tick is: by the list that they'd have had if they had kept up.
- A missed day is judged by the posts as they are now, and not as they were then.
- A post is retimed by a new reading time, other prerequisites or an earlier due day. A later due day forgives nothing.
- A plan begins again when it's resumed, or gets a new start date or time zone. That forgives missed reading, though late posts are still reported.
- A new time zone may begin a new day, with a new list. If a move west takes a hire back to yesterday, they get what's left of that day's limit, but aren't behind if they leave it.
- A late post is put down to falling behind only if it would otherwise be on time.
- The limit that's suggested to a coordinator is a multiple of 5, and at most about twice the present one unless a post is longer than that.
- Inviting a colleague or adding a hire refuses an address that's already invited, whatever its capitals, and sends no mail. That holds even once the link has expired. From People, a coordinator can send the invitation again, or withdraw it to free the address.
- A coordinator changes names from People, for anyone, including themselves and those still invited. Two people may be given the same name. A post shows its author's present name.
