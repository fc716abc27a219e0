# Notes

## Open questions
- **Should a treat from before a miss, taken back after it, restore a meal that was larger than usual?** Here it doesn't, since that raises the meal. Dinner is 2½ where 2 is usual, a Biscuit makes it 2¼, and Lunch is then missed. Taking the Biscuit back leaves Dinner at 2¼.
- **After a miss, should undoing a rise bring the later meals back to their usual portions?** Here that's only so for a skip that's taken back, or skipping would be a way to make up for the miss. Otherwise the limit never cuts. So if the allowance is raised and put back, or a late claim is given back, they keep their even share of what's left, which is more than usual if the missed meal was small.

## Rules that always hold
Who may see and do what:
- Only a household's people see its pets, meals, treats and people. Nobody sees anyone's email address.
- Everyone in a household claims, confirms and records meals, notes leftovers, and logs treats.
- Only an owner sets up pets, changes the household, invites people, and changes or removes them. Anyone may leave.
- Nobody gets into a household without an owner's invitation, and a household always has an owner.
- A sitter has a last day, and can't see or do anything there after it.

Feeding:
- When two people claim the same meal, only one gets it, and the other sees who did.
- Only its claimer records a claimed meal, at no more than it was claimed with. A served meal keeps its size until it's undone.
- Nobody records over a claim or a served meal, and whoever tries sees who has it.
- Only an owner skips a meal or takes a skip back, and never over a claim or a served meal. An owner who tries sees who has it.
- A skipped meal is never offered, and whoever tries to claim it sees who skipped it.
- Skipping never changes the day's allowance, or what counts as eaten.
- Recording a meal without a claim, leftovers or a treat never enlarges a portion to come, or what's left today.
- The board and the history count as eaten exactly what was served, less leftovers, plus treats.
- An ordinary confirmation never takes a day over its allowance.
- Nobody claims or records a meal, notes leftovers or logs a treat in someone else's name.
- Only an owner, or whoever logged it, can undo a served meal or a treat.
- An Undo only ever erases the serving that its sender saw. It's refused if the meal's amount, time, feeder or leftovers have changed, or if it has been undone and served afresh.
- A meal has one note of leftovers. Only an owner, or whoever last wrote it, can change or remove it, and anyone else is told who wrote it. Undoing the meal removes it too.
- A day's allowance comes only from its pet's plan, and a day that's over keeps the one that it had, even if nothing was logged on it.
- An entry for yesterday never changes today's amounts, and nothing is entered for a day before the pet was added.
- Portions are whole quarter scoops.
- The portions still to come never add up to more than what's left of the day's allowance.
- Missing a meal never enlarges a later one, nor takes away what that already had.
- Editing a mealtime never offers its meal again, if that was claimed, served, missed or skipped today.
- Two meals are never open at once, and each is open at its own time.

## Other rules
Meals:
- Days and mealtimes go by the household's time zone, which starts as its founder's. Nothing carries over midnight.
- A change of time zone only moves the clock. Meals that it jumps over are missed, even for a new pet, and a new date has a full allowance. If it goes back, a meal that was saved as missed or "not recorded" stays so, and is claimed "late" in its hours.
- A meal can be claimed from two hours before its time, though not before midnight, and is missed two hours after, or at midnight. Meals less than four hours apart split the time between them.
- Meals share the remainder evenly. Odd quarters go to the earlier ones, and an odd eighth goes unserved.
- A missed meal's portion is set aside, and isn't part of what's left today.
- While a meal stands missed, or was recorded or skipped after it was missed, a later one isn't raised above its usual portion, which is an even share of the allowance with the day's skips. It may go back up to the most that it has had since the miss, if the allowance hasn't changed, and a meal that's added or restored may match the others.
- That limit never cuts a meal. Skipping a missed meal, or recording it at up to its portion, changes no later portion. A treat shrinks a meal only to its even share of what's left, and taking it straight back restores the meal. Taking back a skip still takes back what that gave.
- After a miss, taking back a treat may raise a meal to its usual portion, even if an earlier meal was recorded at more than its own.
- A missed meal can still be served, late and no larger, until the next meal opens. So putting off the next meal gives it longer.
- A missed meal doesn't get its portion back when the treat that shrank it is undone. The difference shows as left today.
- Treats may go over the allowance, since the pet has already eaten them. The board says by how much.
- A meal that treats have left nothing for can't be claimed, even late. It isn't called missed, unless it was before those treats, or the day turns out to have food to spare, as when they're taken back.
- A treat or a smaller allowance shrinks the waiting meals first, and then a claimed one. The board says what that was cut from, and asks for the smaller portion. A feeder whose page has stayed open is stopped once as they confirm, whatever else has happened to the day since.
- The claimer of a meal that's cut may instead say that they had already served more: any whole quarters above the cut portion, up to what it was cut from. That may take the day over its allowance. A late meal counts as cut from what was set aside for it.
- Whenever a meal can be claimed, the board has its button, which is under the headline if that's about another meal. The exception is while another of that pet's meals has a claim under 15 minutes old, even one of yesterday's.
- A claim never runs out, since the bowl may have been filled. After 15 minutes anyone may release it.
- A claimer can give a meal back, and an owner can release it at any time. A late meal that's given back or undone is missed again, with the portion that was first set aside.
- Today's and yesterday's entries can be made or undone, from the board or the history. Older ones are fixed.
- A claim is made, confirmed or given back from the board, and not from the history.
- Yesterday's missed and refused meals stay on the board until the pet has eaten some of a meal today. A day on which nothing was done says that nothing was logged.

A meal fed without a claim:
- It can be recorded once it has opened, if nobody has claimed or served it: whole quarters from ¼ to 20 scoops, at any time on its day that isn't in the future. It's then a served meal, shown as "recorded later".
- The form suggests its portion (at least ¼), and its mealtime, or now if that's earlier.
- More than its portion shrinks what's to come, and may take the day over its allowance. If it's less, the difference is set aside.
- Undoing it makes it skipped, if it was that, or waiting, if it was waiting and is still in its hours. Otherwise it's missed, or "not recorded" if it was that, with the portion that it had before.
- A time that the clocks skipped is refused, and one that they showed twice is taken as the first. That goes for a treat's time too.

A skipped meal:
- Only today's meals can be skipped, and a skip is for that day alone.
- It takes no share of the allowance, so what's left is spread over the other meals to come. A claimed one doesn't grow.
- A meal that's missed or "not recorded" can be skipped too, but its portion stays set aside. The board asks first, since its hours are over.
- The board and the history say who skipped it, with no warning. While it's the latest meal to have opened, the headline says that it's skipped.
- It keeps its hours, so it still shortens its neighbors', and no new mealtime within an hour of it is offered today.
- It can be recorded once it has opened, like any meal that was fed without a claim.
- Any owner can take a skip back until the meal's hours are over. It's then waiting again, or missed if it was that and the clock has been moved back.

Leftovers:
- They're whole quarters, from ¼ to all of a served meal. The meal keeps its served size, and shows what was eaten and who noted it.
- They're set aside, which changes no portion, nor what's left today. They don't count toward being over the allowance.
- A meal that was all left is "refused". It isn't offered again, the headline doesn't answer "Yes", and it's flagged wherever a missed meal is. In "Who gave what" it's still one of its feeder's meals.

Treats and yesterday:
- Each press of a treat's button logs one treat, however slow the replies, so a double-click logs two. A request that the connection repeats counts once. If a treat can't be saved, the page says so until that's dismissed.
- A one-off treat has a name and a worth within a kind of treat's limits, and doesn't join the plan. It may have the same name as a kind.
- Any treat can be logged for yesterday, with a time. It counts toward that day's 100, and a day's treats are listed by when they were given.
- A kind of treat that's logged for yesterday counts for what the plan says now, which the form shows.
- If nothing was logged yesterday, its first entry gives it the allowance and mealtimes that it really had, and its other meals are missed at their usual portions.

Plans:
- An allowance is from ¼ to 20 scoops, with at least ¼ for each meal. A treat counts for 0 to 4 scoops, in eighths.
- A pet has 1 to 8 mealtimes, at least an hour apart, and up to 12 kinds of treat. Each has its own name.
- A new plan applies at once. Treats keep what they counted for, and a meal that was claimed, served, missed or skipped stays on the day. It isn't offered again under the same name, or within an hour of its time. A new mealtime that's too late to serve starts tomorrow.
- An edited row is the same meal, whatever its name and time become. If today's was claimed, served, missed or skipped, the edit starts tomorrow. If it's waiting or "not recorded", it's handled as if it had kept its name.
- An added row is an extra meal, unless it has the name of one of today's whose row was removed. Then it's that meal.
- If a new plan ends the hours of a meal that was open, that meal is missed, with the portion that it had. If it's moved to before it used to open, it's "not recorded" instead.
- A meal that's already over when a pet is added, or when a new plan puts it on the day, is "not recorded", and its portion is set aside. It stays on the day through later changes of plan, and takes an even share of any rise or cut in the allowance.
- A meal that's "not recorded" is offered after all if an owner moves it to later in the day. Its portion is then part of what's left again, and goes to the later meals if the owner then drops it.
- If another row takes the name of a meal that's "not recorded", and that meal gets no new one, it's shown with "(old)" after its name.

People:
- An invitation works once, for whoever has its link, for a week. A sitter's link also ends with their last day, though the page gives only the week's end. All of a household's invitations end when anyone stops being its owner.
- Two people in a household may have the same name, and anyone can change theirs. That also renames their entries in a household that they've left.
- What someone logged stays after they leave. Removing a pet or deleting a household deletes its history.
- A household has up to 12 pets and 30 people, counting invitations. Someone who is in 20 households can't start, join or be brought back to another, and a pet has up to 100 treats a day.
