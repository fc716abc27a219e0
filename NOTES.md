# Notes

## Rules that always hold
Who may see and do what:
- Only a household's people see its pets, meals, treats and people. Nobody sees anyone's email address.
- Nobody gets into a household without an owner's invitation, anyone may leave, and a household always has an owner. A sitter can't see or do anything there after their last day.
- Only an owner sets up pets, skips a meal or takes a skip back, changes the household, and invites, changes or removes people.
- Everyone in a household claims, confirms and records meals, notes leftovers and logs treats, and only ever in their own name.
- Only an owner, or whoever made it, undoes a serving or a treat, or changes a meal's one note of leftovers. Undoing the meal removes the note too.

Feeding:
- Nobody claims, records or skips a meal that's claimed or served, and a skipped meal is never offered. Whoever tries is told who has it, or who skipped it.
- Only its claimer confirms a claimed meal, at no more than it was claimed with. An ordinary confirmation never takes a day over its allowance, and a served meal keeps its size until it's undone.
- An Undo only erases the serving that its sender saw. It's refused if the amount, time, feeder or leftovers have changed, or if the meal has been undone and served afresh.
- Portions are whole quarter scoops, and those still to come never add up to more than what's left of the day's allowance.
- Missing a meal never enlarges a later one, nor takes away what that already had.
- Recording a meal without a claim, leftovers or a treat never enlarges a portion to come, or what's left today.
- What counts as eaten is exactly what was served, less leftovers, plus treats. Skipping changes neither that nor the allowance.
- A day's allowance comes only from its pet's plan, and a day that's over keeps the one that it had, even if nothing was logged on it.
- An entry for yesterday never changes today's amounts, and nothing is entered for a day before the pet was added.
- Editing a mealtime never offers its meal again, if that was claimed, served, missed or skipped today.
- Two meals are never open at once, and each is open at its own time.

## Other rules
Time:
- Days and mealtimes go by the household's time zone, which starts as its founder's. Nothing carries over midnight.
- A change of time zone only moves the clock. Meals that it jumps over are missed, even for a new pet, and a new date has a full allowance. If it goes back, a meal that was saved as missed or "not recorded" stays so, and is claimed "late" in its hours.
- A meal's hours run from two hours before its time to two hours after, within its own day. Meals less than four hours apart split the time between them.
- Today's and yesterday's entries can be made or undone from the board or the history, though only the board claims, confirms or gives back a meal. Older days are fixed.
- An entry's time can't be in the future, or one that the clocks skipped. One that they showed twice is taken as the first.
- If nothing was logged yesterday, the page says so. Its first entry gives it the plan that it really had, and its other meals are then missed at their usual portions.

Portions and claims:
- Meals share the remainder evenly. Odd quarters go to the earlier ones, and an odd eighth goes unserved.
- A treat or a smaller allowance shrinks the waiting meals first, and then cuts a claimed one. The board says what that was cut from. A feeder whose page has stayed open is stopped once as they confirm, whatever else has happened since.
- The claimer of a cut meal may say that they had already served more: any whole quarters above the cut, up to what it was cut from, even over the allowance. A late meal counts as cut from what was set aside for it.
- A meal that treats have left nothing for can't be claimed, even late. It isn't called missed, unless it was before those treats, or the day turns out to have food to spare.
- A meal that can be claimed has its button, under the headline if that's about another meal. The exception is while another of that pet's meals has a claim under 15 minutes old, even one of yesterday's.
- A claim never runs out, since the bowl may have been filled. Its claimer or an owner can release it at any time, and anyone can after 15 minutes.

A missed meal:
- A meal is missed when its hours end. The portion that it had then is set aside, and isn't part of what's left today. It doesn't grow when a treat is taken back.
- It can be served late, and no larger, until the next meal opens, even if that's put off. If it's then given back or undone, it's missed again with the portion that was first set aside.
- Yesterday's missed and refused meals stay on the board until the pet has eaten some of a meal today.
- **The limit after a miss** applies while a meal stands missed, or was recorded or skipped after it was missed.
  - A later meal can rise to its usual portion, which is an even share of the allowance with the day's skips, whatever the earlier meals were recorded at.
  - It only rises further to the most that it has had since the miss, if the allowance hasn't changed, or to match the others if it's added or restored. So taking back a treat from after the miss restores it, but one from before the miss doesn't take it above its usual portion.
  - The limit never cuts. A waiting meal only shrinks to its even share of what's left, so it can stay above its usual portion when a raised allowance is put back, or a late claim is given back. The exception is that taking back a skip takes back what that gave, or skipping would be a way to make up for the miss.

A meal fed without a claim:
- It can be recorded once it has opened, even if it's skipped: whole quarters from ¼ to 20 scoops, at any time on its day. It's shown as "recorded later". The form suggests its portion (at least ¼), and its mealtime, or now if that's earlier.
- More than its portion shrinks what's to come, and may take the day over its allowance. If it's less, the difference is set aside.
- Undoing it puts it back as it was, except that a waiting meal whose hours are now over is missed.

A skipped meal:
- A skip is for one of today's meals, and its share goes to the waiting ones. If the meal was missed or "not recorded", the board asks first, and its portion stays set aside.
- It keeps its hours, which still shorten its neighbors'. Until they're over, any owner can take the skip back, and the meal is waiting again, or missed if it was that.
- The board and the history say who skipped it, with no warning, and so does the headline while it's the latest meal to have opened.

Leftovers:
- They're whole quarters, from ¼ to all of a served meal, which then shows what was eaten and who noted it. Whoever may not change the note is told who wrote it.
- They're set aside, which changes no portion, nor what's left today, and they don't count toward being over the allowance.
- A meal that was all left is "refused". It isn't offered again, the headline doesn't answer "Yes", and it's flagged wherever a missed meal is. In "Who gave what" it's still one of its feeder's meals.

Treats:
- Treats may go over the allowance, since the pet has already eaten them, and the board says by how much. A day has up to 100, listed by when they were given.
- Each press of a treat's button logs one, however slow the replies, so a double-click logs two. A request that the connection repeats counts once. If a treat can't be saved, the page says so until that's dismissed.
- A one-off treat has a name and a worth within a kind's limits. It doesn't join the plan, and may have the same name as a kind.
- A treat keeps what it counted for when it was logged. One for yesterday needs a time, and counts for what the plan says now, which the form shows.

Plans:
- An allowance is from ¼ to 20 scoops, with at least ¼ for each meal. A treat counts for 0 to 4 scoops, in eighths. A pet has 1 to 8 mealtimes, at least an hour apart, and up to 12 kinds of treat, each with its own name.
- A new plan applies at once, but a meal that was claimed, served, missed or skipped stays as it is. Today has no other meal of its row, under its name or within an hour of it, so an edit to that row starts tomorrow. So does a new mealtime that's too late to serve.
- An edited row is the same meal, whatever its name and time become. An added row is an extra meal, unless it has the name of one of today's whose row was removed.
- If a new plan ends the hours of an open meal, that's missed with the portion that it had. If it's moved to before it used to open, it's "not recorded" instead.
- A meal that's already over when a pet is added, or when a new plan puts it on the day, is "not recorded", and its portion is set aside. It stays through later plans, and takes an even share of any rise or cut in the allowance. If another row takes its name and it gets no new one, it's shown with "(old)" after it.
- Moving a meal that's "not recorded" to later in the day offers it after all. Its portion is then part of what's left again, and goes to the later meals if it's then dropped.

People:
- An invitation works once, for whoever has its link, for a week. A sitter's link also ends with their last day, though the page gives only the week's end. All of a household's invitations end when anyone stops being its owner.
- Two people in a household may have the same name, and anyone can change theirs. What someone logged stays after they leave, under their latest name.
- Removing a pet or deleting a household deletes its history.
- A household has up to 12 pets and 30 people, counting open invitations. Someone who is in 20 households can't start, join or be brought back to another.
