# Reviews
Bugs 1, 2, 4, 5 and 6 have since been fixed, and so have the dropped presses of a treat. The owner settled bugs 3, 7 and 8 and the other questions as the program stands. Bug 9 is still open.

## 2027-01-08, at e26d14f
In each case Rex has 3 scoops a day, with Breakfast at 8:00, Lunch at 13:00 and Dinner at 18:00, and Ann is the owner. A Biscuit counts for ⅛, and a Bone for 2½. Each bug was seen on the real page, in a scene.

### Bugs, worst first
**1. Once a meal is missed, the next entry can cut a later meal, and the pet goes short.**
- Input: Breakfast is served at 1. Ann then raises the allowance to 6, so Lunch and Dinner are 2½ each. At 15:30 Lunch shows as missed, and Dinner is still 2½. Then she does any one of these:
  - records Lunch with "I fed Lunch", at the suggested 2½;
  - skips Lunch;
  - logs a Biscuit, and takes it back.
- Right answer: Dinner is 2½, as it is if Lunch is recorded at 14:59. Meals share the remainder. By NOTES.md, a recorded meal only shrinks what's to come if it was more than its portion, and the limit after a miss only stops a meal from being raised.
- What it did: Dinner fell to 2 each time, beside "Left today 2½", with no word of why. The ⅛ Biscuit took ½ from Dinner, and taking it back returned nothing.
- It needs no change of plan. Log a Bone, serve Breakfast at ¼, and take the Bone back. At 15:30 Dinner is 1¼, and skipping the missed Lunch cuts it to 1.

**2. A meal that's ready to be claimed can have no button, and is then missed.**
- Input: Breakfast is served, and Lunch is served early, at 11:05. Ann then adds a Snack at 12:00, and opens the board at 12:00.
- Right answer: she can claim the Snack. It's open, it has ½ scoop, and the server says that it may be claimed.
- What it did: the Snack was the next portion and "Ready to be claimed", but the board had no Claim button. At 12:30 it said "Snack was missed". It could only be fed without a claim, so nothing would stop two people from both feeding it.

**3. Taking back a treat after a miss can raise a meal above the limit in NOTES.md.**
- Input: a Bone is logged at 7:00, and Breakfast is missed at ¼. At 13:00 Lunch is recorded at 1½. The Bone is then taken back.
- Right answer: Dinner is ½. That's what it gets on the same day without the Bone, and NOTES.md says that taking back a treat can't raise it above that.
- What it did: Dinner was 1. The day stays within its allowance, so the owner may prefer to reword the rule.

**4. A feeder isn't stopped over a cut, if the next meal opens before they confirm.**
- Input: Ann claims Breakfast at 9:50, at 1, and leaves her page open. A Bone cuts it to ½. At 11:07 she presses "I served ½ scoop".
- Right answer: she's stopped once, as NOTES.md says, and as she is at 10:52.
- What it did: the first press recorded ½, though she may have measured 1. The notice of the cut was on the screen.

### For the owner to decide
These follow NOTES.md or README.md, but could hurt someone.
- **Should a skipped meal keep another meal off the day?** Breakfast is served, and Ann skips Dinner. She moves Dinner to 21:00, and Lunch to 17:30. Lunch is within an hour of the skipped meal, so it vanishes from today. Rex gets 1 of his 3 scoops, with no warning.
- **Should a skipped meal still shorten its neighbor's hours?** With Lunch at 9:00 and skipped, Breakfast is missed at 8:30 and can't be claimed late. Its 1½ scoops are set aside.
- **Should taking a skip back leave an unfed pet nothing?** Ann skips Dinner at 7:00, and the other two meals are missed at 1½ each. At 17:00 she takes the skip back. Rex has eaten nothing, and the board says "There's not enough left for Dinner". Without the skip it would be 1.
- **Should a meal be skippable while it can still be served late?** This goes with the open question in NOTES.md. At 10:30 Breakfast is missed, and can be claimed late. Skipping it ends that and the warning, can't be taken back, and leaves Rex 1 short.
- **Should moving meals that weren't recorded give their food out again?** Rex is added at 16:00, so two meals are "not recorded". Ann moves both to the evening, and then drops them. Dinner is 3, though he has probably eaten twice.
- **Should a change of time zone ask first, if it changes the date?** All three meals are served by 18:00, and Ann changes UTC to Pacific/Auckland. The board at once says "Not yet", and offers 3 more scoops.
- **Should invitations' codes be readable on the server?** They're in the data folder as plain text, as README.md says, so a backup has them too.

### What else was tried, and held
- 160,000 generated days of claims, records, skips, undoing, treats and changes of plan, in the model. They led to bugs 1 and 3. No step broke the checks on a day's meals that every save makes, and no treat, recorded meal or taking back of a skip enlarged a portion.
- On the built server: a stranger and a visitor calling it directly, a used invitation, a repeated request, 40 races between a skip and two claims, and a kill and restart. With its journal cut short, it refused to start and said why.
- Odd names, old names for time zones, the years 0 and 9999, the largest and smallest portions that can be sent, and a household at its limits, whose board took 3 ms.
- On the page: lost and repeated requests, a board left open as a meal is missed, every meal skipped, and a skip taken back after its row was removed.

Upgrading an earlier build's data wasn't tried.

## 2027-01-08, a second review, at 347e5a0
This looked where the first didn't: the built page in Chromium, slow connections, accounts, and upgrades. The code is the same, so bugs 1 to 4 still stand, and the numbers go on from there. Rex is as above, Bo is family, and a Chew counts for ½.

### Bugs, worst first
**5. An Undo that arrives late erases a corrected meal, and the board offers that meal again.**
- Input: at 9:00 Bo records Breakfast with "I fed Breakfast", at 3 scoops by mistake. Ann presses Undo, loses her connection, and presses "It wasn't served". Bo undoes it himself, and records it again at 1. Both times he leaves the form's suggested time, 8:00. Ten seconds later, Ann's connection comes back.
- Right answer: Ann is told that the meal has changed, and Bo's 1 scoop stays. She only agreed to undo the 3 scoops. A page that's connected does stop her.
- What it did: the new record was erased, with no warning to either of them. The board went from "Yes, Rex has eaten" to "Not yet", with "Claim Breakfast" and 3 scoops left, so Rex could be fed twice. Leftovers that Bo had noted on it were lost too. This was seen in a scene, and by calling the built server.

**6. A feeder isn't stopped over a cut, if the portion was 0 for a moment.**
- Input: Ann claims Breakfast at 1, and leaves her page open. Bo logs a Bone, and then a Chew by mistake, which he takes back. Breakfast goes from 1 to ½, to 0, and back to ½. Ann presses "I served ½ scoop".
- Right answer: she's stopped once, as NOTES.md says, since she may have measured 1.
- What it did: the first press recorded ½. The notice of the cut was on the screen. It's the harm of bug 4, but all within Breakfast's own hours.

**7. A claimed meal can't be confirmed from the history.**
- Input: Ann claims Dinner. The next morning she opens History, and picks yesterday. The same goes for a claim of today's.
- Right answer: she can confirm it. NOTES.md says that today's and yesterday's entries can be "made, confirmed or undone, from the board or the history".
- What it did: the row said "Claimed by you", and had no button to confirm it or give it back. The board has both, so rewording the rule may be enough.

**8. An invitation shows the wrong last day for its link.**
- Input: on March 8, Ann invites a sitter until March 9.
- Right answer: the link is shown to run out on March 9.
- What it did: it said "The link runs out on Mar 15", and the link was refused on March 10. Refusing it is right, though NOTES.md says that a link works "for a week".

**9. Some allowed text doesn't fit a phone.**
- Input: a window 360 pixels wide, a meal called "Lunch with half of the thyroid tablet", and days of 11 to 15 scoops.
- Right answer: it can all be read, and fits the window.
- What it did: the Claim button's text was cut off at the card's edge, and the Household screen was 416 pixels wide. The chart's totals ran into each other. The buttons and the table were still there to use.

### For the owner to decide
- **Should a second press of a treat count while the first is being saved?** With replies taking 1½ seconds, four presses of Biscuit a second apart logged two. The button dims, but nothing says that a press was dropped, so the later meals are too large. With replies taking 0.3 seconds, all four counted.
- **Should someone who was removed still be able to rename their entries?** Sam logs a treat, is removed, and changes his name to "Bo". The board now says that Bo gave it, and "Who gave what" has two Bos. He can put any 40 characters there, and no owner can change them.
- **Should a time zone's exact name come first in the list?** Typing "MST" and pressing Enter picks Europe/Amsterdam, and "EST" picks America/Creston, though both are on the list themselves. A second Enter saves it, which moves the clock at once.
- **Should one claim hide the next meal's button?** Bo claims Breakfast late, at 10:58. At 11:02 Lunch is "Ready to be claimed", with no Claim button. That looks like bug 2, but here it may be wanted, since Bo is feeding Rex.
- **Should a meal at midnight open the evening before?** At 23:50 a meal at 0:00 can't be claimed, and the board says "No more meals today". NOTES.md says both that a meal opens two hours early and that nothing carries over midnight.

### What else was tried, and held
- Upgrading data from four earlier builds (e23f1aa, f8fb30c, 0be658a and e133082), with served, cut, late and unrecorded meals. Each day's meals and totals were the same, sessions and invitations lasted, and editing rows and skipping then worked. Each old build refused the upgraded data.
- About 29,000 random steps on the built server, mixing changes of time zone and plan with entries for today and yesterday. None failed with a server error. The server allowed just what the board's reply said that it would, the history agreed with the board, and no entry for yesterday changed today.
- In Chromium: joining from an invitation's link, joining with a taken address, resetting and changing a password with another session open, and signing out and going Back. Also canceled forms, bad addresses, devices in far time zones, and plain HTTP under a local name.
- Two owners adding mealtimes that clash, a treat logged while offline, and the night that the clocks go back.
- 800 days of history, paged through and then deleted. A board with 12 pets and 1,188 treats loaded in 1.3 seconds.

Backing up and restoring weren't tried, since `stet deploy docker` needs a tool that this copy of Stet lacks. README.md's list of what's proved wasn't checked again.
