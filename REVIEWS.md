# Reviews

## 2027-01-08, at e26d14f
In each case Rex has 3 scoops a day, with Breakfast at 8:00, Lunch at 13:00 and Dinner at 18:00, and Ann is the owner. A Biscuit counts for ⅛, and a Bone for 2½. Each bug was seen on the real page, in a scene.

### Bugs, worst first
**1. Once a meal is missed, the next entry can cut a later meal, and the pet goes short.**
- Input: Breakfast is served at 1. Ann then raises the allowance to 6, so Lunch and Dinner are 2½ each. At 15:30 Lunch shows as missed, and Dinner is still 2½. Then she does any one of these:
  - records Lunch with "I fed Lunch", at the suggested 2½;
  - skips Lunch;
  - logs a Biscuit, and takes it back.
- Right answer: Dinner is 2½, as it is if Lunch is recorded at 14:59. Meals share the remainder. By NOTES.md, a recorded meal only shrinks what's to come if it was more than its portion, and the limit after a miss only stops a meal from being raised.
- What it did: Dinner fell to 2 each time, beside "Left today 2½", with no word of why. The ⅛ Biscuit took ½ from Dinner, and taking it back returned nothing.
- It needs no change of plan. Log a Bone, serve Breakfast at ¼, and take the Bone back. At 15:30 Dinner is 1¼, and skipping the missed Lunch cuts it to 1.

**2. A meal that's ready to be claimed can have no button, and is then missed.**
- Input: Breakfast is served, and Lunch is served early, at 11:05. Ann then adds a Snack at 12:00, and opens the board at 12:00.
- Right answer: she can claim the Snack. It's open, it has ½ scoop, and the server says that it may be claimed.
- What it did: the Snack was the next portion and "Ready to be claimed", but the board had no Claim button. At 12:30 it said "Snack was missed". It could only be fed without a claim, so nothing would stop two people from both feeding it.

**3. Taking back a treat after a miss can raise a meal above the limit in NOTES.md.**
- Input: a Bone is logged at 7:00, and Breakfast is missed at ¼. At 13:00 Lunch is recorded at 1½. The Bone is then taken back.
- Right answer: Dinner is ½. That's what it gets on the same day without the Bone, and NOTES.md says that taking back a treat can't raise it above that.
- What it did: Dinner was 1. The day stays within its allowance, so the owner may prefer to reword the rule.

**4. A feeder isn't stopped over a cut, if the next meal opens before they confirm.**
- Input: Ann claims Breakfast at 9:50, at 1, and leaves her page open. A Bone cuts it to ½. At 11:07 she presses "I served ½ scoop".
- Right answer: she's stopped once, as NOTES.md says, and as she is at 10:52.
- What it did: the first press recorded ½, though she may have measured 1. The notice of the cut was on the screen.

### For the owner to decide
These follow NOTES.md or README.md, but could hurt someone.
- **Should a skipped meal keep another meal off the day?** Breakfast is served, and Ann skips Dinner. She moves Dinner to 21:00, and Lunch to 17:30. Lunch is within an hour of the skipped meal, so it vanishes from today. Rex gets 1 of his 3 scoops, with no warning.
- **Should a skipped meal still shorten its neighbor's hours?** With Lunch at 9:00 and skipped, Breakfast is missed at 8:30 and can't be claimed late. Its 1½ scoops are set aside.
- **Should taking a skip back leave an unfed pet nothing?** Ann skips Dinner at 7:00, and the other two meals are missed at 1½ each. At 17:00 she takes the skip back. Rex has eaten nothing, and the board says "There's not enough left for Dinner". Without the skip it would be 1.
- **Should a meal be skippable while it can still be served late?** This goes with the open question in NOTES.md. At 10:30 Breakfast is missed, and can be claimed late. Skipping it ends that and the warning, can't be taken back, and leaves Rex 1 short.
- **Should moving meals that weren't recorded give their food out again?** Rex is added at 16:00, so two meals are "not recorded". Ann moves both to the evening, and then drops them. Dinner is 3, though he has probably eaten twice.
- **Should a change of time zone ask first, if it changes the date?** All three meals are served by 18:00, and Ann changes UTC to Pacific/Auckland. The board at once says "Not yet", and offers 3 more scoops.
- **Should invitations' codes be readable on the server?** They're in the data folder as plain text, as README.md says, so a backup has them too.

### What else was tried, and held
- 160,000 generated days of claims, records, skips, undoing, treats and changes of plan, in the model. They led to bugs 1 and 3. No step broke the checks on a day's meals that every save makes, and no treat, recorded meal or taking back of a skip enlarged a portion.
- On the built server: a stranger and a visitor calling it directly, a used invitation, a repeated request, 40 races between a skip and two claims, and a kill and restart. With its journal cut short, it refused to start and said why.
- Odd names, old names for time zones, the years 0 and 9999, the largest and smallest portions that can be sent, and a household at its limits, whose board took 3 ms.
- On the page: lost and repeated requests, a board left open as a meal is missed, every meal skipped, and a skip taken back after its row was removed.

Upgrading an earlier build's data wasn't tried.
