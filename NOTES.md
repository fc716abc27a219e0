# Notes

## Open questions
- **Can a missed meal still be served?** The brief doesn't say. Here it can, late and no larger, until the next meal opens.
- **What if a treat is logged while someone is filling the bowl?** Later meals shrink first. If that isn't enough, the claimed portion shrinks too, and the feeder is told before they can confirm.
- **Should a claim that's never confirmed run out?** Here it doesn't, since the bowl may have been filled. After 15 minutes anyone may release it.
- **May treats go over the allowance?** Here they may, since the pet has already eaten them. The board says by how much.

## Rules that always hold
Who may see and do what:
- Only a household's people see its pets, meals, treats and people. Nobody sees anyone's email address.
- Everyone in a household claims and confirms meals, and logs treats.
- Only an owner sets up pets, changes the household, invites people, and changes or removes them. Anyone may leave.
- Nobody gets into a household without an owner's invitation, and a household always has an owner.
- A sitter has a last day, and can't see or do anything there after it.

Feeding:
- When two people claim the same meal, only one gets it, and the other sees who did.
- Only the person who claimed a meal can confirm it. Nobody claims a meal or logs a treat in someone else's name.
- Only an owner, or whoever logged it, can undo a meal or a treat.
- Portions are whole quarter scoops.
- The portions still to come never add up to more than what's left of the day's allowance.
- A missed meal doesn't enlarge later ones.
