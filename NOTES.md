# Notes

## Open questions about the spec
- **Are typed features wishes or demands?** The spec ranks "among equal matches", so they're wishes:
  a free room that lacks one is listed lower, and says what it lacks. So a stay with room changes
  isn't offered just to get a feature, even one such as "accessible".
- **Does filling a stranded night count in a room's favor?** It does here. Offers are compared by
  how many stranded nights the whole hotel would be left with.
- **Can a party need three or more connecting rooms?** The spec speaks only of two, so a search is
  for one room or for two with a door between them.

## Rules that must always hold
1. I'm offered a bed for every night of my stay, exactly once, and for no other night.
2. Nobody else has my room on any night that I'm offered it.
3. A room that's vacated in the morning can be mine that evening, and no room that's free for my
   whole stay is left out.
4. I'm never asked to change rooms more often than I have to.
5. If I ask for connecting rooms, I get two rooms with a door between them, every night.
6. Better matches come first, and among equal matches, those that strand fewer single nights.
7. What's printed is the offer that I chose.
