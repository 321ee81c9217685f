# Notes

## Open questions
SPEC.md is a short brief. These are the places where another reading would change a total.

1. **Does a free night also remove that night's extra-guest charges?** Here it does. The spec spares
   only meals and per-person taxes, so the *room charge* is the rate plus the extra-guest charges.
2. **Does a party with several rooms get one free night, or one for each room?** Here each room earns
   its own. An offer can name the rooms that it's for.
3. **Do offers combine?** Here they don't. Each room gets the one offer that saves it the most.
4. **Which child takes an included place that the adults leave?** Here the oldest does, even if a
   younger one's extra charge is higher, as it may be for a cot.
5. **What is the service charge a share of?** Here it's the room charge after offers, plus meals. So a
   free night still has service on its meals.

## Rules that must always hold
1. Each of us is counted exactly once on each night of the stay.
2. Adults fill the included places before children do, and nobody pays extra while a place is empty.
3. A free night removes the cheapest eligible room charge, and we get every free night that we earned.
4. An offer leaves meals and per-person taxes alone.
5. Offers come off before service and taxes are worked out, and never take off more than the room
   charge.
6. What's prepaid and what's due on arrival add up to the total, and the total is just what's listed.
