# Notes

## Open questions about the spec
1. **When has a car started?** When any station is first given its parts. A stop answer doesn't start it.
2. **Does a fault at one station stop the car at the others?** Yes. The whole car is checked before it starts, and any station that asks gets the stop. Otherwise a car could be stuck halfway down the line with half of a change fitted, and with rules that may no longer be corrected for it.
3. **What if a change is to take effect from a car that has already started?** It's refused, and not quietly moved to a later car. The same goes for moving or withdrawing a change that a started car has.
4. **May a later change replace just one part of an earlier linked change?** Yes, but only by naming the rule that it retires. No change overrides another by being newer, so two that give the same position a part produce a stop.
5. **Are there optional positions?** A position is required under a condition, such as "when the car has a tow bar". A rule that matches where its position isn't required produces a stop, since dropping its part could leave half of a change.
6. **Where do orders and rules come from, and who may send them?** The planning office sends them over the same UDP port, with a token that the stations don't have.

## Rules that must always hold
1. Each required position gets exactly one part. If no rule matches, or several do, the station is told to stop and gets no parts.
2. A part is only fitted if the car's options meet its rule, and the reply names that rule.
3. A car gets all of an engineering change, at every station, or none of it.
4. A change applies to exactly the cars that it was released for.
5. Asking again about a car that has started gives the same parts, even after a power cut.
6. A datagram that's lost, late or repeated never undoes a newer one, or releases part of a change.
7. Only the planning office can change orders and rules.
