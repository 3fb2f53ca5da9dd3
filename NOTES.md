# Notes

## Open questions about the spec
1. **When has a car started?** When any station is first given its parts. A stop answer doesn't start it.
2. **Does a fault at one station stop the car at the others?** Yes. The whole car is checked before it starts, and any station that asks gets the stop. Otherwise a car could be stuck halfway down the line with half of a change fitted, and with rules that may no longer be corrected for it.
3. **What if a change is to take effect from a car that has already started?** It's refused, and not quietly moved to a later car. The same goes for moving or withdrawing a change that a started car has.
4. **May a later change replace just one part of an earlier linked change?** Yes, but only by naming the rule that it retires. No change overrides another by being newer, so two that give the same position a part produce a stop. So does the later change on a car that doesn't have the earlier one.
5. **Are there optional positions?** A position is required under a condition, such as "when the car has a tow bar". A rule that matches where its position isn't required produces a stop, since dropping its part could leave half of a change.
6. **Where do orders and rules come from, and who may send them?** The planning office sends them over the same UDP port, with a token that the stations don't have.
7. **May a late copy of a refused request succeed?** Yes, since a refusal leaves no trace. A release that got `missing-line` takes effect if a copy comes after that line. A withdrawal that overtakes all of its change's lines gets `unknown-change`, and doesn't keep them or their release out. So the office can only count on a request that got `ok`. The alternative is to accept and keep a withdrawal of any name, but then a mistyped one would get `ok` while the real change stayed in force.
8. **Is it half of a change if a car's options meet only some of its rules?** No. All of its lines are in force, and each has its own condition, so a car can get the new loom and not the new seat. The alternative is one condition for a whole change, or a way to mark rules that must match together.
9. **What if a car starts far ahead of its turn?** A change has just one range of cars. So once car 5000 has started, a change from car 101 has to end at 4999, and be sent again under another name for 5001 on. The alternative is a release that leaves out the cars that have started.

## Rules that must always hold
1. Each required position gets exactly one part. If no rule matches, or several do, the station is told to stop and gets no parts.
2. A part is only fitted if the car's options meet its rule, and the reply names that rule.
3. A car gets all of an engineering change, at every station, or none of it.
4. A change applies to exactly the cars that it was released for.
5. Asking again about a car that has started gives the same parts, even after a power cut.
6. A datagram that's lost, late or repeated never undoes a newer one that got `ok`, or releases a change without every line that its release counts.
7. Only the planning office can change orders and rules.
8. Asking about a stopped car doesn't keep out its correction, or keep other cars from starting.

## Other rules
- A station is unknown for a car unless a line that's in force for that car names it. Asking as an unknown station is an error, and doesn't start the car. A known station with nothing to fit gets a list of 0 parts.
- Cars may start in any order, and numbers may be skipped. A car that was stopped while later ones went ahead can get a change of its own, with `from N through N`.
- Two matching rules are a stop even if they name the same part.
- Option codes aren't declared, so a code that a car's order doesn't have is just false. Their order and repeats don't matter.
- Parts are listed in the order of their positions' names. A stop lists the asking station's problems first, and at most 50 problems, with at most 10 rules each.
- A line can't be edited, even in a draft. To correct a draft, withdraw it and send it under a new name, since a change's name is never free again.
- A line can't retire another `retire`, or a line of its own change.
- All stations share one token, so one can ask in another's name.
- There's no reply to a datagram that's too long, isn't UTF-8, or doesn't begin with a tag, a word as long as a token and a space after each. A copy of a request that's still being worked on shares that request's reply.
- Started cars are never removed.
