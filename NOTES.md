# Notes

## Rules that must always hold
1. Each required position gets exactly one part. If no rule matches, or several do, the station is told to stop and gets no parts.
2. A part is only fitted if the car's options meet its rule, and the reply names that rule.
3. A car that an engineering change was released for gets all of it, at every station. Any other car gets none of it.
4. Asking again about a car that has started gives the same parts, even after a power cut.
5. A datagram that's lost, late or repeated never undoes a newer one that got `ok`, or releases a change without every line that its release counts.
6. Only the planning office can change orders and rules.
7. No amount of asking about stopped or started cars, or of looking ahead, keeps a good car from starting, or a correction out.
8. However busy the server is, an answer takes account of every write that got `ok` before it was asked for.
9. Looking ahead changes nothing. No car starts, no version is used up, and no station ever sees a tried request, even after a power cut.
10. Looking ahead tells the truth. If the tried requests are sent next, they get what it foretold, and so do the stations. No waiting car is missed or counted twice.
11. A cancelled car gets no parts at any station until the office orders it again, even after a power cut. Its cancellation touches no other car, and no change.

## Other rules
- A change has just one range of cars. So once car 5000 has started, a change from car 101 has to end at 4999, and be sent again under another name for 5001 on.
- A later change may replace one part of an earlier one, but only by naming the rule that it retires. No change overrides another by being newer.
- A change's rules keep their own conditions. All of its lines are in force for a car even if the car's options meet only some, and that isn't half of a change.
- A refusal leaves no trace. So a withdrawal that overtakes all of its change's lines doesn't keep them or their release out, and a `cancel` that overtakes its car's first order doesn't keep that order out.
- If a cancelled car is cancelled again with a higher version, that version is kept, since it may have overtaken an order that's still on its way.
- A known station with nothing to fit gets a list of 0 parts.
- Cars may start in any order, and numbers may be skipped. A car that was stopped while later ones went ahead can get a change of its own, with `from N through N`.
- Two matching rules are a stop even if they name the same part.
- The order of a car's option codes doesn't matter, and nor do repeats.
- A stop lists the asking station's problems first, and at most 50 problems, with at most 10 rules each.
- All stations share one token, so one can ask in another's name.
- Started cars are never removed. A cancelled car's number and version are kept until it's ordered again.
- A station or a change may be named `if`. In a look ahead, that word begins a tried request everywhere but where such a name belongs.
- If a look ahead is malformed in several ways, the first from the left is reported. A request that can't be tried is `bad command` whatever its fields are.
