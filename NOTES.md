# Notes

## Open questions about the spec
1. **May a good car wait while many cars get their first stop?** Yes, once for each of them, since nothing tells a stopped car from a good one until it has been checked. With 250,000 lines that's up to a third of a second each, so half a minute for 100 cars after a bad release, which is within the minute that the ticket allows. The same goes after a restart, and for a car that a release has mended among others that it hasn't. The alternative is to guess from where other cars stopped, which would make a good car's check slower whenever any car is stopped.

## Rules that must always hold
1. Each required position gets exactly one part. If no rule matches, or several do, the station is told to stop and gets no parts.
2. A part is only fitted if the car's options meet its rule, and the reply names that rule.
3. A car gets all of an engineering change, at every station, or none of it.
4. A change applies to exactly the cars that it was released for.
5. Asking again about a car that has started gives the same parts, even after a power cut.
6. A datagram that's lost, late or repeated never undoes a newer one that got `ok`, or releases a change without every line that its release counts.
7. Only the planning office can change orders and rules.
8. No amount of asking about stopped or started cars keeps a good car from starting, or a correction out.
9. Looking ahead changes nothing. No car starts, no version is used up, and no station ever sees a tried request, even after a power cut.
10. Looking ahead tells the truth. If the tried requests are sent next, they get what it foretold, and so do the stations. No waiting car is missed or counted twice.
11. No amount of looking ahead keeps a car from starting, or a correction out.
12. A cancelled car gets no parts at any station until the office orders it again, even after a power cut.
13. Cancelling one car changes nothing for any other car, or for any change.
14. However busy the server is, an answer takes account of every write that got `ok` before it was asked for.

## Other rules
- A change that would take effect from a car that has started is refused, and not moved to a later car. So is moving or withdrawing a change that a started car has.
- A change has just one range of cars. So once car 5000 has started, a change from car 101 has to end at 4999, and be sent again under another name for 5001 on.
- A later change may replace one part of an earlier one, but only by naming the rule that it retires. No change overrides another by being newer.
- A change's rules keep their own conditions. All of its lines are in force for a car even if the car's options meet only some, and that isn't half of a change.
- Only `ok` counts. A refusal leaves no trace, so a late copy of a refused request may succeed. A withdrawal that overtakes all of its change's lines gets `unknown-change`, and doesn't keep them or their release out.
- Likewise, a `cancel` that overtakes its car's first order gets `unknown-car`, and doesn't keep that order out.
- A `cancel` of a car that has started gets `error started CAR`.
- A car that's already cancelled can be cancelled again. The same version gets `ok`, and a lower one `stale`. A higher one gets `ok` and is kept, since it may have overtaken an order that's still on its way.
- A station is unknown for a car unless a line that's in force for that car names it. Asking as an unknown station is an error, and doesn't start the car. A known station with nothing to fit gets a list of 0 parts.
- Cars may start in any order, and numbers may be skipped. A car that was stopped while later ones went ahead can get a change of its own, with `from N through N`.
- Two matching rules are a stop even if they name the same part.
- Option codes aren't declared, so a code that a car's order doesn't have is just false. Their order and repeats don't matter.
- Parts are listed in the order of their positions' names. A stop lists the asking station's problems first, and at most 50 problems, with at most 10 rules each.
- A line can't be edited, even in a draft. To correct a draft, withdraw it and send it under a new name, since a change's name is never free again.
- Releasing a withdrawn change again isn't refused for its spellings, even if another spelling of one of its stations has come into use. Both then count as in use.
- A line can't retire another `retire`, or a line of its own change.
- All stations share one token, so one can ask in another's name.
- There's no reply to a datagram that's too long, isn't UTF-8, or doesn't begin with a tag, a word as long as a token and a space after each. A copy of a request that's still being worked on shares that request's reply.
- Started cars are never removed. A cancelled car's number and version are kept until it's ordered again.
- A station or a change may be named `if`. In a look ahead, that word begins a tried request everywhere but where such a name belongs.
- If a look ahead is malformed in several ways, the first from the left is reported. A request that can't be tried is `bad command` whatever its fields are.
