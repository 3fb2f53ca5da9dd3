# Which Part Fits This Car

Almost every car on an assembly line has its own mix of options. This UDP server tells each station which parts to fit to the car in front of it.

The planning office sends the server each car's option codes, and the rules for choosing parts. Rules come in *engineering changes*, each of which takes effect from a particular car. A station sends a car's sequence number and its own name. It gets back part numbers, quantities and tool settings, with the rule behind each. If the rules don't give exactly one part for each position that needs one, the station is told to stop. Everything is on disk before it's confirmed.

If you're new, read the next two sections. The rest is for reference: [the protocol](#the-protocol) if you write a client, [running a plant](#running-a-plant) if you look after the server, and [the proofs and tests in detail](#the-proofs-and-tests-in-detail). To change the code, begin with AGENTS.md.

## Try it
Run these steps in one bash shell, from the top of this project. First build the server and start it, with one token for the stations and another for the office. It keeps its data in the folder `data`, which shouldn't exist yet.

```bash
stet build
export STATION_TOKEN=station-0123456789 OFFICE_TOKEN=office-0123456789
tmp/main --listen 127.0.0.1:7070 --data data &
server=$!
```

It prints `listening on 127.0.0.1:7070`, and some [notices about its data and backups](#starting-the-server) that you can ignore for now. Next, define a small client, which sends a request with the tag `t1` and tries again if there's no reply.

```bash
send() {
  for try in 1 2 3 4 5; do
    { printf 't1 %s' "$*" >&3; timeout 5 dd bs=64k count=1 <&3; } 2>/dev/null 3<>/dev/udp/127.0.0.1/7070 && return
    sleep 1
  done
}
office() { send "$OFFICE_TOKEN" "$@"; }
station() { send "$STATION_TOKEN" "$@"; }
```

As the office, send two changes and three orders. A change is sent a line at a time, and is then released as a whole. Each of these prints `t1 ok`.

```bash
# From car 1 on, the station `seats` fits a driver's seat, and `wiring` a loom to heat it.
office line base 1 seats driver required
office line base 2 seats driver fit SEAT-A 1 45Nm when HEATED and LHD and not SPORT
office line base 3 wiring loom required when HEATED
office line base 4 wiring loom fit LOOM-A 1 - when HEATED
office release base 1 lines 4 from 1

# From car 101 on, there's a new seat, and a loom that goes with it.
office line EC-7 1 seats driver retire base/2
office line EC-7 2 seats driver fit SEAT-B 1 50Nm when HEATED and LHD and not SPORT
office line EC-7 3 wiring loom retire base/4
office line EC-7 4 wiring loom fit LOOM-B 1 - when HEATED
office release EC-7 1 lines 4 from 101

# An order has the car's number, the order's version, and the option codes.
office order 100 1 HEATED LHD
office order 101 1 HEATED LHD
office order 102 1 HEATED LHD SPORT
```

Now ask for parts as the stations would, and then try to take the second change back.

```bash
station ask 100 seats
station ask 101 wiring
station ask 102 seats
office withdraw EC-7 2
```

```text
t1 fit 100 seats 1
driver SEAT-A 1 45Nm base/2 when HEATED and LHD and not SPORT
t1 fit 101 wiring 1
loom LOOM-B 1 - EC-7/4 when HEATED
t1 stop 102 seats 1
no-match seats driver
t1 error started 101
```

Car 100 gets the old seat, and car 101 the new loom. Car 102 is stopped, since no rule gives a seat for the sport package. The change can't be withdrawn, since car 101 has started with it.

The later examples go on from here. When you've finished, `kill $server` stops the server.

## What's proved, and what's only tested
Stet's prover shows that these hold for any orders and rules:

- A car only starts if each position that needs a part has exactly one, at every station. Otherwise it gets a stop.
- A station gets the parts whose rules are in force for the car and match it, and no others.
- An engineering change is in force for a car as a whole or not at all, though a later one may retire some of its rules.
- Once a car has started, asking again gives the same parts.
- A late datagram never replaces a newer order, cancellation, release or withdrawal.
- A cancelled car gets no parts until it's ordered again.
- Looking ahead with `preview` or `check` writes nothing.
- Only the office's token can change orders and rules.

The proofs begin with a request that has been parsed, and end with an answer that's ready to be written. They take the store's word for what it keeps, and they don't promise a reply. These are only tested:

- Requests and conditions are read correctly, and each goes to the code that carries it out.
- Replies are worded correctly, and give the right error or list the right problems.
- What was confirmed or answered survives a crash or a power cut.
- A request that the office tries in a look ahead has the effect that it would if it were sent.
- A busy server still lets good cars start, and corrections in.

Nothing can show that the office sent what it meant to. [Some slips go unnoticed](#slips-that-go-unnoticed), and can put the wrong part on a car.

## The protocol
A request is one datagram of text, `TAG TOKEN COMMAND`, and the reply is one datagram that begins with the same tag. Give each request a new tag, and ignore replies with any other. If no reply comes, send the same datagram again, since every request is safe to repeat. A copy of a request that's still being worked on shares that request's reply.

### Requests
| Token | Command | What it does |
|-|-|-|
| station | `ask CAR STATION` | Gives the station's parts, or a stop. The first time that a car gets parts, it has *started*, and its options and changes are fixed for good |
| office | `preview CAR STATION [if REQUEST]…` | Gives the same answer, but doesn't start the car |
| office | `check from CAR [through CAR] [if REQUEST]…` | Lists the waiting cars that are going to stop |
| office | `order CAR VERSION CODE…` | Sets the car's options |
| office | `cancel CAR VERSION` | Takes away the order of a car that hasn't started. Its number can then be ordered again. A car that has never had an order gets `error unknown-car` |
| office | `line CHANGE N STATION POSITION ACTION` | Adds line N to a draft of a change, which no car gets yet |
| office | `release CHANGE VERSION lines COUNT from CAR [through CAR]` | Puts lines 1 to COUNT in force together, for just these cars. Release it again to move it |
| office | `withdraw CHANGE VERSION` | Takes the change off every car, or throws away a draft |

The office's writes get `ok`. To replace a car's order or a change's release, use a higher VERSION. A car's orders and cancellations share one count, so a `cancel` needs a higher VERSION than the order, and the number's next order a higher one still. Send a release only once each of its lines has had `ok`, since a late copy of a refused one can still succeed.

An ACTION is one of these:

    required [when CONDITION]                    the position needs exactly one part
    fit PART QUANTITY TOOL [when CONDITION]      a rule. TOOL is any one word, and - for none
    retire CHANGE/N                              that line, at the same position, no longer counts

A CONDITION is made of option codes, `not`, `and`, `or` and parentheses, and they bind in that order.

Stations aren't declared. Those *in use* are the ones that the lines of drafts and of released changes name, leaving out withdrawn changes. If a new line's station isn't in use, but differs only in capitals from one that is, the line gets `error station-spelled STATION`. That gives the spelling in use, or the first by name if there are several, where capitals come first. There can be several because a withdrawn change may be released again with its old spelling. Any other reason to refuse the line goes ahead of this one. `ask` and `preview` need the exact name.

### Answers
An answer is `fit CAR STATION N` (or `preview …`) or `stop CAR STATION N`, followed by N lines:

    POSITION PART QUANTITY TOOL CHANGE/N when CONDITION      a part, which may end in `always` instead
    no-match STATION POSITION                                a required position has no matching rule
    several-matches STATION POSITION CHANGE/N…               it has more than one
    not-required STATION POSITION CHANGE/N…                  a rule matches, but the position isn't required
    nothing-to-retire STATION POSITION CHANGE/N              that line retires one of a change that the car doesn't have
    too-many-parts STATION                                   the station would have over 64 parts

A car only starts if it has no such problem at any station, so a stop can name another station. Correct the order or release a change, and ask again. A station fits nothing unless it gets `fit`.

### Errors
Any other reply is `error` and one of these reasons. Nothing has then changed, except that a request which got `unavailable` may still have taken effect.

| Reason | What it means |
|-|-|
| `denied` | The token is wrong, or isn't the one for this command. |
| `bad command` | The command is unknown, or has the wrong words. In a look ahead, it may instead try more than eight requests, or one that can't be tried. |
| `bad FIELD` | That part of the request is missing, malformed or beyond the [limits](#limits). FIELD is `car`, `cars` (a range), `version`, `option`, `change`, `line` (its number, or a count), `station`, `position`, `action`, `part`, `quantity`, `tool` or `condition`. |
| `bad target` | A `retire` has to name, as `CHANGE/N`, a `required` or `fit` line that another change has at the same station and position. |
| `stale VERSION` | The server already has that version of the car or the change, so anything different needs a higher one. |
| `started CAR` | That car has started, and the request would change or cancel its order, or make it gain or lose a change. |
| `unknown-car` | The car has no order, or has been cancelled. A `cancel` only gets this if the car has never had an order. |
| `unknown-station` | No line that's in force for the car names this station. The car doesn't start. |
| `unknown-change` | No line has arrived of the change that's to be withdrawn. |
| `line-differs` | The change already has another line with this number. A line can't be edited, so withdraw the draft and send it under a new name. A change's name is never free again. |
| `not-draft` | The change has been released or withdrawn, so it takes no more lines. |
| `station-spelled STATION` | The line's station differs only in capitals from that one, which is in use. |
| `full` | The server holds 250,000 lines. Only withdrawing a draft makes room. |
| `missing-line N` | The release counts line N, which is the first that hasn't arrived. |
| `extra-lines` | The change has more lines than the release counts. |
| `if K REASON` | The look ahead's Kth tried request would be refused for that reason. |
| `unavailable` | The disk failed, memory is nearly full, or [the server is busy](#when-the-server-is-busy). Send the request again. |

There's no reply at all to a datagram that's too long, isn't UTF-8, or doesn't begin with a tag, a word as long as a token, and a space after each.

### Slips that go unnoticed
- **A mistyped option code is just false.** Codes aren't declared, so an order with `TWO` in place of `TOW` gets `ok`, and is a car without a tow bar. That car can then get the wrong part with no stop, and `check` won't list it. A mistyped code in a condition is false too.
- **Where option codes are numbers, a forgotten VERSION goes unnoticed.** `order 2002 873 HEATED LHD` gets `ok`, as version 873 of a car without option 873. The correction `order 2002 1 873 HEATED LHD` then gets `error stale 873`, so it needs version 874 or higher.
- **A station's name that's misspelled in more than its capitals makes a new station.** The real one then doesn't get that part of the change.

### Looking ahead
`preview` and `check` can try up to eight requests, each an `order`, a `cancel`, a `release` or a `withdraw` after its own `if`. The reply is worked out as though they had been sent in that order, and nothing is kept. If one would be refused, the reply is `error if K REASON` for the first such, where K counts from 1. To go on with the example:

```bash
office order 103 1 HEATED LHD TOW
office order 104 1 HEATED LHD
office line EC-8 1 seats driver retire EC-7/2
office line EC-8 2 seats driver fit SEAT-C 1 50Nm when HEATED and LHD and not TOW
office check from 1 if release EC-8 1 lines 2 from 102
```

The first four get `ok`, and the last prints this:

```text
t1 checked 3 changed 1 listed 2 end
102 mended
103 breaks no-match seats driver
```

`check` goes through the *waiting* cars in its range, which have an order, real or tried, and haven't started. That leaves out a car that's cancelled, or would be after the tried requests. Its reply is `checked CARS changed C listed N` and then `end` or `next CAR`, followed by N lines in order of car:

    CAR stops PROBLEM      it can't start now, and couldn't after the tried requests
    CAR breaks PROBLEM     it can start now, and couldn't after
    CAR mended             it can't start now, and could after

A car with no real order can't start now. PROBLEM is the car's first one after the requests, by station's name and as a stop words it, or `no-lines` if no line is in force for the car. CARS is how many cars the reply covers. C counts those that can start both now and after, but where a position would gain or lose a part, or get another part, quantity or tool setting.

Each reply describes one moment. It ends at its 100th listed car, or when its time is up, but covers at least one car if there is any. If it says `next CAR`, ask again from that car.

### Limits
- A request has at most 8,192 bytes, and a tag 32. A reply can reach 63 KB, so read into a buffer of 64 KB.
- Names have up to 32 letters, digits, `-`, `_` and `.`. Option codes have up to 32 capitals, digits, `-` and `_`.
- Cars are numbered from 1 to 999,999,999,999. A quantity is from 1 to 999,999, and a tool setting has up to 64 characters.
- A condition has up to 800 bytes as a reply quotes it, and up to 15 levels of `not` and parentheses.
- A change has up to 99,999 lines, and the server holds 250,000 in all, including retired ones.
- A `check` works for 1.5 s, and for less if that would take it past 3 s from its arrival. Only its first car may take longer, up to a minute.

## Running a plant

### Starting the server
Start it as in the example, but choose two different random tokens of 16 to 128 characters. They travel in the clear, so keep the server on the plant's own network.

The first start warns that there's no data yet. From then on, set `DATA_THERE=1`. The server then won't start if its data is missing, where otherwise it would forget which cars have started. That doesn't catch all damage, so [keep copies](#copying-the-data).

Each start also prints a notice that begins `backup: the server doesn't know of any backup outside this machine`. It comes from Stet's store, and doesn't mean that anything is wrong with the data. The store looks for a receipt from Stet's own backup tool, in the folder that `BACKUP_SENT` names. This project doesn't set that tool up, and the copies described below leave no receipt, so the notice appears even if you make them. If you keep your own copies, set `BACKUP_SENT=none` to turn it off.

### Memory and speed
These figures are for 250,000 lines, in equal shares at 400 stations (slow/full_plant.py and slow/look_ahead.py).

| | With short conditions | With the longest condition on every rule |
|-|-|-|
| Memory | 130 MB | 2 GB |
| Starting a car | a quarter of a second | 1.6 s |
| Answering about a started car | under a millisecond | 4 ms |
| A `check` that tries a change at every station, whose reply covers one car | 2 s | 5 to 14 s |

With 16,200 lines, checking 2,801 cars against a change of 20 took 12 s, a third as long as previewing each (test/look_ahead.py).

Give the server twice the memory in the table, and six times if one station has most of the lines, since up to four requests at once each work on a copy of a station's lines. Even a small plant needs 100 MB more than it takes when idle, for the requests that are waiting. If three quarters of it fills up, lines get `error unavailable`, and withdrawing a large draft may get no reply until the server has more.

### When the server is busy
Until a car starts, each `ask` or `preview` *inspects* it, which means going through every station's lines. After that, each reads one station's lines. These requests take turns, and each kind has its own places, so a flood of one kind is turned away without keeping out the others. A request gets `error unavailable` if this many like it are already waiting, or once it has waited for 10 s:

| Request | May wait |
|-|-|
| `ask` about a car that hasn't been told to stop since it was last ordered | 1,000, and 4 from one station about one car |
| `ask` about a car that has, but has since gained or lost a change | the same |
| `ask` about any other car that has been told to stop | the same, and it gives up after 2 s behind other such cars |
| `ask` about a started car, or a `preview` of one that tries nothing | 2,000, and 500 from one station or from the office |
| any other `preview` | 200 |
| `check` | 200 |

A write waits for at most one inspection of a car. A car in the first row waits for one inspection of each car that's ahead of it in that row, and one for all the stopped cars together. So only a stopped car's first inspection holds up a good one as another good car's would, and asking again adds nothing. The server forgets which cars it has stopped when it restarts, so each then has a first inspection again. Likewise, a car that a release has mended may wait once for each stopped car that the release reached but didn't mend.

With 250,000 lines, 100 cars with one problem each had all had their first stop within 30 s, and from then on a good car started in half a second (slow/flood_many_stopped_cars.py). An inspection ends at its 50th problem, so 100 cars that were wrong everywhere took under a second.

If datagrams come faster than the server can even read them, any kind may be lost, and has to be sent again.

No answer is remembered. Each takes account of every write that got `ok` before its request first arrived.

### Damaged data
A kill or a power cut loses nothing that was confirmed. A faulty disk or a slip with the files can, and **a server that starts may still have lost data.** The data folder has a log of writes, in `state.0` and `state.1`, and files of cars in `store/`.

**With `DATA_THERE=1`, the server won't start,** and exits with 4 or 2, if:
- the folder is missing or has no log
- any of the log's records but the last is damaged, or the file that holds them is missing or empty
- the log has been cut short since a clean stop, or is older than the files in `store/`
- a `.table` file in `store/` is missing or cut short

**It does start with other damage:**
- After a kill, a crash or a power cut, a log that has lost its end looks like one whose last write never finished. So may a damaged last record. The server drops what's incomplete, even with `DATA_THERE=1`, and at most logs that some bytes `weren't complete lines`. Every write from there on is lost, though it got `ok`. So a cancelled car can get parts, a corrected one its old parts, and a started one other parts than it had. An older copy of the whole folder does the same, with no warning at all.
- Damage inside a `.table` file only shows when that part is read. Requests about those cars then get `error unavailable` however often they're sent, and soon so may every write. Put a copy back.

### Copying the data
**To copy the data,** stop the server with SIGTERM, and copy the whole folder once it has exited. A copy of a running server's files may not be whole. Keep the copy on another disk, and have the office keep every write that has had `ok` since, in order. Here `$server` is the server's process id, which the example saved as it started the server, and `copy` doesn't exist yet.

```bash
kill -TERM $server && wait $server
cp -a data copy
```

**To put it back,** stop the server if it's running, and replace the whole folder. Never mix the files of two copies.

```bash
mv data damaged    # if it's still there
cp -a copy data
DATA_THERE=1 tmp/main --listen 127.0.0.1:7070 --data data &
server=$!
```

**Then make up for what was lost,** which is everything since the copy. Do the same if the log may have lost its end. Hold the assembly line and the office's new writes until you've finished. Another `STATION_TOKEN` for that time keeps the stations out.
1. Send again every `line`, `release`, `withdraw`, `order` and `cancel` that got `ok` since the copy, in the same order and with the same versions. It's safe to begin too early, since a write that the server has gets `ok`, or is refused as out of date. Leave out those that were refused the first time, which might now succeed.
2. Send an `ask` about each car that has started since the copy. Until then the server takes it for a waiting car, and would let its order or its changes be altered. Compare the parts with those that were fitted.
3. Run `check from 1` to its end, and compare the waiting cars with the office's. A `preview` of each cancelled car should get `error unknown-car`.

## The proofs and tests in detail

### What's proved
These hold for any stored orders and lines, from a request that has been parsed to an answer that's ready to be written. They don't promise a reply: a busy server may send `error unavailable`, or nothing. src/rule_book.stet says what the lines ask of a car, apart from the code that works it out.

- **Exactly one part.** A car that hasn't started gets parts exactly when, at every station, each required position has just one matching rule, no rule matches anywhere else, every line that's to be retired is in force, and there are at most 64 parts. Otherwise it gets a stop. The only refusals are for a car with no order and a station that no line in force names. Which problems a stop lists is only tested.
- **The right parts.** A station gets each of its matching rules and no others, as they're stored and with their ids, in order of position. Every line in force for the car counts unless it's retired, and no other does. `not`, `and` and `or` have their usual meaning. Reading a condition from its text is only tested.
- **Whole changes.** A release is accepted exactly when the change has just the lines that it counts, it's the change's first, a repeat or a newer version, and no started car would gain or lose the change. All of the change's lines are then in force for just the cars that it names, though a later change may retire some of them. A withdrawal is accepted exactly when the change is known and the same terms on versions and started cars are met. The change is then in force for no car. Neither request touches another change or any car's order, and a release alters no line.
- **Orders and lines.** An order is accepted exactly when it's the car's first, a repeat of the current one, or, before the car starts, newer than its last order or cancellation. It's then the car's order. A line that's accepted is stored as it came, and replaces none. Neither changes anything else. Which lines are refused, as for a station's spelling, is only tested.
- **Cancelling.** A `cancel` is accepted exactly when it's newer than a waiting car's order, or no older than a cancelled car's `cancel`. The car then has no order, so every station is refused and `check` doesn't cover it. It stays so, whatever else is written, until it gets a newer order. Cancelling touches no other car, no line and no release.
- **Starting.** Once an `ask` gets parts, the car has started, with the very order that they were worked out from. A stop doesn't start a car.
- **The same parts again.** No write changes a started car's order, or the lines in force for it. So a station that was given parts gets the same ones again, and no station stops a car that has started.
- **Late datagrams.** An order, a cancellation, a release or a withdrawal is only replaced by one with a higher version. An order is kept until its car starts or a newer `cancel` takes its place, and a released change's lines never change. This doesn't make every late datagram harmless. A copy of a refused request may succeed, and since an `ask` has no version, a late one about a cancelled car can start the next car to be given that number.
- **Looking ahead.** A `preview` or a `check` writes nothing. `check` takes the waiting cars a batch at a time. A batch has them in order, and misses or repeats none. Each car is counted or listed as the rules above say, comparing the plant now with the plant after the tried requests. Three things are only tested: that the tried requests have the effect, or get the refusal, that they would if they were sent; that a reply's batches join up, with no car missed, and describe one moment; and which problem a car is listed with.
- **Taking turns.** No request works out a station's parts without waiting for a turn. An `ask` only marks a car as stopped when it gets a stop, and no write leaves that mark on a car whose order or lines in force it changes. That the turns are fair, and how long anything waits, are only tested.
- **Tokens.** An order, a cancellation, a change, a preview or a check needs a token whose SHA-256 is that of the office's, and `ask` that of the stations'. A stranger, who has neither, gets `error denied` or no reply, which tells nothing more of a token or of what's stored. That says nothing of timing. Reading the tokens from the environment, finding the one in a datagram, and letting the right one in are only tested.
- **One datagram.** A stop leaves room for its tag in 65,507 bytes, however much is wrong. So does a list of parts whose conditions have at most 800 bytes each, and the parser accepts no rule with a longer one. That a check's reply fits is only tested.

The proofs take the store's word for what it keeps and finds, and they don't rule out a panic.

### What's only tested
The rest is only tested: parsing requests, passing each to the function that carries it out, which error a refused one gets, the wording of replies, dropping retries, the order of turns, ending a check in time, and that what was confirmed or answered survives a power cut.

`stet prove` runs the proofs, and `stet test --thorough --scripts` runs all of these but the last row.

| Where | What it tests |
|-|-|
| src/*.tests | Each module has examples. Random shifts (shifts.tests) and a small plant (small_plant.tests) are compared with a plain model of the protocol. |
| src/scenes/ | The whole server meets simulated races, crashes and disk faults. |
| test/readme.py | This page's examples run as they're shown. |
| test/run.py | The built server handles the largest datagrams, a kill and a shutdown. |
| test/restore.py | Damaged data is refused or mended as this page says. |
| test/full_memory.py | A car can be stopped and corrected when memory is full. |
| test/large_order.py, cancel.py and look_ahead.py | The server copes with a large order, a long run of cancelled cars, and a check of a whole plant. |
| test/flood_one_stopped_car.py | 400 stations that keep asking about one stopped car don't shut out the rest. |
| test/flood_fair_turns.py | A request waits for only its share of the asks and previews ahead of it. |
| test/flood_look_aheads.py | More look aheads than may wait don't keep out a correction or a start. |
| test/flood_full_socket.py | Requests that come faster than they're answered don't drown others in the socket. |
| test/flood_every_kind.py | Random pairs of floods don't keep out a correction or a good car. |
| slow/ | Plants of 250,000 lines are flooded and timed. Each script says how to run it. |
