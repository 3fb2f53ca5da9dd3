# Reviews

## 2027-01-07, at edaa8cf
One bug, which shuts out every request while it lasts. I saw no wrong answer from an undamaged data folder.

### What I tried
All of it was on the built server.
- 184,000 random requests against a model of my own, with cancellations, up to eight tried requests, awkward names and kills. Every reply agreed.
- 2,400 races of a `cancel` against two `ask`s and a repeated order, with a kill partway. No car was both cancelled and given parts, and nothing confirmed was lost.
- 300,000 orders, most of them then cancelled and some ordered again or started. `check` was exact, before and after a kill.
- Odd conditions, the limits on numbers, tags and datagrams, strangers, and the other side's token.
- The data's files cut short or missing, and its folder linked, replaced while in use, or opened twice.
- Hundreds of stations asking about stopped cars, on plants of 16,000 and 250,000 lines.

### Bug: asks about one stopped car keep out its correction, and every other request
**Input.** Start the server after `ulimit -n 1024`, the limit that test/look_ahead_flood.py calls usual. It has to be the hard limit too: with a hard limit of 20,000, the first row below didn't show it.
1. Give each of stations `s0` to `s399` 4 required positions. Each position has 9 rules, `fit Pk 1 45Nm when Vk and LHD and not SPORT` for k from 0 to 8. That's 16,000 lines. Release them from car 1. (For 250,000 lines, use 25 positions and 24 rules.)
2. Order cars 1 to 3000 with `LHD V1`, and car 5001 with `LHD V1 SPORT`, which stops. Start car 1.
3. Have each station send `ask 5001 sN` once a second, in one of the ways below, and keep that up.
4. After 15 s, send `order 5001 2 LHD V1`, `cancel 3 2`, `ask 2 s0` and `ask 1 s0`. Repeat each once a second until it's answered.

**Right answer.** `ok`, `ok`, `fit` and `fit`, each after about one check of a car, which takes 0.02 s or 0.3 s on these plants. NOTES.md's rule 8 says that asking about a stopped car keeps out neither its correction nor other cars, and rule 11 says the same of any amount of looking ahead. No caller here has more waiting than README.md allows, except for asks that it says get `error unavailable`.

**What it did.** None of the four got any reply, not even `error unavailable`, for as long as this shows. That includes `ask 1 s0`, about a car that's already on the line.

| Lines | Who's asking | No reply for |
|-|-|-|
| 16,000 | 400 stations, with a new tag each time | 31 s |
| 250,000 | the same | 46 s |
| 250,000 | 150 stations, with a new tag each time | 26 s |
| 16,000 | 400 stations and 200 previews of other cars. Each has one request open, and resends the same datagram, as README.md says to | 15 s |
| 250,000 | the same | 46 s |
| 250,000 | the same without the previews | 0.3 s at most, which is right |

### For the owner to decide
I saw each of these. Most look deliberate, but could hurt.
1. **A late `ask` about a cancelled car starts its number's next car.** After `cancel 104 2` and `order 104 3`, a copy of an old `ask 104 w` gets the new order's parts. That order can then be neither corrected nor cancelled. A station that's still asking about the old car would fit the new one's parts to it. Should a number rest before it's reused, or `ask` name the order?
2. **One mistaken `ask` can't be undone.** After `ask 5000 s`, both `cancel 5000 2` and a release `from 101` get `error started 5000`, for good. So a customer who cancels then still has a car that gets parts. Any station can do this, in any station's name (NOTES.md, question 1).
3. **A mistyped option code gives a wrong car without a stop.** With a loom that's required `when HEATED`, `order 1 1 HEATD` passes `check`, and the car starts with no loom. Should a code that no rule names be refused, or listed?
4. **A refusal isn't final.** A `cancel` that overtakes its car's first order gets `unknown-car`, and the car is then ordered and gets parts. Likewise a late copy of a refused release takes effect, and so does a change whose withdrawal overtook its lines. The office has to wait for each `ok` before it sends what depends on it.
5. **A later change can take away half of a linked one.** With a seat and its plug in one change, a second that retires just the plug's lines is accepted, and the car starts with the seat alone. Is that "half of a linked engineering change"?
6. **A log that's cut short after a kill loses confirmed writes.** With the last 150 bytes of its records cut off data/state.1, the server started under `DATA_THERE=1`, and two cancelled cars got parts. It logged only that it had removed an incomplete line. After a clean stop, it refuses the same damage with exit code 4. This is the store's way, and takes damage beyond a power cut. README.md says nothing of backups.
7. **Many stopped cars slow down the good ones.** With 250,000 lines and 100 stations each asking about a stopped car of its own, a good car took 9 to 30 s to start, with up to two `error unavailable`s. With 16,000 lines and 400 such stations it took 4 s. Corrections weren't held up. Is that good enough for rule 8?
8. **Released lines are never freed.** At 250,000, every new line gets `error full`, even one that would mend a stopped car, and ending an old change makes no room.
9. **Versions never begin again.** A reused number's `order 104 1` gets `error stale 2` (NOTES.md, question 2). A `cancel` with the highest version, 9223372036854775807, blocks its number for good.

## 2027-01-07, second review, at 1e411c7
One more bug, which keeps new cars from starting while it lasts. It needs a large rule book. I saw no wrong answer and no lost data. The code hasn't changed since the review above, and I didn't repeat its cases.

### What I tried
All of it was on the built server.
- Floods of requests about cars that have *started*, with the memory that README.md says to give. That found the bug.
- About 250,000 lines in other shapes: 123,000 stations, one position, a position for each line, and 120,000 changes that each retire the one before. An `ask` took 0.7 s at most.
- 600,000 cars ordered, and all but 60 started, in 100 MB. Each got its part, `check` counted just the 60, and memory stayed under 50 MB.
- Data from the build before `cancel`. It gave the same parts, and the old build then refused the new data.
- A disk that refuses writes and then recovers, and 48 flipped bits in the data's files, one at a time. Each request got the right answer or `error unavailable`, or the server refused to start.
- 6,000 random conditions, many with stray characters, against a parser of my own, over IPv6. It agreed on which to accept, what they mean and how they're quoted. The deepest conditions survived restarts.
- A pause of 15 s and a SIGTERM while busy, and trying and withdrawing the largest draft with the longest conditions.

### Bug: previews or asks about started cars keep a new car from starting
**Input.** This is the table's first row.
1. Start the server with `STET_MEMORY=260M`, which is the "twice that much memory" that README.md asks for.
2. Give each of stations `s0` to `s39` 25 required positions. Each position has 249 rules, `fit Pk 1 45Nm when Vk and LHD and not SPORT` for k from 0 to 248. That's 250,000 lines, and the server then takes 127 MB. Release them from car 1, as three changes.
3. Order cars 1 to 999 with `LHD V1`, and start cars 1 to 10.
4. Keep 200 requests `preview CAR sN` open, going round cars 1 to 10 and the stations. Send a new one when one is answered, and resend the same datagram after 2 s without a reply.
5. After 3 s, send `order 103 2 LHD V2`, `ask 203 s0` and `ask 1 s0`. Resend each once a second until it's answered.

**Right answer.** `ok`, `fit` and `fit`, each in about a second or less. NOTES.md's rule 11 says that no amount of looking ahead keeps a car from starting, or a correction out, and README.md allows the office 200 previews. With previews of *waiting* cars in step 4, all three were answered within 0.8 s, in each row that has previews.

**What it did.** Car 203's station got no reply, not even `error unavailable`, in the 40 s that I waited. A second car fared the same. The log had `task stopped: Memory`. Cars started again once the flood had ended. Each time below is the worse of two tries, and "none" means no reply in 40 s. Every plant has about 250,000 lines, in equal shares.

| Stations | Memory | Kept open, about started cars | `order` | New car's `ask` | Started car's `ask` |
|-|-|-|-|-|-|
| 40 | 260 MB | 200 previews | at once | none | 22 s |
| 40 | 260 MB | 160 asks, 4 for each station | at once | none | 0.7 s |
| 10 | 260 MB | 64 previews | at once | 28 s | 6 s |
| 1 | 780 MB, README.md's "six times" | 200 previews | at once | none | none |
| 400, with the longest conditions | 4 GB, README.md's "twice" | 1,600 asks, about 4 for each station | 0.8 s | none | none |
| 10 | not limited, but a hard `ulimit -n 1024` | 600 previews | 39 s | 40 s | none |

So more memory isn't enough: in the last row the server grew to 2.7 GB, no task was stopped, and the correction was kept out too. The plants of 10 stations have 50 positions with 499 rules each, and that of one station has 50 with 4,990. That of 400 is `slow/full_plant.py worst`'s.

It didn't show with 400 stations and short conditions, or with 16,000 lines at 40 stations, even with 1,000 previews open. Nor did it with one `ask` open for each of the 40 stations.

### For the owner to decide
I saw each of these. The numbers go on from the list above.

10. **A mistyped station can drop half of a linked change, without a stop.** A change has a new seat at `seats`, and a new required plug and its rule at `Wiring`, where the station calls itself `wiring`. `check` lists nothing, the car starts with the new seat, and `ask 1 wiring` gets `fit` with no plug. Should stations be declared, or a line that names a new one be refused?
11. **With option codes that are numbers, a forgotten VERSION goes unnoticed.** `order 2 873 LHD` gets `ok`, as version 873 of a car without option 873. The correction, `order 2 1 873 LHD`, then gets `error stale 873`.
12. **A damaged file of cars isn't noticed at startup.** With one bit flipped in the larger data/store/*.table, the server started, and some requests about cars then got `error unavailable`. README.md says to send such a request again, which can't mend the file. This is the store's way, and like item 6 it calls for a word on backups.
