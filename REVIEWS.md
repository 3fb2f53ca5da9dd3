# Reviews

## 2027-01-07, at edaa8cf
One bug, which shuts out every request while it lasts. I saw no wrong answer from an undamaged data folder.

### What I tried
All of it was on the built server.
- 184,000 random requests against a model of my own, with cancellations, up to eight tried requests, awkward names and kills. Every reply agreed.
- 2,400 races of a `cancel` against two `ask`s and a repeated order, with a kill partway. No car was both cancelled and given parts, and nothing confirmed was lost.
- 300,000 orders, most of them then cancelled and some ordered again or started. `check` was exact, before and after a kill.
- Odd conditions, the limits on numbers, tags and datagrams, strangers, and the other side's token.
- The data's files cut short or missing, and its folder linked, replaced while in use, or opened twice.
- Hundreds of stations asking about stopped cars, on plants of 16,000 and 250,000 lines.

### Bug: asks about one stopped car keep out its correction, and every other request
**Input.** Start the server after `ulimit -n 1024`, the limit that test/look_ahead_flood.py calls usual. It has to be the hard limit too: with a hard limit of 20,000, the first row below didn't show it.
1. Give each of stations `s0` to `s399` 4 required positions. Each position has 9 rules, `fit Pk 1 45Nm when Vk and LHD and not SPORT` for k from 0 to 8. That's 16,000 lines. Release them from car 1. (For 250,000 lines, use 25 positions and 24 rules.)
2. Order cars 1 to 3000 with `LHD V1`, and car 5001 with `LHD V1 SPORT`, which stops. Start car 1.
3. Have each station send `ask 5001 sN` once a second, in one of the ways below, and keep that up.
4. After 15 s, send `order 5001 2 LHD V1`, `cancel 3 2`, `ask 2 s0` and `ask 1 s0`. Repeat each once a second until it's answered.

**Right answer.** `ok`, `ok`, `fit` and `fit`, each after about one check of a car, which takes 0.02 s or 0.3 s on these plants. NOTES.md's rule 8 says that asking about a stopped car keeps out neither its correction nor other cars, and rule 11 says the same of any amount of looking ahead. No caller here has more waiting than README.md allows, except for asks that it says get `error unavailable`.

**What it did.** None of the four got any reply, not even `error unavailable`, for as long as this shows. That includes `ask 1 s0`, about a car that's already on the line.

| Lines | Who's asking | No reply for |
|-|-|-|
| 16,000 | 400 stations, with a new tag each time | 31 s |
| 250,000 | the same | 46 s |
| 250,000 | 150 stations, with a new tag each time | 26 s |
| 16,000 | 400 stations and 200 previews of other cars. Each has one request open, and resends the same datagram, as README.md says to | 15 s |
| 250,000 | the same | 46 s |
| 250,000 | the same without the previews | 0.3 s at most, which is right |

### For the owner to decide
I saw each of these. Most look deliberate, but could hurt.
1. **A late `ask` about a cancelled car starts its number's next car.** After `cancel 104 2` and `order 104 3`, a copy of an old `ask 104 w` gets the new order's parts. That order can then be neither corrected nor cancelled. A station that's still asking about the old car would fit the new one's parts to it. Should a number rest before it's reused, or `ask` name the order?
2. **One mistaken `ask` can't be undone.** After `ask 5000 s`, both `cancel 5000 2` and a release `from 101` get `error started 5000`, for good. So a customer who cancels then still has a car that gets parts. Any station can do this, in any station's name (NOTES.md, question 1).
3. **A mistyped option code gives a wrong car without a stop.** With a loom that's required `when HEATED`, `order 1 1 HEATD` passes `check`, and the car starts with no loom. Should a code that no rule names be refused, or listed?
4. **A refusal isn't final.** A `cancel` that overtakes its car's first order gets `unknown-car`, and the car is then ordered and gets parts. Likewise a late copy of a refused release takes effect, and so does a change whose withdrawal overtook its lines. The office has to wait for each `ok` before it sends what depends on it.
5. **A later change can take away half of a linked one.** With a seat and its plug in one change, a second that retires just the plug's lines is accepted, and the car starts with the seat alone. Is that "half of a linked engineering change"?
6. **A log that's cut short after a kill loses confirmed writes.** With the last 150 bytes of its records cut off data/state.1, the server started under `DATA_THERE=1`, and two cancelled cars got parts. It logged only that it had removed an incomplete line. After a clean stop, it refuses the same damage with exit code 4. This is the store's way, and takes damage beyond a power cut. README.md says nothing of backups.
7. **Many stopped cars slow down the good ones.** With 250,000 lines and 100 stations each asking about a stopped car of its own, a good car took 9 to 30 s to start, with up to two `error unavailable`s. With 16,000 lines and 400 such stations it took 4 s. Corrections weren't held up. Is that good enough for rule 8?
8. **Released lines are never freed.** At 250,000, every new line gets `error full`, even one that would mend a stopped car, and ending an old change makes no room.
9. **Versions never begin again.** A reused number's `order 104 1` gets `error stale 2` (NOTES.md, question 2). A `cancel` with the highest version, 9223372036854775807, blocks its number for good.
