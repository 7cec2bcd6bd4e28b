# Reviews

## 2027-01-09, at 4abe9ff

**No bug found.** I read all of the program's code, and tried these on the built server:

- Changing a fire's size with bad numbers, odd JSON, each wrong role and a repeated key across a
  restart, and 200 races of a lowering against a claim. Also odd names, text and page cursors.
- About 50,000 random steps on 126 small boards, with bursts of 16 callers and restarts. After each
  step or burst I checked totals, minimum cover, cover jobs, waiting claims, reach and early widening.
- Twenty minutes on the real clock: widening on time, an overdue engine, and catching up after an
  outage. I didn't try the 16-hour shift or a full 8-hour rest.
- A kill during writes, data saved by the first release (48ffb37), and README.md's example.
- The largest map, with 40-letter names, 200 fires and up to 31,500 cover jobs. The slowest change took
  0.43 s, when a closed road moved 100 jobs.

### For the owner to decide
README.md or NOTES.md allows each of these, so none is a bug. I saw each happen, and each could hurt
someone. The cases use the board of the ticket on changing a fire's size, and the worst come first.

1. **A late report can make a broken engine count as cover.** Crag-1 reports arriving at crag and then
   goes out of service. A second copy of the arrival, with no `Idempotency-Key`, puts it back
   `at_station`. A key doesn't help if the first copy was refused. Likewise, a late `turn-back` takes
   an engine off its next job. Should a report name its trip?
2. **A fire can be `filled` with no engine there or coming.** Crag claims both of a fire's two places,
   and its commander releases both on the way. It stays `filled`, and off the unfilled list, until
   someone raises its number. Should a release before arrival reopen the place, as turning back does?
3. **A fire that turns out smaller can't be lowered below what was sent.** With two engines claimed,
   lowering it to 1 gets 409 `below_filled`, even after one is released. This is the open question in
   NOTES.md. The refusal does keep SPEC.md's rule on totals.
4. **Lowering a fire and raising it again puts off its widening.** A fire for 3 with 1 filled was due
   to widen in a minute. Changed to 1 and at once back to 3, it waited ten more. Should a fire that
   was filled only by lowering get its old time back?
5. **A fire can lose a station while it's filled.** A fire at crag is open to `neighbors`, which takes
   in bay. It's lowered until it's filled, the road from crag to bay closes, and it's raised again.
   If another neighbor can help, bay gets `not_in_reach` until the next widening, though it could drive
   round. A fire that had stayed open would have kept bay.
6. **An engine at a closed `life` fire isn't offered to another `life` fire.** It's still judged by the
   closed fire's priority, so it's left off the divertible list until someone releases it.
7. **A resting crew is cover.** The valley wasn't listed as thin, and had no open cover job, though an
   engine that it needed for its minimum was stood down for a week.
8. **An officer can empty an area with no override on record.** They set the ridge's minimum to 0, crag
   claims all three engines, and they set it back to 1. `GET /overrides` is empty. Should lowering a
   minimum be listed there?
9. **Two limits that few boards will meet.** When a closed road cut off 150 cover jobs, 50 stayed where
   no engine could get to them, until a later change to the map. With 100,000 open requests, moving an
   area got 422 `over_cpu`.
