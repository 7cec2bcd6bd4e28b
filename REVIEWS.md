# Reviews

Findings 6, 10, 12 and 13 have since been mended. The owner chose to leave the others as they are.

## 2027-01-09, at 4abe9ff

**No bug found.** I read all of the program's code, and tried these on the built server:

- Changing a fire's size with bad numbers, odd JSON, each wrong role and a repeated key across a
  restart, and 200 races of a lowering against a claim. Also odd names, text and page cursors.
- About 50,000 random steps on 126 small boards, with bursts of 16 callers and restarts. After each
  step or burst I checked totals, minimum cover, cover jobs, waiting claims, reach and early widening.
- Twenty minutes on the real clock: widening on time, an overdue engine, and catching up after an
  outage. I didn't try the 16-hour shift or a full 8-hour rest.
- A kill during writes, data saved by the first release (48ffb37), and README.md's example.
- The largest map, with 40-letter names, 200 fires and up to 31,500 cover jobs. The slowest change took
  0.43 s, when a closed road moved 100 jobs.

### For the owner to decide
README.md or NOTES.md allows each of these, so none is a bug. I saw each happen, and each could hurt
someone. The cases use the board of the ticket on changing a fire's size, and the worst come first.

1. **A late report can make a broken engine count as cover.** Crag-1 reports arriving at crag and then
   goes out of service. A second copy of the arrival, with no `Idempotency-Key`, puts it back
   `at_station`. A key doesn't help if the first copy was refused. Likewise, a late `turn-back` takes
   an engine off its next job. Should a report name its trip?
2. **A fire can be `filled` with no engine there or coming.** Crag claims both of a fire's two places,
   and its commander releases both on the way. It stays `filled`, and off the unfilled list, until
   someone raises its number. Should a release before arrival reopen the place, as turning back does?
3. **A fire that turns out smaller can't be lowered below what was sent.** With two engines claimed,
   lowering it to 1 gets 409 `below_filled`, even after one is released. This is the open question in
   NOTES.md. The refusal does keep SPEC.md's rule on totals.
4. **Lowering a fire and raising it again puts off its widening.** A fire for 3 with 1 filled was due
   to widen in a minute. Changed to 1 and at once back to 3, it waited ten more. Should a fire that
   was filled only by lowering get its old time back?
5. **A fire can lose a station while it's filled.** A fire at crag is open to `neighbors`, which takes
   in bay. It's lowered until it's filled, the road from crag to bay closes, and it's raised again.
   If another neighbor can help, bay gets `not_in_reach` until the next widening, though it could drive
   round. A fire that had stayed open would have kept bay.
6. **An engine at a closed `life` fire isn't offered to another `life` fire.** It's still judged by the
   closed fire's priority, so it's left off the divertible list until someone releases it.
7. **A resting crew is cover.** The valley wasn't listed as thin, and had no open cover job, though an
   engine that it needed for its minimum was stood down for a week.
8. **An officer can empty an area with no override on record.** They set the ridge's minimum to 0, crag
   claims all three engines, and they set it back to 1. `GET /overrides` is empty. Should lowering a
   minimum be listed there?
9. **Two limits that few boards will meet.** When a closed road cut off 150 cover jobs, 50 stayed where
   no engine could get to them, until a later change to the map. With 100,000 open requests, moving an
   area got 422 `over_cpu`.

## 2027-01-09, again, at 1a797c4

**No bug found.** I read the program's code, and tried what the review above didn't. This was all on
the built server, with its wall clock moved from outside where hours or days had to pass.

- The 16-hour shift within a minute of its edge, the 8-hour rest, a key that's a day old, a session
  that's 30 days old, and a clock that's set back.
- About 28,000 random steps on 70 small boards, with skips of up to 9 hours and restarts. I checked rests,
  refused diversions, where cover jobs go, and the release, divertible, overdue, unfilled and stations'
  lists, in pages as small as one. The one mismatch was my checker's, over a rest of 6 ms.
- Accounts: odd names, removing and demoting people, a changed password, and an ADMIN_NAME that's taken.
- Data from three earlier releases (5a93238, 7ce2bd8 and af5c7cd) with engines out and a claim waiting,
  and going back to each. Also a second server on the same data, a linked folder, one replaced while in
  use, and a journal that's damaged, missing or cut short. That last starts from what's left, and says
  so only in the log.
- On the largest map, an outage with many cover jobs open, and the heaviest change that I could build.

### For the owner to decide
These are in addition to the nine above. An owner could have wanted each, or it takes a broken clock or
a board that nobody is likely to have, so I call none a bug. I saw each happen. The board is the same,
and the worst come first.

10. **The release order can take an engine from a `life` fire before one that has nothing to do.** Crag-1
    is at a `life` fire that still lacks two engines. Bay-1 set out a minute later, for a `wildland` fire
    that's now closed. The order is crag-1, then bay-1. Should engines at closed fires come first?
11. **An engine on its way home is never overdue, and the release order counts on it.** The valley is
    empty, so pine-1 is first, as `home_is_thin`. Registering pine-3, which never reports, drops pine-1
    behind bay-1, though the valley is still listed as thin with nothing on the way. NOTES.md says "as
    many engines as their home area lacks", and not that returning ones are taken off. A released engine
    that had been silent for three days wasn't on the overdue list either.
12. **Declining doesn't withdraw a station's waiting claim.** Pine claims both of its engines, which
    waits, and then declines. An officer can still override, and both are sent, with pine in `declined_by`.
13. **A station with no chief counts as help.** Crag's chief is removed, and a `life` fire is posted near
    crag. It's kept to `area` for ten minutes, where nobody can claim, and pine gets `not_in_reach`.
14. **Only a diversion is held to the 16-hour shift.** With a 17-hour road from crag to bay, crag's claim
    for a fire there is accepted. Crag-2 drives the same road on a cover job, gets no rest, and is sent
    to the fire as it arrives, with its time away at nothing.
15. **Closing a road doesn't flag the engines that it cuts off.** Crag-1 sets out for a `life` fire at
    bay, and the only road closes. Unless the crew turns back, the fire is `filled`, and neither it nor
    the engine is on the unfilled or overdue list for 50 minutes.
16. **A fire that's posted while the clock is fast waits out the error.** With the clock a day ahead and
    then put right, a fire with help in its area was still at `area` 22 minutes later, and due to widen
    the next day. A restart didn't mend it. Fires posted afterward widened on time, and were listed first.
17. **After an outage, fires catch up behind older cover jobs.** On the largest map with 4,990 jobs open,
    a `life` fire that was over 30 minutes old stayed at `area` for 33 s after the restart, and its
    district's claim got `not_in_reach`. With 49,900 jobs it was over 4 minutes.
18. **The heaviest change is at the CPU limit, and not at under half of it.** On the largest map, with
    5,000 resting crews spread over its stations and 200 fires open, one breakdown that moved 100 cover
    jobs used 0.8 to 1.0 s of CPU. A change gets 1 s. It was never refused here, but on a slower machine
    it could get 422 `over_cpu`, and the broken engine would stay as cover.
