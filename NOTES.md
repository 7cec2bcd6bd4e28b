# Notes

## Open questions
SPEC.md doesn't settle these. Each line says what the board does until the owner decides.

- **Does an engine whose crew is resting count as cover?** It does, since it's at its station. It
  can't be claimed.
- **Does an emptied station get a cover job if its area still has its minimum?** It doesn't. Filling
  it could empty another station, and so on without end.
- **What are the crew rest limits?** After a fire, a crew rests for half of the time that it was away,
  and for 8 hours at most. After 16 hours away, it's first in the release order.
- **How fast does a request widen?** By one ring every 10 minutes.

## Rules that must always hold
1. No claim leaves my area below its minimum cover, unless a duty officer's override is on record.
2. An engine counts as cover only where it has reported arriving.
3. Accepted claims never add up to more engines than I asked for.
4. No engine is promised to two places at once.
5. Nobody is sent a crew that's still resting, or an engine that can't get there in time.
6. An area that's short of cover has a cover job for each engine that it lacks.
7. A request that isn't filled keeps widening, until every station has been asked.
