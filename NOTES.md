# Notes

## Rules that must always hold
1. No claim leaves an area below its minimum cover, unless a duty officer's override is on record.
2. An engine counts as cover only where it has reported arriving. One that's overdue or turned back is
   cover nowhere until it does.
3. Accepted claims never add up to more engines than a request asks for, and no engine is promised to
   two places at once. So a diverted engine gives up its old place as it takes the new one.
4. Nobody is sent a crew that's still resting, or an engine that can't get there in time, even by an
   override. A crew that's back from a fire gets its rest, and only its own chief can shorten it.
5. An area that's short of cover has a cover job, open or under way, for each engine that it lacks.
6. A request that isn't filled keeps widening, until every station has been asked. It never narrows, and
   nothing puts off its widening while it stays open, not even a change to its number of engines.
7. A chief's claim comes only from a station that the request has reached, and while the request is
   open, that station stays in reach.
8. A fire doesn't wait in a ring where no chief could send it an engine, though with more than 200 open,
   some may. Widening for lack of help never goes past a ring that has help.
9. An engine goes straight from one job to another only by a duty officer's recorded order, which never
   resets its crew's time away. It never goes to a less urgent fire than its own, and to an equally
   urgent one only if its own is closed.
10. Only a fire's commander or a duty officer changes how many engines it asks for. Its place and travel
    limit never change, and a cover job is always for one engine.
11. No override accepts a claim that its station made before it declined that request.

## Other rules
**Claims**
- A claim is accepted whole or not at all. An engine that's standing in is its host's to send.
- A waiting claim holds nothing, and is checked again at its override. It lapses for good when its
  request has no room for it, as when a fire is lowered. A station may have one waiting for each
  request. It's the station's, so it outlasts its chief's role.
- A station that has declined may still claim, and that claim can be overridden. So can one that an
  earlier release left waiting through a decline, despite rule 11, since the board has no record of
  which came first.
- An engine stops being cover when its claim is accepted. It isn't cover at a fire, even in its own area.
- An engine that turns back, is diverted or goes out of service leaves its claim, and its place in the
  request reopens. One that's released still counts as filled, even on its way to a fire. So its place
  doesn't reopen, and releasing it doesn't let the fire's number go lower.
- Closing a request is final. Its engines stay until they're released.

**Changing how many engines a fire asks for**
- The first of these that applies is given, with 409: `cover_job`, `not_open` for a closed fire, and
  `below_filled` for a number below the `filled` count. Otherwise, sending the number that it already
  has gets 200 and changes nothing.
- Raising a filled fire opens it again, just as when a place reopens.

**Priority**
- A fire's engines are judged by the priority that it has now. A cover job has none, ranks below every
  fire, and gets 409 `cover_job` if someone tries to give it one.
- The unfilled list and each station's list go by priority, and then oldest first.

**Diverting**
- A returning engine may be diverted even to the fire that released it, where it takes a second place.
- Leaving out `from` for an engine on the road gets 400, as does giving it for one at a fire, or naming an
  unknown request or station. Those come before any 409.
- The first of these that applies is given, with 409: `not_away`, `cover_job`, `not_open`,
  `not_more_urgent`, `resting`, `no_route`, `too_far`, and `shift_over`, which means that the crew would
  have been away for 16 hours or more on arriving.
- The request needn't have reached the starting station, and no override is needed or recorded.
- A diversion is an accepted claim for one engine, whose `station` is the starting station. In place of
  `chief` it has `diverted_by`, `reason` and `diverted_from`, which is the fire or cover job that the
  engine left, if any.
- The list of divertible engines has those at fires first, quickest first and then by name. Those on
  the road follow by name, without minutes, and are judged as if their drive took no time. Each
  `engine` is the whole engine, as in the release order.

**Engines that haven't arrived**
- The overdue list has only engines on their way to a fire or a cover job, the earliest expected first
  and then by name. Each keeps its place, and may still report arriving.
- A duty officer may turn back any engine that's on its way, overdue or not.

**Widening**
- A request's clock stops while it's filled, and starts again from nothing if a place reopens. When it's
  due, it widens by one ring, or more if that ring has no help.
- A station can help if somebody is its chief, it hasn't declined, its area has an engine to spare, and
  one of its engines could set out now, within the travel limit. For a cover job, it has to be in another
  area.
- A station that has no chief still has its engines counted as cover, and gets cover jobs. A fire that an
  earlier release left waiting for one widens when it's due, or sooner if any change takes help away.
- A fire that loses its last help widens before the change is answered. A request that widens for lack of
  help starts its ten minutes again, and one that still has help keeps its ring and its time.
- Besides the request that it's about, a change looks at 200 fires at most, taking those that have been
  in their rings longest. Cover jobs, and fires that are filled or open to everywhere, don't count.
- Which stations a ring takes in follows the map as it is now. When the last road between two
  districts closes, their open requests that had reached their neighbors open to everywhere. When an
  area moves to another district, so do those that had reached it and had widened at all. A request
  that's filled at the time keeps its ring.
- A chief who has claimed part is still waited for, until they decline or have nothing to spare.
- A cover job widens for lack of help only when it's posted, declined or due, or its engine drops out.

**Cover**
- A new engine, or one that was out of service, is cover once it reports arriving at home. A report
  from anywhere but the engine's destination is refused.
- After a fire, a crew rests for just half of its time away, and for 8 hours at most.
- Going out of service and raising a minimum need no override, and post cover jobs. The audit log is
  the only record of a breakdown.
- Only an area that's below its minimum gets cover jobs, even if another has an empty station.
- A cover job is for one engine from another area, and has no travel limit. It closes by itself when it's
  no longer needed, and can't be closed by hand.
- A job goes to the station with the fewest engines, counting those that are coming or asked for. A
  tie goes to the one that's home to the most, and then by name. The first job to close is the one for
  the fullest station, and of several the newest.
- If closed roads divide an area, its jobs go to the stations that a spare engine could drive to, or
  failing that, any engine of another area, resting or not. When that changes, a job is closed and
  posted again. One change posts at most 100 jobs, and later changes move any that are left.
- An engine on its way home doesn't close a job until it arrives.
- Only a duty officer releases an engine that's on a cover job or standing in.
- An override that takes an engine from an area is recorded, even if the area keeps its minimum.

**Release order**
- An engine gets the first of these reasons that applies, and they're listed in this order:
  `shift_over` (away for 16 hours), `fire_closed` (at a closed fire, or on its way to one),
  `cover_not_needed` (standing in, and can be spared), `home_is_thin` (as many engines as their home area
  lacks) and `longest_away` (the rest).
- Within the first three, the longest away is first. Within the last two, engines of less urgent fires
  are first, and then the longest away. That order also picks which are `home_is_thin`. Ties go by name,
  except that engines which began to stand in at the same moment go area by area.
- A crew's time away is counted as for its rest, from when it first set out for a fire.
- What an area lacks is reduced by its engines that are listed earlier, and by those that are driving
  home or to its cover jobs. A new engine counts as driving home, and so does one that has gone silent
  on its way there, for however long.

**Records and limits**
- A place's or an engine's name has up to 40 lower-case letters, digits and hyphens.
- Areas, stations, engines, requests, claims and overrides are never deleted, and history has no
  quota. To retire an engine, take it out of service.
- Nobody can remove an administrator. A new ADMIN_NAME adds another, and the first stays.
- A removed person's name isn't used again. There's no password reset, so someone who forgets theirs
  gets a new account. The administrator chooses each first password, so people should change it.
- The board holds 1,000 areas, 1,000 stations, 5,000 roads and 5,000 engines. A minimum is at most 50,
  a request is for at most 100 engines, and someone who has 100 requests open can't post another, though
  their filled ones may still reopen.
- A road takes at most a day, a travel limit or a rest that a chief sets is at most a week, and an
  incident's name or a reason has at most 500 bytes.
