// Requests for engines. The code calls one a need, to keep it apart from an HTTP request.
import error
import json { Json }
import server/saved_state { Tx }
import server/store
import ./claims
import ./effects
import ./engines { Destination, Post }
import ./places { Name }
import ./reach { Distance, Ring }
import ./state { State }
import ./widening

pub type EngineCount = Int where 1 <= it <= 100
pub type TravelLimit = Int where 1 <= it <= 10_080
pub type Remark = Text where not it.is_blank() and it.size <= 500, "must have 1 to 500 bytes"

// What a fire threatens. A lower rank is more urgent.
pub table Priority | rank: Int {
  life             | 0
  property         | 1
  wildland         | 2
}

pub Priority is Json

// `commander` is a member's id.
pub data Fire { incident: Remark, commander: Text, priority: Priority = :wildland }

pub type Purpose = fire(Fire) | cover

// Travel times are measured to `station`, which for a fire is the nearest one. `filled` is the
// number of engines in accepted claims.
pub data Need {
  purpose: Purpose,
  station: Name,
  area: Name,
  wanted: EngineCount,
  max_travel_minutes: TravelLimit?,
  posted_at: Moment,
  ring: Ring = :area,
  ring_since: Moment,
  declined_by: List<Name> = [],
  filled: Size = 0,
  is_closed: Bool = false,
} where filled <= wanted

pub type Progress = open | filled | closed
pub Progress is Json

pub fn Need.progress(self) -> Progress {
  if @is_closed { :closed } else if @filled == @wanted { :filled } else { :open }
}

pub fn Need.is_open(self) -> Bool { @progress() is :open }

pub fn Need.priority(self) -> Priority? {
  if @purpose is :fire(fire) { fire.priority } else { none }
}

// A cover job ranks below every fire.
pub fn Need.rank(self) -> Int { @priority()?.rank else Priority.wildland.rank + 1 }

pub fn Need.destination(self) -> Destination {
  match @purpose {
    :fire(_) => :fire
    :cover => :cover(Post { station: @station, area: @area })
  }
}

// How many more engines may be claimed.
pub fn Need.unfilled(self) -> Int {
  if @is_closed { 0 } else { @wanted - @filled }
}

pub fn Need.has_reached(self, distance: Distance) -> Bool { distance.ring.rank <= @ring.rank }

pub const time_per_ring = 10m

pub fn Need.widens_at(self) -> Moment? {
  claim (result is none) == (@is_closed or @filled == @wanted or @ring is :everywhere)
  claim if result is some(due) { due == @ring_since + 10m }

  if @is_open() and @ring is not :everywhere { @ring_since + time_per_ring } else { none }
}

// These have only the needs that are open.
pub data NeedIndexes {
  urgency: store.Index<(Int, Moment)>,  // by rank, and then the oldest first
  open_for: store.Index<Text>,
  cover_area: store.Index<Text>,
  cover_station: store.Index<Text>,
  widens: store.Due,
  fire_widens: store.Index<Moment>,  // the same, without the cover jobs
}

pub NeedIndexes is store.Indexes<Text, Need> {
  fn add_keys(edit self, _id: Text, need: Need) {
    // The background job widens whatever is in this index, at the time that's given here.
    claim every time: Moment {
      @widens.index.has(time) == ((old @widens).index.has(time) or need.widens_at() == some(time))
    }

    // The rule on cover jobs counts this key.
    claim every area: Text {
      @cover_area.has(area)
        == ((old @cover_area).has(area)
          or (need.purpose is :cover
            and need.area == area
            and not need.is_closed
            and need.filled < need.wanted))
    }

    if not need.is_open() { return }
    @urgency.add((need.rank(), need.posted_at))
    @widens.add(need.widens_at())
    match need.purpose {
      :fire(fire) => {
        @open_for.add(fire.commander)
        if need.widens_at() is some(due) { @fire_widens.add(due) }
      }
      :cover => {
        @cover_area.add(need.area)
        @cover_station.add(need.station)
      }
    }
  }
}

// Looks up a need that a stored row names.
pub fn stored(state: State, id: Str) -> Need {
  state.needs.get(id) else panic("needs are never removed")
}

pub const max_open_per_commander = 100

pub data NewFire {
  incident: Remark,
  near: Name,
  engines: EngineCount,
  max_travel_minutes: TravelLimit?,
  priority: Priority = :wildland,
}

pub NewFire is Json

// Returns the new need's id.
pub fn post_fire(edit state: State, edit tx: Tx, new: NewFire) -> Text {
  claim if succeeds {
    state.needs.row(result) is some(need)
      and need.station == new.near
      and need.wanted == new.engines
      and need.max_travel_minutes == new.max_travel_minutes
      and need.priority() == some(new.priority)
      and need.filled == 0
  }

  area = places.known_station(state, new.near).area
  if state.needs.count_by(it => it.open_for, tx.user_id) >= max_open_per_commander {
    fail error.conflict("You have too many open requests.", code: "too_many")
  }

  id = tx.new_id()
  state.needs.insert(id, Need {
    purpose: :fire(Fire { incident: new.incident, commander: tx.user_id, priority: new.priority }),
    station: new.near,
    area,
    wanted: new.engines,
    max_travel_minutes: new.max_travel_minutes,
    posted_at: tx.now,
    ring_since: tx.now,
  })

  widening.if_nobody_can_help(edit state, tx.now, id)
  id
}

// This works on a fire that's filled or closed too, since its engines are diverted by its priority.
pub fn set_priority(edit state: State, id: Str, priority: Priority) {
  claim if succeeds { state.needs.row(id)?.priority() == some(priority) }

  need = error.found(state.needs.get(id))
  :fire(fire) =
    need.purpose else fail error.conflict("A cover job has no priority.", code: "cover_job")
  state.needs.put(id, Need { ..need, purpose: :fire(Fire { ..fire, priority }) })
}

// Changes how many engines a fire asks for in all. It sends and releases none.
pub fn resize(edit state: State, now: Moment, id: Str, wanted: EngineCount) {
  // It's refused only for a cover job, a closed fire, or a number that its claims are already over.
  claim succeeds
    == ((old state).needs.row(id) is some(was)
      and was.purpose is :fire(_)
      and not was.is_closed
      and was.filled <= wanted)

  // Only a filled fire that opens again has its ring or its clock touched.
  claim if succeeds {
    (old state).needs.row(id) is some(was)
      and state.needs.row(id) is some(need)
      and if was.filled == was.wanted and wanted > was.wanted {
        identical(need, Need { ..was, wanted, ring: need.ring, ring_since: now })
          and need.ring.rank >= was.ring.rank
      } else {
        identical(need, Need { ..was, wanted })
      }
  }

  claim state.needs.differs_only_at((old state).needs, id)
  claim identical(state.engines, (old state).engines)
  claim every other: Text { effects.has_only_lapsed(old state, state, other) }
  claim effects.places_add_up(old state, state)

  need = error.found(state.needs.get(id))
  if need.purpose is :cover {
    fail error.conflict("A cover job is always for one engine.", code: "cover_job")
  }

  if need.is_closed {
    fail error.conflict("The request is closed.", code: "not_open")
  }

  if wanted < need.filled {
    fail error.conflict("Accepted claims already add up to {need.filled}.", code: "below_filled")
  }

  if wanted == need.wanted { return }
  if need.is_open() {
    state.needs.put(id, Need { ..need, wanted })
    claims.lapse_excess(edit state, id)
  } else {
    // It was filled, so this is a raise, which opens it again.
    reopen(edit state, now, id, Need { ..need, wanted })
  }
}

// Saves a need that has gained a free place. Its clock starts again if it had stopped, and it
// widens at once if nobody in reach can help.
pub fn reopen(edit state: State, now: Moment, id: Str, take need: Need) {
  if not stored(state, id).is_open() { need.ring_since = now }
  state.needs.put(id, need)
  widening.if_nobody_can_help(edit state, now, id)
}

pub fn close_fire(edit state: State, id: Str) {
  if error.found(state.needs.get(id)).purpose is :cover {
    fail error.conflict("A cover job closes when its area has its minimum.", code: "cover_job")
  }

  close(edit state, id)
}

// Stops asking for engines. Those that were already sent stay until they're released.
pub fn close(edit state: State, id: Str) {
  var need = stored(state, id)
  need.is_closed = true
  state.needs.put(id, need)
  claims.lapse_excess(edit state, id)
}

pub fn require_open(need: Need) {
  if not need.is_open() {
    fail error.conflict("The request is {need.progress()}.", code: "not_open")
  }
}

pub fn require_reached(need: Need, distance: Distance) {
  if not need.has_reached(distance) {
    fail error.conflict("The request isn't open to your station yet.", code: "not_in_reach")
  }
}
