// The record of each time that a duty officer's override took engines from an area. The area
// needn't have fallen below its minimum, so compare a record's `cover_left` with its
// `minimum_cover`.
import error
import json { Json }
import server/saved_state { Tx }
import server/store
import ./access
import ./cover
import ./needs { Remark }
import ./places { Name }
import ./state { State }

// `officer` is a person's name. `cover_left` is the area's cover once the engines had gone, and
// `agreed_cover` is the least that the officer agreed to. Only an older record lacks that.
pub data Override {
  officer: Text,
  reason: Remark,
  at: Moment,
  claim_id: Text?,
  engines: List<Name>,
  cover_left: Int,
  minimum_cover: Int,
  agreed_cover: Size? = none,
}

pub data OverrideIndexes { at: store.Index<Moment> }

pub OverrideIndexes is store.Indexes<(Text, Text), Override> {
  fn add_keys(edit self, _key: (Text, Text), record: Override) { @at.add(record.at) }
}

// `cover_left` is the least cover that the officer agrees to. Other engines may have left since
// they looked at the board, and they mustn't sign for more than they saw.
pub data Consent { reason: Remark, cover_left: Size }
pub Consent is Json

// Call this once the engines have left the area. If it fails, the whole change is undone.
pub fn record(
  edit state: State,
  edit tx: Tx,
  area: Str,
  engines: [Name],
  claim_id: Text?,
  consent: Consent,
) {
  claim if succeeds {
    any id: Text {
      (old state).overrides.row((area, id)) is none
        and state.overrides.row((area, id)) is some(added)
        and added.agreed_cover == some(consent.cover_left)
        and added.reason == consent.reason
    }
  }

  claim if succeeds {
    state.overrides.count_in(:under(area)) > (old state).overrides.count_in(:under(area))
  }

  access.require_officer(state, tx.user_id)
  cover_left = cover.in_area(state, area)
  if cover_left < consent.cover_left {
    fail error.conflict("The area's cover would fall to {cover_left}.", code: "cover_changed")
  }

  state.overrides.insert((area, tx.new_id()), Override {
    officer: access.person(state, tx.user_id).name,
    reason: consent.reason,
    at: tx.now,
    claim_id,
    engines: copy engines,
    cover_left,
    minimum_cover: cover.minimum(state, area),
    agreed_cover: consent.cover_left,
  })
}
