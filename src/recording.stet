// The one way that an entry is added to a wall's history.
import error
import server/private_rows { Private }
import server/saved_state { Tx }
import ./access { Viewer }
import ./admission { Refusal }
import ./geometry { Rect }
import ./history { Entry, Event, Note, time_after }
import ./regions { TooIntricate }
import ./replies
import ./state { State }

pub data NewEntry { area: Rect, event: Event, note: Note?, taken_at: Moment? = none }

pub fn record(edit state: State, tx: Tx, viewer: Viewer, wall_id: Str, new: NewEntry) -> Entry {
  wall = viewer.wall(state, wall_id)
  past = viewer.history(state, wall_id)
  entry = Entry {
    number: past.size + 1,
    area: new.area,
    event: new.event,
    at: new.taken_at else time_after(past, tx.now),
    recorded_at: tx.now,
    by: error.found(tx.members.get(tx.user_id)).name,
    note: new.note,
  }

  refusal = admission.refusal(wall, past, entry) catch TooIntricate(_) {
    fail replies.too_intricate()
  }

  if refusal is some(reason) { fail error_for(reason) }
  state.entries.insert((viewer.site(), wall_id, entry.number), Private(viewer.site(), entry))
  entry
}

fn error_for(refusal: Refusal) -> error.Error {
  match refusal {
    :off_the_wall => replies.off_the_wall()
    :under_cover => error.conflict(
      "Some of that area was covered when the picture was taken.",
      code: "under_cover",
    )
    :not_ready => error.conflict(
      "A required layer lacks a picture. This area's survey shows where.",
      code: "not_ready",
    )
  }
}
