// The one way that an entry is added to a wall's history.
import error
import server/private_rows { Private }
import server/saved_state { Tx }
import ./access
import ./admission { Refusal }
import ./geometry { Rect }
import ./history { Entry, Event, Note, is_work_since, time_after, time_of_picture, time_of_work }
import ./regions { TooIntricate }
import ./replies
import ./state { Picture, State }

pub data NewEntry { area: Rect, event: Event, note: Note? }

// Records a cover, a reopening or a rework. `stated` is when the crew says that it was done.
pub fn record_work(
  edit state: State,
  tx: Tx,
  site: Str,
  wall: Str,
  new: NewEntry,
  stated: Moment?,
) -> Entry {
  require new.event.is_work()
  claim if succeeds {
    identical(state.saved_entry(site, wall, result.number), some(result))
  }

  claim if succeeds {
    result.area == new.area and result.event == new.event and result.recorded_at == tx.now
  }

  claim if succeeds {
    if stated is some(at) and at < tx.now { result.at == at } else { result.at >= tx.now }
  }

  // Work that's dated on arrival is dated no later than it has to be to follow the wall's entries.
  claim if succeeds and result.at > tx.now {
    any number: Int {
      (old state).saved_entry(site, wall, number) is some(last)
        and result.at.micros() == last.at.micros() + 1
    }
  }

  record(edit state, tx, site, wall, new, past => time_of_work(past, stated, tx.now))
}

// Records a rejection or a sign-off, which is always dated on arrival.
pub fn record_inspection(edit state: State, tx: Tx, site: Str, wall: Str, new: NewEntry) -> Entry {
  require new.event is :rejected(_) | :signed_off(_)
  claim if succeeds {
    identical(state.saved_entry(site, wall, result.number), some(result))
  }

  claim if succeeds {
    result.area == new.area and result.event == new.event and result.at >= tx.now
  }

  record(edit state, tx, site, wall, new, past => time_after(past, tx.now))
}

// `entries_at_start` is how many entries the wall had when the upload began.
pub data Upload { area: Rect, layer: Size, note: Note?, taken_at: Moment, entries_at_start: Size }

pub fn record_picture(
  edit state: State,
  tx: Tx,
  site: Str,
  wall: Str,
  upload: Upload,
  take picture: Picture,
) -> Entry {
  claim if succeeds {
    identical(state.saved_entry(site, wall, result.number), some(result))
  }

  claim if succeeds {
    result.area == upload.area and result.event == :pictured(upload.layer)
  }

  // It's never dated later than it was taken, or than work that was dated during its upload.
  claim if succeeds {
    result.at <= upload.taken_at and every number: Int {
      if (old state).saved_entry(site, wall, number) is some(work)
          and is_work_since(work, upload.entries_at_start) {
        result.at < work.at
      }
    }
  }

  // Nothing else moves it, so work that arrives with its own time doesn't.
  claim if succeeds and result.at != upload.taken_at {
    any number: Int {
      (old state).saved_entry(site, wall, number) is some(work)
        and is_work_since(work, upload.entries_at_start)
        and work.at <= upload.taken_at
    }
  }

  new = NewEntry { area: upload.area, event: :pictured(upload.layer), note: upload.note }
  entry = record(edit state, tx, site, wall, new, past => {
    time_of_picture(past, upload.taken_at, upload.entries_at_start)
  })

  state.pictures.insert((site, wall, entry.number), Private(site, picture))
  entry
}

fn record(
  edit state: State,
  tx: Tx,
  site: Str,
  wall_id: Str,
  new: NewEntry,
  time_for: pure fn([Entry]) -> Moment,
) -> Entry {
  viewer = access.enter_to_write(state, tx, site, access.to_record(new.event))
  wall = viewer.wall(state, wall_id)
  past = viewer.history(state, wall_id)
  entry = Entry {
    number: state.entries.count_under((site, wall_id)) + 1,
    area: new.area,
    event: new.event,
    at: time_for(past),
    recorded_at: tx.now,
    by: error.found(tx.members.get(tx.user_id)).name,
    note: new.note,
  }

  refusal = admission.refusal(wall, past, entry) catch TooIntricate(_) {
    fail replies.too_intricate()
  }

  if refusal is some(reason) { fail error_for(reason, entry.event) }
  state.entries.insert((site, wall_id, entry.number), Private(site, entry))
  entry
}

fn error_for(refusal: Refusal, event: Event) -> error.Error {
  match refusal {
    :off_the_wall => replies.off_the_wall()
    :off_the_picture => error.with_field(error.bad_request("isn't all inside the picture"), "area")
    :no_such_entry =>
      error.with_field(error.bad_request("must be from 0 to the wall's last entry"), "seen")
    :under_cover => error.conflict(
      "Some of that area was covered when the picture was taken.",
      code: "under_cover",
    )
    :out_of_order => error.conflict(
      "What that would hide was photographed or reworked at a later time.",
      code: "out_of_order",
    )
    :not_ready if event is :signed_off(_) => error.conflict(
      "Some of that has no current picture among those that were seen.",
      code: "not_ready",
    )
    :not_ready => error.conflict(
      "A required layer lacks a picture. This area's survey shows where.",
      code: "not_ready",
    )
    :not_signed_off => error.conflict(
      "An inspected layer lacks a sign-off from before this cover. This area's survey shows what's unsigned.",
      code: "not_signed_off",
    )
    :no_room => error.conflict("This wall's history is full.")
  }
}
