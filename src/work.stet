// The routes that record work on a wall, and list what's been recorded.
import error
import json { Json }
import server/http { Request, Response, SignedIn }
import server/verbs { Verbs }
import ./access
import ./drawing { Name, Wall }
import ./geometry { Rect }
import ./history { Cover, Note }
import ./paging { Wanted }
import ./posting { post_entry }
import ./recording { NewEntry, record_work }
import ./replies { EntryReply, entry_reply }
import ./requests { LayerNames, depth_beneath, layer_named, layers_named, refuse_far_ahead }
import ./state { database }

const max_days_late = 30

pub fn add_routes(edit router: http.Router<Text>) {
  router.write("POST /sites/:site/walls/:wall/covers", add_cover)
  router.write("POST /sites/:site/walls/:wall/reopenings", add_reopening)
  router.write("POST /sites/:site/walls/:wall/reworks", add_rework)
  router.read("GET /sites/:site/walls/:wall/history", list)
}

data NewCover is Json { area: Rect, beneath: Name?, waiver: Note?, at: Moment??, note: Note? }

fn NewCover.entry_on(self, wall: Wall) -> NewEntry {
  claim if succeeds {
    result.area == @area
      and result.event is :covered(made)
      and made.waiver == @waiver
      and made.depth <= wall.layers.size
      and wall.layers.get(made.depth)?.name == @beneath
  }

  cover = Cover { depth: depth_beneath(wall, @beneath), waiver: @waiver }
  NewEntry { area: @area, event: :covered(cover), note: @note }
}

fn add_cover(
  caller: SignedIn<Text>,
  request: Request,
  site: Str,
  wall: Str,
  new: NewCover,
) -> Response {
  post_work(caller, request, site, wall, new.at, drawing => new.entry_on(drawing))
}

data NewReopening is Json { area: Rect, down_to: Name?, at: Moment??, note: Note? }

fn NewReopening.entry_on(self, wall: Wall) -> NewEntry {
  claim if succeeds {
    result.area == @area
      and result.event is :reopened(layer)
      and if @down_to is none { layer == 0 } else { wall.layers.get(layer)?.name == @down_to }
  }

  deepest = if @down_to is some(name) { layer_named(wall, "down_to", name) } else { 0 }
  NewEntry { area: @area, event: :reopened(deepest), note: @note }
}

fn add_reopening(
  caller: SignedIn<Text>,
  request: Request,
  site: Str,
  wall: Str,
  new: NewReopening,
) -> Response {
  post_work(caller, request, site, wall, new.at, drawing => new.entry_on(drawing))
}

data NewRework is Json { area: Rect, layers: LayerNames?, at: Moment??, note: Note? }

fn NewRework.entry_on(self, wall: Wall) -> NewEntry {
  claim if succeeds {
    result.area == @area
      and result.event is :reworked(changed)
      and every index, layer in wall.layers {
        changed.has(index) == if @layers is some(named) { named.has(layer.name) } else { true }
      }
  }

  NewEntry { area: @area, event: :reworked(layers_named(wall, @layers)), note: @note }
}

fn add_rework(
  caller: SignedIn<Text>,
  request: Request,
  site: Str,
  wall: Str,
  new: NewRework,
) -> Response {
  post_work(caller, request, site, wall, new.at, drawing => new.entry_on(drawing))
}

// A null is refused, as from a script that found no time. If it counted as left out, old work would
// be dated today.
fn stated_time(sent: Moment??, now: Moment) -> Moment? {
  claim succeeds == (sent is none or (sent is some(some(at)) and now - 30 * 24h <= at <= now + 5m))
  claim if succeeds { result == (sent else none) }

  at = error.check_field("at", sent else return none, "can't be blank")
  refuse_far_ahead("at", at, now)
  if at < now - max_days_late * 24h {
    fail error.with_field(error.bad_request("can't be more than 30 days ago"), "at")
  }

  at
}

fn post_work(
  caller: SignedIn<Text>,
  request: Request,
  site: Str,
  wall: Str,
  at: Moment??,
  describe: pure fn(Wall) -> NewEntry fails error.Error,
) -> Response {
  post_entry(caller, request, site, wall, :record, (state, tx, _, drawing) => {
    record_work(edit state, tx, site, wall, describe(drawing), stated_time(at, tx.now))
  })
}

data HistoryReply is Json { entries: List<EntryReply>, next: Text? }

fn list(
  caller: SignedIn<Text>,
  request: Request,
  site: Str,
  wall: Str,
  wanted: Wanted,
) -> HistoryReply {
  database.read(request, state => {
    viewer = access.enter(state, caller, site, :look)
    drawing = viewer.wall(state, wall)
    rows = state.entries.all().under((viewer.site(), wall))
    page = rows.page(
      wanted.from,
      wanted.limit,
      (_, stored) => entry_reply(site, wall, drawing, viewer.open(stored)),
    )
    HistoryReply { entries: page.items, next: page.next }
  })
}
