// The routes for a site's walls.
import error
import json { Json }
import server/http { Created, Reply, Request, Response, SignedIn }
import server/jobs
import server/private_rows { Private }
import server/verbs { Verbs }
import ./access
import ./corrections { Correction, correct_wall, discard_corrections }
import ./drawing { Layer, Layers, Name, Wall }
import ./geometry { Length }
import ./paging { Wanted }
import ./retries { write_to_site }
import ./state { database, SavedCorrection }

pub fn add_routes(edit router: http.Router<Text>) {
  router.write("POST /sites/:site/walls", create)
  router.read("GET /sites/:site/walls", list)
  router.read("GET /sites/:site/walls/:wall", show)
  router.write("PATCH /sites/:site/walls/:wall", correct)
  router.write("DELETE /sites/:site/walls/:wall", remove)
  router.read("GET /sites/:site/walls/:wall/corrections", list_corrections)
  router.background(
    () => jobs.when_due(
      database,
      state => state.removed_walls.times(it => it.due),
      (state, tx, wall) => discard_corrections(edit state, tx, wall),
    )
  )
}

data WallReply is Json { id: Text, name: Text, width: Int, height: Int, layers: List<Layer> }

fn reply_for(id: Str, wall: Wall) -> WallReply {
  WallReply { id, name: wall.name, width: wall.width, height: wall.height, layers: wall.layers }
}

// These flags are optionals, since a field with a default can't be null.
data NewLayer is Json { name: Name, required: Bool?, inspected: Bool? }
  where required != false or inspected != true, "must be required if it's inspected"

fn NewLayer.layer(self) -> Layer {
  plain = Layer { name: @name }
  Layer {
    ..plain,
    required: @required else plain.required,
    inspected: @inspected else plain.inspected,
  }
}

data NewWall is Json { name: Name, width: Length, height: Length, layers: List<NewLayer> }

fn NewWall.wall(self) -> Wall {
  listed = Layers.of(@layers.map(it => it.layer()))
  layers = error.check_field("layers", listed, "must be 1 to 12, with different names")
  Wall { name: @name, width: @width, height: @height, layers }
}

fn create(caller: SignedIn<Text>, request: Request, site: Str, new: NewWall) -> Response {
  wall = new.wall()
  write_to_site(request, caller, site, (state, tx) => {
    viewer = access.enter_to_write(state, tx, site, :record)
    id = tx.new_id()
    state.walls.insert((viewer.site(), id), Private(viewer.site(), wall))
    Created(reply_for(id, wall)).respond()
  })
}

data WallsReply is Json { walls: List<WallReply>, next: Text? }

fn list(caller: SignedIn<Text>, request: Request, site: Str, wanted: Wanted) -> WallsReply {
  database.read(request, state => {
    viewer = access.enter(state, caller, site, :look)
    rows = state.walls.all().under(viewer.site())
    page =
      rows.page(wanted.from, wanted.limit, ((_, id), stored) => reply_for(id, viewer.open(stored)))
    WallsReply { walls: page.items, next: page.next }
  })
}

fn show(caller: SignedIn<Text>, request: Request, site: Str, wall: Str) -> WallReply {
  database.read(request, state => {
    reply_for(wall, access.enter(state, caller, site, :look).wall(state, wall))
  })
}

fn correct(
  caller: SignedIn<Text>,
  request: Request,
  site: Str,
  wall: Str,
  correction: Correction,
) -> Response {
  write_to_site(request, caller, site, (state, tx) => {
    http.json_of(200, reply_for(wall, correct_wall(edit state, tx, site, wall, correction)))
  })
}

data CorrectionReply is Json { by: Text, recorded_at: Moment, before: WallReply, after: WallReply }
data CorrectionsReply is Json { corrections: List<CorrectionReply>, next: Text? }

fn list_corrections(
  caller: SignedIn<Text>,
  request: Request,
  site: Str,
  wall: Str,
  wanted: Wanted,
) -> CorrectionsReply {
  database.read(request, state => {
    viewer = access.enter(state, caller, site, :look)
    _ = viewer.wall(state, wall)  // This fails unless there's such a wall.
    rows = state.corrections.all().under((viewer.site(), wall))
    page = rows.page(wanted.from, wanted.limit, (_, stored) => {
      SavedCorrection { by, recorded_at, before, after } = viewer.open(stored)
      CorrectionReply {
        by,
        recorded_at,
        before: reply_for(wall, before),
        after: reply_for(wall, after),
      }
    })

    CorrectionsReply { corrections: page.items, next: page.next }
  })
}

// This is for a wall that was entered wrongly, which would otherwise stay among the site's gaps.
fn remove(caller: SignedIn<Text>, request: Request, site: Str, wall: Str) -> Response {
  write_to_site(request, caller, site, (state, tx) => {
    viewer = access.enter_to_write(state, tx, site, :manage)
    _ = viewer.wall(state, wall)  // This fails unless there's such a wall.
    if state.entries.count_under((viewer.site(), wall)) > 0 {
      fail error.conflict("A wall that has a history can't be removed.", code: "has_history")
    }

    state.walls.remove((viewer.site(), wall))
    discard_corrections(edit state, tx, (viewer.site(), wall))
    http.empty(204)
  })
}
