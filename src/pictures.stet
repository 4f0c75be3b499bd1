// The routes that upload pictures, find those of a spot, and download them.
import json { Json }
import server/attachments
import server/http { Created, Reply, Request, SignedIn }
import server/rules
import server/verbs { Verbs }
import ./access { Viewer }
import ./drawing { Name, Wall }
import ./geometry { Length, Offset, Rect, Spot }
import ./history { Entry, Note, is_full, time_after }
import ./recording { Upload, record_picture }
import ./replies { entry_reply, off_the_wall, picture_path }
import ./requests { layer_named, measured, refuse_far_ahead, refuse_unknown_names }
import ./spots { Sighting, behind, lists_pictures }
import ./state { database, Picture, State }

const max_picture_bytes = 50 << 20

pub const quota = attachments.Options {
  max_bytes_per_owner: 100 << 30,
  max_files_per_owner: 1_000_000,
}

pub fn add_routes(edit router: http.Router<Text>) {
  // A site's connection can be very slow.
  router.with(
    http.Options { max_body: max_picture_bytes, stream_body: true, time_limit: 1h },
    group => {
      group.write_stream("POST /sites/:site/walls/:wall/pictures", upload)
    },
  )

  router.read("GET /sites/:site/walls/:wall/behind", look_behind)
  router.stream("GET /sites/:site/walls/:wall/pictures/:number", send)
}

data Tags is http.Query {
  layer: Name,
  x: Offset,
  y: Offset,
  width: Length,
  height: Length,
  taken_at: Moment,
  note: Note?,
}

// `now` is the start of the upload.
fn Tags.upload_to(self, wall: Wall, past: [Entry], now: Moment) -> Upload {
  claim if succeeds {
    (result.area.x, result.area.y, result.area.width, result.area.height)
        == (@x, @y, @width, @height)
      and wall.layers.get(result.layer)?.name == @layer
      and result.entries_at_start == past.size
  }

  // Only its sender knows when a picture was taken. Any later time could make it outlive a rework.
  claim if succeeds {
    start = time_after(past, now)
    @taken_at <= start + 5m and result.taken_at == min(@taken_at, start)
  }

  area = measured(wall, @x, @y, @width, @height)
  layer = layer_named(wall, "layer", @layer)

  // A picture is no newer than the start of its upload. One dated later would outlive a rework that
  // it doesn't show.
  began = time_after(past, now)
  refuse_far_ahead("taken_at", @taken_at, began)
  Upload { area, layer, note: @note, taken_at: min(@taken_at, began), entries_at_start: past.size }
}

fn upload(
  caller: SignedIn<Text>,
  edit out: http.Stream,
  request: Request,
  site: Str,
  wall: Str,
  query: http.Later<Tags>,
) {
  refuse_unknown_names(request, ["layer", "x", "y", "width", "height", "taken_at", "note"])
  tags = query.read()  // This comes second, so that a misspelled name is reported as one.
  now = Clock.now()
  new = database.read(request, state => {
    viewer = access.enter(state, caller, site, :record)
    tags.upload_to(viewer.wall(state, wall), viewer.history(state, wall), now)
  })

  attachments.receive_only(
    [:jpeg, :png, :webp],
    request,
    rules.caller(caller),
    database.upload_folder(),
    max_picture_bytes,
    edit out,
    database,
    (state, tx) => access.enter_to_write(state, tx, site, :record).site(),
    (state, tx, file, file_type) => {
      viewer = access.enter_to_write(state, tx, site, :record)
      picture = Picture { file, media_type: file_type.media_type }
      entry = record_picture(edit state, tx, site, wall, new, picture)
      Created(entry_reply(site, wall, viewer.wall(state, wall), entry)).respond()
    },
  )
}

data Where is http.Query { x: Offset, y: Offset }

data PictureReply is Json {
  download: Text,
  current: Bool,
  signed_off: Bool,
  rejected: Text?,
  area: Rect,
  taken_at: Moment,
  by: Text,
  note: Text?,
}

data StratumReply is Json { name: Text, pictures: List<PictureReply> }
data BehindReply is Json { layers: List<StratumReply>, history_full: Bool }

spec fn StratumReply.describes(
  self,
  site: Str,
  wall: Str,
  past: [Entry],
  layer: Int,
  spot: Spot,
) -> Bool {
  opaque
  any sightings: List<Sighting> {
    lists_pictures(sightings, past, layer, spot)
      and @pictures.size == sightings.size
      and every i, picture in @pictures {
        past.get(sightings[i].index) is some(entry)
          and picture.current == sightings[i].is_current
          and picture.signed_off == sightings[i].is_signed_off
          and picture.rejected == sightings[i].rejected
          and picture.download == "/sites/{site}/walls/{wall}/pictures/{entry.number}"
          and (picture.area, picture.taken_at) == (entry.area, entry.at)
      }
  }
}

fn picture_reply(site: Str, wall: Str, entry: Entry, sighting: Sighting) -> PictureReply {
  Entry { number, area, at: taken_at, by, note, .. } = entry
  Sighting { is_current: current, is_signed_off: signed_off, rejected, .. } = sighting
  PictureReply {
    download: picture_path(site, wall, number),
    current,
    signed_off,
    rejected,
    area,
    taken_at,
    by,
    note,
  }
}

fn stack_at(state: State, viewer: Viewer, id: Str, spot: Spot) -> BehindReply {
  // Every spot of a saved wall gets an answer.
  claim succeeds == (state.saved_wall(viewer.site(), id) is some(saved) and saved.face().has(spot))
  claim if succeeds and state.saved_wall(viewer.site(), id) is some(saved) {
    result.layers.size == saved.layers.size and any history: List<Entry> {
      state.has_history(viewer.site(), id, history)
        and result.history_full == (history.size >= 2_200)
        and every depth, stratum in result.layers {
          layer = saved.layers.size - 1 - depth
          stratum.name == saved.layers[layer].name
            and stratum.describes(viewer.site(), id, history, layer, spot)
        }
    }
  }

  (wall, past) = (viewer.wall(state, id), viewer.history(state, id))
  if not wall.face().has(spot) { fail off_the_wall() }
  var layers = List<StratumReply>()
  for stratum in behind(past, wall.layers.size, spot) {
    pictures = stratum.pictures.map(
      sighting => picture_reply(viewer.site(), id, past[sighting.index], sighting)
    )
    reply = StratumReply { name: wall.layers[stratum.layer].name, pictures }
    prove reply.describes(viewer.site(), id, past, stratum.layer, spot)
    layers.push(reply)
  }

  BehindReply { layers, history_full: is_full(past) }
}

fn look_behind(
  caller: SignedIn<Text>,
  request: Request,
  site: Str,
  wall: Str,
  at: Where,
) -> BehindReply {
  database.read(request, state => {
    stack_at(state, access.enter(state, caller, site, :look), wall, Spot { x: at.x, y: at.y })
  })
}

fn send(
  caller: SignedIn<Text>,
  edit out: http.Stream,
  request: Request,
  site: Str,
  wall: Str,
  number: Int,
) {
  picture = database.read(request, state => {
    access.enter(state, caller, site, :look).picture(state, wall, number)
  })

  name = "picture-{number}.{picture.media_type.trim_prefix("image/")}"
  attachments.send(
    request,
    database.upload_folder(),
    picture.file,
    picture.media_type,
    name,
    edit out,
  )
}
