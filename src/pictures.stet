// The routes that upload pictures, find those of a spot, and download them.
import error
import json { Json }
import server/attachments
import server/http { Created, Reply, Request, SignedIn }
import server/rules
import server/verbs { Verbs }
import ./access
import ./drawing { Name, Wall }
import ./geometry { Length, Offset, Rect, Spot }
import ./history { Entry, Note, is_full, time_after }
import ./recording { Upload, record_picture }
import ./replies {
  entry_reply, layer_named, measured, off_the_wall, picture_path, refuse_unknown_names,
}
import ./spots { behind }
import ./state { database, Picture }

const max_picture_bytes = 50 << 20

pub const quota = attachments.Options {
  max_bytes_per_owner: 100 << 30,
  max_files_per_owner: 1_000_000,
}

pub fn add_routes(edit router: http.Router<Text>) {
  // A site's connection can be very slow.
  router.with(
    http.Options { max_body: max_picture_bytes, stream_body: true, time_limit: 1h },
    group => {
      group.write_stream("POST /sites/:site/walls/:wall/pictures", upload)
    },
  )

  router.read("GET /sites/:site/walls/:wall/behind", look_behind)
  router.stream("GET /sites/:site/walls/:wall/pictures/:number", send)
}

data Tags is http.Query {
  layer: Name,
  x: Offset,
  y: Offset,
  width: Length,
  height: Length,
  taken_at: Moment??,
  note: Note?,
}

// A blank time is refused, as from a script that found none in the file. If it counted as left out,
// an old picture would be dated today.
fn Tags.stated_time(self) -> Moment? {
  error.check_field("taken_at", @taken_at else return none, "can't be blank")
}

// `now` is the start of the upload.
fn Tags.upload_to(self, wall: Wall, past: [Entry], now: Moment) -> Upload {
  area = measured(wall, @x, @y, @width, @height)
  layer = layer_named(wall, "layer", @layer)

  // A picture is no newer than the start of its upload. One dated later would outlive a rework that
  // it doesn't show.
  began = time_after(past, now)
  taken_at = @stated_time() else began
  if taken_at > began {
    fail error.with_field(error.bad_request("can't be in the future"), "taken_at")
  }

  Upload { area, layer, note: @note, taken_at, entries_seen: past.size }
}

fn upload(
  caller: SignedIn<Text>,
  edit out: http.Stream,
  request: Request,
  site: Str,
  wall: Str,
  tags: Tags,
) {
  refuse_unknown_names(request, ["layer", "x", "y", "width", "height", "taken_at", "note"])
  now = Clock.now()
  new = database.read(request, state => {
    viewer = access.enter(state, caller, site, :record)
    tags.upload_to(viewer.wall(state, wall), viewer.history(state, wall), now)
  })

  attachments.receive_only(
    [:jpeg, :png, :webp],
    request,
    rules.caller(caller),
    database.upload_folder(),
    max_picture_bytes,
    edit out,
    database,
    (state, tx) => access.enter_to_write(state, tx, site, :record).site(),
    (state, tx, file, file_type) => {
      viewer = access.enter_to_write(state, tx, site, :record)
      picture = Picture { file, media_type: file_type.media_type }
      entry = record_picture(edit state, tx, site, wall, new, picture)
      Created(entry_reply(site, wall, viewer.wall(state, wall), entry)).respond()
    },
  )
}

data Where is http.Query { x: Offset, y: Offset }

data PictureReply is Json {
  download: Text,
  current: Bool,
  area: Rect,
  taken_at: Moment,
  by: Text,
  note: Text?,
}

data StratumReply is Json { name: Text, pictures: List<PictureReply> }
data BehindReply is Json { layers: List<StratumReply>, history_full: Bool }

fn look_behind(
  caller: SignedIn<Text>,
  request: Request,
  site: Str,
  wall: Str,
  at: Where,
) -> BehindReply {
  database.read(request, state => {
    viewer = access.enter(state, caller, site, :look)
    (drawing, past) = (viewer.wall(state, wall), viewer.history(state, wall))
    spot = Spot { x: at.x, y: at.y }
    if not drawing.face().has(spot) { fail off_the_wall() }
    layers = behind(past, drawing.layers.size, spot).map(stratum => {
      pictures = stratum.pictures.map(picture => {
        Entry { number, area, at: taken_at, by, note, .. } = past[picture.index]
        download = picture_path(site, wall, number)
        PictureReply { download, current: picture.is_current, area, taken_at, by, note }
      })

      StratumReply { name: drawing.layers[stratum.layer].name, pictures }
    })

    BehindReply { layers, history_full: is_full(past) }
  })
}

fn send(
  caller: SignedIn<Text>,
  edit out: http.Stream,
  request: Request,
  site: Str,
  wall: Str,
  number: Int,
) {
  picture = database.read(request, state => {
    access.enter(state, caller, site, :look).picture(state, wall, number)
  })

  name = "picture-{number}.{picture.media_type.trim_prefix("image/")}"
  attachments.send(
    request,
    database.upload_folder(),
    picture.file,
    picture.media_type,
    name,
    edit out,
  )
}
