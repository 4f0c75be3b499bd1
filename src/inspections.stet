// The routes that judge a wall's pictures. They record no work, and are dated on arrival.
import error
import json { Json }
import server/http { Request, Response, SignedIn }
import server/verbs { Verbs }
import ./drawing { Wall }
import ./geometry { Rect }
import ./history { Entry, Note, Rejection, Signoff }
import ./posting { post_entry }
import ./recording { NewEntry, record_inspection }
import ./requests { LayerNames, layers_named }

pub fn add_routes(edit router: http.Router<Text>) {
  router.write("POST /sites/:site/walls/:wall/rejections", add_rejection)
  router.write("POST /sites/:site/walls/:wall/signoffs", add_signoff)
}

data NewRejection is Json { picture: Int, reason: Note, area: Rect? }

// `named` is the wall's entry with the number that was sent, if it has one.
fn NewRejection.entry_for(self, named: Entry?) -> NewEntry {
  claim succeeds == (named is some(entry) and entry.event is :pictured(_))
  claim if succeeds and named is some(entry) {
    result.area == (@area else entry.area)
      and result.event is :rejected(made)
      and made.picture == @picture
      and made.reason == @reason
      and entry.event == :pictured(made.layer)
  }

  picture = named else fail no_such_picture()
  :pictured(layer) = picture.event else fail no_such_picture()
  rejection = Rejection { picture: @picture, layer, reason: @reason }
  NewEntry { area: @area else picture.area, event: :rejected(rejection), note: none }
}

fn no_such_picture() -> error.Error {
  error.with_field(error.bad_request("isn't one of this wall's pictures"), "picture")
}

fn add_rejection(
  caller: SignedIn<Text>,
  request: Request,
  site: Str,
  wall: Str,
  new: NewRejection,
) -> Response {
  post_entry(caller, request, site, wall, :reject, (state, tx, viewer, _) => {
    rejection = new.entry_for(viewer.entry(state, wall, new.picture))
    record_inspection(edit state, tx, site, wall, rejection)
  })
}

data NewSignoff is Json { area: Rect, layers: LayerNames, seen: Int, note: Note? }

fn NewSignoff.entry_on(self, wall: Wall) -> NewEntry {
  claim if succeeds {
    result.area == @area
      and result.event is :signed_off(made)
      and made.seen == @seen
      and every index, layer in wall.layers { made.layers.has(index) == @layers.has(layer.name) }
  }

  signoff = Signoff { layers: layers_named(wall, @layers), seen: @seen }
  NewEntry { area: @area, event: :signed_off(signoff), note: @note }
}

fn add_signoff(
  caller: SignedIn<Text>,
  request: Request,
  site: Str,
  wall: Str,
  new: NewSignoff,
) -> Response {
  post_entry(caller, request, site, wall, :sign_off, (state, tx, _, drawing) => {
    record_inspection(edit state, tx, site, wall, new.entry_on(drawing))
  })
}
