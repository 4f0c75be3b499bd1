// The replies and the errors that several routes share.
import error
import json { Json }
import ./drawing { Wall }
import ./geometry { Rect }
import ./history { Entry }

pub fn off_the_wall() -> error.Error {
  error.bad_request("That isn't all on the wall.", code: "off_the_wall")
}

pub fn too_intricate() -> error.Error {
  error.new(422, "That area is in too many pieces. Try a smaller one.", code: "too_intricate")
}

pub fn picture_path(site: Str, wall: Str, number: Int) -> Text {
  "/sites/{site}/walls/{wall}/pictures/{number}"
}

pub type Kind = picture | rework | cover | reopening | rejection | signoff

// `layers` are those that it showed, changed, hid, exposed or judged.
pub data EntryReply is Json {
  number: Int,
  kind: Kind,
  area: Rect,
  layers: List<Text>,
  at: Moment,
  recorded_at: Moment,
  by: Text,
  note: Text?,
  waiver: Text? = none,
  download: Text? = none,
  picture: Int? = none,
  reason: Text? = none,
  seen: Int? = none,
}

// The fields that every kind of entry has.
fn common_fields(entry: Entry, kind: Kind, take layers: List<Text>) -> EntryReply {
  Entry { number, area, at, recorded_at, by, note, .. } = entry
  EntryReply { number, kind, area, layers, at, recorded_at, by, note }
}

pub fn entry_reply(site: Str, wall_id: Str, wall: Wall, entry: Entry) -> EntryReply {
  names = wall.layers.map<Text>(layer => layer.name)
  match entry.event {
    :pictured(layer) => EntryReply {
      ..common_fields(entry, :picture, [names[layer]]),
      download: picture_path(site, wall_id, entry.number),
    }
    :reworked(layers) => common_fields(entry, :rework, layers.map(layer => names[layer]))
    :covered(cover) => EntryReply {
      ..common_fields(entry, :cover, names[..cover.depth]),
      waiver: cover.waiver,
    }
    :reopened(deepest) => common_fields(entry, :reopening, names[deepest..])
    :rejected(rejection) => EntryReply {
      ..common_fields(entry, :rejection, [names[rejection.layer]]),
      picture: rejection.picture,
      reason: rejection.reason,
    }
    :signed_off(signoff) => EntryReply {
      ..common_fields(entry, :signoff, signoff.layers.map(layer => names[layer])),
      seen: signoff.seen,
    }
  }
}
