// Helpers that make a history by hand.
import ./geometry { Rect }
import ./history { Entry, Event }

pub fn rect(x: Int, y: Int, width: Int, height: Int) -> Rect { Rect { x, y, width, height } }

pub fn entry(area: Rect, take event: Event, minute: Int = 0) -> Entry {
  at = Moment.epoch() + 1m * minute
  Entry { number: minute, area, event, at, recorded_at: at, by: "bo" }
}
