// A picture is a stack of layers, each on view for a run of days.
import markup
import ../plan { Period }

pub data Layer { shown: Period, drawing: Html }

pub fn on_day(day: Size, take drawing: Html) -> Layer { between(day, day, drawing) }

pub fn between(first: Size, last: Size, take drawing: Html) -> Layer {
  Layer { shown: Period { first, last }, drawing }
}

pub fn still(layers: [Layer], day: Size) -> Html {
  var picture: Html = ""
  for layer in layers {
    if layer.shown.has(day) { picture.add(layer.drawing) }
  }

  picture
}

const frame_ms = 450

// The finished building stays on view for this many more frames before the film starts again.
const closing_frames = 6

// Plays a frame for each day. A viewer that can't animate shows the day `poster`.
pub fn animate(layers: [Layer], day_count: Size, poster: Size) -> Html {
  frames = day_count + closing_frames
  var film: Html = ""
  for layer in layers {
    end = if layer.shown.last == day_count - 1 { frames } else { layer.shown.last + 1 }
    timed: Html = "{timer(layer.shown.first, end, frames)}{layer.drawing}"
    film.add(
      if layer.shown.has(poster) { "<g>{timed}</g>\n" } else { "<g display='none'>{timed}</g>\n" }
    )
  }

  film
}

// Shows its parent from frame `start` until frame `end`. An Html template refuses any value in
// keyTimes, so this isn't escaped, and must only ever be given numbers.
fn timer(start: Int, end: Int, frames: Int) -> Html {
  markup.any_html("""
    <animate attributeName='display' values='none;inline;none' calcMode='discrete'
      keyTimes='0;{key_time(start, frames)};{key_time(end, frames)}'
      dur='{frames * frame_ms}ms' repeatCount='indefinite'/>
    """)
}

// Eight places tell apart any two days in the calendar.
type KeyTime = Decimal(8)

fn key_time(frame: Int, frames: Int) -> KeyTime { KeyTime.units(frame * 100_000_000 / frames) }

test "a layer is timed to its days, and the last day is held" {
  film = animate([between(1, 2, "<g id='a'/>"), on_day(3, "<g id='b'/>")], 4, poster: 2).xml()
  (first, some(second)) = film.cut_text("id='a'") else panic("the first layer is missing")
  expect first.starts_with("<g><animate") and first.contains("'0;0.10000000;0.30000000'")
  expect second.contains("<g display='none'>") and second.contains("'0;0.30000000;1.00000000'")
}
