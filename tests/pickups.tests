// Checks the rests of a pickup's silent staves and voices.

import /src/layout { Source }
import /src/music { Event, Voice }
import ./composer { capacity, pickups, rest_of }
import ./pages { grouped_score, ink }
import ./reader { Page, page_of }

// The page with a rest typed in each silent voice and staff of its short pickups. That's as long as
// the pickup, unless it fills the time signature.
fn Page.with_rests(self, fills_the_time: Bool) -> Page {
  var typed = self
  for at, edit measure in typed.music {
    var rest = @pickup_rest(at) else continue
    if fills_the_time {
      rest = (rest_of(capacity(measure.time), 3) else continue).events[0]
    }

    for staff, edit part in measure.parts {
      for index, edit voice in part.voices {
        if not @is_silent(Source { measure: at, staff, voice: index }) { continue }
        voice.events = [Event { ..rest, clef: voice.events.first()?.clef }]
      }

      if part.voices.is_empty() { part.voices.push(Voice { events: [rest] }) }
    }
  }

  typed.systems = @lay_out(grouped_score(@groups, typed.music))
  typed
}

test "what's silent in a pickup looks as if a rest of the pickup's length had been typed" (
  seed: u64,
) {
  page = page_of(seed, pickups, has_words: each(false, true))
  typed = page.with_rests(false)
  expect ink(page.systems) == ink(typed.systems)
  expect ink(page.with_rests(true).systems) == ink(typed.systems)
}
