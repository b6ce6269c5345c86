// Checks the rests of a pickup's silent staves and voices.

import /src/layout { Source }
import /src/music { Event, Voice }
import ./composer { capacity, pickups, rest_of }
import ./pages { grouped_score, ink, line_of, reading }
import ./reader { Page, page_of }
import ./shorthand { measure }

// The page with a rest typed in each silent voice and staff of its short pickups. That's as long as
// the pickup, unless it fills the time signature.
fn Page.with_rests(self, fills_the_time: Bool) -> Page {
  var typed = self
  for at, edit bar in typed.music {
    var rest = @pickup_rest(at) else continue
    if fills_the_time {
      rest = (rest_of(capacity(bar.time), 3) else continue).events[0]
    }

    for staff, edit part in bar.parts {
      for index, edit voice in part.voices {
        if not @is_silent(Source { measure: at, staff, voice: index }) { continue }
        voice.events = [Event { ..rest, clef: voice.events.first()?.clef }]
      }

      if part.voices.is_empty() { part.voices.push(Voice { events: [rest] }) }
    }
  }

  typed.systems = @lay_out(grouped_score(@groups, typed.music))
  typed
}

test "what's silent in a pickup looks as if a rest of the pickup's length had been typed" (
  seed: u64,
) {
  page = page_of(seed, pickups, has_words: each(false, true))
  typed = page.with_rests(false)
  expect ink(page.systems) == ink(typed.systems)
  expect ink(page.with_rests(true).systems) == ink(typed.systems)
}

// What an empty staff shows under a pickup in 4/4.
fn rest_under(notes: Str) -> Text {
  symbols = line_of([measure("{notes} |", is_pickup: true)])
  reading(symbols.filter(symbol => symbol.source.staff == 1 and symbol.source.voice == 0))
}

test rest_under {
  "g4/128"                => "hundred_twenty_eighth_rest"
  "g4/4 g4/2"             => "half_rest dot"
  "s/8"                   => "eighth_rest"
  "3:2( g4/8 g4/8 g4/8 )" => "quarter_rest"
  "g4/8 & e4/4"           => "quarter_rest"
  // No plain or dotted rest is as long as these.
  "g4/4.."                => "whole_rest"
  "3:2( g4/8 )"           => "whole_rest"
  ""                      => "whole_rest"
}
