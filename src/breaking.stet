// Chooses where each line of a melody ends, and what width to ask for if one can't.
import ./fitting { fallback_line, fits, unstretched_width }
import ./font { Font }
import ./measuring { bare_count_within, bare_width_up_to }
import ./notation { Event }

// Where a line can end, from the best place to the worst.
type Break = at_bar_line | between_beams | inside_beam

fn break_after(event: Event) -> Break {
  if event.bar_line is not none { return :at_bar_line }
  if event.is_beamed_to_next { :inside_beam } else { :between_beams }
}

// How many events go on the next line, which is 0 if no line fits.
pub fn line_length(font: Font, events: [Event], room: Int) -> Int {
  require events.size > 0
  claim 0 <= result <= events.size
  claim if result > 0 { bare_width_up_to(font, events[..result], result) <= room }
  claim if result > 0 { fits(font, events[..result], room) }
  claim if fallback_line(font, events) returns fallback { fallback.width > room or result > 0 }

  // A line is found whenever the first event fits alone.
  claim if unstretched_width(font, events[..1]) returns alone { alone > room or result > 0 }

  var count = bare_count_within(font, events, room)
  for kind in Break.all {
    for length in reverse 1..count + 1 {
      if length > count or break_after(events[length - 1]) != kind { continue }
      match fitting.judge(font, events[..length], room) {
        :fits => return length
        :overflows_after(fewer) => count = fewer
        :cannot_close => {}
      }
    }
  }

  fallback = fallback_line(font, events)
  if fallback.width <= room { fallback.length } else { 0 }
}

// The least width from which every page has room for these events. The margins and the heading take
// `first` columns of the first line, and `later` of the others.
pub fn width_to_ask_for(font: Font, events: [Event], first: Int, later: Int) -> Int {
  // If each event can begin a line that fits, then no line can come out empty.
  var needed = 0
  for index in 0..events.size {
    taken = if index == 0 { first } else { later }
    needed = max(needed, taken + fallback_line(font, events[index..]).width)
  }

  // A stretched line can fit where a tight one doesn't, so a little less may do.
  while can_wrap(font, events, needed - 1 - first, needed - 1 - later) { needed -= 1 }

  needed
}

fn can_wrap(font: Font, events: [Event], first_room: Int, later_room: Int) -> Bool {
  var done = 0
  while done < events.size {
    length = line_length(font, events[done..], if done == 0 { first_room } else { later_room })
    if length == 0 { return false }
    done += length
  }

  true
}
