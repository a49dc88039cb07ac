import random
import ./composer

fn mistake_in(text: Str) -> Text {
  _ = parse(text) catch e {
    return match e {
      :mistake(problem, place) => "{problem.name} at {place.line}:{place.word}"
      :no_notes => "no_notes"
    }
  }

  "none"
}

test mistake_in {
  ""                       => "no_notes"
  "key G # C4"             => "no_notes"
  "C4\nH4"                 => "bad_note at 2:H4"
  "C"                      => "bad_note at 1:C"
  "C10"                    => "bad_note at 1:C10"
  "C♯4"                    => "bad_note at 1:C♯4"
  "C4~~ C4"                => "bad_note at 1:C4~~"
  "C4/3"                   => "bad_length at 1:C4/3"
  "C4/4..."                => "bad_length at 1:C4/4..."
  "C4/4.5"                 => "bad_length at 1:C4/4.5"
  "clef alto C4"           => "bad_clef at 1:alto"
  "key G# C4"              => "bad_key at 1:G#"
  "key\nC4"                => "bad_key at 1:key"
  "time 0/4 C4"            => "bad_meter at 1:0/4"
  "time 4/5 C4"            => "bad_meter at 1:4/5"
  "C4 key G"               => "late_setting at 1:key"
  "C4/2. D4/2"             => "crosses_bar at 1:D4/2"
  "C4/1 | D4/2 |\nE4"      => "short_bar at 1:|"
  "C4~\nC#4"               => "bad_tie at 1:C4~"
  "C4~ r"                  => "bad_tie at 1:C4~"
  "r~ r"                   => "bad_tie at 1:r~"
  "C4~"                    => "bad_tie at 1:C4~"
  "C4/4 | D4/1~ | D4/2. |" => "none"
  "\u{feff}C4\r\nD4\r\n"   => "none"
}

test "a note keeps the last duration, and bars end by themselves" {
  notes = parse("time 3/4 C4 D4/8 E4 r/4 F4/4.. G4/16 A4/8. B4/32 C5").notes
  expect notes.map(note => note.length.ticks()) == [32, 16, 16, 32, 56, 8, 24, 4, 4]
  expect notes.map(note => note.onset) == [0, 32, 48, 64, 0, 56, 64, 88, 92]
}

test "a pickup leads up to the downbeat" {
  expect parse("G4/8 A4 B4 | C5/1").notes.map(note => note.onset) == [80, 96, 112, 0]
}

test "a pitch is as written, whatever the key" {
  pitches = parse("key D C0 F4 F#4 Bbb9").notes.filter_map(note => note.pitch)
  expect pitches.map(pitch => (pitch.step, pitch.alteration))
    == [(0, 0), (31, 0), (31, 1), (69, -2)]
}

test "keys follow the circle of fifths" {
  names = each(
    "Cb Gb Db Ab Eb Bb F C G D A E B F# C#",
    "Abm Ebm Bbm Fm Cm Gm Dm Am Em Bm F#m C#m G#m D#m A#m",
  )
  for index, name in names.words().list() { expect parse_key(name) == index - 7 }
}

test "a comment ends at a carriage return" { expect parse("C4 # verse\rD4 E4\r").notes.size == 3 }

test "however lines end, comments hide no notes, and a mistake has its line's number" (seed: u32) {
  var rng = random.new(seed)
  plain = composer.compose(edit rng, 30).text
  ending = each("\n", "\r\n", "\r", "\u{2028}", "\u{2029}")
  var text = ""
  for line in plain.lines() {
    text.add("{line}{["", " #", " # C4 | key é"][rng.below(3)]}{ending}")
  }

  expect parse(text) == parse(plain)
  expect mistake_in("{text}key G") == "late_setting at {plain.lines().size + 1}:key"
}
