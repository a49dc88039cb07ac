import random
import ./composer

fn mistake_in(text: Str) -> Text {
  _ = parse(text) catch e {
    return match e {
      :mistake(problem, line, word) => "{problem.name} at {line}:{word}"
      :no_notes => "no_notes"
    }
  }

  "none"
}

test mistake_in {
  ""                       => "no_notes"
  "key G # C4"             => "no_notes"
  "C4\nH4"                 => "bad_note at 2:H4"
  "C"                      => "bad_note at 1:C"
  "C10"                    => "bad_note at 1:C10"
  "C♯4"                    => "bad_note at 1:C♯4"
  "C4~~ C4"                => "bad_note at 1:C4~~"
  "\u{feff}#F4 C4"         => "early_sharp at 1:#F4"
  "key #F4\nC4"            => "early_sharp at 1:#F4"
  "F#4~ #F4"               => "early_sharp at 1:#F4"
  "#A1st verse\nC4"        => "early_sharp at 1:#A1st"
  "C4/3"                   => "bad_length at 1:C4/3"
  "C4/4..."                => "bad_length at 1:C4/4..."
  "C4/4.5"                 => "bad_length at 1:C4/4.5"
  "clef alto C4"           => "bad_clef at 1:alto"
  "key G# C4"              => "bad_key at 1:G#"
  "key\nC4"                => "bad_key at 1:key"
  "time 0/4 C4"            => "bad_meter at 1:0/4"
  "time 4/5 C4"            => "bad_meter at 1:4/5"
  "C4 key G"               => "late_setting at 1:key"
  "C4/2. D4/2"             => "crosses_bar at 1:D4/2"
  "C4/1 | D4/2 |\nE4"      => "short_bar at 1:|"
  "| | C4"                 => "empty_bar at 1:|"
  "| key G | C4"           => "empty_bar at 1:|"
  "C4/1 | [C] | D4"        => "empty_bar at 1:|"
  "C4/1 | D4/2 | |"        => "empty_bar at 1:|"
  "C4/1 |\r| D4/1 | # |"   => "none"
  "| C4/1 C4/32 |"         => "long_bar at 1:|"
  "C4/4 | C4/1~ C4 | C4"   => "long_bar at 1:|"
  "C4~\nC#4"               => "bad_tie at 1:C4~"
  "C4~ r"                  => "bad_tie at 1:C4~"
  "r~ r"                   => "bad_tie at 1:r~"
  "C4~"                    => "bad_tie at 1:C4~"
  "C4/4 | D4/1~ | D4/2. |" => "none"
  "\u{feff}C4\r\nD4\r\n"   => "none"
}

test "a note keeps the last duration, and bars end by themselves" {
  notes = parse("time 3/4 C4 D4/8 E4 r/4 F4/4.. G4/16 A4/8. B4/32 C5").notes
  expect notes.map(note => note.length.ticks()) == [32, 16, 16, 32, 56, 8, 24, 4, 4]
  expect notes.map(note => note.onset) == [0, 32, 48, 64, 0, 56, 64, 88, 92]
}

test "a pickup leads up to the downbeat" {
  expect parse("G4/8 A4 B4 | C5/1").notes.map(note => note.onset) == [80, 96, 112, 0]
}

test "a pitch is as written, whatever the key" {
  pitches = parse("key D C0 F4 F#4 Bbb9").notes.filter_map(note => note.pitch)
  expect pitches.map(pitch => (pitch.step, pitch.alteration))
    == [(0, 0), (31, 0), (31, 1), (69, -2)]
}

test "keys follow the circle of fifths" {
  names = each(
    "Cb Gb Db Ab Eb Bb F C G D A E B F# C#",
    "Abm Ebm Bbm Fm Cm Gm Dm Am Em Bm F#m C#m G#m D#m A#m",
  )
  for index, name in names.words().list() { expect parse_key(name) == index - 7 }
}

test "a comment ends at a carriage return" { expect parse("C4 # verse\rD4 E4\r").notes.size == 3 }

test "however lines end, comments hide no notes, and a mistake has its line's number" (seed: u32) {
  var rng = random.new(seed)
  plain = composer.compose(edit rng, 30).text
  ending = each("\n", "\r\n", "\r", "\u{2028}", "\u{2029}")
  var text = ""
  for line in plain.lines() {
    text.add("{line}{["", " #", " # C4 | key é"][rng.below(3)]}{ending}")
  }

  expect parse(text) == parse(plain)
  expect mistake_in("{text}key G") == "late_setting at {plain.lines().size + 1}:key"
}

test "wherever a note's sharps slip in front of it, that note is the mistake" (seed: u32) {
  var rng = random.new(seed)
  lines = composer.compose(edit rng, 30).text
    .lines()
    .map(line => line.words().list().map(word => "{word}"))
  for row, words in lines {
    for column, word in words {
      if row == 0 or word[0] is not 'A'..='G' { continue }
      slip = "{["#", "##"][rng.below(2)]}{word.replace("#", "").replace("b", "")}"
      var slipped = copy lines
      slipped[row][column] = slip
      text = slipped.map(line => line.join(" ")).join("\n")
      expect mistake_in(text) == "early_sharp at {row + 1}:{slip}"
    }
  }
}

test "every other word that begins with # starts a comment, which may hold anything" {
  notes =
    "A B C D E F G".words().list().flat_map(letter => List.filled_by(10, at => "{letter}{at}"))
  starts = "# ## ### #b".words().list().map(word => "{word}") + ["# ", "## "]
  ends =
    notes + "@4 H4 f4 F F/ F: F#4 Fb4 F\u{ff14} Chorus 4 r".words().list().map(word => "{word}")
  for start in starts {
    for end in ends + [""] {
      text = "C4 {start}{end} #F4 D4\nE4"
      if start is "#" | "##" and notes.has(end) {
        expect mistake_in(text) == "early_sharp at 1:{start}{end}"
      } else {
        expect parse(text) == parse("C4 E4")
      }
    }
  }
}

type Token = half | whole | bar_line | line_end

// The first mistake in the count. It goes by the beats of 4/4 between bar lines, as their writer
// would.
fn miscount(tokens: [Token]) -> Text {
  var line = 1, total = 0, since_bar_line: Int? = none, short_at: Int? = none
  for token in tokens {
    if token == :line_end {
      (line, since_bar_line) = (line + 1, none)
    } else if token == :bar_line {
      if since_bar_line == 0 { return "empty_bar at {line}:|" }
      if (since_bar_line else 0) > 4 { return "long_bar at {line}:|" }
      if total == 2 { total = 4 } else if total % 4 != 0 { short_at = line }
      since_bar_line = 0
    } else {
      if short_at is some(at) { return "short_bar at {at}:|" }
      beats = if token == :whole { 4 } else { 2 }
      if total % 4 + beats > 4 { return "crosses_bar at {line}:r/1" }
      (total, since_bar_line) = (total + beats, since_bar_line.map(count => count + beats))
    }
  }

  if total == 0 { "no_notes" } else { "none" }
}

test "two bar lines on a line of text pass just if they have one bar between them" {
  for size in 0..=7 {
    for number in 0..Token.all.size.pow(size) {
      tokens =
        List.filled_by(size, at => Token.all[number / Token.all.size.pow(at) % Token.all.size])
      text = tokens.map(token => ["C4/2", "r/1", "|", "\n"][Int(token)]).join(" ")
      expect (text, mistake_in(text)) == (text, miscount(tokens))
    }
  }
}

// Each name, with the number of its note and its delay in ticks, or else the mistake.
fn chords_in(text: Str) -> Text {
  melody = parse(text) catch _ { return mistake_in(text) }
  var found = List<Text>()
  for index, note in melody.notes {
    for chord in note.chords { found.push("{chord.name} {index}+{chord.delay}") }
  }

  found.join(", ")
}

test chords_in {
  "[Em] E4/4 G4 [D/F#] A4/2"         => "Em 0+0, D/F# 2+0"
  "[C] [G7@3] G4/1"                  => "C 0+0, G7 0+64"
  "C4 [F@2.5] r [G@3.0] [A@3.50] C4" => "F 1+16, G 2+0, A 2+16"
  "C4/1~ [N.C.] | C4"                => "N.C. 1+0"
  "[C@6.5] time 6/8 C4/2."           => "C 0+88"
  "time 99/32 [C@1.5] C4/32"         => "C 0+2"
  "[B7@4.5] B3/4 [E@2] | E4/1"       => "B7 0+16, E 1+32"
  "time 6/8 [E] [B7@6] B3/4 |"       => "E 0+0, B7 0+16"
  "[C@1] C4 # [H]"                   => "C 0+0"
  "[C@1] C4 | C4/1"                  => "beat_off_note at 1:[C@1]"
  "[C@4] C4"                         => "beat_off_note at 1:[C@4]"
  "[C] [G7@3] C4/2 D4"               => "beat_off_note at 1:[G7@3]"
  "C4/1 C4/2\n[C@2.5]\nC4 X"         => "beat_off_note at 2:[C@2.5]"
  "[C@5] C4/1 C4"                    => "beat_off_note at 1:[C@5]"
  "[C] [G] C4"                       => "early_name at 1:[G]"
  "[C@3] [G@2] C4/1"                 => "early_name at 1:[G@2]"
  "[C@2] [G] C4/1"                   => "early_name at 1:[G]"
  "[C] [G@4] C4 |"                   => "early_name at 1:[G@4]"
  "[C] C4/1 | [G]\n[A@2]"            => "stray_name at 1:[G]"
  "[C]"                              => "stray_name at 1:[C]"
  "[C] C4/1 |\n[H7] B3/1"            => "bad_name at 2:[H7]"
  "[C C4"                            => "bad_name at 1:[C"
  "[C]C4"                            => "bad_name at 1:[C]C4"
  "[@2] C4/1"                        => "bad_name at 1:[@2]"
}

test "a name is N.C., or a root, a run of qualities and perhaps a bass" {
  good = "N.C. A Gb F#m7b5 B7(#9) Ebmaj7/Bb C6/9 C6/9/E C6/E Cmmaj7 Cmadd9 Cmaug Cdimsus E+ Cbb C)("
  for name in good.words() { expect chords_in("[{name}] C4") == "{name} 0+0" }

  bad = "H c m7 N.C N.C.7 NC Cma CM7 Cmin C7/9 C/9 C6/ C/ C/H C/Ebb C/E7 C/E/G C- CC C♯ [C] C]"
  for name in bad.words().list() + [""] {
    expect chords_in("[{name}] C4") == "bad_name at 1:[{name}]"
  }
}

test "a name has at most 24 characters, apart from its brackets and its beat" {
  name = "C{"7".repeat(23)}"
  expect chords_in("[{name}@1.5] C4") == "{name} 0+16"
  expect chords_in("[{name}7] C4") == "bad_name at 1:[{name}7]"
}

test "a beat is a whole or a half one, from the first on" {
  bad = "0 0.5 .5 2. 2.25 2.05 2.55 2.5.0 2,5 -1 +2 x 2@3 2.é 100 9223372036854775807"
  for beat in bad.words().list() + ["", "9".repeat(30)] {
    expect chords_in("[C@{beat}] C4/1") == "bad_beat at 1:[C@{beat}]"
  }
}
