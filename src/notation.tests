import ./parse

// A dash stands for a note with no accidental.
fn accidentals(text: Str) -> Text {
  notate(parse.parse(text))
    .map(event => {
      alteration = event.accidental else return "-"
      ["bb", "b", "n", "#", "x"][alteration + 2]
    })
    .join(" ")
}

test accidentals {
  "F#4 F#4 F4 F4"           => "# - n -"
  "F#4/1 F#4 F4"            => "# # -"
  "key D F#4 C#5 F4 F#4"    => "- - n #"
  "key Cm Bb4 B4 Bbb4 B##4" => "- n bb x"
  "F#4 F5 F#3"              => "# n #"
  "F#4/1~ F#4/4 F#4"        => "# - #"
  "F#4/1~ F#4/4 F4"         => "# - n"
}

// Each note or rest is an o, and a beam is a dash.
fn beams(text: Str) -> Text {
  notate(parse.parse(text)).map(event => if event.is_beamed_to_next { "o-" } else { "o " }).join("")
}

test beams {
  "C4/8 C4 C4 C4 C4 C4 C4 C4 | C4"      => "o-o-o-o o-o-o-o o "
  "C4/4 C4/8 C4 C4 C4 C4/4"             => "o o-o o-o o "
  "C4/8 C4/16 C4 C4/8 C4 C4/16 r C4 C4" => "o-o-o o-o o o o-o "
  "C4/8 C4 C4 | C4/1"                   => "o o-o o "
  "time 2/2 C4/8 C4 C4 C4 C4 C4 C4/4"   => "o-o-o-o o-o o "
  "time 3/4 C4/8 C4 C4 C4 C4 C4"        => "o-o o-o o-o "
  "time 6/8 C4/8 C4 C4 C4 C4 C4"        => "o-o-o o-o-o "
  "time 7/8 C4/8 C4 C4 C4 C4 C4 C4"     => "o-o o-o o-o-o "
  "time 1/8 C4/16 C4 C4 C4"             => "o-o o-o "
}

// A dash stands for a note or a rest with no number.
fn bar_numbers(text: Str, number_every: NumberEvery?) -> Text {
  notate(parse.parse(text), number_every)
    .map(event => event.bar_number.map(number => "{number}") else "-")
    .join(" ")
}

test bar_numbers {
  "C4/2 C4 | C4/1", none            => "- - -"
  "C4/2 C4 | r/1 | C4/1~ | C4/4", 1 => "1 - 2 3 4"
  "C4/8 C4 | C4/1 C4 C4 C4 C4", 2   => "- - 1 - 3 - 5"
  "r/4 | r/1 r", 99                 => "- 1 -"
  "| C4/1 |\n| C4", 1               => "1 2"
  "C4/4", 1                         => "1"
  "C4/4 |", 1                       => "-"
}
