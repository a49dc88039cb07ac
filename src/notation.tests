import ./parse

// A dash stands for a note with no accidental.
fn accidentals(text: Str) -> Text {
  notate(parse.parse(text))
    .map(event => {
      alteration = event.accidental else return "-"
      ["bb", "b", "n", "#", "x"][alteration + 2]
    })
    .join(" ")
}

test accidentals {
  "F#4 F#4 F4 F4"           => "# - n -"
  "F#4/1 F#4 F4"            => "# # -"
  "key D F#4 C#5 F4 F#4"    => "- - n #"
  "key Cm Bb4 B4 Bbb4 B##4" => "- n bb x"
  "F#4 F5 F#3"              => "# n #"
  "F#4/1~ F#4/4 F#4"        => "# - #"
  "F#4/1~ F#4/4 F4"         => "# - n"
}
