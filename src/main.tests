// These tests run the real main on a simulated machine.
import file_details
import server/scenarios {
  CommandResult, check_all_or_nothing, main_host, read_file, read_file_bytes, run_command,
  write_file,
}
import ./png { decode_grays }

const tune = "clef treble key G time 3/4 # A tune\nD4/8 | G4/4.~ G4/16 F#4 r/4 | Bb5/2.\n"

fn with_tool(scene: fn()) {
  scenarios.run(main, autostart: false, files: [("tune", tune)], scene)
}

fn refusal(exit_code: Int, message: Str) -> CommandResult {
  CommandResult { exit_code, stderr: "leadsheet: {message}\n" }
}

test "a file and standard input give the same page, of the width that was asked for"
    with scenarios {
  with_tool(() => {
    expect run_command("tune -o a.png -w 320 -s 21") == CommandResult {}
    expect run_command("--out b.png --width 320 --staff-height 21", input: tune) == CommandResult {}
    file = read_file_bytes("a.png") else panic("the page was saved")
    expect file[1..4] == "PNG".bytes and file.be32(16) == 320
    expect read_file_bytes("b.png") == file
  })
}

test "each refusal has its message and exit code, and writes nothing" with scenarios {
  with_tool(() => {
    expect run_command("-o a.png", input: "C4\nD4~ E4")
      == refusal(1, "line 2: D4~: a tie has to lead to a note of the same pitch")
    expect run_command("-s 25 -w 170 -o a.png", input: "r/2 D5/8 C5 B4 A4~ | G4/1\n")
      == refusal(1, "line 1: A4~: a tie has to lead to a note of the same pitch")
    expect run_command("-o a.png") == refusal(1, "there are no notes to draw")
    expect run_command("tune -o a.png -w 40")
      == refusal(1, "at this staff height, the melody needs a width of 102 or more")
    expect run_command("x -o a.png") == refusal(2, "\"x\": no such file or folder")
    expect run_command("tune -o ./tune") == refusal(2, "the page would overwrite the melody")
    expect run_command("tune", has_terminal: true).exit_code == 2
    expect run_command("tune -o a.png -s 16").exit_code == 2
    expect run_command("tune -o nowhere/a.png").exit_code == 3
    expect read_file_bytes("a.png") is none
    expect read_file("tune") == tune
  })
}

test "a mistake in a chord name, or one that's too wide, is refused and saves nothing"
    with scenarios {
  with_tool(() => {
    bad_name = "expected a chord name of up to 24 characters, such as [Em], [D7/F#] or [N.C.]"
    expect run_command("-s 25 -w 600 -o a.png", input: "[C] C4/1 |\n[H7] B3/1\n")
      == refusal(1, "line 2: [H7]: {bad_name}")
    expect run_command("-s 25 -w 600 -o a.png", input: "[C] [G7@3] C4/2 D4\n")
      == refusal(1, "line 1: [G7@3]: this beat doesn't fall within the next note or rest")
    expect run_command("-s 25 -w 600 -o a.png", input: "[C] C4/1 | [G]\n")
      == refusal(1, "line 1: [G]: this chord name has no note or rest to start on")
    expect run_command("-s 25 -w 120 -o a.png", input: "[Ebmaj7(#11)/Bb] G4/1\n")
      == refusal(1, "at this staff height, the melody needs a width of 181 or more")
    expect run_command("-s 33 -w 220 -o a.png", input: "time 6/4 [Bbmaj7(#11)@4] G4/1 A4/2\n")
      == refusal(1, "at this staff height, the melody needs a width of 258 or more")
    expect read_file_bytes("a.png") is none
  })
}

test "a misplaced sharp is refused, and shown how it's written" with scenarios {
  with_tool(() => {
    expect run_command("-o page.png", input: "# Title\nC4 D4 #F4 G4\n")
      == refusal(1, "line 2: #F4: a sharp goes after its letter, as in F#4 or G##4")
    expect read_file_bytes("page.png") is none
  })
}

test "a bar line after a wrong count is refused, and saves nothing" with scenarios {
  with_tool(() => {
    expect run_command("-o page.png", input: "C4/1 |\nC4/1 | D4 E4 F4 G4 | C4/1\n")
      == refusal(1, "line 2: |: there's more than one bar between this bar line and the last")
    expect run_command("-o page.png", input: "C4/1 | C4/4 D4 E4 F4 G4 |\n")
      == refusal(1, "line 1: |: there's more than one bar between this bar line and the last")
    expect run_command("-o page.png", input: "C4/1 | | D4/1\n")
      == refusal(1, "line 1: |: there's no note or rest between this bar line and the last")
    expect read_file_bytes("page.png") is none
  })
}

test "a wrong count on a later line of text, or a melody that's all comment, saves nothing"
    with scenarios {
  with_tool(() => {
    expect run_command("-o page.png", input: "time 3/4 C4/2\nD4/2\n")
      == refusal(1, "line 2: D4/2: this runs past the end of its bar, so split it there")
    expect run_command("-o page.png", input: "C4/1 |\nD4/2 |\nE4/1\n")
      == refusal(1, "line 2: |: this bar line isn't at the end of a full bar")
    expect run_command("-o page.png", input: "key G # C4 D4\n")
      == refusal(1, "there are no notes to draw")
    expect read_file_bytes("page.png") is none
  })
}

test "a melody is drawn at the width that it asks for, and not at a pixel less" with scenarios {
  melody = "time 12/8 [Bbmaj7(#11)@6] G4/2. A4/8 B4 C5 D5/4.\n"
  with_tool(() => {
    expect run_command("-w 175 -o page.png", input: melody)
      == refusal(1, "at this staff height, the melody needs a width of 176 or more")
    expect read_file_bytes("page.png") is none
    expect run_command("-w 176 -o page.png", input: melody) == CommandResult {}
  })
}

test "a melody's file may have CR LF, and one that's missing or can't be saved is reported"
    with scenarios {
  with_tool(() => {
    expect run_command("missing.txt -o page.png")
      == refusal(2, "\"missing.txt\": no such file or folder")
    write_file("song.txt", "clef bass key Cm time 7/8\r\nC3/8 Eb3 E3 G3 Bbb2/8.. F##3/32 r/8 |\r\n")
    unsaved = run_command("song.txt -o nowhere/page.png")
    expect unsaved.exit_code == 3 and unsaved.stderr.contains("couldn't write the page")
    expect read_file_bytes("page.png") is none
    expect run_command("song.txt -s 28 -o page.png") == CommandResult {}
  })
}

test "bars are numbered at any step from 1 to 99, and any other is refused and saves nothing"
    with scenarios {
  with_tool(() => {
    for wrong in ["-n 0", "--number-every 100", "-n -1", "-n 1.5", "-n four", "-n"] {
      result = run_command("-o a.png {wrong}", input: "C4/1\n")
      expect result.exit_code == 2 and result.stdout == ""
      expect read_file_bytes("a.png") is none
    }

    expect run_command("-o plain.png", input: "C4/1\n") == CommandResult {}
    expect run_command("-n 1 -o a.png", input: "C4/1\n") == CommandResult {}
    expect run_command("--number-every 99 -o b.png", input: "C4/1\n") == CommandResult {}
    expect read_file_bytes("a.png") == read_file_bytes("b.png")
    expect read_file_bytes("a.png") != read_file_bytes("plain.png")
  })
}

test "a melody that's piped in isn't overwritten by its page" with scenarios {
  song = "# Title\nC4/4 D4 E4 F4\n"
  with_tool(() => {
    write_file("song.txt", song)
    result = run_command("-o song.txt", input: song)
    expect result.exit_code == 2 and result.stdout == "" and result.stderr.contains("overwrite")
    expect read_file("song.txt") == song

    expect run_command("song.txt -o page.png") == CommandResult {}
    expect run_command("-o piped.png", input: "C4 D4 E4 F4") == CommandResult {}
    expect read_file_bytes("page.png") == read_file_bytes("piped.png")
  })
}

const png_start: [u8] = [137, 80, 78, 71, 13, 10, 26, 10]

test "a page replaces just the files that are empty or begin as a PNG does" (tail: List<u8>)
    with scenarios {
  contents = concat([png_start[..each(0, 4, 7, 8)], tail])
  with_tool(() => {
    write_file("old", contents)
    result = run_command("-o old", input: "C4")
    if contents.is_empty() or contents.starts_with(png_start) {
      expect result == CommandResult {}
      expect run_command("-o new", input: "C4") == CommandResult {}
      expect read_file_bytes("old") == read_file_bytes("new")
    } else {
      expect result == refusal(2, "won't overwrite \"old\", which isn't a PNG")
      expect read_file_bytes("old") == contents
    }
  })
}

test "a file that can be written but not read is left alone" with scenarios {
  contents = each(tune.bytes, png_start)
  with_tool(() => {
    write_file("secret", contents)
    main_host().edit_disk(disk => {
      with Fs, Disk, FileInfo, FileControl = edit disk { file_details.chmod("secret", 0o200) }
    })

    result = run_command("tune -o secret")
    expect result.exit_code == 3 and result.stderr.contains("couldn't write the page")
    expect read_file_bytes("secret") == contents
  })
}

test "whatever fails, a page is saved whole or not at all" with scenarios {
  with_tool(() => check_all_or_nothing("tune -o a.png -s 17 -w 200"))
}

const sampler: [u8] = embed "../examples/sampler.txt"
const chords: [u8] = embed "../examples/chords.txt"
const pictures = embed "golden/"

// Between them, these have every glyph and character. The other tests know a glyph only by its
// name, so it's these that tell a natural from a sharp. After a change that's meant to show, draw
// each picture again with the same options, and look at it.
test "pages match pictures that were checked by eye" with scenarios {
  (name, options, melody) = each(
    ("sampler-25.png", "sampler", ""),
    ("sampler-17.png", "sampler -s 17 -w 400", ""),
    ("sampler-58.png", "sampler -s 58 -w 1000", ""),
    ("chords-25.png", "chords", ""),
    ("chords-17.png", "chords -s 17 -w 300", ""),
    ("chords-58.png", "chords -s 58 -w 1200", ""),
    ("numbers-17.png", "chords -s 17 -w 300 -n 1", ""),
    ("numbers-58.png", "sampler -s 58 -w 1000 -n 1", ""),
    ("bass.png", "-s 33 -w 300", "clef bass key C# time 10/32 A2/32 r F#3/8."),
    ("56-8.png", "-s 33 -w 300", "clef bass key Cb time 56/8 r/2."),
    ("79-16.png", "-s 33 -w 300", "time 79/16 r/4.."),
  )
  picture = pictures.first_where(file => file.0 == name) else panic("the picture is in golden/")
  with_tool(() => {
    write_file("sampler", sampler)
    write_file("chords", chords)
    expect run_command("{options} -o a.png", input: melody) == CommandResult {}
    file = read_file_bytes("a.png") else panic("the page was saved")
    expect file[16..24] == picture.1[16..24]  // The width and the height.
    expect decode_grays(file) == decode_grays(picture.1)
  })
}
