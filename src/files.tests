// Whole runs that keep files, on a simulated machine.
import file_details
import io
import extra/tui
import server/scenarios {
  HostProcess, becomes_true, main_host, read_file, run_command, start_command, write_file,
}
import /test/keys { pick }
import ./main
import ./papers
import ./screen { listed_marks }

const header = "a,b,mark\n"

fn shown(run: HostProcess) -> Text {
  var pane = tui.Pane.new(80, 24, 0)
  _ = pane.push(run.terminal_output().bytes)
  pane.frame(0).text()
}

// Types the keys, and waits for the screen to show the text.
fn press(run: HostProcess, keys: Str, expected: Str) {
  run.type_text(keys)
  _ = becomes_true(5s, () => shown(run).contains(expected))
  expect shown(run).contains(expected)
}

fn start(arguments: Str, expected: Str = "Step  0 of") -> HostProcess {
  run = start_command(arguments, has_terminal: true)
  press(run, "", expected)
  run
}

fn exit_code_after(run: HostProcess, keys: Str) -> Int? {
  run.type_text(keys)
  run.wait_for_exit(5s)
}

fn expect_refusal(arguments: Str, message: Str) {
  expect run_command(arguments)
    == scenarios.CommandResult { exit_code: 1, stderr: "samename: {message}\n" }
}

test "marks outlast a kill, and q writes the final profiles from any step" with scenarios {
  scenarios.run(main.main, autostart: false, () => {
    first = start("--marks m.csv --out o.csv")
    press(first, "{pick("P01", "P02")}d{pick("P15", "P14")}m", "2 marks")
    first.signal(:kill)
    expect read_file("o.csv") is none
    expect read_file("m.csv") == "{header}P01,P02,different\nP14,P15,same\n"

    second = start("--marks m.csv --out o.csv", "Step  0 of 12")
    expect listed_marks(shown(second)) == ["P14 = P15", "P01 ≠ P02"]
    expect exit_code_after(second, "q") == 0
    expect read_file("m.csv") == "{header}P01,P02,different\nP14,P15,same\n"
    written = read_file("o.csv") else panic("there's no output")
    expect written.starts_with("id,name,profile\nP01,Wei Chen,P01\n")
    expect written.lines()[1..].map(line => "{line.last_bytes(3)}").join(" ")
      == "P01 P02 P01 P04 P02 P01 P02 P08 P04 P02 P01 P08 P02 P01 P01 P04"
  })
}

test "a mark waits in its place until its paper is back" with scenarios {
  scenarios.run(main.main, autostart: false, () => {
    write_file("m.csv", "{header}P01,P02,different\nP14,P15,same\n")
    write_file(
      "r.csv",
      papers.sample.lines().filter(line => not line.starts_with("P15")).join("\n"),
    )
    run = start("r.csv --marks m.csv", "Step  0 of 11")
    press(run, "", "1 mark, 1 waiting")
    press(run, "u", "0 marks, 1 waiting")
    press(run, "u{pick("P09", "P16")}d", "1 mark, 1 waiting")
    expect exit_code_after(run, "q") == 0
    expect read_file("m.csv") == "{header}P14,P15,same\nP09,P16,different\n"
    expect shown(start("--marks m.csv", "Step  0 of 12")).contains(" 2 marks ─")
  })
}

test "a bad marks file refuses the start, and stays as it is" with scenarios {
  scenarios.run(main.main, autostart: false, () => {
    for row in ["P03,P04,maybe", "P03,P03,same", "P03,,same", "P02,P01,same", "p02,doi:P01,same"] {
      contents = "{header}P01,P02,different\n{row}\n"
      write_file("m.csv", contents)
      refused = run_command("--marks m.csv")
      expect refused.exit_code == 1 and refused.stderr.starts_with(`samename: "m.csv": line 3: `)
      expect read_file("m.csv") == contents
    }

    write_file("m.csv", "{header}P01,P02,different\nP02,P01,different\n")
    _ = start("--marks m.csv", " 1 mark ─")
  })
}

const doi_marks = header
  + "10.5555/KELP.01,10.5555/kelp.02,different\n"
  + "https://doi.org/10.5555/kelp.14,DOI:10.5555/Kelp.15,same\n"

// Each id has `stem` in place of its P.
fn sample_with_ids(stem: Str) -> Text { papers.sample.replace("\nP", "\n{stem}") }

test "marks hold under other spellings, and the summary has the records' ids" with scenarios {
  scenarios.run(main.main, autostart: false, () => {
    write_file("r.csv", sample_with_ids("10.5555/Kelp."))
    write_file("m.csv", doi_marks)
    run = start("r.csv --marks m.csv", "Step  0 of 12")
    press(run, "", " 2 marks ─")
    expect exit_code_after(run, "q") == 0 and read_file("m.csv") == doi_marks
    expect run.terminal_output().contains("  10.5555/Kelp.01 and 10.5555/Kelp.02")
    expect run.terminal_output().contains("  10.5555/Kelp.14 and 10.5555/Kelp.15")
  })
}

test "marks hold when the records' ids gain a prefix, which the output has too" with scenarios {
  scenarios.run(main.main, autostart: false, () => {
    stem = "https://doi.org/10.5555/KELP."
    write_file("r.csv", sample_with_ids(stem))
    write_file("m.csv", doi_marks)
    run = start("r.csv --marks m.csv --out o.csv", "Step  0 of 12")
    press(run, "", " 2 marks ─")
    expect exit_code_after(run, "q") == 0
    written = read_file("o.csv") else panic("there's no output")
    expect written.lines()[2] == "{stem}02,Wen Chen,{stem}02"
    expect written.lines()[15] == "{stem}15,Wei Chen,{stem}01"
  })
}

test "a row keeps its spelling through a save, until its key takes it away" with scenarios {
  scenarios.run(main.main, autostart: false, () => {
    write_file("m.csv", "{header}p02,p01,different\n")
    run = start("--marks m.csv", "Step  0 of 11")
    press(run, "", "P01 ≠ P02")
    press(run, "{pick("P14", "P15")}ms", "Step  0 of 12")
    expect read_file("m.csv") == "{header}p02,p01,different\nP14,P15,same\n"
    press(run, "{pick("P01", "P02")}ds", "Step  0 of 13")
    expect read_file("m.csv") == "{header}P14,P15,same\n"

    write_file("m.csv", "{header}doi:p15,p14,same\n")
    press(start("--marks m.csv", "Step  0 of 13"), "{pick("P14", "P15")}ms", "Step  0 of 12")
    expect read_file("m.csv") == header
  })
}

test "u takes away a mark that's in the file under two spellings" with scenarios {
  scenarios.run(main.main, autostart: false, () => {
    write_file("m.csv", "{header}P01,P02,different\ndoi:p02,p01,different\n")
    run = start("--marks m.csv", "Step  0 of 11")
    press(run, "", " 1 mark ─")
    press(run, "us", "Step  0 of 12")
    press(run, "", " 0 marks ─")
    expect read_file("m.csv") == header
  })
}

test "a mark waits if its id differs in any other way" with scenarios {
  scenarios.run(main.main, autostart: false, () => {
    rows = ["P1", "doi.org/P01", "doi:doi:P01"].map(id => "{id},P02,different\n")
    write_file("m.csv", header + rows.join(""))
    press(start("--marks m.csv", "Step  0 of 12"), "", "0 marks, 3 waiting")
  })
}

test "marks are kept only if every paper has an id of its own" with scenarios {
  scenarios.run(main.main, autostart: false, () => {
    reason = "--marks needs an id for every paper, since row numbers shift"
    write_file("r.csv", "name,coauthors,institution,year\nRoy,,,\n")
    expect_refusal("r.csv --marks m.csv", "\"r.csv\": line 2: {reason}")
    write_file("r.csv", "id,name,coauthors,institution,year\n#1,Roy,,,\n ,Roy,,,\n")
    expect_refusal("r.csv --marks m.csv", "\"r.csv\": line 3: {reason}")
    expect read_file("m.csv") is none
  })
}

test "no key changes the marks while the disk is full" with scenarios {
  scenarios.run(main.main, autostart: false, () => {
    run = start("--marks m.csv")
    press(run, "{pick("P14", "P15")}m", "P14 = P15")
    main_host().edit_disk(disk => disk.free_bytes = 0)
    for keys in ["u", "m", "{pick("P01", "P02")}d", "m"] {
      press(run, keys, "Refused, since it couldn't save: the disk is full.")
      press(run, "e", "Step 13 of 13")
      expect listed_marks(shown(run)) == ["P14 = P15"]
      press(run, "s", "Step  0 of 13")
    }

    expect read_file("m.csv") == "{header}P14,P15,same\n"
  })
}

test "of two runs that mark at once, one is refused, and the other's mark is kept" with scenarios {
  scenarios.run(main.main, autostart: false, () => {
    runs = [start("--marks m.csv"), start("--marks m.csv")]
    runs[0].type_text("{pick("P01", "P02")}d")
    runs[1].type_text("{pick("P14", "P15")}m")
    scenarios.wait(5s)
    winner = runs.find_where(run => shown(run).contains(" 1 mark ")) else panic("neither saved")
    press(runs[1 - winner], "", "the file changed elsewhere, so start again")
    expect listed_marks(shown(runs[1 - winner])).is_empty()
    expect read_file("m.csv") == header + ["P01,P02,different\n", "P14,P15,same\n"][winner]
  })
}

test "the output needs no marks or ids, and is replaced whole, but not on Ctrl-C" with scenarios {
  scenarios.run(main.main, autostart: false, () => {
    write_file(
      "r.csv",
      """
        name,coauthors,institution,year
        "Chen, Wei",,Alder,2000
        Al Roy,,Alder,2000
        Wei Chen,,Alder,2001
        """,
    )
    earlier = "id,name,profile\n{"P01,Wei Chen,P01\n".repeat(16)}"
    write_file("o.csv", earlier)
    expect exit_code_after(start("r.csv --out o.csv", "3 papers"), "\x03") == 130
    expect read_file("o.csv") == earlier
    expect exit_code_after(start("r.csv --out o.csv", "3 papers"), "q") == 0
    expect read_file("o.csv")
      == "id,name,profile\n#1,\"Chen, Wei\",#1\n#2,Al Roy,#2\n#3,Wei Chen,#1\n"
  })
}

test "if the folder is removed, a mark is refused and the output isn't written" with scenarios {
  scenarios.run(main.main, autostart: false, () => {
    main_host().run_function(() => io.make_folders("sub") catch e { panic("{e}") })
    run = start("--marks sub/m.csv --out sub/o.csv")
    main_host().run_function(() => io.remove("sub") catch e { panic("{e}") })
    press(run, "{pick("P01", "P02")}d", "couldn't save: no such file or folder")
    expect shown(run).contains("0 marks") and exit_code_after(run, "q") == 1
    expect (run.terminal_output() + run.stderr()).contains(
      `couldn't write the output: "sub/o.csv": no such file or folder`
    )
  })
}

test "the summary is printed even if the output can't be written" with scenarios {
  scenarios.run(main.main, autostart: false, () => {
    run = start("--out sub/o.csv")
    expect exit_code_after(run, "{pick("P01", "P02")}dq") == 1
    expect run.terminal_output().contains("Corrected profiles:")
  })
}

fn make_links() {
  file_details.make_hard_link("r.csv", "hard")
  file_details.make_symlink("r.csv", "to_records")
  file_details.make_symlink("new.csv", "to_new")
  file_details.make_symlink("to_new", "to_link")
}

test "no two of the records, the marks and the output may be one file" with scenarios {
  scenarios.run(main.main, autostart: false, () => {
    write_file("r.csv", papers.sample)
    write_file("m.csv", header)
    main_host().run_function(() => make_links() catch e { panic("{e}") })
    for arguments in [
      "r.csv --out ./r.csv",
      "r.csv --marks r.csv",
      "r.csv --marks m.csv --out hard",
      "r.csv --out to_records",
      "r.csv --marks m.csv --out ./m.csv",
      "--marks new.csv --out ./new.csv",
      "--marks new.csv --out to_link",
    ] {
      refused = run_command(arguments)
      expect refused.exit_code == 1 and refused.stderr.contains("are one file")
    }

    expect read_file("r.csv") == papers.sample and read_file("m.csv") == header
    expect read_file("new.csv") is none
  })
}

test "the output never replaces the marks, even if they become one file later" with scenarios {
  scenarios.run(main.main, autostart: false, () => {
    write_file("r.csv", papers.sample)
    run = start("--marks new.csv --out to_new")
    main_host().run_function(() => make_links() catch e { panic("{e}") })
    expect exit_code_after(run, "{pick("P14", "P15")}mq") == 1
    expect read_file("new.csv") == "{header}P14,P15,same\n"
  })
}

test "without the options nothing is written" with scenarios {
  scenarios.run(main.main, autostart: false, () => {
    before = main_host().edit_disk(disk => disk.files.keys())
    expect exit_code_after(start(""), "{pick("P14", "P15")}mq") == 0
    expect main_host().edit_disk(disk => disk.files.keys()) == before
  })
}

const not_an_output = "isn't empty or an earlier output, so --out won't replace it"

test "an output that names the records or the marks refuses the start" with scenarios {
  scenarios.run(main.main, autostart: false, () => {
    marks = "{header}P01,P02,different\n"
    write_file("r.csv", papers.sample)
    write_file("m.csv", marks)
    expect_refusal("--out r.csv", "\"r.csv\" {not_an_output}")
    expect_refusal("r.csv --out m.csv", "\"m.csv\" {not_an_output}")
    expect read_file("r.csv") == papers.sample and read_file("m.csv") == marks
  })
}

test "the output replaces an empty file or an earlier output" with scenarios {
  scenarios.run(main.main, autostart: false, () => {
    write_file("r.csv", papers.sample)
    expect exit_code_after(start("r.csv --out o.csv"), "q") == 0
    written = read_file("o.csv") else panic("there's no output")
    expect written.lines().size == 1 + 16
    for earlier in ["", written, "\u{feff}{written.replace("\n", "\r\n")}"] {
      write_file("o.csv", earlier)
      expect exit_code_after(start("r.csv --out o.csv"), "q") == 0
      expect read_file("o.csv") == written
    }
  })
}

test "q leaves alone any records that have appeared in the output's place" with scenarios {
  scenarios.run(main.main, autostart: false, () => {
    write_file("r.csv", papers.sample)
    write_file("m.csv", "{header}P01,P02,different\n")
    run = start("r.csv --marks m.csv --out o.csv")
    write_file("o.csv", papers.sample)
    expect exit_code_after(run, "q") == 1 and read_file("o.csv") == papers.sample
    expect run.terminal_output().contains("Corrected profiles:")
    expect (run.terminal_output() + run.stderr()).contains(
      "couldn't write the output: \"o.csv\" {not_an_output}"
    )
  })
}

test "with a marks file, records are refused if two of their ids count as one" with scenarios {
  scenarios.run(main.main, autostart: false, () => {
    for id in ["p01", "doi:P01"] {
      write_file("r.csv", papers.sample.replace("P02", id))
      write_file("m.csv", "{header}P01,P14,different\n")
      message = "\"r.csv\": line 3: --marks can't tell the id {id} from an earlier paper's P01"
      expect_refusal("r.csv --marks m.csv", message)
      expect_refusal("r.csv --marks new.csv", message)
      expect read_file("m.csv") == "{header}P01,P14,different\n" and read_file("new.csv") is none
      press(start("r.csv", "Step  0 of 12"), "", "16 papers in 16 profiles")
    }
  })
}

test "d, m and u only stop a replay, and work again once it has stopped" with scenarios {
  scenarios.run(main.main, autostart: false, () => {
    marks = "{header}P01,P02,different\nP14,P15,same\n"
    write_file("m.csv", marks)
    run = start("--marks m.csv")
    run.type_text(pick("P01", "P02"))
    for key in ["u", "d", "m"] {
      press(run, "r", "Replaying. Any key stops it.")
      press(run, "", "Step  2 of 12")
      run.type_text(key)
      scenarios.wait(10s)
      expect read_file("m.csv") == marks and shown(run).contains(" 2 marks ─")
      expect shown(run).contains("Step  2 of 12") and shown(run).lines()[22].is_blank()
    }

    press(run, "us", "Step  0 of 11")
    expect read_file("m.csv") == "{header}P01,P02,different\n"
  })
}

test "a spreadsheet's empty rows are skipped in both files, and count as lines" with scenarios {
  scenarios.run(main.main, autostart: false, () => {
    write_file("r.csv", papers.sample.replace("\nP09", "\n,,,,,\nP09") + ",,,,,\n")
    marks = "{header}P01,P02,different\n,,\n \n"
    write_file("m.csv", marks)
    run = start("r.csv --marks m.csv", "Step  0 of 11")
    expect shown(run).contains("16 papers in") and shown(run).contains(" 1 mark ─")
    write_file("m.csv", "{marks}P03,P04,maybe\n")
    expect_refusal("r.csv --marks m.csv", "\"m.csv\": line 5: a mark is either same or different")
  })
}

test "a save keeps neither empty rows nor a respelled repeat" with scenarios {
  scenarios.run(main.main, autostart: false, () => {
    write_file("m.csv", ",,\n{header}\"\",\"\",\" \"\nP01,P14,different\np01,P14,different\n")
    press(start("--marks m.csv", " 1 mark ─"), "{pick("P09", "P16")}m", " 2 marks ─")
    expect read_file("m.csv") == "{header}P01,P14,different\nP09,P16,same\n"
  })
}

test "a line break is listed as a space, but a search and the output keep it" with scenarios {
  scenarios.run(main.main, autostart: false, () => {
    write_file("r.csv", "id,name,coauthors,institution,year\nP1,\"Al\nRoy\",,,\n")
    run = start("r.csv --out o.csv", "P1 Al Roy")
    press(run, "/Al Roy\r", "No paper mentions Al Roy.")
    expect exit_code_after(run, "q") == 0
    expect read_file("o.csv") == "id,name,profile\nP1,\"Al\nRoy\",P1\n"
  })
}

test "an earlier output in UTF-16 isn't replaced" with scenarios {
  scenarios.run(main.main, autostart: false, () => {
    var utf16: List<u8> = [0xff, 0xfe]
    for byte in "id,name,profile\n".bytes { utf16.put_le16(byte) }
    write_file("o.csv", utf16)
    expect_refusal("--out o.csv", "\"o.csv\" {not_an_output}")
    expect scenarios.read_file_bytes("o.csv") == utf16
  })
}

test "a refusal of the records names their file just if --marks is the reason" with scenarios {
  scenarios.run(main.main, autostart: false, () => {
    write_file("r.csv", papers.sample.replace("P02", "P01"))
    expect_refusal("r.csv --marks m.csv", "line 3: an earlier paper also has the id P01")
    write_file("r.csv", papers.sample.replace("P02", ""))
    expect_refusal(
      "r.csv --marks m.csv",
      "\"r.csv\": line 3: --marks needs an id for every paper, since row numbers shift",
    )
  })
}
