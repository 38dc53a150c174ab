// Whole runs that keep a marks file.
import server/scenarios { main_host, read_file, run_command, write_file }
import /test/keys { pick }
import ./main
import ./papers
import ./runs { exit_code_after, expect_refusal, marks_header, press, shown, start }
import ./screen { listed_marks }

test "marks outlast a kill, and q writes the final profiles from any step" with scenarios {
  scenarios.run(main.main, autostart: false, () => {
    first = start("--marks m.csv --out o.csv")
    press(first, "{pick("P01", "P02")}d{pick("P15", "P14")}m", "2 marks")
    first.signal(:kill)
    expect read_file("o.csv") is none
    expect read_file("m.csv") == "{marks_header}P01,P02,different\nP14,P15,same\n"

    second = start("--marks m.csv --out o.csv", "Step  0 of 12")
    expect listed_marks(shown(second)) == ["P14 = P15", "P01 ≠ P02"]
    expect exit_code_after(second, "q") == 0
    expect read_file("m.csv") == "{marks_header}P01,P02,different\nP14,P15,same\n"
    written = read_file("o.csv") else panic("there's no output")
    expect written.starts_with("id,name,profile\nP01,Wei Chen,P01\n")
    expect written.lines()[1..].map(line => "{line.last_bytes(3)}").join(" ")
      == "P01 P02 P01 P04 P02 P01 P02 P08 P04 P02 P01 P08 P02 P01 P01 P04"
  })
}

test "a mark waits in its place until its paper is back" with scenarios {
  scenarios.run(main.main, autostart: false, () => {
    write_file("m.csv", "{marks_header}P01,P02,different\nP14,P15,same\n")
    write_file(
      "r.csv",
      papers.sample.lines().filter(line => not line.starts_with("P15")).join("\n"),
    )
    run = start("r.csv --marks m.csv", "Step  0 of 11")
    press(run, "", "1 mark, 1 waiting")
    press(run, "u", "0 marks, 1 waiting")
    press(run, "u{pick("P09", "P16")}d", "1 mark, 1 waiting")
    expect exit_code_after(run, "q") == 0
    expect read_file("m.csv") == "{marks_header}P14,P15,same\nP09,P16,different\n"
    expect shown(start("--marks m.csv", "Step  0 of 12")).contains(" 2 marks ─")
  })
}

test "a bad marks file refuses the start, and stays as it is" with scenarios {
  scenarios.run(main.main, autostart: false, () => {
    for row in ["P03,P04,maybe", "P03,P03,same", "P03,,same", "P02,P01,same", "p02,doi:P01,same"] {
      contents = "{marks_header}P01,P02,different\n{row}\n"
      write_file("m.csv", contents)
      refused = run_command("--marks m.csv")
      expect refused.exit_code == 1 and refused.stderr.starts_with(`samename: "m.csv": line 3: `)
      expect read_file("m.csv") == contents
    }

    write_file("m.csv", "{marks_header}P01,P02,different\nP02,P01,different\n")
    _ = start("--marks m.csv", " 1 mark ─")
  })
}

test "a spreadsheet's empty rows are skipped in both files, and count as lines" with scenarios {
  scenarios.run(main.main, autostart: false, () => {
    write_file("r.csv", papers.sample.replace("\nP09", "\n,,,,,\nP09") + ",,,,,\n")
    marks = "{marks_header}P01,P02,different\n,,\n \n"
    write_file("m.csv", marks)
    run = start("r.csv --marks m.csv", "Step  0 of 11")
    expect shown(run).contains("16 papers in") and shown(run).contains(" 1 mark ─")
    write_file("m.csv", "{marks}P03,P04,maybe\n")
    expect_refusal("r.csv --marks m.csv", "\"m.csv\": line 5: a mark is either same or different")
  })
}

test "a save keeps neither empty rows nor a respelled repeat" with scenarios {
  scenarios.run(main.main, autostart: false, () => {
    write_file("m.csv", ",,\n{marks_header}\"\",\"\",\" \"\nP01,P14,different\np01,P14,different\n")
    press(start("--marks m.csv", " 1 mark ─"), "{pick("P09", "P16")}m", " 2 marks ─")
    expect read_file("m.csv") == "{marks_header}P01,P14,different\nP09,P16,same\n"
  })
}

const doi_marks = marks_header
  + "10.5555/KELP.01,10.5555/kelp.02,different\n"
  + "https://doi.org/10.5555/kelp.14,DOI:10.5555/Kelp.15,same\n"

// Each id has `stem` in place of its P.
fn sample_with_ids(stem: Str) -> Text { papers.sample.replace("\nP", "\n{stem}") }

test "marks hold under other spellings, and the summary has the records' ids" with scenarios {
  scenarios.run(main.main, autostart: false, () => {
    write_file("r.csv", sample_with_ids("10.5555/Kelp."))
    write_file("m.csv", doi_marks)
    run = start("r.csv --marks m.csv", "Step  0 of 12")
    press(run, "", " 2 marks ─")
    expect exit_code_after(run, "q") == 0 and read_file("m.csv") == doi_marks
    expect run.terminal_output().contains("  10.5555/Kelp.01 and 10.5555/Kelp.02")
    expect run.terminal_output().contains("  10.5555/Kelp.14 and 10.5555/Kelp.15")
  })
}

test "marks hold when the records' ids gain a prefix, which the output has too" with scenarios {
  scenarios.run(main.main, autostart: false, () => {
    stem = "https://doi.org/10.5555/KELP."
    write_file("r.csv", sample_with_ids(stem))
    write_file("m.csv", doi_marks)
    run = start("r.csv --marks m.csv --out o.csv", "Step  0 of 12")
    press(run, "", " 2 marks ─")
    expect exit_code_after(run, "q") == 0
    written = read_file("o.csv") else panic("there's no output")
    expect written.lines()[2] == "{stem}02,Wen Chen,{stem}02"
    expect written.lines()[15] == "{stem}15,Wei Chen,{stem}01"
  })
}

test "a row keeps its spelling through a save, until its key takes it away" with scenarios {
  scenarios.run(main.main, autostart: false, () => {
    write_file("m.csv", "{marks_header}p02,p01,different\n")
    run = start("--marks m.csv", "Step  0 of 11")
    press(run, "", "P01 ≠ P02")
    press(run, "{pick("P14", "P15")}ms", "Step  0 of 12")
    expect read_file("m.csv") == "{marks_header}p02,p01,different\nP14,P15,same\n"
    press(run, "{pick("P01", "P02")}ds", "Step  0 of 13")
    expect read_file("m.csv") == "{marks_header}P14,P15,same\n"

    write_file("m.csv", "{marks_header}doi:p15,p14,same\n")
    press(start("--marks m.csv", "Step  0 of 13"), "{pick("P14", "P15")}ms", "Step  0 of 12")
    expect read_file("m.csv") == marks_header
  })
}

test "u takes away a mark that's in the file under two spellings" with scenarios {
  scenarios.run(main.main, autostart: false, () => {
    write_file("m.csv", "{marks_header}P01,P02,different\ndoi:p02,p01,different\n")
    run = start("--marks m.csv", "Step  0 of 11")
    press(run, "", " 1 mark ─")
    press(run, "us", "Step  0 of 12")
    press(run, "", " 0 marks ─")
    expect read_file("m.csv") == marks_header
  })
}

test "a mark waits if its id differs in any other way" with scenarios {
  scenarios.run(main.main, autostart: false, () => {
    rows = ["P1", "doi.org/P01", "doi:doi:P01"].map(id => "{id},P02,different\n")
    write_file("m.csv", marks_header + rows.join(""))
    press(start("--marks m.csv", "Step  0 of 12"), "", "0 marks, 3 waiting")
  })
}

test "marks are kept only if every paper has an id of its own" with scenarios {
  scenarios.run(main.main, autostart: false, () => {
    reason = "--marks needs an id for every paper, since row numbers shift"
    write_file("r.csv", "name,coauthors,institution,year\nRoy,,,\n")
    expect_refusal("r.csv --marks m.csv", "\"r.csv\": line 2: {reason}")
    write_file("r.csv", "id,name,coauthors,institution,year\n#1,Roy,,,\n ,Roy,,,\n")
    expect_refusal("r.csv --marks m.csv", "\"r.csv\": line 3: {reason}")
    expect read_file("m.csv") is none
  })
}

test "with a marks file, records are refused if two of their ids count as one" with scenarios {
  scenarios.run(main.main, autostart: false, () => {
    for id in ["p01", "doi:P01"] {
      write_file("r.csv", papers.sample.replace("P02", id))
      write_file("m.csv", "{marks_header}P01,P14,different\n")
      message = "\"r.csv\": line 3: --marks can't tell the id {id} from an earlier paper's P01"
      expect_refusal("r.csv --marks m.csv", message)
      expect_refusal("r.csv --marks new.csv", message)
      expect read_file("m.csv") == "{marks_header}P01,P14,different\n"
        and read_file("new.csv") is none
      press(start("r.csv", "Step  0 of 12"), "", "16 papers in 16 profiles")
    }
  })
}

test "a refusal of the records names their file just if --marks is the reason" with scenarios {
  scenarios.run(main.main, autostart: false, () => {
    write_file("r.csv", papers.sample.replace("P02", "P01"))
    expect_refusal("r.csv --marks m.csv", "line 3: an earlier paper also has the id P01")
    write_file("r.csv", papers.sample.replace("P02", ""))
    expect_refusal(
      "r.csv --marks m.csv",
      "\"r.csv\": line 3: --marks needs an id for every paper, since row numbers shift",
    )
  })
}

test "no key changes the marks while the disk is full" with scenarios {
  scenarios.run(main.main, autostart: false, () => {
    run = start("--marks m.csv")
    press(run, "{pick("P14", "P15")}m", "P14 = P15")
    main_host().edit_disk(disk => disk.free_bytes = 0)
    for keys in ["u", "m", "{pick("P01", "P02")}d", "m"] {
      press(run, keys, "Refused, since it couldn't save: the disk is full.")
      press(run, "e", "Step 13 of 13")
      expect listed_marks(shown(run)) == ["P14 = P15"]
      press(run, "s", "Step  0 of 13")
    }

    expect read_file("m.csv") == "{marks_header}P14,P15,same\n"
  })
}

test "of two runs that mark at once, one is refused, and the other's mark is kept" with scenarios {
  scenarios.run(main.main, autostart: false, () => {
    runs = [start("--marks m.csv"), start("--marks m.csv")]
    runs[0].type_text("{pick("P01", "P02")}d")
    runs[1].type_text("{pick("P14", "P15")}m")
    scenarios.wait(5s)
    winner = runs.find_where(run => shown(run).contains(" 1 mark ")) else panic("neither saved")
    press(runs[1 - winner], "", "the file changed elsewhere, so start again")
    expect listed_marks(shown(runs[1 - winner])).is_empty()
    expect read_file("m.csv") == marks_header + ["P01,P02,different\n", "P14,P15,same\n"][winner]
  })
}
