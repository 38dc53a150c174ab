// Whole runs that write the output, and the files that it may not replace.
import file_details
import io
import server/scenarios { main_host, read_file, run_command, write_file }
import /test/keys { pick }
import ./main
import ./papers
import ./runs { exit_code_after, expect_refusal, marks_header, press, shown, start }

test "the output needs no marks or ids, and is replaced whole, but not on Ctrl-C" with scenarios {
  scenarios.run(main.main, autostart: false, () => {
    write_file(
      "r.csv",
      """
        name,coauthors,institution,year
        "Chen, Wei",,Alder,2000
        Al Roy,,Alder,2000
        Wei Chen,,Alder,2001
        """,
    )
    earlier = "id,name,profile\n{"P01,Wei Chen,P01\n".repeat(16)}"
    write_file("o.csv", earlier)
    expect exit_code_after(start("r.csv --out o.csv", "3 papers"), "\x03") == 130
    expect read_file("o.csv") == earlier
    expect exit_code_after(start("r.csv --out o.csv", "3 papers"), "q") == 0
    expect read_file("o.csv")
      == "id,name,profile\n#1,\"Chen, Wei\",#1\n#2,Al Roy,#2\n#3,Wei Chen,#1\n"
  })
}

test "the output replaces an empty file or an earlier output" with scenarios {
  scenarios.run(main.main, autostart: false, () => {
    write_file("r.csv", papers.sample)
    expect exit_code_after(start("r.csv --out o.csv"), "q") == 0
    written = read_file("o.csv") else panic("there's no output")
    expect written.lines().size == 1 + 16
    for earlier in ["", written, "\u{feff}{written.replace("\n", "\r\n")}"] {
      write_file("o.csv", earlier)
      expect exit_code_after(start("r.csv --out o.csv"), "q") == 0
      expect read_file("o.csv") == written
    }
  })
}

const not_an_output = "isn't empty or an earlier output, so --out won't replace it"

test "an output that names the records or the marks refuses the start" with scenarios {
  scenarios.run(main.main, autostart: false, () => {
    marks = "{marks_header}P01,P02,different\n"
    write_file("r.csv", papers.sample)
    write_file("m.csv", marks)
    expect_refusal("--out r.csv", "\"r.csv\" {not_an_output}")
    expect_refusal("r.csv --out m.csv", "\"m.csv\" {not_an_output}")
    expect read_file("r.csv") == papers.sample and read_file("m.csv") == marks
  })
}

test "an earlier output in UTF-16 isn't replaced" with scenarios {
  scenarios.run(main.main, autostart: false, () => {
    var utf16: List<u8> = [0xff, 0xfe]
    for byte in "id,name,profile\n".bytes { utf16.put_le16(byte) }
    write_file("o.csv", utf16)
    expect_refusal("--out o.csv", "\"o.csv\" {not_an_output}")
    expect scenarios.read_file_bytes("o.csv") == utf16
  })
}

test "q leaves alone any records that have appeared in the output's place" with scenarios {
  scenarios.run(main.main, autostart: false, () => {
    write_file("r.csv", papers.sample)
    write_file("m.csv", "{marks_header}P01,P02,different\n")
    run = start("r.csv --marks m.csv --out o.csv")
    write_file("o.csv", papers.sample)
    expect exit_code_after(run, "q") == 1 and read_file("o.csv") == papers.sample
    expect run.terminal_output().contains("Corrected profiles:")
    expect (run.terminal_output() + run.stderr()).contains(
      "couldn't write the output: \"o.csv\" {not_an_output}"
    )
  })
}

test "if the folder is removed, a mark is refused and the output isn't written" with scenarios {
  scenarios.run(main.main, autostart: false, () => {
    main_host().run_function(() => io.make_folders("sub") catch e { panic("{e}") })
    run = start("--marks sub/m.csv --out sub/o.csv")
    main_host().run_function(() => io.remove("sub") catch e { panic("{e}") })
    press(run, "{pick("P01", "P02")}d", "couldn't save: no such file or folder")
    expect shown(run).contains("0 marks") and exit_code_after(run, "q") == 1
    expect (run.terminal_output() + run.stderr()).contains(
      `couldn't write the output: "sub/o.csv": no such file or folder`
    )
  })
}

test "the summary is printed even if the output can't be written" with scenarios {
  scenarios.run(main.main, autostart: false, () => {
    run = start("--out sub/o.csv")
    expect exit_code_after(run, "{pick("P01", "P02")}dq") == 1
    expect run.terminal_output().contains("Corrected profiles:")
  })
}

fn make_links() {
  file_details.make_hard_link("r.csv", "hard")
  file_details.make_symlink("r.csv", "to_records")
  file_details.make_symlink("new.csv", "to_new")
  file_details.make_symlink("to_new", "to_link")
}

test "no two of the records, the marks and the output may be one file" with scenarios {
  scenarios.run(main.main, autostart: false, () => {
    write_file("r.csv", papers.sample)
    write_file("m.csv", marks_header)
    main_host().run_function(() => make_links() catch e { panic("{e}") })
    for arguments in [
      "r.csv --out ./r.csv",
      "r.csv --marks r.csv",
      "r.csv --marks m.csv --out hard",
      "r.csv --out to_records",
      "r.csv --marks m.csv --out ./m.csv",
      "--marks new.csv --out ./new.csv",
      "--marks new.csv --out to_link",
    ] {
      refused = run_command(arguments)
      expect refused.exit_code == 1 and refused.stderr.contains("are one file")
    }

    expect read_file("r.csv") == papers.sample and read_file("m.csv") == marks_header
    expect read_file("new.csv") is none
  })
}

test "the output never replaces the marks, even if they become one file later" with scenarios {
  scenarios.run(main.main, autostart: false, () => {
    write_file("r.csv", papers.sample)
    run = start("--marks new.csv --out to_new")
    main_host().run_function(() => make_links() catch e { panic("{e}") })
    expect exit_code_after(run, "{pick("P14", "P15")}mq") == 1
    expect read_file("new.csv") == "{marks_header}P14,P15,same\n"
  })
}

test "without the options nothing is written" with scenarios {
  scenarios.run(main.main, autostart: false, () => {
    before = main_host().edit_disk(disk => disk.files.keys())
    expect exit_code_after(start(""), "{pick("P14", "P15")}mq") == 0
    expect main_host().edit_disk(disk => disk.files.keys()) == before
  })
}
