// These tests run the real main on a simulated machine, with the real Python reader. Those here
// are about the commands themselves, and end_to_end/ has a file for each subject of their output.
import server/scenarios {
  CommandResult, check_all_or_nothing, check_concurrent, read_file, run_command, write_file,
}
import ./paged_file { StoredScript }

const first_draft =
  "# 1 İÇ. EV\nKapı açılır.\n\n@AYŞE\nGeldin mi?\n# 2 DIŞ. İSKELE\nVapur kalkar.\n"

pub fn with_tool(scene: fn()) {
  scenarios.run(main, autostart: false, files: [("draft", first_draft)], scene)
}

pub fn refusal(exit_code: u8, message: Str) -> CommandResult {
  CommandResult { exit_code, stderr: "script-pages: {message}\n" }
}

// A scene that fills `page_count` pages exactly.
pub fn full_scene(number: Int, page_count: Size) -> Text {
  "# {number} İÇ. EV\n"
    + List.filled_by(28 * page_count - 1, at => "Satır {number}.{at}.\n").join("")
}

test "lock issues every page" with scenarios {
  with_tool(() => {
    expect run_command("lock draft --out white") == CommandResult { stdout: "locked 1 page\n" }
    expect read_file("white/sheets.txt") == """
                                                                1.

      1 İÇ. EV

      Kapı açılır.

                            AYŞE
                Geldin mi?

      2 DIŞ. İSKELE

      Vapur kalkar.
      \x0c
      """

    expect read_file("white/script.txt") == read_file("white/sheets.txt")
    expect (read_file("white/script.lsp") else "").starts_with("%LSP1\n=1 0\nH|1 İÇ. EV\n")
  })
}

test "revise issues overflow pages and notices, night after night" with scenarios {
  with_tool(() => {
    write_file("first", full_scene(1, 1) + full_scene(2, 1) + full_scene(3, 2))
    expect run_command("lock first -o white").stdout == "locked 4 pages\n"

    longer = full_scene(1, 1).replace("Satır 1.3.", "Satır 1.3.\nYeni.")
    write_file("second", longer + full_scene(2, 1))
    expect run_command("revise white/script.lsp second -o blue") == CommandResult {
      stdout: """
        revision 1: 4 sheets
        replace page 1: 1 star
        add page 1A: 0 stars
        replace page 3: 1 star
        replace page 4 (now blank): 1 star
        scene 3 is cut

        """,
    }

    write_file("third", longer + full_scene(2, 1) + "Son.")
    expect run_command("revise blue/script.lsp third -o pink").stdout
      == "revision 2: 1 sheet\nadd page 2A: 1 star\n"
    expect read_file("pink/sheets.txt")
      == "Revision 2{"2A.".pad_start(50)}\n\nSon.{" ".repeat(57)}*\n\x0c"
  })
}

test "a draft with no changes gives the same script and no sheets" with scenarios {
  with_tool(() => {
    _ = run_command("lock draft -o white")
    expect run_command("revise white/script.lsp draft -o blue")
      == CommandResult { stdout: "no page has changed\n" }
    expect read_file("blue/script.lsp") == read_file("white/script.lsp")
    expect read_file("blue/sheets.txt") == ""
  })
}

test "a draft that can't be issued is refused, and nothing is written" with scenarios {
  with_tool(() => {
    expect run_command("lock x -o out") == refusal(2, "x: no such file or folder")

    write_file("x", "#1\n@ALİ\n")
    expect run_command("lock x -o out") == refusal(1, "x: line 2: this speaker says nothing")

    write_file("x", "#1\n@ALİ\n{"(es)\n".repeat(54)}Gel.")
    expect run_command("lock x -o out")
      == refusal(1, "the name and directions at \"ALİ\" leave no room on their page for the speech")
    expect read_file("out/sheets.txt") is none
  })
}

test "a script that's damaged, or isn't one, is refused" with scenarios {
  with_tool(() => {
    _ = run_command("lock draft -o white")
    expect run_command("revise draft white/script.lsp -o blue")
      == refusal(1, "draft: it isn't a paged script")

    write_file("edited", (read_file("white/script.lsp") else "").replace("Vapur", "Tren"))
    expect run_command("revise edited draft -o blue")
      == refusal(1, "edited: its checksum is missing or wrong, so it has been cut short or edited")
  })
}

test "nothing goes out if the old reader reads the assembled script differently" with scenarios {
  with_tool(() => {
    OldReader.read.answer_next(StoredScript { pages: [] })
    expect run_command("lock draft -o white") == refusal(
      3,
      "nothing was issued, because the old reader doesn't read the assembled script as it was written",
    )

    expect read_file("white/sheets.txt") is none
  })
}

test "an earlier issue is never overwritten" with scenarios {
  with_tool(() => {
    write_file("other", "#9\nx")
    expect run_command("lock draft -o white").exit_code == 0
    issued = read_file("white/script.lsp")
    expect run_command("lock other -o white") == refusal(2, "white: it already exists")
    expect read_file("white/script.lsp") == issued
  })
}

test "of two runs into one folder, only one issues" with scenarios {
  with_tool(() => {
    write_file("other", "#9\nx")
    check_concurrent("lock draft -o white", "lock other -o white", busy: ["in progress"])
  })
}

test "whatever fails, an issue is saved whole or not at all" with scenarios {
  with_tool(() => check_all_or_nothing("lock draft -o white"))
}

test "whatever fails, a revision is saved whole or not at all" with scenarios {
  with_tool(() => {
    _ = run_command("lock draft -o white")
    write_file("second", first_draft.replace("Vapur", "Tren"))
    check_all_or_nothing("revise white/script.lsp second -o blue")
  })
}
