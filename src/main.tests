// These tests run the real main on a simulated machine, with the real Python reader.
import server/scenarios {
  CommandResult, check_all_or_nothing, check_concurrent, read_file, run_command, write_file,
}

const first_draft =
  "# 1 İÇ. EV\nKapı açılır.\n\n@AYŞE\nGeldin mi?\n# 2 DIŞ. İSKELE\nVapur kalkar.\n"

fn with_tool(scene: fn()) {
  scenarios.run(main, autostart: false, files: [("draft", first_draft)], scene)
}

fn refusal(exit_code: u8, message: Str) -> CommandResult {
  CommandResult { exit_code, stderr: "script-pages: {message}\n" }
}

test "lock issues every page" with scenarios {
  with_tool(() => {
    expect run_command("lock draft --out white") == CommandResult { stdout: "locked 1 page\n" }
    expect read_file("white/sheets.txt") == """
                                                                1.

      1 İÇ. EV

      Kapı açılır.

                            AYŞE
                Geldin mi?

      2 DIŞ. İSKELE

      Vapur kalkar.
      \x0c
      """

    expect read_file("white/script.txt") == read_file("white/sheets.txt")
    expect (read_file("white/script.lsp") else "").starts_with("%LSP1\n=1 0\nH|1 İÇ. EV\n")
  })
}

test "a draft that can't be issued is refused, and nothing is written" with scenarios {
  with_tool(() => {
    expect run_command("lock x -o out") == refusal(2, "x: no such file or folder")

    write_file("x", "#1\n@ALİ\n")
    expect run_command("lock x -o out") == refusal(1, "x: line 2: this speaker says nothing")

    write_file("x", "#1\n@ALİ\n{"(es)\n".repeat(54)}Gel.")
    expect run_command("lock x -o out")
      == refusal(1, "the name and directions at \"ALİ\" leave no room on their page for the speech")
    expect read_file("out/sheets.txt") is none
  })
}

test "an earlier issue is never overwritten" with scenarios {
  with_tool(() => {
    write_file("other", "#9\nx")
    expect run_command("lock draft -o white").exit_code == 0
    issued = read_file("white/script.lsp")
    expect run_command("lock other -o white") == refusal(2, "white: it already exists")
    expect read_file("white/script.lsp") == issued
  })
}

test "of two runs into one folder, only one issues" with scenarios {
  with_tool(() => {
    write_file("other", "#9\nx")
    check_concurrent("lock draft -o white", "lock other -o white", busy: ["in progress"])
  })
}

test "whatever fails, an issue is saved whole or not at all" with scenarios {
  with_tool(() => check_all_or_nothing("lock draft -o white"))
}
