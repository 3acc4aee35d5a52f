// What can't be seen at the ends of an old writer's paragraphs.
import server/scenarios { read_file, run_command }
import ../main { with_tool }
import ./files { paged, starred_revision, tops }

test "a no-break space that ends an issued paragraph doesn't reissue its page" with scenarios {
  with_tool(() => {
    records = "=1 0\nH|1 EV\nA|Kapı açılır.\u{a0}"
    expect starred_revision(records, "# 1 EV\nKapı açılır.\u{a0}\n") == ["no page has changed"]
    expect read_file("blue/sheets.txt") == ""
    expect read_file("blue/script.lsp") == read_file("white.lsp")
  })
}

test "a no-break space that ends an issued paragraph gets no star in a revision or a catch-up"
    with scenarios {
  with_tool(() => {
    second = "=2 0\nH|2 BAHÇE\nA|\u{200b}Kedi kaçar."
    records = "=1 0\nH|1 EV\nA|Kapı açılır.\u{a0}\nA|Lamba yanar.\n{second}"
    expect starred_revision(records, "# 1 EV\nKapı açılır.\nLamba söner.\n# 2 BAHÇE\nKedi kaçar.\n")
      == ["revision 1: 1 sheet", "replace page 1: 1 star", "Lamba söner."]
    expect read_file("blue/script.lsp")
      == paged("=1 1\nH|1 EV\nA|Kapı açılır.\nA|Lamba söner.\n{second}")

    expect run_command("catch-up white.lsp blue/script.lsp -o pack").exit_code == 0
    expect read_file("pack/sheets.txt") == read_file("blue/sheets.txt")
  })
}

test "a name, a heading and a long word are the same without what can't be seen" with scenarios {
  with_tool(() => {
    cry = "A".repeat(40)
    records =
      "=1 0\nH|\u{feff}1 EV\nN|AYŞE\u{a0}\nS|\u{a0}{cry[..34]}\nS+{cry[34..]} ah\n=2 0\nS|Gel."
    expect starred_revision(records, "# 1 EV - GECE\n@AYŞE\n{cry} ah\nGel.\n")
      == ["revision 1: 1 sheet", "replace page 1: 1 star", "1 EV - GECE"]
    expect tops("blue/script.txt") == ["1.", "2. AYŞE (CONT'D)"]
  })
}

test "invisible characters aren't stored if they'd now be inside a paragraph or outside any"
    with scenarios {
  with_tool(() => {
    (records, text, stored) = each(
      ("=1 0\nH|1\nA|Gel\u{a0}", "#1\nGel artık.", "=1 0\nH|1\nA|Gel\n=1A 1\nA+ artık."),
      (
        "=1 0\nH|1\nA|Gel\n=2 0\nA+ \u{a0}\nH|2",
        "#1\n@A\nGel\n#2",
        "=1 1\nH|1\nN|A\nS|Gel\n=2 0\nH|2",
      ),
    )

    expect starred_revision(records, text)[0] == "revision 1: 1 sheet"
    expect read_file("blue/script.lsp") == paged(stored)
  })
}
