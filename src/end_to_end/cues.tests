// The cue on a page that opens in mid-speech, in an issue and in a catch-up.
import server/scenarios { CommandResult, read_file, run_command, write_file }
import ../main { refusal, with_tool }
import ./files { contents, paged, starred_revision, tops }

fn letters(count: Size) -> List<Text> {
  List.filled_by(count, at => "Sana {at + 1}. mektubu yazdım.")
}

test "lock prints a cue where a speech runs on to the next page" with scenarios {
  with_tool(() => {
    write_file("long", "# 1 İÇ. KONAK - GECE\n@AYŞE\n{letters(56).join("\n")}\n")
    expect run_command("lock long --out white") == CommandResult { stdout: "locked 2 pages\n" }
    expect tops("white/sheets.txt") == ["1.", "2. AYŞE (CONT'D)"]
    expect read_file("white/script.txt") == read_file("white/sheets.txt")
    expect read_file("white/script.lsp") is some(file) and not file.contains("CONT'D")
  })
}

const pier_records = "=1 0\nH|1 İÇ. KONAK - GECE\nN|AYŞE\nS|Seni dün akşam iskelede bekledim\n"
  + "=2 0\nS+ ama son tren de kalktı.\nN|ALİ\nS|Haberim yoktu."

const pier_draft = "# 1 İÇ. KONAK - GECE\n@AYŞE\n"
  + "Seni dün akşam iskelede bekledim ama son tren de kalktı.\n\n@ALİ\nHaberim yoktu.\n"

test "a sheet takes its cue from a page that stays, in a revision and a catch-up" with scenarios {
  with_tool(() => {
    expect starred_revision(pier_records, pier_draft.replace("tren de", "vapur da"))
      == ["revision 1: 1 sheet", "replace page 2: 1 star", "ama son vapur da kalktı."]
    expect read_file("blue/sheets.txt") == """
      Revision 1                                                2.
                            AYŞE (CONT'D)
                ama son vapur da kalktı.                           *

                            ALİ
                Haberim yoktu.
      \x0c
      """

    expect run_command("catch-up white.lsp blue/script.lsp --out pack")
      == CommandResult { stdout: "revision 1: 1 sheet\nreplace page 2: 1 star\n" }
    expect read_file("pack/sheets.txt") == read_file("blue/sheets.txt")
  })
}

test "a speech that slides to a lettered page gets its cue without a star" with scenarios {
  with_tool(() => {
    records = "=1 0\nH|1 İÇ. KONAK - GECE\nN|AYŞE\nS|{letters(52).join("\nS|")}\n"
      + "=2 0\nH|2 DIŞ. İSKELE - GECE\nA|Son vapur kalkar."
    text = "# 1 İÇ. KONAK - GECE\nKapı açılır.\n\n@AYŞE\n{letters(52).join("\n")}\n\n"
      + "# 2 DIŞ. İSKELE - GECE\nSon vapur kalkar.\n"
    expect starred_revision(records, text)
      == ["revision 1: 2 sheets", "replace page 1: 1 star", "add page 1A: 0 stars", "Kapı açılır."]
    expect tops("blue/sheets.txt") == ["1.", "1A. AYŞE (CONT'D)"]
  })
}

test "a direction gets its cue from several pages back, past a blank one" with scenarios {
  with_tool(() => {
    records = "=1 0\nH|1 İÇ. KONAK - GECE\nN|ALİ\nS|Kim var orada?\nN|GÜLSÜM HANIM (DIŞ SES)\n"
      + "S|Benim, oğlum.\n=2 0\nS|Kapıyı aç.\n=3 1\n=4 0\nD|(durur)\nS|Baban geldi."
    text = "# 1 İÇ. KONAK - GECE\n@ALİ\nKim var orada?\n\n@GÜLSÜM HANIM (DIŞ SES)\n"
      + "Benim, oğlum.\nKapıyı aç.\n(durur)\nBaban döndü.\n"
    expect starred_revision(records, text)
      == ["revision 2: 1 sheet", "replace page 4: 1 star", "Baban döndü."]

    cue = "GÜLSÜM HANIM (DIŞ SES) (CONT'D)"
    expect tops("blue/sheets.txt") == ["4. {cue}"]
    expect tops("blue/script.txt") == ["1.", "2. {cue}", "3.", "4. {cue}"]
  })
}

test "action that runs on has no cue, and no cue says (CONT'D) twice" with scenarios {
  with_tool(() => {
    action = "Ayşe pencereye yürür, perdeyi aralar ve uzun uzun karanlık"
    records = "=1 0\nH|1 İÇ. KONAK - GECE\nN|ALİ (CONT'D)\nS|Dinle beni.\n"
      + "=2 0\nS|Yarın gidiyorum.\nA|{action}\n=3 0\nA+ sokağa bakar."
    text = "# 1 İÇ. KONAK - GECE\n@ALİ (CONT'D)\nDinle beni.\nYarın gidiyorum.\n\n"
      + "{action} sokağa dalar.\n"
    expect starred_revision(records, text)
      == ["revision 1: 1 sheet", "replace page 3: 1 star", "sokağa dalar."]
    expect tops("blue/sheets.txt") == ["3."]
    expect tops("blue/script.txt") == ["1.", "2. ALİ (CONT'D)", "3."]
  })
}

test "no page goes out because it was first printed without its cue" with scenarios {
  with_tool(() => {
    expect starred_revision(pier_records, pier_draft) == ["no page has changed"]
    expect read_file("blue/sheets.txt") == ""
    expect tops("blue/script.txt") == ["1.", "2. AYŞE (CONT'D)"]
  })
}

test "a renamed speaker's next page goes out with a starred cue" with scenarios {
  with_tool(() => {
    expect starred_revision(pier_records, pier_draft.replace("AYŞE", "ÇAĞRI")) == [
      "revision 1: 2 sheets",
      "replace page 1: 1 star",
      "replace page 2: 1 star",
      "ÇAĞRI",
      "ÇAĞRI (CONT'D)",
    ]

    _ = run_command("catch-up white.lsp blue/script.lsp -o one")
    expect read_file("one/sheets.txt") == read_file("blue/sheets.txt")

    // The next night it's changed back.
    write_file("third", pier_draft)
    _ = run_command("revise blue/script.lsp third -o pink")
    expect tops("pink/sheets.txt") == ["1.", "2. AYŞE (CONT'D) *"]
    _ = run_command("catch-up white.lsp pink/script.lsp -o two")
    expect tops("two/sheets.txt") == ["1.", "2. AYŞE (CONT'D)"]
  })
}

test "a page that goes out just for its cue has its old line, and the page after it stays"
    with scenarios {
  with_tool(() => {
    records = pier_records.replace("N|ALİ", "=3 0\nN|ALİ")
    expect starred_revision(records, pier_draft.replace("AYŞE", "ÇAĞRI")) == [
      "revision 1: 2 sheets",
      "replace page 1: 1 star",
      "replace page 2: 1 star",
      "ÇAĞRI",
      "ÇAĞRI (CONT'D)",
    ]

    expect contents("blue/sheets.txt")[1] == "2. ÇAĞRI (CONT'D) | ama son tren de kalktı."
  })
}

test "a name takes its first words from the next page, which goes out with its cue" with scenarios {
  with_tool(() => {
    records = "=1 0\nH|1 EV\nN|AYŞE\nS|Seni bekledim.\n=2 0\nS|Gelmedin.\nS|Aramadın."
    expect starred_revision(records, "# 1 EV\n@AYŞE\nGelmedin.\nAramadın.\n")
      == ["revision 1: 2 sheets", "replace page 1: 1 star", "replace page 2: 0 stars", "AYŞE"]
    expect contents("blue/sheets.txt")
      == ["1. 1 EV | AYŞE | Gelmedin.", "2. AYŞE (CONT'D) | Aramadın."]
  })
}

test "a new speaker's cue is starred when the words under it change too" with scenarios {
  with_tool(() => {
    records = "=1 0\nH|1\nN|AYŞE\nS|Bekledim.\n=2 0\nS|Son tren kalktı."
    ending = each("Son vapur kalktı.", "İlk tren kalktı.", "Gelmedin.")
    expect starred_revision(records, "#1\n@ÇAĞRI\nBekledim.\n{ending}")[2..]
      == ["replace page 2: 2 stars", "ÇAĞRI", "ÇAĞRI (CONT'D)", ending]
  })
}

// A speech that runs on to page 2, given the revision of each page.
fn run_on(heading: Str, name: Str, first: Int, second: Int) -> Text {
  paged(
    "=1 {first}\nH|{heading}\nN|{name}\nS|Seni dün akşam iskelede bekledim\n"
      + "=2 {second}\nS+ ama son vapur da kalktı."
  )
}

test "a catch-up mends the cue that a discarded revision left" with scenarios {
  with_tool(() => {
    write_file("held", run_on("1 EV", "ALİ", 1, 1))
    write_file("current", run_on("1 EV - GECE", "VELİ", 2, 1))
    expect run_command("catch-up held current -o pack") == CommandResult {
      stdout: "revision 2: 2 sheets\nreplace page 1: 2 stars\nreplace page 2: 1 star\n",
    }

    expect tops("pack/sheets.txt") == ["1.", "2. VELİ (CONT'D) *"]
    expect read_file("pack/sheets.txt") is some(text) and text.contains("\x0cRevision 1 ")
  })
}

test "a rename that was issued before there were cues is caught up with its cue" with scenarios {
  with_tool(() => {
    write_file("held", run_on("1 EV", "AYŞE", 0, 0))
    write_file("current", run_on("1 EV", "VELİ", 1, 0))
    expect run_command("catch-up held current -o pack") == CommandResult {
      stdout: "revision 1: 2 sheets\nreplace page 1: 1 star\nreplace page 2: 1 star\n",
    }

    expect tops("pack/sheets.txt") == ["1.", "2. VELİ (CONT'D) *"]
    expect read_file("pack/sheets.txt") is some(text) and text.count("Revision") == 1
  })
}

test "a page whose cue differs doesn't let a catch-up go back to an earlier issue" with scenarios {
  with_tool(() => {
    write_file("white", paged("=1 0\nH|1\nN|AYŞE\nS|Gel.\n=2 0\nS|Git."))
    write_file("blue", paged("=1 0\nH|1\nN|AYŞE\nS|Gel.\n=2 1\nN|ALİ\nS|Git."))
    expect run_command("catch-up blue white -o pack")
      == refusal(1, "blue isn't an earlier issue of white")
  })
}

test "a page whose cue differs doesn't rescue a catch-up from a discarded revision" with scenarios {
  with_tool(() => {
    write_file("held", run_on("1 EV", "ALİ", 1, 1))
    write_file("current", run_on("1 EV - GECE", "AYŞE", 2, 0))
    expect run_command("catch-up held current -o pack")
      == refusal(1, "held isn't an earlier issue of current")
    expect read_file("pack/sheets.txt") is none
  })
}
