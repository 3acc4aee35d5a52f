// These tests run the real main on a simulated machine, with the real Python reader.
import crc
import server/scenarios {
  CommandResult, check_all_or_nothing, check_concurrent, read_file, run_command, write_file,
}
import ./paged_file { StoredScript }

const first_draft =
  "# 1 İÇ. EV\nKapı açılır.\n\n@AYŞE\nGeldin mi?\n# 2 DIŞ. İSKELE\nVapur kalkar.\n"

fn with_tool(scene: fn()) {
  scenarios.run(main, autostart: false, files: [("draft", first_draft)], scene)
}

fn refusal(exit_code: u8, message: Str) -> CommandResult {
  CommandResult { exit_code, stderr: "script-pages: {message}\n" }
}

test "lock issues every page" with scenarios {
  with_tool(() => {
    expect run_command("lock draft --out white") == CommandResult { stdout: "locked 1 page\n" }
    expect read_file("white/sheets.txt") == """
                                                                1.

      1 İÇ. EV

      Kapı açılır.

                            AYŞE
                Geldin mi?

      2 DIŞ. İSKELE

      Vapur kalkar.
      \x0c
      """

    expect read_file("white/script.txt") == read_file("white/sheets.txt")
    expect (read_file("white/script.lsp") else "").starts_with("%LSP1\n=1 0\nH|1 İÇ. EV\n")
  })
}

test "a draft that can't be issued is refused, and nothing is written" with scenarios {
  with_tool(() => {
    expect run_command("lock x -o out") == refusal(2, "x: no such file or folder")

    write_file("x", "#1\n@ALİ\n")
    expect run_command("lock x -o out") == refusal(1, "x: line 2: this speaker says nothing")

    write_file("x", "#1\n@ALİ\n{"(es)\n".repeat(54)}Gel.")
    expect run_command("lock x -o out")
      == refusal(1, "the name and directions at \"ALİ\" leave no room on their page for the speech")
    expect read_file("out/sheets.txt") is none
  })
}

test "an earlier issue is never overwritten" with scenarios {
  with_tool(() => {
    write_file("other", "#9\nx")
    expect run_command("lock draft -o white").exit_code == 0
    issued = read_file("white/script.lsp")
    expect run_command("lock other -o white") == refusal(2, "white: it already exists")
    expect read_file("white/script.lsp") == issued
  })
}

test "of two runs into one folder, only one issues" with scenarios {
  with_tool(() => {
    write_file("other", "#9\nx")
    check_concurrent("lock draft -o white", "lock other -o white", busy: ["in progress"])
  })
}

test "whatever fails, an issue is saved whole or not at all" with scenarios {
  with_tool(() => check_all_or_nothing("lock draft -o white"))
}

// A scene that fills `page_count` pages exactly.
fn full_scene(number: Int, page_count: Size) -> Text {
  "# {number} İÇ. EV\n"
    + List.filled_by(28 * page_count - 1, at => "Satır {number}.{at}.\n").join("")
}

test "revise issues overflow pages and notices, night after night" with scenarios {
  with_tool(() => {
    write_file("first", full_scene(1, 1) + full_scene(2, 1) + full_scene(3, 2))
    expect run_command("lock first -o white").stdout == "locked 4 pages\n"

    longer = full_scene(1, 1).replace("Satır 1.3.", "Satır 1.3.\nYeni.")
    write_file("second", longer + full_scene(2, 1))
    expect run_command("revise white/script.lsp second -o blue") == CommandResult {
      stdout: """
        revision 1: 4 sheets
        replace page 1: 1 star
        add page 1A: 0 stars
        replace page 3: 1 star
        replace page 4 (now blank): 1 star
        scene 3 is cut

        """,
    }

    write_file("third", longer + full_scene(2, 1) + "Son.")
    expect run_command("revise blue/script.lsp third -o pink").stdout
      == "revision 2: 1 sheet\nadd page 2A: 1 star\n"
    expect read_file("pink/sheets.txt")
      == "Revision 2{"2A.".pad_start(50)}\n\nSon.{" ".repeat(57)}*\n\x0c"
  })
}

test "a draft with no changes gives the same script and no sheets" with scenarios {
  with_tool(() => {
    _ = run_command("lock draft -o white")
    expect run_command("revise white/script.lsp draft -o blue")
      == CommandResult { stdout: "no page has changed\n" }
    expect read_file("blue/script.lsp") == read_file("white/script.lsp")
    expect read_file("blue/sheets.txt") == ""
  })
}

test "a script that's damaged, or isn't one, is refused" with scenarios {
  with_tool(() => {
    _ = run_command("lock draft -o white")
    expect run_command("revise draft white/script.lsp -o blue")
      == refusal(1, "draft: it isn't a paged script")

    write_file("edited", (read_file("white/script.lsp") else "").replace("Vapur", "Tren"))
    expect run_command("revise edited draft -o blue")
      == refusal(1, "edited: its checksum is missing or wrong, so it has been cut short or edited")
  })
}

test "nothing goes out if the old reader reads the assembled script differently" with scenarios {
  with_tool(() => {
    OldReader.read.answer_next(StoredScript { pages: [] })
    expect run_command("lock draft -o white") == refusal(
      3,
      "nothing was issued, because the old reader doesn't read the assembled script as it was written",
    )

    expect read_file("white/sheets.txt") is none
  })
}

test "whatever fails, a revision is saved whole or not at all" with scenarios {
  with_tool(() => {
    _ = run_command("lock draft -o white")
    write_file("second", first_draft.replace("Vapur", "Tren"))
    check_all_or_nothing("revise white/script.lsp second -o blue")
  })
}

// A script in the paged format, given the records between its first and last lines.
fn paged(records: Str) -> Text {
  body = "%LSP1\n{records}\n"
  "{body}%END {crc.crc32(0, body).hex(8)}\n"
}

fn starred_lines(path: Str) -> List<Text> {
  text = read_file(path) else panic("the file was saved")
  text.lines().filter_map(line => copy (try line.strip_suffix("*")).trim())
}

// Returns the summary, followed by the starred lines.
fn starred_revision(records: Str, text: Str) -> List<Text> {
  write_file("white.lsp", paged(records))
  write_file("second", text)
  outcome = run_command("revise white.lsp second --out blue")
  expect outcome.exit_code == 0
  expect starred_lines("blue/script.txt").is_empty() and starred_lines("blue/script.lsp").is_empty()
  outcome.stdout.lines().map(line => copy line) + starred_lines("blue/sheets.txt")
}

test "changed words and names are starred, and lines that only wrap differently aren't"
    with scenarios {
  with_tool(() => {
    records = """
      =1 0
      H|1 İÇ. KAHVEHANE - GECE
      A|Yağmur camları döver.
      N|AYŞE
      S|Seni dün akşam iskelede bekledim
      S+ ama son vapur kalkana kadar gelen
      S+ giden olmadı, eve yalnız döndüm.
      N|ALİ
      S|Haberim yoktu.
      """

    text = "# 1 İÇ. KAHVEHANE - GECE\nYağmur camları döver.\n\n@AYŞE\n"
      + "Seni geçen perşembe iskelede bekledim ama son vapur kalkana kadar gelen giden olmadı, "
      + "eve yalnız döndüm.\n\n@ÇAĞRI\nHaberim yoktu.\n"
    expect starred_revision(records, text)
      == ["revision 1: 1 sheet", "replace page 1: 2 stars", "Seni geçen perşembe iskelede", "ÇAĞRI"]
  })
}

test "each cut leaves a star on a sheet" with scenarios {
  with_tool(() => {
    records = "=1 0\nH|1 İÇ. KONAK - GECE\nA|Kapı açılır.\nA|Lamba söner.\n=2 0\nA|Saat vurur.\n"
      + "=3 0\nA|Perde kıpırdar.\nA|Kedi kaçar.\n=4 0\nA|Rüzgâr eser.\n=5 0\nA|Telefon çalar.\n"
      + "=6 0\nA|Mum erir.\n=7 0\nH|2 DIŞ. İSKELE - GECE\nA|Son vapur kalkar.\n"
      + "H|3 DIŞ. SOKAK - GÜN\nA|Simitçi geçer."
    text = "# 1 İÇ. KONAK - GECE\nKapı açılır.\nSaat vurur.\nKedi kaçar.\nRüzgâr eser.\n"
      + "Mum erir.\n# 3 DIŞ. SOKAK - GÜN\nSimitçi geçer.\n"
    expect starred_revision(records, text) == [
      "revision 1: 4 sheets",
      "replace page 1: 1 star",
      "replace page 3: 1 star",
      "replace page 5 (now blank): 1 star",
      "replace page 7: 1 star",
      "scene 2 is cut",
      "Kapı açılır.",
      "Kedi kaçar.",
      "(PAGE 5 OMITTED)",
      "2 OMITTED",
    ]
  })
}

test "a line that slides to a lettered page isn't starred" with scenarios {
  with_tool(() => {
    steps = List.filled_by(27, at => "Basamak {at + 1} gıcırdar.")
    records = "=1 0\nH|1 İÇ. KONAK - GECE\nA|{steps.join("\nA|")}\n"
      + "=2 0\nH|2 DIŞ. İSKELE - GECE\nA|Son vapur kalkar."
    text = "# 1 İÇ. KONAK - GECE\nAyşe mumu yakar.\n{steps.join("\n")}\n"
      + "# 2 DIŞ. İSKELE - GECE\nSon vapur kalkar.\n"
    expect starred_revision(records, text) == [
      "revision 1: 2 sheets",
      "replace page 1: 1 star",
      "add page 1A: 0 stars",
      "Ayşe mumu yakar.",
    ]
  })
}

test "a speech that repeats one on a page that stays is starred" with scenarios {
  with_tool(() => {
    records =
      "=1 0\nH|1 İÇ. KONAK - GECE\nN|AYŞE\nS|Geliyor musun?\nN|ALİ\nS|Evet.\n=2 0\nA|Kapı kapanır."
    text = "# 1 İÇ. KONAK - GECE\n@AYŞE\nGeliyor musun?\n\n@ALİ\nEvet.\n\n@ALİ\nEvet.\n\n"
      + "Kapı kapanır.\n"
    expect starred_revision(records, text)
      == ["revision 1: 1 sheet", "add page 1A: 2 stars", "ALİ", "Evet."]
  })
}

test "a word that now starts a paragraph is starred, though it prints the same" with scenarios {
  with_tool(() => {
    records =
      "=1 0\nH|1 İÇ. KONAK - GECE\nN|AYŞE\nS|Seni dün akşam iskelede bekledim.\nS+ Gelmedin."
    text = "# 1 İÇ. KONAK - GECE\n@AYŞE\nSeni dün akşam iskelede bekledim.\nGelmedin.\n"
    expect starred_revision(records, text)
      == ["revision 1: 1 sheet", "replace page 1: 1 star", "Gelmedin."]
  })
}

const held_records = "=1 0\nH|1 İÇ. KONAK - GECE\nA|Kapı açılır.\n"
  + "=2 0\nH|2 DIŞ. İSKELE - GECE\nA|Son vapur kalkar.\n"
  + "=3 0\nH|3 DIŞ. SOKAK - GÜN\nA|Simitçi geçer.\nA|Kedi kaçar.\nA|Rüzgâr eser.\n"
  + "=4 0\nH|4 İÇ. OKUL - GÜN\nA|Zil çalar.\n=5 0\nH|5 İÇ. HASTANE - GECE\nA|Doktor bekler."

// Two nights later. Page 1 was changed, and then changed back.
const current_records = "=1 2\nH|1 İÇ. KONAK - GECE\nA|Kapı açılır.\n"
  + "=2 0\nH|2 DIŞ. İSKELE - GECE\nA|Son vapur kalkar.\n"
  + "=3 2\nH|3 DIŞ. SOKAK - GÜN\nA|Simitçi bağırır.\nA|Kedi kaçar.\nA|Rüzgâr diner.\n"
  + "=4 0\nH|4 İÇ. OKUL - GÜN\nA|Zil çalar.\n=5 1\nO|5 OMITTED"

fn with_scripts(scene: fn()) {
  with_tool(() => {
    write_file("held", paged(held_records))
    write_file("current", paged(current_records))
    scene()
  })
}

test "a catch-up has each missed page with its own revision, and no script" with scenarios {
  with_scripts(() => {
    expect run_command("catch-up held current --out pack") == CommandResult {
      stdout: """
        revision 2: 3 sheets
        replace page 1: 0 stars
        replace page 3: 2 stars
        replace page 5: 1 star
        scene 5 is cut

        """,
    }

    expect starred_lines("pack/sheets.txt") == ["Simitçi bağırır.", "Rüzgâr diner.", "5 OMITTED"]
    sheets = read_file("pack/sheets.txt") else ""
    expect sheets.split('\x0c').filter_map(sheet => sheet.words().get(1)) == ["2", "2", "1"]
    expect read_file("pack/script.txt") is none and read_file("pack/script.lsp") is none
  })
}

test "equal scripts need no catching up" with scenarios {
  with_scripts(() => {
    expect run_command("catch-up current current -o pack")
      == CommandResult { stdout: "no page has changed\n" }
    expect read_file("pack/sheets.txt") == ""
  })
}

test "a script that isn't an earlier issue can't be caught up" with scenarios {
  with_scripts(() => {
    expect run_command("catch-up current held -o pack")
      == refusal(1, "current isn't an earlier issue of held")

    // A revision that was discarded changed a page, reissued one or added one.
    (text, discarded) = each(
      ("=4 0\nH|4 İÇ. OKUL - GÜN\nA|Zil çalar.", "=4 1\nH|4 İÇ. OKUL - GÜN\nA|Zil susar."),
      ("=4 0", "=4 1"),
      ("=4 0", "=3A 1\nA|Yeni.\n=4 0"),
    )

    write_file("other", paged(held_records.replace(text, discarded)))
    expect run_command("catch-up other current -o pack")
      == refusal(1, "other isn't an earlier issue of current")
    expect read_file("pack/sheets.txt") is none
  })
}

test "a catch-up refuses a damaged script, a wrong argument and a folder that's there"
    with scenarios {
  with_scripts(() => {
    expect run_command(each("catch-up draft current -o pack", "catch-up held draft -o pack"))
      == refusal(1, "draft: it isn't a paged script")
    expect run_command("catch-up held x -o pack") == refusal(2, "x: no such file or folder")
    expect run_command("catch-up held -o pack").exit_code == 2

    _ = run_command("lock draft -o white")
    issued = read_file("white/sheets.txt")
    expect run_command("catch-up held current -o white") == refusal(2, "white: it already exists")
    expect read_file("white/sheets.txt") == issued
  })
}

test "a catch-up for one night is that night's sheets, and one for two leaves out neither"
    with scenarios {
  with_tool(() => {
    write_file("first", full_scene(1, 1) + full_scene(2, 1))
    write_file("second", full_scene(1, 1) + "Yeni.\n" + full_scene(2, 1))
    write_file("third", full_scene(1, 1))
    _ = run_command("lock first -o white")
    _ = run_command("revise white/script.lsp second -o blue")
    revised = run_command("revise blue/script.lsp third -o pink")
    expect run_command("catch-up blue/script.lsp pink/script.lsp -o one") == revised
    expect read_file("one/sheets.txt") == read_file("pink/sheets.txt")

    expect run_command("catch-up white/script.lsp pink/script.lsp -o two").stdout
      == "revision 2: 2 sheets\nadd page 1A (now blank): 1 star\nreplace page 2: 1 star\nscene 2 is cut\n"
  })
}

test "whatever fails, a catch-up is saved whole or not at all" with scenarios {
  with_scripts(() => check_all_or_nothing("catch-up held current -o pack"))
}

test "of a catch-up and an issue into one folder, only one is saved" with scenarios {
  with_scripts(() => {
    check_concurrent("catch-up held current -o pack", "lock draft -o pack", busy: ["in progress"])
  })
}

// A printed page's number, and the lines under it without their indents.
data Paper { number: Text, lines: List<Text> }

fn papers(path: Str) -> List<Paper> {
  text = read_file(path) else panic("the file was saved")
  text.split('\x0c').filter_map(page => {
    lines = page.lines().map(line => copy line.trim())
    Paper { number: try (try lines.first()).words().last(), lines: copy lines[1..] }
  })
}

// Each page's number, followed by the words of the line under it.
fn tops(path: Str) -> List<Text> {
  papers(path).map(paper => "{paper.number} {paper.lines[0]}".words().list().join(" "))
}

// Each page's number, and its lines that aren't empty, without their stars.
fn contents(path: Str) -> List<Text> {
  papers(path).map(paper => {
    lines =
      paper.lines.filter(line => not line.is_empty()).map(line => copy line.trim_suffix("*").trim())
    "{paper.number} {lines.join(" | ")}"
  })
}

fn letters(count: Size) -> List<Text> {
  List.filled_by(count, at => "Sana {at + 1}. mektubu yazdım.")
}

test "lock prints a cue where a speech runs on to the next page" with scenarios {
  with_tool(() => {
    write_file("long", "# 1 İÇ. KONAK - GECE\n@AYŞE\n{letters(56).join("\n")}\n")
    expect run_command("lock long --out white") == CommandResult { stdout: "locked 2 pages\n" }
    expect tops("white/sheets.txt") == ["1.", "2. AYŞE (CONT'D)"]
    expect read_file("white/script.txt") == read_file("white/sheets.txt")
    expect read_file("white/script.lsp") is some(file) and not file.contains("CONT'D")
  })
}

const pier_records = "=1 0\nH|1 İÇ. KONAK - GECE\nN|AYŞE\nS|Seni dün akşam iskelede bekledim\n"
  + "=2 0\nS+ ama son tren de kalktı.\nN|ALİ\nS|Haberim yoktu."

const pier_draft = "# 1 İÇ. KONAK - GECE\n@AYŞE\n"
  + "Seni dün akşam iskelede bekledim ama son tren de kalktı.\n\n@ALİ\nHaberim yoktu.\n"

test "a sheet takes its cue from a page that stays, in a revision and a catch-up" with scenarios {
  with_tool(() => {
    expect starred_revision(pier_records, pier_draft.replace("tren de", "vapur da"))
      == ["revision 1: 1 sheet", "replace page 2: 1 star", "ama son vapur da kalktı."]
    expect read_file("blue/sheets.txt") == """
      Revision 1                                                2.
                            AYŞE (CONT'D)
                ama son vapur da kalktı.                           *

                            ALİ
                Haberim yoktu.
      \x0c
      """

    expect run_command("catch-up white.lsp blue/script.lsp --out pack")
      == CommandResult { stdout: "revision 1: 1 sheet\nreplace page 2: 1 star\n" }
    expect read_file("pack/sheets.txt") == read_file("blue/sheets.txt")
  })
}

test "a speech that slides to a lettered page gets its cue without a star" with scenarios {
  with_tool(() => {
    records = "=1 0\nH|1 İÇ. KONAK - GECE\nN|AYŞE\nS|{letters(52).join("\nS|")}\n"
      + "=2 0\nH|2 DIŞ. İSKELE - GECE\nA|Son vapur kalkar."
    text = "# 1 İÇ. KONAK - GECE\nKapı açılır.\n\n@AYŞE\n{letters(52).join("\n")}\n\n"
      + "# 2 DIŞ. İSKELE - GECE\nSon vapur kalkar.\n"
    expect starred_revision(records, text)
      == ["revision 1: 2 sheets", "replace page 1: 1 star", "add page 1A: 0 stars", "Kapı açılır."]
    expect tops("blue/sheets.txt") == ["1.", "1A. AYŞE (CONT'D)"]
  })
}

test "a direction gets its cue from several pages back, past a blank one" with scenarios {
  with_tool(() => {
    records = "=1 0\nH|1 İÇ. KONAK - GECE\nN|ALİ\nS|Kim var orada?\nN|GÜLSÜM HANIM (DIŞ SES)\n"
      + "S|Benim, oğlum.\n=2 0\nS|Kapıyı aç.\n=3 1\n=4 0\nD|(durur)\nS|Baban geldi."
    text = "# 1 İÇ. KONAK - GECE\n@ALİ\nKim var orada?\n\n@GÜLSÜM HANIM (DIŞ SES)\n"
      + "Benim, oğlum.\nKapıyı aç.\n(durur)\nBaban döndü.\n"
    expect starred_revision(records, text)
      == ["revision 2: 1 sheet", "replace page 4: 1 star", "Baban döndü."]

    cue = "GÜLSÜM HANIM (DIŞ SES) (CONT'D)"
    expect tops("blue/sheets.txt") == ["4. {cue}"]
    expect tops("blue/script.txt") == ["1.", "2. {cue}", "3.", "4. {cue}"]
  })
}

test "action that runs on has no cue, and no cue says (CONT'D) twice" with scenarios {
  with_tool(() => {
    action = "Ayşe pencereye yürür, perdeyi aralar ve uzun uzun karanlık"
    records = "=1 0\nH|1 İÇ. KONAK - GECE\nN|ALİ (CONT'D)\nS|Dinle beni.\n"
      + "=2 0\nS|Yarın gidiyorum.\nA|{action}\n=3 0\nA+ sokağa bakar."
    text = "# 1 İÇ. KONAK - GECE\n@ALİ (CONT'D)\nDinle beni.\nYarın gidiyorum.\n\n"
      + "{action} sokağa dalar.\n"
    expect starred_revision(records, text)
      == ["revision 1: 1 sheet", "replace page 3: 1 star", "sokağa dalar."]
    expect tops("blue/sheets.txt") == ["3."]
    expect tops("blue/script.txt") == ["1.", "2. ALİ (CONT'D)", "3."]
  })
}

test "no page goes out because it was first printed without its cue" with scenarios {
  with_tool(() => {
    expect starred_revision(pier_records, pier_draft) == ["no page has changed"]
    expect read_file("blue/sheets.txt") == ""
    expect tops("blue/script.txt") == ["1.", "2. AYŞE (CONT'D)"]
  })
}

test "a renamed speaker's next page goes out with a starred cue" with scenarios {
  with_tool(() => {
    expect starred_revision(pier_records, pier_draft.replace("AYŞE", "ÇAĞRI")) == [
      "revision 1: 2 sheets",
      "replace page 1: 1 star",
      "replace page 2: 1 star",
      "ÇAĞRI",
      "ÇAĞRI (CONT'D)",
    ]

    _ = run_command("catch-up white.lsp blue/script.lsp -o one")
    expect read_file("one/sheets.txt") == read_file("blue/sheets.txt")

    // The next night it's changed back.
    write_file("third", pier_draft)
    _ = run_command("revise blue/script.lsp third -o pink")
    expect tops("pink/sheets.txt") == ["1.", "2. AYŞE (CONT'D) *"]
    _ = run_command("catch-up white.lsp pink/script.lsp -o two")
    expect tops("two/sheets.txt") == ["1.", "2. AYŞE (CONT'D)"]
  })
}

test "a new speaker's cue is starred when the words under it change too" with scenarios {
  with_tool(() => {
    records = "=1 0\nH|1\nN|AYŞE\nS|Bekledim.\n=2 0\nS|Son tren kalktı."
    ending = each("Son vapur kalktı.", "İlk tren kalktı.", "Gelmedin.")
    expect starred_revision(records, "#1\n@ÇAĞRI\nBekledim.\n{ending}")[2..]
      == ["replace page 2: 2 stars", "ÇAĞRI", "ÇAĞRI (CONT'D)", ending]
  })
}

// A speech that runs on to page 2, given the revision of each page.
fn run_on(heading: Str, name: Str, first: Int, second: Int) -> Text {
  paged(
    "=1 {first}\nH|{heading}\nN|{name}\nS|Seni dün akşam iskelede bekledim\n"
      + "=2 {second}\nS+ ama son vapur da kalktı."
  )
}

test "a catch-up mends the cue that a discarded revision left" with scenarios {
  with_tool(() => {
    write_file("held", run_on("1 EV", "ALİ", 1, 1))
    write_file("current", run_on("1 EV - GECE", "VELİ", 2, 1))
    expect run_command("catch-up held current -o pack") == CommandResult {
      stdout: "revision 2: 2 sheets\nreplace page 1: 2 stars\nreplace page 2: 1 star\n",
    }

    expect tops("pack/sheets.txt") == ["1.", "2. VELİ (CONT'D) *"]
    expect read_file("pack/sheets.txt") is some(text) and text.contains("\x0cRevision 1 ")
  })
}

test "a rename that was issued before there were cues is caught up with its cue" with scenarios {
  with_tool(() => {
    write_file("held", run_on("1 EV", "AYŞE", 0, 0))
    write_file("current", run_on("1 EV", "VELİ", 1, 0))
    expect run_command("catch-up held current -o pack") == CommandResult {
      stdout: "revision 1: 2 sheets\nreplace page 1: 1 star\nreplace page 2: 1 star\n",
    }

    expect tops("pack/sheets.txt") == ["1.", "2. VELİ (CONT'D) *"]
    expect read_file("pack/sheets.txt") is some(text) and text.count("Revision") == 1
  })
}

test "a page whose cue differs doesn't let a catch-up go back to an earlier issue" with scenarios {
  with_tool(() => {
    write_file("white", paged("=1 0\nH|1\nN|AYŞE\nS|Gel.\n=2 0\nS|Git."))
    write_file("blue", paged("=1 0\nH|1\nN|AYŞE\nS|Gel.\n=2 1\nN|ALİ\nS|Git."))
    expect run_command("catch-up blue white -o pack")
      == refusal(1, "blue isn't an earlier issue of white")
  })
}

test "a new scene goes beside a notice by every part of its number" with scenarios {
  with_tool(() => {
    records = "=1 1\nH|1.9 EV\nA|Kapı açılır.\nO|1.10 OMITTED\n"
      + "=2 1\nH|2/8 YOL\nA|Araba durur.\nO|2/9 OMITTED\n"
      + "=3 1\nH|12C BAHÇE\nA|Kedi kaçar.\nO|12Ç OMITTED"
    text = "# 1.9 EV\nKapı açılır.\n# 1.9A MUTFAK\nÇay demlenir.\n# 2/8 YOL\nAraba durur.\n"
      + "# 2/10 OKUL\nZil çalar.\n# 12C BAHÇE\nKedi kaçar.\n# 12D İSKELE\nVapur kalkar.\n"
    expect starred_revision(records, text)[..4] == [
      "revision 2: 3 sheets",
      "replace page 1: 2 stars",
      "add page 2A: 2 stars",
      "add page 3A: 2 stars",
    ]

    expect contents("blue/sheets.txt") == [
      "1. 1.9 EV | Kapı açılır. | 1.9A MUTFAK | Çay demlenir. | 1.10 OMITTED",
      "2A. 2/10 OKUL | Zil çalar.",
      "3A. 12D İSKELE | Vapur kalkar.",
    ]
  })
}

test "a no-break space that ends an issued paragraph doesn't reissue its page" with scenarios {
  with_tool(() => {
    records = "=1 0\nH|1 EV\nA|Kapı açılır.\u{a0}"
    expect starred_revision(records, "# 1 EV\nKapı açılır.\u{a0}\n") == ["no page has changed"]
    expect read_file("blue/sheets.txt") == ""
    expect read_file("blue/script.lsp") == read_file("white.lsp")
  })
}

test "a no-break space that ends an issued paragraph gets no star in a revision or a catch-up"
    with scenarios {
  with_tool(() => {
    second = "=2 0\nH|2 BAHÇE\nA|\u{200b}Kedi kaçar."
    records = "=1 0\nH|1 EV\nA|Kapı açılır.\u{a0}\nA|Lamba yanar.\n{second}"
    expect starred_revision(records, "# 1 EV\nKapı açılır.\nLamba söner.\n# 2 BAHÇE\nKedi kaçar.\n")
      == ["revision 1: 1 sheet", "replace page 1: 1 star", "Lamba söner."]
    expect read_file("blue/script.lsp")
      == paged("=1 1\nH|1 EV\nA|Kapı açılır.\nA|Lamba söner.\n{second}")

    expect run_command("catch-up white.lsp blue/script.lsp -o pack").exit_code == 0
    expect read_file("pack/sheets.txt") == read_file("blue/sheets.txt")
  })
}

test "a name, a heading and a long word are the same without what can't be seen" with scenarios {
  with_tool(() => {
    cry = "A".repeat(40)
    records =
      "=1 0\nH|\u{feff}1 EV\nN|AYŞE\u{a0}\nS|\u{a0}{cry[..34]}\nS+{cry[34..]} ah\n=2 0\nS|Gel."
    expect starred_revision(records, "# 1 EV - GECE\n@AYŞE\n{cry} ah\nGel.\n")
      == ["revision 1: 1 sheet", "replace page 1: 1 star", "1 EV - GECE"]
    expect tops("blue/script.txt") == ["1.", "2. AYŞE (CONT'D)"]
  })
}

test "invisible characters aren't stored if they'd now be inside a paragraph or outside any"
    with scenarios {
  with_tool(() => {
    (records, text, stored) = each(
      ("=1 0\nH|1\nA|Gel\u{a0}", "#1\nGel artık.", "=1 0\nH|1\nA|Gel\n=1A 1\nA+ artık."),
      (
        "=1 0\nH|1\nA|Gel\n=2 0\nA+ \u{a0}\nH|2",
        "#1\n@A\nGel\n#2",
        "=1 1\nH|1\nN|A\nS|Gel\n=2 0\nH|2",
      ),
    )

    expect starred_revision(records, text)[0] == "revision 1: 1 sheet"
    expect read_file("blue/script.lsp") == paged(stored)
  })
}

test "a page with a notice stays when a scene moves past it and gains a line" with scenarios {
  with_tool(() => {
    records =
      "=1 1\nH|1 EV\nA|Kapı açılır.\nO|2 OMITTED\n=2 1\nH|3 BAHÇE\nA|Kedi kaçar.\nO|4 OMITTED"
    text = "# 3 BAHÇE\nKedi kaçar.\n# 1 EV\nKapı açılır.\nLamba söner.\n"
    expect starred_revision(records, text)[..3]
      == ["revision 2: 2 sheets", "replace page 1: 1 star", "add page 2A: 3 stars"]
    expect contents("blue/sheets.txt") == ["1. 2 OMITTED", "2A. 1 EV | Kapı açılır. | Lamba söner."]
  })
}

test "a page with a notice stays when a scene moves past it and has a new speaker" with scenarios {
  with_tool(() => {
    fifth = "=5 1\nH|2 BAHÇE\nA|Kedi kaçar.\nO|3 OMITTED\nH|4 İSKELE\nN|CAN\nS|Vapur kalkıyor.\n"
    records = "=1 0\nH|1 EV\nN|AYŞE\nS|Seni bekledim.\n=2 0\nS|Gelmedin.\n=3 0\nS|Aramadın.\n"
      + "=4 0\nS|Sormadın.\n{fifth}=6 0\nS|Acele et."
    text = "# 2 BAHÇE\nKedi kaçar.\n# 4 İSKELE\n@CAN\nVapur kalkıyor.\nAcele et.\n"
      + "# 1 EV\n@ALİ\nSeni bekledim.\nGelmedin.\nAramadın.\nSormadın.\n"
    expect starred_revision(records, text)[..6] == [
      "revision 2: 5 sheets",
      "replace page 1 (now blank): 1 star",
      "replace page 2 (now blank): 1 star",
      "replace page 3 (now blank): 1 star",
      "replace page 4 (now blank): 1 star",
      "add page 6A: 6 stars",
    ]

    expect read_file("blue/script.lsp") is some(file) and file.contains(fifth)
    expect contents("blue/sheets.txt")[4]
      == "6A. 1 EV | ALİ | Seni bekledim. | Gelmedin. | Aramadın. | Sormadın."
  })
}

test "one word that turns up in a later scene renumbers nothing" with scenarios {
  with_tool(() => {
    records = "=1 0\nH|1 EV\nN|AYŞE\nS|Hemen buraya gel\n=1A 1\nS+ artık.\n"
      + "=2 0\nH|2 YOL\nN|ALİ\nS|Yol çok uzun.\n=3 0\nH|3 BAHÇE\nN|ALİ\nS|Güller açmış.\n"
      + "=4 0\nH|4 İSKELE\nN|ALİ\nS|Vapur kalkıyor.\nS|Git."
    text = "# 1 EV\n@AYŞE\nHemen buraya gel\n# 2 YOL\n@VELİ\nYol çok uzun.\n"
      + "# 3 BAHÇE\n@VELİ\nGüller açmış.\n# 4 İSKELE\n@VELİ\nVapur kalkıyor.\nGit artık.\n"
    expect starred_revision(records, text)[..5] == [
      "revision 2: 4 sheets",
      "replace page 1A (now blank): 1 star",
      "replace page 2: 2 stars",
      "replace page 3: 1 star",
      "replace page 4: 2 stars",
    ]

    expect contents("blue/sheets.txt") == [
      "1A. (PAGE 1A OMITTED)",
      "2. 2 YOL | VELİ | Yol çok uzun.",
      "3. 3 BAHÇE | VELİ | Güller açmış.",
      "4. 4 İSKELE | VELİ | Vapur kalkıyor. | Git artık.",
    ]
  })
}
