// The sheets for someone who has missed some nights.
import server/scenarios {
  CommandResult, check_all_or_nothing, check_concurrent, read_file, run_command, write_file,
}
import ../main { full_scene, refusal, with_tool }
import ./files { paged, starred_lines }

const held_records = "=1 0\nH|1 İÇ. KONAK - GECE\nA|Kapı açılır.\n"
  + "=2 0\nH|2 DIŞ. İSKELE - GECE\nA|Son vapur kalkar.\n"
  + "=3 0\nH|3 DIŞ. SOKAK - GÜN\nA|Simitçi geçer.\nA|Kedi kaçar.\nA|Rüzgâr eser.\n"
  + "=4 0\nH|4 İÇ. OKUL - GÜN\nA|Zil çalar.\n=5 0\nH|5 İÇ. HASTANE - GECE\nA|Doktor bekler."

// Two nights later. Page 1 was changed, and then changed back.
const current_records = "=1 2\nH|1 İÇ. KONAK - GECE\nA|Kapı açılır.\n"
  + "=2 0\nH|2 DIŞ. İSKELE - GECE\nA|Son vapur kalkar.\n"
  + "=3 2\nH|3 DIŞ. SOKAK - GÜN\nA|Simitçi bağırır.\nA|Kedi kaçar.\nA|Rüzgâr diner.\n"
  + "=4 0\nH|4 İÇ. OKUL - GÜN\nA|Zil çalar.\n=5 1\nO|5 OMITTED"

fn with_scripts(scene: fn()) {
  with_tool(() => {
    write_file("held", paged(held_records))
    write_file("current", paged(current_records))
    scene()
  })
}

test "a catch-up has each missed page with its own revision, and no script" with scenarios {
  with_scripts(() => {
    expect run_command("catch-up held current --out pack") == CommandResult {
      stdout: """
        revision 2: 3 sheets
        replace page 1: 0 stars
        replace page 3: 2 stars
        replace page 5: 1 star
        scene 5 is cut

        """,
    }

    expect starred_lines("pack/sheets.txt") == ["Simitçi bağırır.", "Rüzgâr diner.", "5 OMITTED"]
    sheets = read_file("pack/sheets.txt") else ""
    expect sheets.split('\x0c').filter_map(sheet => sheet.words().get(1)) == ["2", "2", "1"]
    expect read_file("pack/script.txt") is none and read_file("pack/script.lsp") is none
  })
}

test "equal scripts need no catching up" with scenarios {
  with_scripts(() => {
    expect run_command("catch-up current current -o pack")
      == CommandResult { stdout: "no page has changed\n" }
    expect read_file("pack/sheets.txt") == ""
  })
}

test "a catch-up for one night is that night's sheets, and one for two leaves out neither"
    with scenarios {
  with_tool(() => {
    write_file("first", full_scene(1, 1) + full_scene(2, 1))
    write_file("second", full_scene(1, 1) + "Yeni.\n" + full_scene(2, 1))
    write_file("third", full_scene(1, 1))
    _ = run_command("lock first -o white")
    _ = run_command("revise white/script.lsp second -o blue")
    revised = run_command("revise blue/script.lsp third -o pink")
    expect run_command("catch-up blue/script.lsp pink/script.lsp -o one") == revised
    expect read_file("one/sheets.txt") == read_file("pink/sheets.txt")

    expect run_command("catch-up white/script.lsp pink/script.lsp -o two").stdout
      == "revision 2: 2 sheets\nadd page 1A (now blank): 1 star\nreplace page 2: 1 star\nscene 2 is cut\n"
  })
}

test "a script that isn't an earlier issue can't be caught up" with scenarios {
  with_scripts(() => {
    expect run_command("catch-up current held -o pack")
      == refusal(1, "current isn't an earlier issue of held")

    // A revision that was discarded changed a page, reissued one or added one.
    (text, discarded) = each(
      ("=4 0\nH|4 İÇ. OKUL - GÜN\nA|Zil çalar.", "=4 1\nH|4 İÇ. OKUL - GÜN\nA|Zil susar."),
      ("=4 0", "=4 1"),
      ("=4 0", "=3A 1\nA|Yeni.\n=4 0"),
    )

    write_file("other", paged(held_records.replace(text, discarded)))
    expect run_command("catch-up other current -o pack")
      == refusal(1, "other isn't an earlier issue of current")
    expect read_file("pack/sheets.txt") is none
  })
}

test "a catch-up refuses a damaged script, a wrong argument and a folder that's there"
    with scenarios {
  with_scripts(() => {
    expect run_command(each("catch-up draft current -o pack", "catch-up held draft -o pack"))
      == refusal(1, "draft: it isn't a paged script")
    expect run_command("catch-up held x -o pack") == refusal(2, "x: no such file or folder")
    expect run_command("catch-up held -o pack").exit_code == 2

    _ = run_command("lock draft -o white")
    issued = read_file("white/sheets.txt")
    expect run_command("catch-up held current -o white") == refusal(2, "white: it already exists")
    expect read_file("white/sheets.txt") == issued
  })
}

test "whatever fails, a catch-up is saved whole or not at all" with scenarios {
  with_scripts(() => check_all_or_nothing("catch-up held current -o pack"))
}

test "of a catch-up and an issue into one folder, only one is saved" with scenarios {
  with_scripts(() => {
    check_concurrent("catch-up held current -o pack", "lock draft -o pack", busy: ["in progress"])
  })
}
