// Which lines of a revision's sheets are starred.
import server/scenarios
import ../main { with_tool }
import ./files { starred_revision }

test "changed words and names are starred, and lines that only wrap differently aren't"
    with scenarios {
  with_tool(() => {
    records = """
      =1 0
      H|1 İÇ. KAHVEHANE - GECE
      A|Yağmur camları döver.
      N|AYŞE
      S|Seni dün akşam iskelede bekledim
      S+ ama son vapur kalkana kadar gelen
      S+ giden olmadı, eve yalnız döndüm.
      N|ALİ
      S|Haberim yoktu.
      """

    text = "# 1 İÇ. KAHVEHANE - GECE\nYağmur camları döver.\n\n@AYŞE\n"
      + "Seni geçen perşembe iskelede bekledim ama son vapur kalkana kadar gelen giden olmadı, "
      + "eve yalnız döndüm.\n\n@ÇAĞRI\nHaberim yoktu.\n"
    expect starred_revision(records, text)
      == ["revision 1: 1 sheet", "replace page 1: 2 stars", "Seni geçen perşembe iskelede", "ÇAĞRI"]
  })
}

test "each cut leaves a star on a sheet" with scenarios {
  with_tool(() => {
    records = "=1 0\nH|1 İÇ. KONAK - GECE\nA|Kapı açılır.\nA|Lamba söner.\n=2 0\nA|Saat vurur.\n"
      + "=3 0\nA|Perde kıpırdar.\nA|Kedi kaçar.\n=4 0\nA|Rüzgâr eser.\n=5 0\nA|Telefon çalar.\n"
      + "=6 0\nA|Mum erir.\n=7 0\nH|2 DIŞ. İSKELE - GECE\nA|Son vapur kalkar.\n"
      + "H|3 DIŞ. SOKAK - GÜN\nA|Simitçi geçer."
    text = "# 1 İÇ. KONAK - GECE\nKapı açılır.\nSaat vurur.\nKedi kaçar.\nRüzgâr eser.\n"
      + "Mum erir.\n# 3 DIŞ. SOKAK - GÜN\nSimitçi geçer.\n"
    expect starred_revision(records, text) == [
      "revision 1: 4 sheets",
      "replace page 1: 1 star",
      "replace page 3: 1 star",
      "replace page 5 (now blank): 1 star",
      "replace page 7: 1 star",
      "scene 2 is cut",
      "Kapı açılır.",
      "Kedi kaçar.",
      "(PAGE 5 OMITTED)",
      "2 OMITTED",
    ]
  })
}

test "a line that slides to a lettered page isn't starred" with scenarios {
  with_tool(() => {
    steps = List.filled_by(27, at => "Basamak {at + 1} gıcırdar.")
    records = "=1 0\nH|1 İÇ. KONAK - GECE\nA|{steps.join("\nA|")}\n"
      + "=2 0\nH|2 DIŞ. İSKELE - GECE\nA|Son vapur kalkar."
    text = "# 1 İÇ. KONAK - GECE\nAyşe mumu yakar.\n{steps.join("\n")}\n"
      + "# 2 DIŞ. İSKELE - GECE\nSon vapur kalkar.\n"
    expect starred_revision(records, text) == [
      "revision 1: 2 sheets",
      "replace page 1: 1 star",
      "add page 1A: 0 stars",
      "Ayşe mumu yakar.",
    ]
  })
}

test "a speech that repeats one on a page that stays is starred" with scenarios {
  with_tool(() => {
    records =
      "=1 0\nH|1 İÇ. KONAK - GECE\nN|AYŞE\nS|Geliyor musun?\nN|ALİ\nS|Evet.\n=2 0\nA|Kapı kapanır."
    text = "# 1 İÇ. KONAK - GECE\n@AYŞE\nGeliyor musun?\n\n@ALİ\nEvet.\n\n@ALİ\nEvet.\n\n"
      + "Kapı kapanır.\n"
    expect starred_revision(records, text)
      == ["revision 1: 1 sheet", "add page 1A: 2 stars", "ALİ", "Evet."]
  })
}

test "a word that now starts a paragraph is starred, though it prints the same" with scenarios {
  with_tool(() => {
    records =
      "=1 0\nH|1 İÇ. KONAK - GECE\nN|AYŞE\nS|Seni dün akşam iskelede bekledim.\nS+ Gelmedin."
    text = "# 1 İÇ. KONAK - GECE\n@AYŞE\nSeni dün akşam iskelede bekledim.\nGelmedin.\n"
    expect starred_revision(records, text)
      == ["revision 1: 1 sheet", "replace page 1: 1 star", "Gelmedin."]
  })
}
