// Where the notices of cut scenes go.
import server/scenarios { read_file }
import ../main { with_tool }
import ./files { contents, starred_revision }

test "a new scene goes beside a notice by every part of its number" with scenarios {
  with_tool(() => {
    records = "=1 1\nH|1.9 EV\nA|Kapı açılır.\nO|1.10 OMITTED\n"
      + "=2 1\nH|2/8 YOL\nA|Araba durur.\nO|2/9 OMITTED\n"
      + "=3 1\nH|12C BAHÇE\nA|Kedi kaçar.\nO|12Ç OMITTED"
    text = "# 1.9 EV\nKapı açılır.\n# 1.9A MUTFAK\nÇay demlenir.\n# 2/8 YOL\nAraba durur.\n"
      + "# 2/10 OKUL\nZil çalar.\n# 12C BAHÇE\nKedi kaçar.\n# 12D İSKELE\nVapur kalkar.\n"
    expect starred_revision(records, text)[..4] == [
      "revision 2: 3 sheets",
      "replace page 1: 2 stars",
      "add page 2A: 2 stars",
      "add page 3A: 2 stars",
    ]

    expect contents("blue/sheets.txt") == [
      "1. 1.9 EV | Kapı açılır. | 1.9A MUTFAK | Çay demlenir. | 1.10 OMITTED",
      "2A. 2/10 OKUL | Zil çalar.",
      "3A. 12D İSKELE | Vapur kalkar.",
    ]
  })
}

test "a page with a notice stays when a scene moves past it and gains a line" with scenarios {
  with_tool(() => {
    records =
      "=1 1\nH|1 EV\nA|Kapı açılır.\nO|2 OMITTED\n=2 1\nH|3 BAHÇE\nA|Kedi kaçar.\nO|4 OMITTED"
    text = "# 3 BAHÇE\nKedi kaçar.\n# 1 EV\nKapı açılır.\nLamba söner.\n"
    expect starred_revision(records, text)[..3]
      == ["revision 2: 2 sheets", "replace page 1: 1 star", "add page 2A: 3 stars"]
    expect contents("blue/sheets.txt") == ["1. 2 OMITTED", "2A. 1 EV | Kapı açılır. | Lamba söner."]
  })
}

test "a page with a notice stays when a scene moves past it and has a new speaker" with scenarios {
  with_tool(() => {
    fifth = "=5 1\nH|2 BAHÇE\nA|Kedi kaçar.\nO|3 OMITTED\nH|4 İSKELE\nN|CAN\nS|Vapur kalkıyor.\n"
    records = "=1 0\nH|1 EV\nN|AYŞE\nS|Seni bekledim.\n=2 0\nS|Gelmedin.\n=3 0\nS|Aramadın.\n"
      + "=4 0\nS|Sormadın.\n{fifth}=6 0\nS|Acele et."
    text = "# 2 BAHÇE\nKedi kaçar.\n# 4 İSKELE\n@CAN\nVapur kalkıyor.\nAcele et.\n"
      + "# 1 EV\n@ALİ\nSeni bekledim.\nGelmedin.\nAramadın.\nSormadın.\n"
    expect starred_revision(records, text)[..6] == [
      "revision 2: 5 sheets",
      "replace page 1 (now blank): 1 star",
      "replace page 2 (now blank): 1 star",
      "replace page 3 (now blank): 1 star",
      "replace page 4 (now blank): 1 star",
      "add page 6A: 6 stars",
    ]

    expect read_file("blue/script.lsp") is some(file) and file.contains(fifth)
    expect contents("blue/sheets.txt")[4]
      == "6A. 1 EV | ALİ | Seni bekledim. | Gelmedin. | Aramadın. | Sormadın."
  })
}

test "a scene that comes back takes its notice's page, and the blank one after it" with scenarios {
  with_tool(() => {
    records =
      "=1 0\nH|1 EV\nA|Kapı açılır.\n=2 1\nO|2 OMITTED\n=3 1\n=4 0\nH|3 BAHÇE\nA|Kedi kaçar."
    waves = List.filled_by(30, at => "Dalga {at + 1} vurur.")
    text = "# 1 EV\nKapı açılır.\n# 2 İSKELE\n{waves.join("\n")}\n# 3 BAHÇE\nKedi kaçar.\n"
    expect starred_revision(records, text)[..3]
      == ["revision 2: 2 sheets", "replace page 2: 28 stars", "replace page 3: 3 stars"]
    expect contents("blue/sheets.txt")
      == ["2. 2 İSKELE | {waves[..27].join(" | ")}", "3. {waves[27..].join(" | ")}"]
    expect read_file("blue/script.txt") is some(script) and not script.contains("OMITTED")
  })
}
