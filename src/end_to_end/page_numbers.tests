// Which page each scene's text goes on.
import server/scenarios
import ../main { with_tool }
import ./files { contents, starred_revision, tops }

test "one word that turns up in a later scene renumbers nothing" with scenarios {
  with_tool(() => {
    records = "=1 0\nH|1 EV\nN|AYŞE\nS|Hemen buraya gel\n=1A 1\nS+ artık.\n"
      + "=2 0\nH|2 YOL\nN|ALİ\nS|Yol çok uzun.\n=3 0\nH|3 BAHÇE\nN|ALİ\nS|Güller açmış.\n"
      + "=4 0\nH|4 İSKELE\nN|ALİ\nS|Vapur kalkıyor.\nS|Git."
    text = "# 1 EV\n@AYŞE\nHemen buraya gel\n# 2 YOL\n@VELİ\nYol çok uzun.\n"
      + "# 3 BAHÇE\n@VELİ\nGüller açmış.\n# 4 İSKELE\n@VELİ\nVapur kalkıyor.\nGit artık.\n"
    expect starred_revision(records, text)[..5] == [
      "revision 2: 4 sheets",
      "replace page 1A (now blank): 1 star",
      "replace page 2: 2 stars",
      "replace page 3: 1 star",
      "replace page 4: 2 stars",
    ]

    expect contents("blue/sheets.txt") == [
      "1A. (PAGE 1A OMITTED)",
      "2. 2 YOL | VELİ | Yol çok uzun.",
      "3. 3 BAHÇE | VELİ | Güller açmış.",
      "4. 4 İSKELE | VELİ | Vapur kalkıyor. | Git artık.",
    ]
  })
}

test "new text goes in front of page 1, between lettered pages and after the last" with scenarios {
  with_tool(() => {
    records = "=1 0\nH|1 EV\nA|Kapı açılır.\n=1A 1\nA|Lamba yanar.\n=1B 1\nA|Saat vurur.\n"
      + "=2 0\nH|2 BAHÇE\nA|Kedi kaçar."
    text = "# 0 SOKAK\nYağmur başlar.\n# 1 EV\nKapı açılır.\nAyşe girer.\nLamba yanar.\n"
      + "Perde kıpırdar.\nSaat vurur.\n# 2 BAHÇE\nKedi kaçar.\nRüzgâr eser.\n"
    expect starred_revision(records, text)[..5] == [
      "revision 2: 4 sheets",
      "add page 0A: 2 stars",
      "add page 1aA: 1 star",
      "add page 1AA: 1 star",
      "add page 2A: 1 star",
    ]

    expect tops("blue/script.txt") == ["0A.", "1.", "1aA.", "1A.", "1AA.", "1B.", "2.", "2A."]
  })
}

test "of two edited scenes that change places, the one that matches more keeps its page"
    with scenarios {
  with_tool(() => {
    records = "=1 0\nH|1 EV\nA|Kapı açılır.\nA|Lamba yanar.\n"
      + "=2 0\nH|2 İSKELE\nA|Vapur yanaşır.\nA|Martılar uçar.\nA|Simitçi geçer.\nA|Yolcular iner."
    text = "# 2 İSKELE\nVapur yanaşır.\nMartılar uçar.\nSimitçi bağırır.\nYolcular iner.\n"
      + "# 1 EV\nKapı açılır.\nLamba söner.\n"
    expect starred_revision(records, text)[..3]
      == ["revision 1: 2 sheets", "replace page 1 (now blank): 1 star", "replace page 2: 5 stars"]
    expect contents("blue/sheets.txt")[1]
      == "2. 2 İSKELE | Vapur yanaşır. | Martılar uçar. | Simitçi bağırır. | Yolcular iner. | "
        + "1 EV | Kapı açılır. | Lamba söner."
  })
}

test "a one-word page stays as the end of a later scene that its speaker is given" with scenarios {
  with_tool(() => {
    records = "=1 0\nH|1 EV\nN|AYŞE\nS|Geliyorum.\n=1A 1\nS|Evet.\n"
      + "=2 0\nH|2 YOL\nN|ALİ\nS|Yol çok uzun.\n=3 0\nH|3 İSKELE\nN|ALİ\nS|Vapur kalkıyor."
    text = "# 1 EV\n@AYŞE\nGeliyorum.\n# 2 YOL\n@VELİ\nYol çok uzun.\n"
      + "# 3 İSKELE\n@AYŞE\nVapur kalkıyor.\nEvet.\n"
    expect starred_revision(records, text)[..4] == [
      "revision 2: 3 sheets",
      "add page 1aA: 6 stars",
      "replace page 2 (now blank): 1 star",
      "replace page 3 (now blank): 1 star",
    ]

    expect contents("blue/script.txt")[1..3] == [
      "1aA. 2 YOL | VELİ | Yol çok uzun. | 3 İSKELE | AYŞE | Vapur kalkıyor.",
      "1A. AYŞE (CONT'D) | Evet.",
    ]
  })
}
