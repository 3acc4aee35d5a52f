// Which page each scene's text goes on.
import server/scenarios
import ../main { with_tool }
import ./files { contents, starred_revision }

test "one word that turns up in a later scene renumbers nothing" with scenarios {
  with_tool(() => {
    records = "=1 0\nH|1 EV\nN|AYŞE\nS|Hemen buraya gel\n=1A 1\nS+ artık.\n"
      + "=2 0\nH|2 YOL\nN|ALİ\nS|Yol çok uzun.\n=3 0\nH|3 BAHÇE\nN|ALİ\nS|Güller açmış.\n"
      + "=4 0\nH|4 İSKELE\nN|ALİ\nS|Vapur kalkıyor.\nS|Git."
    text = "# 1 EV\n@AYŞE\nHemen buraya gel\n# 2 YOL\n@VELİ\nYol çok uzun.\n"
      + "# 3 BAHÇE\n@VELİ\nGüller açmış.\n# 4 İSKELE\n@VELİ\nVapur kalkıyor.\nGit artık.\n"
    expect starred_revision(records, text)[..5] == [
      "revision 2: 4 sheets",
      "replace page 1A (now blank): 1 star",
      "replace page 2: 2 stars",
      "replace page 3: 1 star",
      "replace page 4: 2 stars",
    ]

    expect contents("blue/sheets.txt") == [
      "1A. (PAGE 1A OMITTED)",
      "2. 2 YOL | VELİ | Yol çok uzun.",
      "3. 3 BAHÇE | VELİ | Güller açmış.",
      "4. 4 İSKELE | VELİ | Vapur kalkıyor. | Git artık.",
    ]
  })
}
