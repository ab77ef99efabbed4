// Tables that the example tests share.

import hanzi { Character }

pub fn characters() -> List<Character> {
  [
    Character('发', "發髮"),
    Character('面', "面麵"),
    Character('干', "幹乾干"),
    Character('后', "後后"),
    Character('余', "餘余"),
    Character('头', "頭"),
    Character('现', "現"),
    Character('国', "國"),
    Character('软', "軟"),
    Character('内', "內"),
    Character('盘', "盤"),
    Character('㓆', "𠗣"),
  ]
}
