// Tables that the example tests share.

import hanzi { Character, Converter, Tables }

pub fn characters() -> List<Character> {
  [
    Character('发', "發髮"),
    Character('面', "面麵"),
    Character('干', "幹乾干"),
    Character('后', "後后"),
    Character('余', "餘余"),
    Character('头', "頭"),
    Character('现', "現"),
    Character('国', "國"),
    Character('软', "軟"),
    Character('内', "內"),
    Character('盘', "盤"),
    Character('㓆', "𠗣"),
  ]
}

// A converter with a few characters, and with these lines as its vocabulary and its phrases.
pub fn regional(vocabulary: Str, phrases: Str = "") -> Converter {
  Converter(Tables {
    characters: hanzi.parse_characters("内 內\n盘 盤\n体 體\n乐 樂\n布 佈\n发 發 髮"),
    phrases: hanzi.parse_phrases(phrases),
    vocabulary: hanzi.parse_vocabulary(vocabulary),
  })
}

// The tables of the examples about decisions, with these lines.
pub fn decided(decisions: Str, phrases: Str = "", vocabulary: Str = "") -> Tables {
  Tables {
    characters: hanzi.parse_characters(
      "发 發 髮\n干 幹 乾 干\n只 只 隻\n头 頭\n内 內\n布 佈\n乐 樂\n猫 貓"
    ),
    phrases: hanzi.parse_phrases(phrases),
    vocabulary: hanzi.parse_vocabulary(vocabulary),
    decisions: hanzi.parse_decisions(decisions),
  }
}
