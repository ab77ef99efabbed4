// The tables and the helpers that the example tests share.

import hanzi { Conversion, Converter, Mark, QuotationStyle, Tables }

const characters = """
  发 發 髮
  干 幹 乾 干
  面 面 麵
  后 後 后
  余 餘 余
  只 只 隻
  头 頭
  现 現
  国 國
  软 軟
  内 內
  盘 盤
  体 體
  乐 樂
  布 佈
  猫 貓
  说 說
  㓆 𠗣
  """

// The characters above, with these lines as the other tables.
pub fn sample(
  phrases: Str = "",
  vocabulary: Str = "",
  decisions: Str = "",
  names: List<Text> = [],
  style: QuotationStyle? = none,
) -> Tables {
  Tables {
    characters: hanzi.parse_characters(characters),
    phrases: hanzi.parse_phrases(phrases),
    vocabulary: hanzi.parse_vocabulary(vocabulary),
    protected_names: names,
    decisions: hanzi.parse_decisions(decisions),
    quotation_style: style,
  }
}

pub fn convert(text: Str, tables: Tables = sample()) -> Conversion {
  Converter(tables).convert(text)
}

// The converted text, with its guesses in brackets.
pub fn shown(text: Str, tables: Tables = sample()) -> Text { convert(text, tables).marked() }

pub fn term_mark(source_at: Size, start: Size, end: Size, term_choices: List<Text>) -> Mark {
  Mark { source_at, start, end, choices: [], term_choices }
}
