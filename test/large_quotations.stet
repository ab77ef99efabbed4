// Restyles two million characters, as a novel's dialogue and as single lines that are meant to make
// the search for another script's marks slow.

import hanzi { Converter, Tables }

const text_size = 2_000_000

// Whether a long text of `piece`, over and over after one Han character, becomes as many `wanted`.
fn restyles(converter: Converter, piece: Str, wanted: Str) -> Bool {
  count = text_size.ceil_div(max(piece.char_count(), 1))
  text = "好" + piece.repeat(count)
  start = Clock.monotonic()
  result = converter.convert(text)
  Console.print("{text.char_count()} characters in {Clock.monotonic() - start}")
  result.text == "好" + wanted.repeat(count)
}

fn main() -> u8 {
  converter = Converter(Tables {
    characters: hanzi.parse_characters("说 說\n干 幹 乾 干\n内 內"),
    vocabulary: hanzi.parse_vocabulary("內存 記憶體\n三通 “三通”"),
    protected_names: ["“小李”"],
    quotation_style: :corner,
  })

  dialogue = "“小李”说：“‘内存’干了三通，I don’t say ‘no’。”\n"
  dots = ".".repeat(100_000)
  is_right = restyles(
    converter,
    dialogue,
    "“小李”說：「『記憶體』幹了“三通”，I don’t say ‘no’。」\n",
  )
    and restyles(converter, "“", "「")
    and restyles(converter, "‘好{"a’ ".repeat(300_000)}a好", "『好{"a’ ".repeat(300_000)}a好")
    and restyles(converter, "7”“7”", "7”「7」")
    and restyles(converter, " ’", " 』")
    and restyles(converter, "a “‘", "a 「‘")
    and restyles(converter, "a{"‘’".repeat(500_000)}好", "a{"『』".repeat(500_000)}好")
    and restyles(converter, "a “‘b’” ", "a “‘b’” ")
    and restyles(converter, "{dots} “” ’", "{dots} 「」 』")

  if is_right { 0 } else { 1 }
}
