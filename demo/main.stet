// Converts a few sentences with the small tables in this folder, and then reviews the phrases.

import hanzi { Converter, Tables }

const characters: Str = embed "characters.txt"
const phrases: Str = embed "phrases.txt"
const taiwan: Str = embed "taiwan.txt"

const sentences: List<Text> = [
  "皇后回头发现头发干了。",
  "这个软件用了 2 GB 内存。",
  "海内存知己",
  "这个程序",
  "余光中在读诗，其余的人在吃面包。",
]

fn main() {
  converter = Converter(Tables {
    characters: hanzi.parse_characters(characters),
    phrases: hanzi.parse_phrases(phrases),
    vocabulary: hanzi.parse_vocabulary(taiwan),
    protected_names: ["余光中"],
  })

  for sentence in sentences {
    result = converter.convert(sentence)
    Console.print(converter.words(sentence).join("/"))
    Console.print(result.marked())
    for mark in result.marks {
      if mark.is_on_term() {
        Console.print("  the term at {mark.source_at} could be {mark.term_choices.join(" or ")}")
      } else {
        Console.print(
          "  character {mark.source_at} could be any of {Text.from_chars(mark.choices)}"
        )
      }
    }

    Console.print("")
  }

  for found in converter.redundant_phrases() { Console.print("{found}") }
}
