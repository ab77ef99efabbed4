// Which quotation marks the corner style takes for Chinese, in lines that mix scripts.

import hanzi { Converter, Tables }

fn styled(text: Str, protected_names: List<Text> = []) -> Text {
  result = Converter(Tables { protected_names, quotation_style: :corner }).convert(text)
  expect result.marks.is_empty() and result.settled.is_empty()
  result.text
}

test "a quotation within an English sentence stays, whatever punctuation is beside it" {
  sentence = each(
    "‘No’, she said.",
    "She said ‘yes’, ‘no’, ‘maybe’.",
    "‘Yes’ or ‘no’.",
    "He said ‘rock ‘n’ roll is good’.",
    "It was a (‘big’) deal.",
    "He said\u{a0}‘no’.",
  )
  expect styled("他说：“{sentence}”") == "他说：「{sentence}」"
}
