// The tsheg after a syllable's closers, which are ༽ and ༻, as a caller sees it.

import ./helpers { classical_only, expect_unflagged, note_places }
import /src/conversion { Concern, Conversion, Span }

test "a space after a bracketed gloss is a tsheg, and comes back as a space" {
  wylie = "(sangs rgyas) chos <(dge 'dun)>[sic] dang"
  tibetan = "༼སངས་རྒྱས༽་ཆོས་༺༼དགེ་འདུན༽༻[sic]་དང"
  expect_unflagged(classical_only().to_tibetan(wylie), tibetan)
  expect_unflagged(classical_only().to_wylie(tibetan), wylie)
}

test "a line that ends in a bracketed gloss gets a tsheg" {
  expect_unflagged(classical_only().to_tibetan("(sangs rgyas)\nchos"), "༼སངས་རྒྱས༽་\nཆོས")
  expect_unflagged(classical_only().to_wylie("༼ཀ༽\nག"), `(ka)\u000Aga`)
}

test "brackets after anything but a syllable, or before a blank line, bring no tsheg" {
  expect_unflagged(
    classical_only().to_tibetan("(1) ka (kha/) ga (nga ) ca (cha)ja= (nya)_ta (tha)\n\nda"),
    "༼༡༽ ཀ་༼ཁ།༽ ག་༼ང་༽ ཅ་༼ཆ༽ཇ༴ ༼ཉ༽ ཏ་༼ཐ༽\n\nད",
  )
}

test "an escaped Latin bracket is foreign, so a line that ends in one gets no tsheg" {
  (wylie, tibetan) = ("ka\\) ga\\>\nnga", "ཀ)་ག>\nང")
  expect_unflagged(classical_only().to_tibetan(wylie), tibetan)

  back = classical_only().to_wylie(tibetan)
  expect back.text == wylie and note_places(tibetan, back) == [(1, 2, ")"), (1, 5, ">")]
  expect back.notes.all(note => note.concern == :foreign_text)
}

type Kind = syllable | closer | aside | digit | foreign | other

table Fragment   | wylie: Str    | tibetan: Str | kind: Kind {
  sound          | "ka"          | "ཀ"          | :syllable
  slip           | "gkar"        | "གཀར"        | :syllable
  unreadable     | "shiq"        | "ༀ"          | :syllable
  escaped_letter | "\\u0F40"     | "ཀ"          | :syllable
  round          | ")"           | "༽"          | :closer
  angle          | ">"           | "༻"          | :closer
  escaped_round  | "\\u0F3D"     | "༽"          | :closer
  escaped_angle  | "\\U00000F3B" | "༻"          | :closer
  marker         | "[1b]"        | "[1b]"       | :aside
  note           | "[sic]"       | "[sic]"      | :aside
  stray_bracket  | "]"           | "]"          | :aside
  digit          | "1"           | "༡"          | :digit
  latin_bracket  | "\\)"         | ")"          | :foreign
  opener         | "("           | "༼"          | :other
  shad           | "/"           | "།"          | :other
  space          | " "           | " "          | :other
}

fn in_both_scripts(line: [Fragment]) -> (Text, Text) {
  (line.map(fragment => fragment.wylie).join(""), line.map(fragment => fragment.tibetan).join(""))
}

// Every line of up to four fragments.
fn short_lines() -> List<List<Fragment>> {
  var lines: List<List<Fragment>> = [[]]
  for _ in 0..4 {
    lines = lines.flat_map(line => Fragment.all.map(fragment => line + [fragment]))
    lines.push([])
  }

  lines
}

test "after every short line, a space or a line break is a tsheg just where NOTES.md says" {
  converter = classical_only()
  for line in short_lines() {
    kinds = line.map(fragment => fragment.kind).filter(kind => kind != :aside)
    ends_in_syllable = kinds.last_where(kind => kind != :closer) == :syllable
    (wylie, tibetan) = in_both_scripts(line)
    alone = converter.to_tibetan(wylie).text

    is_tsheg = ends_in_syllable or kinds.last() is some(:digit | :foreign)
    expect converter.to_tibetan(wylie + " ").text == alone + if is_tsheg { "་" } else { " " }
    expect converter.to_wylie(tibetan + "་").text.ends_with(" ") == is_tsheg

    expect converter.to_tibetan(wylie + "\nga").text
      == alone + if ends_in_syllable { "་\nག" } else { "\nག" }
    expect converter.to_wylie(tibetan + "\nག").text.ends_with(`\u000Aga`) == ends_in_syllable
  }
}

// This leaves out a note's place in the output, which moves when a space becomes a tsheg.
fn concerns_on_page(converted: Conversion) -> List<(Span, Concern)> {
  converted.notes.map(note => (note.source, note.concern))
}

test "a closing bracket makes the same notes as an opening one" {
  converter = classical_only()
  for line in short_lines() {
    (wylie, tibetan) = in_both_scripts(line)
    opened = wylie.replace(")", "(").replace(">", "<").replace("F3D", "F3C").replace("F3B", "F3A")
    expect concerns_on_page(converter.to_tibetan(wylie))
      == concerns_on_page(converter.to_tibetan(opened))
    expect concerns_on_page(converter.to_wylie(tibetan))
      == concerns_on_page(converter.to_wylie(tibetan.replace("༽", "༼").replace("༻", "༺")))
  }
}
