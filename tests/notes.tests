// What the proofreader's notes say, and where they point.

import ./helpers {
  classical_only, note_markers, note_places, text_at, tibetan_notes, to_other_script, wylie_notes,
}
import ./odd_pages { OddFragment, odd_page }
import /src/alphabet { Unreadable }

test "each note tells the proofreader what's wrong" {
  page = "bsg s+t+ra gkar oM kund dga pa' dags k+ 1o ka2 @12 \\ ] [see @1a] [1b3]"
  expect (wylie_notes(page) + tibetan_notes("p")).map(
    ((source, _, concern)) => "{source}: {concern}"
  )
    == [
      `bsg: it has no vowel`,
      `s+t+ra: the tables don't list the stack "s+t+r"`,
      `gkar: the tables don't list the prefix "g" before this root`,
      `oM: the tables don't list the vowel "oM"`,
      `kund: the tables don't list the ending "nd"`,
      `dga: with no ending, its prefix will be read as the root`,
      `pa': a final "'" is needed only after a prefix and one plain letter with the vowel a`,
      `dags: its Tibetan letters can also be read as "dgas"`,
      `k+: not converted, since "+" can't stand there`,
      `o: no tsheg comes between it and what's before it`,
      `2: no tsheg comes between this digit and the syllable before it`,
      `@12: not converted, since it looks like a page marker with no side`,
      `\: not converted, since it starts no escape`,
      `]: not converted, since its bracket has no partner`,
      `[see @1a]: copied as an editor's note, though it holds a line break or a page marker`,
      `[1b3]: copied as an editor's note, though it looks like a page marker`,
      `p: it isn't in Tibetan script`,
    ]
}

test "a stray character is named, and only shown if it's safe to print" {
  expect "{Unreadable.unknown('q')}" == `Wylie has no "q" (U+0071)`
  expect "{Unreadable.unknown('\u{1B}')}" == "Wylie has no U+001B"
}

test "a syllable that's cut by a marker or a digit is flagged" {
  expect wylie_notes("bsg[1b]rubs")
    == [("bsg", "བསག", :doubtful(:no_vowel)), ("rubs", "རུབས", :runs_on)]
  expect wylie_notes("1o") == [("o", "ཨོ", :runs_on)]
}

test "a digit directly after a syllable is converted, and flagged" {
  there = classical_only().to_tibetan("rgya1 po")
  expect there.text == "རྒྱ༡་པོ" and note_places("rgya1 po", there) == [(1, 5, "1")]
  back = classical_only().to_wylie(there.text)
  expect back.text == "rgya1 po" and note_places(there.text, back) == [(1, 4, "༡")]

  expect wylie_notes("ka12").map(note => note.0) == ["1"]
  expect wylie_notes("ka[1b]2").map(note => note.0) == ["2"]
  expect wylie_notes(`ka\u0F21`) == [(`\u0F21`, "༡", :digit_after_syllable)]
  expect wylie_notes("le'u 12 pa/3") == []
}

test "a note has its line, its column and the last page marker" {
  page = "gkar [1a]\r\n[ཀ\n] gkar [1b][é] gkar"
  there = classical_only().to_tibetan(page)
  expect there.notes.map(note => (note.line, note.column)) == [(1, 1), (2, 1), (3, 3), (3, 16)]
  expect note_markers(page, there) == ["none", "[1a]", "[1a]", "[1b]"]
}

test "each note says where it is, and what wasn't converted is copied" (
  chosen: [OddFragment],
  is_wylie: Bool,
) {
  page = odd_page(chosen)
  converted = to_other_script(classical_only(), page, is_wylie)
  expect converted.notes.map(note => note.source.start).is_sorted()
  for note in converted.notes {
    lines = page[..note.source.start].replace("\r\n", "\n").replace("\r", "\n").split('\n').list()
    expect (note.line, note.column) == (lines.size, lines[lines.size - 1].char_count() + 1)
    marker = converted.asides.last_where(
      aside => aside.kind == :page_marker and aside.source.end <= note.source.start
    )
    expect note.marker == marker?.source

    (source, output) = (text_at(page, note.source), text_at(converted.text, note.output))
    match note.concern {
      :unreadable(_)
        | :unmatched_bracket
        | :long_note
        | :like_marker
        | :unfinished_marker
        | :bad_escape => expect output == source
      :doubtful(_) | :runs_on | :digit_after_syllable | :foreign_text =>
        expect output == to_other_script(classical_only(), source, is_wylie).text
    }
  }
}
