// Examples of page markers and editors' notes, and of slips in typing them, as a caller sees them.

import ./helpers {
  classical_only, expect_unflagged, note_markers, note_places, text_at, wylie_notes,
}

test "markers and notes keep their places" {
  page = "[1a] bkra[or bgra] shis @001B bde"
  converted = classical_only().to_tibetan(page)
  expect converted.text == "[1a] བཀྲ[or bgra]་ཤིས་@001B བདེ"
  expect converted.notes == []
  expect converted.asides.map(aside => text_at(converted.text, aside.output))
    == ["[1a]", "[or bgra]", "@001B"]
}

test "scripture between a forgotten ] and a stray one is flagged" {
  skipped = "[sic kha\n[1b] ga nga\n[2a] ca cha]"
  page = "ka {skipped} ja"
  there = classical_only().to_tibetan(page)
  expect there.text == "ཀ་{skipped} ཇ"
  expect note_places(page, there) == [(1, 4, skipped)]

  back = classical_only().to_wylie(there.text)
  expect back.text == "ka {skipped}_ja"
  expect note_places(there.text, back) == [(1, 3, skipped)]
}

test "an editor's note in words is flagged only for a line break or a page marker" {
  expect wylie_notes("ka [see [3a]] kha").size == 1
  expect wylie_notes("ka [two\nlines] kha").size == 1
  expect wylie_notes("ka [margin [very] torn] kha") == []
}

test "a page marker after an unclosed [ counts" {
  page = "ka [sic kha [1b] ga gkar"
  there = classical_only().to_tibetan(page)
  expect there.text == "ཀ་[sic kha [1b] ག་གཀར"
  expect note_places(page, there) == [(1, 4, "[sic kha "), (1, 21, "gkar")]
  expect note_markers(page, there) == ["none", "[1b]"]

  back = classical_only().to_wylie(there.text)
  expect back.text == "ka [sic kha [1b]_ga gkar"
  expect note_markers(there.text, back) == ["none", "[1b]"]
}

test "a mistyped marker is copied and flagged, and isn't taken for a marker" {
  page = "[12a]ka [12b3]gkar"
  there = classical_only().to_tibetan(page)
  expect there.text == "[12a]ཀ་[12b3]གཀར"
  expect note_places(page, there) == [(1, 9, "[12b3]"), (1, 15, "gkar")]
  expect note_markers(page, there) == ["[12a]", "[12a]"]

  back = classical_only().to_wylie(there.text)
  expect back.text == page
  expect note_places(there.text, back) == [(1, 8, "[12b3]"), (1, 14, "གཀར")]
  expect note_markers(there.text, back) == ["[12a]", "[12a]"]
}

test "a marker with no side takes the next word's prefix for one" {
  expect_unflagged(classical_only().to_tibetan("@12bkra shis"), "@12bཀྲ་ཤིས")
}

test "a year is taken for a folio, and a marker that starts with a letter passes as a note" {
  page = "[12a]ka [1984]gkar [l2b]kund"
  there = classical_only().to_tibetan(page)
  expect there.text == "[12a]ཀ་[1984]གཀར་[l2b]ཀུནད"
  expect note_places(page, there) == [(1, 15, "gkar"), (1, 25, "kund")]
  expect note_markers(page, there) == ["[1984]", "[1984]"]
}

fn expect_copied(page: Str, notes: Int) {
  for converted in [classical_only().to_tibetan(page), classical_only().to_wylie(page)] {
    expect converted.text == page and converted.notes.size == notes
  }
}

test "what starts with a digit and has at most one letter has one note" {
  expect_copied(each("[13 a]", "[13b.]", "[ 14a]", "[14r]", "[13\na]", "[13 [3]]", "[13 a"), 1)
}

test "other notes, those inside them and good markers have none" {
  expect_copied(each("[2 lines lost]", "[see [13 a]]", "[12b.3]", "[1984]"), 0)
}

fn model_is_like_marker(inside: Str) -> Bool {
  chars = inside.replace(" ", "").lower_ascii().char_list()
  chars is ['0'..='9', ..] and chars.filter(char => char is 'a'..='z') is [] | [_]
}

test "of all short editors' notes, just the long ones and those like markers are flagged, once" {
  converter = classical_only()
  keys: List<Text> = ["0", "9", "a", "Z", " ", ".", "\t", "\n", "é", "༡", "[1 a]"]
  var insides: List<Text> = [""]
  for _ in 0..4 {
    insides = insides.flat_map(inside => keys.map(key => inside + key))
    for inside in insides {
      text = "[{inside}]"
      page = "@1a" + text
      for converted in [converter.to_tibetan(page), converter.to_wylie(page)] {
        is_flagged = converted.asides[1].kind == :editors_note
          and (inside.has('\n') or model_is_like_marker(inside))
        expect converted.text == page
        expect note_places(page, converted) == if is_flagged { [(1, 4, text)] } else { [] }
        expect note_markers(page, converted).all(marker => marker == "@1a")
      }
    }
  }
}

test "a wrong key after the first digit loses no folio in silence, unless it's a second letter" {
  converter = classical_only()
  inside = each("12", "12b", "12B.3")
  for code in u8(' ')..='~' {
    for cut in 1..=inside.size {
      // The key is typed beside the next one, or in its place.
      for rest in cut..=min(cut + 1, inside.size) {
        typed = "[{inside[..cut]}{Char(code)}{inside[rest..]}]"
        if typed.bytes.count(byte => byte.is_letter()) > 1 { continue }
        converted = converter.to_tibetan(typed)
        expect converted.asides[0].kind == :page_marker or converted.notes != []
      }
    }
  }
}
