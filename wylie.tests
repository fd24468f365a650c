import ./src/classical { classical_tables }
import ./src/pieces { Concern }
import ./tests/helpers {
  classical_only, note_markers, note_places, quoted_notes, text_at, to_other_script,
}
import ./tests/odd_pages { OddFragment, odd_page }

// Shows prefix, superscript, root, subscripts, vowel and endings, with a bar between them.
fn parts_row(syllable: Str) -> Text {
  found = classical_only().parts(syllable) else return "no vowel"
  stack = "{found.superscript}|{found.root}|{found.subscripts.join(",")}"
  "{found.prefix}|{stack}|{found.vowel}|{found.endings.join(",")}"
}

test "finds each part of a syllable" {
  expect parts_row("bsgrubs") == "b|s|g|r|u|b,s"
  expect parts_row("ka") == "||k||a|"
  expect parts_row("phywa") == "||ph|y,w|a|"
  expect parts_row("spre'u'i") == "|s|p|r|e|'u,'i"
  expect parts_row("oM") == "||a||oM|"
  expect parts_row("bsg") == "no vowel"
  expect parts_row("bqa") fails Unreadable.unknown('q')
}

test "tells a prefix, a superscript and a root apart" {
  expect parts_row("gyag") == "||g|y|a|g"
  expect parts_row("g.yag") == "g||y||a|g"
  expect parts_row("bla") == "||b|l|a|"
  expect parts_row("brlabs") == "b||r|l|a|b,s"
  expect parts_row("lha") == "|l|h||a|"
  expect parts_row("sra") == "||s|r|a|"
}

fn tibetan(page: Str) -> Text { classical_only().to_tibetan(page).text }

fn wylie_notes(page: Str) -> List<(Text, Text, Concern)> {
  quoted_notes(page, classical_only().to_tibetan(page))
}

const refuge_wylie = """
  @##/_/sangs rgyas chos dang tshogs kyi mchog rnams la/_/byang chub bar du bdag ni skyabs su mchi/
  /bdag gis sbyin sogs bgyis pa'i bsod nams kyis/_/'gro la phan phyir sangs rgyas 'grub par shog
  """

const refuge_tibetan = """
  ༄༅༅། །སངས་རྒྱས་ཆོས་དང་ཚོགས་ཀྱི་མཆོག་རྣམས་ལ། །བྱང་ཆུབ་བར་དུ་བདག་ནི་སྐྱབས་སུ་མཆི།
  །བདག་གིས་སྦྱིན་སོགས་བགྱིས་པའི་བསོད་ནམས་ཀྱིས། །འགྲོ་ལ་ཕན་ཕྱིར་སངས་རྒྱས་འགྲུབ་པར་ཤོག
  """

test "a verse converts to Tibetan with no notes" {
  expect classical_only().to_tibetan(refuge_wylie)
    == Conversion { text: refuge_tibetan, notes: [], asides: [] }
}

expect tibetan("") == ""
expect tibetan(`\e \d_\.`) == "e་d ."
expect tibetan("dang / /de  ni 108 \r\n lo") == "དང་། །དེ་ ནི་༡༠༨་\r\n ལོ"
expect tibetan("\u{FEFF}ka") == "\u{FEFF}ཀ"

test "an unusual spelling is converted as it stands, and flagged" {
  expect wylie_notes("kund tu gkar oM") == [
    ("kund", "ཀུནད", :doubtful(:unlisted_ending("nd"))),
    ("gkar", "གཀར", :doubtful(:unlisted_prefix("g"))),
    ("oM", "ཨོཾ", :doubtful(:unlisted_vowel("oM"))),
  ]
}

test "what can't be read stays in the text, and is flagged" {
  page = "ka bqra @12 kha] \\ [ga\nnga"
  expect tibetan(page) == "ཀ་bqra་@12 ཁ]་\\ [ga\nང"
  expect wylie_notes(page) == [
    ("bqra", "bqra", :unreadable(:unknown('q'))),
    ("@12", "@12", :unfinished_marker),
    ("]", "]", :unmatched_bracket),
    ("\\", "\\", :bad_escape),
    ("[ga", "[ga", :unmatched_bracket),
  ]
}

test "markers and notes keep their places" {
  page = "[1a] bkra[or bgra] shis @001B bde"
  converted = classical_only().to_tibetan(page)
  expect converted.text == "[1a] བཀྲ[or bgra]་ཤིས་@001B བདེ"
  expect converted.notes == []
  expect converted.asides.map(aside => text_at(converted.text, aside.output))
    == ["[1a]", "[or bgra]", "@001B"]
}

test "a syllable that's cut by a marker or a digit is flagged" {
  expect wylie_notes("bsg[1b]rubs")
    == [("bsg", "བསག", :doubtful(:no_vowel)), ("rubs", "རུབས", :runs_on)]
  expect wylie_notes("1o") == [("o", "ཨོ", :runs_on)]
}

test "a note has its line, its column and the last page marker" {
  page = "gkar [1a]\r\n[ཀ\n] gkar [1b][é] gkar"
  there = classical_only().to_tibetan(page)
  expect there.notes.map(note => (note.line, note.column)) == [(1, 1), (2, 1), (3, 3), (3, 16)]
  expect note_markers(page, there) == ["none", "[1a]", "[1a]", "[1b]"]
}

fn wylie(page: Str) -> Text { classical_only().to_wylie(page).text }

fn tibetan_notes(page: Str) -> List<(Text, Text, Concern)> {
  quoted_notes(page, classical_only().to_wylie(page))
}

test "a verse converts to Wylie with no notes" {
  expect classical_only().to_wylie(refuge_tibetan)
    == Conversion { text: refuge_wylie, notes: [], asides: [] }
}

test "separators are added where the Latin letters could be misread" {
  expect wylie("གཡག་གྱག་ཏསི་ཙི་ཀཨི་ཀཻ་སྷ་ཤ") == "g.yag gyag tasi tsi ka.i kai s+ha sha"
  expect wylie("ཀ ཁ་་ག༎༄༡ཨ") == `ka_kha \u0F0Bga\u0F0E\u0F041a`
}

test "a Tibetan page has its notes and its asides too" {
  page = "[1a]ཀུནད་[ཀུན]ཏུ་ཧ\u{0F75}་p.2"
  expect wylie(page) == "[1a]kund [ཀུན]tu ཧ\u{0F75} \\p\\.\\2"
  expect tibetan_notes(page) == [
    ("ཀུནད", "kund", :doubtful(:unlisted_ending("nd"))),
    ("ཧ\u{0F75}", "ཧ\u{0F75}", :unreadable(:unknown('\u{0F75}'))),
    ("p.2", `\p\.\2`, :foreign_text),
  ]
}

test "every letter, sign and mark has its code point" {
  for (latin, script) in [
    ("ka kha ga nga ca cha ja nya ta tha da na pa pha ba ma", "ཀ་ཁ་ག་ང་ཅ་ཆ་ཇ་ཉ་ཏ་ཐ་ད་ན་པ་ཕ་བ་མ"),
    ("tsa tsha dza wa zha za 'a ya ra la sha sa ha a", "ཙ་ཚ་ཛ་ཝ་ཞ་ཟ་འ་ཡ་ར་ལ་ཤ་ས་ཧ་ཨ"),
    ("Ta Tha Da Na Sha Ra k+Sha r+Wa r+Ya k+Ra", "ཊ་ཋ་ཌ་ཎ་ཥ་ཪ་ཀྵ་རྺ་རྻ་ཀྼ"),
    ("ki ku ke ko kA kI kU kai kau k-i k-I", "ཀི་ཀུ་ཀེ་ཀོ་ཀཱ་ཀཱི་ཀཱུ་ཀཻ་ཀཽ་ཀྀ་ཀཱྀ"),
    ("kaM ka~M ka~M` kaH ka? ka& ka^ kaX ka~X", "ཀཾ་ཀྃ་ཀྂ་ཀཿ་ཀ྄་ཀ྅་ཀ༹་ཀ༷་ཀ༵"),
    ("0123456789/;|!:=@#$%<>()*_", "༠༡༢༣༤༥༦༧༨༩།༏༑༈༔༴༄༅༆༇༺༻༼༽༌ "),
  ] {
    expect tibetan(latin) == script
    expect wylie(script) == latin
  }
}

test "each note says where it is, and what wasn't converted is copied" (
  chosen: [OddFragment],
  is_wylie: Bool,
) {
  page = odd_page(chosen)
  converted = to_other_script(classical_only(), page, is_wylie)
  expect converted.notes.map(note => note.source.start).is_sorted()
  for note in converted.notes {
    lines = page[..note.source.start].replace("\r\n", "\n").replace("\r", "\n").split('\n').list()
    expect (note.line, note.column) == (lines.size, lines[lines.size - 1].char_count() + 1)
    marker = converted.asides.last_where(
      aside => aside.kind == :page_marker and aside.source.end <= note.source.start
    )
    expect note.marker == marker?.source

    (source, output) = (text_at(page, note.source), text_at(converted.text, note.output))
    match note.concern {
      :unreadable(_)
        | :unmatched_bracket
        | :long_note
        | :like_marker
        | :unfinished_marker
        | :bad_escape => expect output == source
      :doubtful(_) | :runs_on | :digit_after_syllable | :foreign_text =>
        expect output == to_other_script(classical_only(), source, is_wylie).text
    }
  }
}

test "a curled apostrophe is an a-chung" {
  expect tibetan("‘gro ba’i") == "འགྲོ་བའི"
  expect parts_row("ba’i") == parts_row("ba'i")
  expect wylie_notes("q’i") == [("q’i", "q’i", :unreadable(:unknown('q')))]
}

test "a stray character is named, and only shown if it's safe to print" {
  expect "{Unreadable.unknown('q')}" == `Wylie has no "q" (U+0071)`
  expect "{Unreadable.unknown('\u{1B}')}" == "Wylie has no U+001B"
}

test "each note tells the proofreader what's wrong" {
  page = "bsg s+t+ra gkar oM kund dga pa' dags k+ 1o ka2 @12 \\ ] [see @1a] [1b3]"
  expect (wylie_notes(page) + tibetan_notes("p")).map(
    ((source, _, concern)) => "{source}: {concern}"
  )
    == [
      `bsg: it has no vowel`,
      `s+t+ra: the tables don't list the stack "s+t+r"`,
      `gkar: the tables don't list the prefix "g" before this root`,
      `oM: the tables don't list the vowel "oM"`,
      `kund: the tables don't list the ending "nd"`,
      `dga: with no ending, its prefix will be read as the root`,
      `pa': a final "'" is needed only after a prefix and one plain letter with the vowel a`,
      `dags: its Tibetan letters can also be read as "dgas"`,
      `k+: not converted, since "+" can't stand there`,
      `o: no tsheg comes between it and what's before it`,
      `2: no tsheg comes between this digit and the syllable before it`,
      `@12: not converted, since it looks like a page marker with no side`,
      `\: not converted, since it starts no escape`,
      `]: not converted, since its bracket has no partner`,
      `[see @1a]: copied as an editor's note, though it holds a line break or a page marker`,
      `[1b3]: copied as an editor's note, though it looks like a page marker`,
      `p: it isn't in Tibetan script`,
    ]
}

test "a mark between a consonant and its vowel doesn't add a letter" {
  word = each("ph^i", "gr^a")
  expect wylie_notes(word) == [(word, word, :unreadable(:misplaced("^")))]
  expect parts_row(word) fails Unreadable.misplaced("^")
}

test "a flagged word with a curled apostrophe can be added to the tables" {
  var tables = classical_tables()
  tables.syllables.push("pa’ir")
  expect Transliterator.new(tables).to_tibetan("pa’ir pa'ir").notes == []
}

expect parts_row("R+nying") == "|R|ny||i|ng"

test "scripture between a forgotten ] and a stray one is flagged" {
  skipped = "[sic kha\n[1b] ga nga\n[2a] ca cha]"
  page = "ka {skipped} ja"
  there = classical_only().to_tibetan(page)
  expect there.text == "ཀ་{skipped} ཇ"
  expect note_places(page, there) == [(1, 4, skipped)]

  back = classical_only().to_wylie(there.text)
  expect back.text == "ka {skipped}_ja"
  expect note_places(there.text, back) == [(1, 3, skipped)]
}

test "an editor's note in words is flagged only for a line break or a page marker" {
  expect wylie_notes("ka [see [3a]] kha").size == 1
  expect wylie_notes("ka [two\nlines] kha").size == 1
  expect wylie_notes("ka [margin [very] torn] kha") == []
}

test "a page marker after an unclosed [ counts" {
  page = "ka [sic kha [1b] ga gkar"
  there = classical_only().to_tibetan(page)
  expect there.text == "ཀ་[sic kha [1b] ག་གཀར"
  expect note_places(page, there) == [(1, 4, "[sic kha "), (1, 21, "gkar")]
  expect note_markers(page, there) == ["none", "[1b]"]

  back = classical_only().to_wylie(there.text)
  expect back.text == "ka [sic kha [1b]_ga gkar"
  expect note_markers(there.text, back) == ["none", "[1b]"]
}

// The classical tables, with these words at the end of their list.
fn approving(words: [Text]) -> Transliterator {
  var tables = classical_tables()
  tables.syllables.extend(words)
  Transliterator.new(tables)
}

fn unflagged(text: Str) -> Conversion { Conversion { text, notes: [], asides: [] } }

test "approving a Sanskrit word leaves the Tibetan one with its letters alone" {
  converter = approving(["nama", "kamala"])
  expect converter.to_wylie("ནམ་མཁའ་ཀམལ") == unflagged("nam mkha' kamala")
  expect converter.to_tibetan("nam nama") == unflagged("ནམ་ནམ")
}

test "the deer's two readings are left for a catalog to settle" {
  expect wylie("རི་དགས") == "ri dags"
  expect tibetan_notes("རི་དགས") == [("དགས", "dags", :doubtful(:other_reading("dgas")))]
  expect wylie_notes("dgas") == [("dgas", "དགས", :doubtful(:other_reading("dags")))]
  expect approving(["dags"]).to_wylie("རི་དགས") == unflagged("ri dags")
  expect approving(["dgas"]).to_wylie("རི་དགས") == unflagged("ri dgas")
  expect classical_only().to_wylie("དམས་མངས") == unflagged("dmas mangs")
}

test "a needless final a-chung is converted, and flagged" {
  page = "pa' mdo' brda' dge'"
  script = "པའ་མདོའ་བརྡའ་དགེའ"
  expect tibetan(page) == script and wylie(script) == page
  expect wylie_notes(page).map(note => note.0) == ["pa'", "mdo'", "brda'", "dge'"]
  expect tibetan_notes(script).map(note => note.1) == ["pa'", "mdo'", "brda'", "dge'"]
  expect approving(["brda'"]).to_tibetan(page).notes.size == 3
  expect approving(["brda'"]).to_wylie(script).notes.size == 3

  sound = "dga' mkha' g.ya' pa'i mdo'i"
  expect wylie_notes(sound) == [] and tibetan_notes(tibetan(sound)) == []
}

test "a digit directly after a syllable is converted, and flagged" {
  there = classical_only().to_tibetan("rgya1 po")
  expect there.text == "རྒྱ༡་པོ" and note_places("rgya1 po", there) == [(1, 5, "1")]
  back = classical_only().to_wylie(there.text)
  expect back.text == "rgya1 po" and note_places(there.text, back) == [(1, 4, "༡")]

  expect wylie_notes("ka12").map(note => note.0) == ["1"]
  expect wylie_notes("ka[1b]2").map(note => note.0) == ["2"]
  expect wylie_notes(`ka\u0F21`) == [(`\u0F21`, "༡", :digit_after_syllable)]
  expect wylie_notes("le'u 12 pa/3") == []
}
