// The claims say that the parts add up to the syllable. These say which part each letter is in.

import ../wylie { Transliterator }
import ./helpers { classical_only, empty_tables, words }
import /src/alphabet { Letter, Unreadable }
import /src/classical { classical_tables }
import /src/parts { Parts }
import /src/tables { Tables }

// Shows prefix, superscript, root, subscripts, vowel and endings, with a bar between them.
fn parts_row(syllable: Str) -> Text {
  found = classical_only().parts(syllable) else return "no vowel"
  stack = "{found.superscript}|{found.root}|{found.subscripts.join(",")}"
  "{found.prefix}|{stack}|{found.vowel}|{found.endings.join(",")}"
}

test "finds each part of a syllable" {
  expect parts_row("bsgrubs") == "b|s|g|r|u|b,s"
  expect parts_row("ka") == "||k||a|"
  expect parts_row("phywa") == "||ph|y,w|a|"
  expect parts_row("spre'u'i") == "|s|p|r|e|'u,'i"
  expect parts_row("oM") == "||a||oM|"
  expect parts_row("bsg") == "no vowel"
  expect parts_row("bqa") fails Unreadable.unknown('q')
}

test "tells a prefix, a superscript and a root apart" {
  expect parts_row("gyag") == "||g|y|a|g"
  expect parts_row("g.yag") == "g||y||a|g"
  expect parts_row("bla") == "||b|l|a|"
  expect parts_row("brlabs") == "b||r|l|a|b,s"
  expect parts_row("lha") == "|l|h||a|"
  expect parts_row("sra") == "||s|r|a|"
  expect parts_row("R+nying") == "|R|ny||i|ng"
}

// The stacks as the grammars give them: a superscript, the roots that take it, and what's below.
const grammar: List<(Text, Text, Text)> = [
  ("", "k kh g ng c ch j ny t th d n p ph b m ts tsh dz w zh z ' y r l sh s h", ""),
  ("r", "k g ng j ny t d n b m ts dz", ""),
  ("l", "k g ng c j t d p b h", ""),
  ("s", "k g ng ny t d n p b m ts", ""),
  ("", "k kh g p ph b m", "y"),
  ("", "k kh g t th d n p ph b m sh s h", "r"),
  ("", "k g b z r s", "l"),
  ("", "k kh g c ny t d ts tsh zh z r l sh s h", "w"),
  ("r", "k g m", "y"),
  ("s", "k g p b m", "y"),
  ("s", "k g n p b m", "r"),
  ("r", "g ts", "w"),
  ("", "g d", "r w"),
  ("", "ph", "y w"),
]

// Each classical ending, with a comma between its stacks.
const endings = """
  g ng d n b m ' r l s g,s ng,s b,s m,s 'i 'o 'a,m 'a,ng 'i,s 'i,'o
  'u 'u,r 'u,s 'u,'i 'u,'o 'u,'a,m 'u,'a,ng 'u,'i,s
  """

fn stack_of(parts: Parts) -> Text { parts.superscript + parts.root + parts.subscripts.join("") }

fn put_together(parts: Parts) -> Text {
  dot = if parts.prefix == "g" and stack_of(parts) == "y" { "." } else { "" }
  "{parts.prefix}{dot}{stack_of(parts)}{parts.vowel}{parts.endings.join("")}"
}

// Every stack, with and without each of its prefixes.
fn onsets(tables: Tables) -> List<Parts> {
  var all = List<Parts>()
  for (superscript, roots, below) in grammar {
    for root in words(roots) {
      bare = Parts {
        prefix: "",
        superscript,
        root,
        subscripts: words(below),
        vowel: "",
        endings: [],
      }

      all.push(bare)
      for prefix in tables.prefixes {
        if prefix.before.has(stack_of(bare)) { all.push(Parts { ..bare, prefix: prefix.letter }) }
      }
    }
  }

  all
}

test "every classical syllable comes apart into the parts that it was made of" {
  tables = classical_tables()
  converter = Transliterator.new(tables)
  expect Set.of(onsets(tables).map(stack_of)).has_all(Set.of(tables.stacks))
  expect tables.endings == words(endings.replace(",", ""))
  for onset in onsets(tables) {
    for vowel in tables.vowels {
      for ending in words(endings) + [""] {
        parts = Parts { ..onset, vowel, endings: words(ending.replace(",", " ")) }
        expect converter.parts(put_together(parts)) == parts
      }
    }
  }
}

test "an unusual syllable comes apart too" {
  converter = classical_only()
  expect converter.parts("t.s.s+t+r+yo+oMd+ma.ig") == Parts {
    prefix: "t.s",
    superscript: "s",
    root: "t",
    subscripts: ["r", "y"],
    vowel: "o+oM",
    endings: ["d+ma", "i", "g"],
  }

  below = each("W", "Y", "R", "y")
  expect converter.parts("r+{below}a") == Parts {
    prefix: "",
    superscript: "",
    root: "r",
    subscripts: [below],
    vowel: "a",
    endings: [],
  }
}

test "a letter's fixed form is in the same part as its usual one" {
  converter = classical_only()
  for top in Letter.all {
    for second in Letter.all {
      if top is :a_chen | :fixed_wa | :fixed_ya or second == :a_chen { continue }
      fixed = "{top.wylie}+{second.wylie}a"
      expect converter.parts(fixed).map(parts => in_usual_forms(parts.superscript))
        == converter.parts(in_usual_forms(fixed)).map(parts => copy parts.superscript)
    }
  }
}

fn in_usual_forms(wylie: Str) -> Text {
  wylie.replace("R", "r").replace("W", "w").replace("Y", "y")
}

// No two of these run together.
type Key = g | r | y
type Row = List<Key> where 1 <= it.size <= 4

fn typed(keys: [Key]) -> Text { keys.map(key => key.name).join("") }

test "the root's stack is the tallest that the tables list" (listed: [Row], row: Row) {
  stacks = listed.map(keys => typed(keys))
  converter = Transliterator.new(Tables { ..empty_tables, stacks })
  var start = 0
  while start < row.size - 1 and not stacks.has(typed(row[start..])) { start += 1 }
  expect converter.parts(typed(row) + "o").map(parts => (copy parts.prefix, stack_of(parts)))
    == (typed(row[..start]), typed(row[start..]))
}
