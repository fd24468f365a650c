import ./classical { classical_tables }
import ./reading { read }
import ./tables { Tables }

fn doubts(wylie: Str, tables: Tables = classical_tables()) -> List<Doubt> {
  rules = Orthography.new(tables)
  doubts_about(read(wylie, rules.plain_stacks), rules)
}

test "ordinary syllables raise no doubt" {
  for wylie in "bsgrubs g.yag gyang dag dga' dge bkra a 'od dwags ba'i spre'u'i mangs dmas".words() {
    expect doubts(wylie) == []
  }
}

test "each part is judged by its own table" {
  expect doubts("s+t+ra") == [:unlisted_stack("s+t+r")]
  expect doubts("Ta") == [:unlisted_stack("T")]
  expect doubts("gkar") == [:unlisted_prefix("g")]
  expect doubts("bgsal") == [:unlisted_prefix("bg")]
  expect doubts("oM") == [:unlisted_vowel("oM")]
  expect doubts("kund") == [:unlisted_ending("nd")]
  expect doubts("pad+ma") == [:unlisted_ending("d+ma")]
  expect doubts("bsg") == [:no_vowel]
  expect doubts("gTAk").size == 4
}

test "a spelling that a reader of the script would take for another is doubted" {
  expect doubts("dga") == [:missing_ending]
  expect doubts("dags") == [:other_reading("dgas")]
  expect doubts("mngas") == [:other_reading("mangs")]
}

test "a final a-chung is judged apart from the other parts" {
  expect doubts("a'") == [:needless_a_chung]
  expect doubts("gka'") == [:unlisted_prefix("g")]
  expect doubts("gko'") == [:unlisted_prefix("g"), :needless_a_chung]
  expect doubts("dgaM'") == [:unlisted_vowel("aM"), :needless_a_chung]
}

test "both readings are doubted if neither is listed" {
  tables = Tables { ..classical_tables(), syllables: [] }
  expect doubts("dgas", tables) == [:other_reading("dags")]
  expect doubts("dags", tables) == [:other_reading("dgas")]
}

test "the caller's entries settle a doubt" {
  var tables = classical_tables()
  tables.endings.push("nd")
  tables.stacks.push("d+h")
  tables.vowels.push("IH")
  tables.syllables.push("pad+ma")
  expect doubts(each("kund", "d+hIH", "pad+ma"), tables) == []
}
