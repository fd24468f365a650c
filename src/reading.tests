import ./script

fn some_stacks() -> Stacks {
  var stacks = Stacks.new()
  stacks.add([:ba, :ra])
  stacks.add([:da, :ra])
  stacks.add([:ga, :ya])
  stacks.add([:ra, :ga, :ya])
  stacks
}

fn tibetan(wylie: Str) -> Text { script.encode(read(wylie, some_stacks())) }

test "the tallest stack before the vowel is taken" {
  expect tibetan("brgyad") == "བརྒྱད"
  expect tibetan("brag") == "བྲག"
  expect tibetan("gyag") == "གྱག"
}

test "letters that make no stack stand side by side" {
  expect tibetan("bdag") == "བདག"
  expect tibetan("sgra") == "སགར"
  expect tibetan("kagy") == "ཀགཡ"
}

test "a dot keeps letters apart, and a plus stacks them" {
  expect tibetan("g.yag") == "གཡག"
  expect tibetan("pad+ma") == "པདྨ"
  expect tibetan("in+dra") == "ཨིནྡྲ"
  expect tibetan("r+Ya") == "རྻ"
}

test "a vowel with no consonant sits on a-chen" {
  expect tibetan("oM") == "ཨོཾ"
  expect tibetan("ka.i") == "ཀཨི"
  expect tibetan("kaa") == "ཀཨ"
  expect tibetan("kai") == "ཀཻ"
  expect tibetan("ko+o") == "ཀོོ"
}

test "a misplaced separator or mark is refused" {
  expect tibetan(each(".ka", "ka.", "g..ya")) fails :misplaced(".")
  expect tibetan(each("+ka", "k+", "k+a", "ka+ya", "k++ya", "ki+a")) fails :misplaced("+")
  expect tibetan(each("M", "ka.M")) fails :misplaced("M")
  expect tibetan("Yul") fails :misplaced("Y")
}

test "a vowel follows a mark only where it plainly starts a stack" {
  expect ["oMAH", "k?a", "ph^.i", "oMH.a"].map(tibetan) == ["ཨོཾཨཱཿ", "ཀ྄ཨ", "ཕ༹ཨི", "ཨོཾཿཨ"]
  expect tibetan(each("hMU", "k^Ma")) fails :misplaced("M")
  expect tibetan("oMHa") fails :misplaced("H")
}
