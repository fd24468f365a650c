import ./classical { classical_tables }
import /tests/helpers { empty_tables }

test "the classical tables permit what the grammars do" {
  rules = Orthography.new(classical_tables())
  expect rules.permits_stack(stacked([:sa, :ga, :ra]))
  expect not rules.permits_stack(stacked([:sa, :ta, :ra]))
  expect rules.permits_prefix([:head(:ga), :head(:ya)])
  expect not rules.permits_prefix([:head(:ga), :head(:ka)])
  expect rules.permits_vowel([:sign(:o)])
  expect not rules.permits_vowel([:sign(:o), :sign(:anusvara)])
}

test "only the thirty letters are permitted without an entry" {
  rules = Orthography.new(empty_tables)
  expect Letter.all.count(letter => rules.permits_stack([:head(letter)])) == 30
  expect Orthography.new(Tables { ..empty_tables, stacks: ["T"] }).permits_stack([:head(:tta)])
}

test "an entry with a plus permits a stack, and doesn't change how a row is read" {
  rules = Orthography.new(Tables { ..empty_tables, stacks: ["d+m", "gy"] })
  expect rules.permits_stack(stacked([:da, :ma]))
  expect rules.plain_stacks.height([:da, :ma]) == 1
  expect rules.plain_stacks.height([:ga, :ya]) == 2
}

test "the first entry with the same script is the one that's found" {
  rules = Orthography.new(Tables { ..empty_tables, syllables: ["dgas", "dags"] })
  expect rules.syllables.find([:head(:da), :head(:ga), :head(:sa)]) == read("dgas", Stacks.new())
  expect rules.syllables.has(read("dags", Stacks.new()))
}

test "a bad stack is refused" {
  entry = each("", "q", "rka", "r.k", "+k", "s+gr", "rY", "W+y")
  expect Orthography.new(Tables { ..empty_tables, stacks: [entry] }) fails BadEntry {
    table: :stacks,
    ..,
  }
}

test "a bad entry is reported with its table" {
  expect Orthography.new(Tables {
    ..empty_tables,
    prefixes: [Prefix { letter: "br", before: [] }],
  }) fails BadEntry { table: :prefixes, entry: "br" }

  expect Orthography.new(Tables {
    ..empty_tables,
    prefixes: [Prefix { letter: "b", before: ["ka"] }],
  }) fails BadEntry { table: :prefixes, entry: "ka" }

  expect Orthography.new(Tables {
    ..empty_tables,
    vowels: [each("", "ka", "ag", "M")],
  }) fails BadEntry { table: :vowels, .. }

  expect Orthography.new(Tables { ..empty_tables, endings: [each("", "g s")] }) fails BadEntry {
    table: :endings,
    ..,
  }

  expect Orthography.new(Tables { ..empty_tables, syllables: ["ka."] }) fails BadEntry {
    table: :syllables,
    entry: "ka.",
  }
}

test "an entry may be as long as its kind allows" {
  expect Orthography.new(Tables {
    stacks: ["rkShmy", "r+k+Sh+m+Y"],
    prefixes: [Prefix { letter: "tsh", before: ["rkShmy", "r+k+Sh+m+Y"] }],
    vowels: ["A+u+o~M`H?"],
    endings: ["d+mas.iM'u'ang"],
    syllables: ["bg.r+k+Sh+m+YA+u~M`d+mas"],
  }) succeeds
}

fn sanskrit_only_rules(sanskrit: SanskritTables) -> Orthography {
  Orthography.new(Tables { ..empty_tables, sanskrit })
}

test "a bad Sanskrit entry is reported with its table" {
  expect sanskrit_only_rules(SanskritTables {
    stacks: [each("", "q", "ka", "d.m")],
  }) fails BadEntry { table: :sanskrit_stacks, .. }

  expect sanskrit_only_rules(SanskritTables {
    vowels: [each("", "k", "M", "oMAH")],
  }) fails BadEntry { table: :sanskrit_vowels, .. }

  expect sanskrit_only_rules(SanskritTables { endings: [each("", "q", "M")] }) fails BadEntry {
    table: :sanskrit_endings,
    ..,
  }
}

test "a Sanskrit stack isn't a Tibetan one, and doesn't change how a row is read" {
  rules = sanskrit_only_rules(SanskritTables { stacks: [each("dm", "d+m")] })
  expect rules.sanskrit.stacks.has(stacked([:da, :ma]))
  expect not rules.permits_stack(stacked([:da, :ma]))
  expect rules.plain_stacks.height([:da, :ma]) == 1
}
