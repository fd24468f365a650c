import ./orthography { Orthography }
import ./tables { SanskritTables, Tables }
import /tests/helpers { empty_tables }

test "a bad stack is refused" {
  entry = each("", "q", "rka", "r.k", "+k", "s+gr", "rY", "W+y")
  expect Orthography.new(Tables { ..empty_tables, stacks: [entry] }) fails BadEntry {
    table: :stacks,
    ..,
  }
}

test "a bad entry is reported with its table" {
  expect Orthography.new(Tables {
    ..empty_tables,
    prefixes: [Prefix { letter: "br", before: [] }],
  }) fails BadEntry { table: :prefixes, entry: "br" }

  expect Orthography.new(Tables {
    ..empty_tables,
    prefixes: [Prefix { letter: "b", before: ["ka"] }],
  }) fails BadEntry { table: :prefixes, entry: "ka" }

  expect Orthography.new(Tables {
    ..empty_tables,
    vowels: [each("", "ka", "ag", "M")],
  }) fails BadEntry { table: :vowels, .. }

  expect Orthography.new(Tables { ..empty_tables, endings: [each("", "g s")] }) fails BadEntry {
    table: :endings,
    ..,
  }

  expect Orthography.new(Tables { ..empty_tables, syllables: ["ka."] }) fails BadEntry {
    table: :syllables,
    entry: "ka.",
  }
}

test "an entry may be as long as its kind allows" {
  expect Orthography.new(Tables {
    stacks: ["rkShmy", "r+k+Sh+m+Y"],
    prefixes: [Prefix { letter: "tsh", before: ["rkShmy", "r+k+Sh+m+Y"] }],
    vowels: ["A+u+o~M`H?"],
    endings: ["d+mas.iM'u'ang"],
    syllables: ["bg.r+k+Sh+m+YA+u~M`d+mas"],
  }) succeeds
}

fn sanskrit_only_rules(sanskrit: SanskritTables) -> Orthography {
  Orthography.new(Tables { ..empty_tables, sanskrit })
}

test "a bad Sanskrit entry is reported with its table" {
  expect sanskrit_only_rules(SanskritTables {
    stacks: [each("", "q", "ka", "d.m")],
  }) fails BadEntry { table: :sanskrit_stacks, .. }

  expect sanskrit_only_rules(SanskritTables {
    vowels: [each("", "k", "M", "oMAH")],
  }) fails BadEntry { table: :sanskrit_vowels, .. }

  expect sanskrit_only_rules(SanskritTables { endings: [each("", "q", "M")] }) fails BadEntry {
    table: :sanskrit_endings,
    ..,
  }
}
