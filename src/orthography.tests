import ./classical { classical_tables }
import ./entries { stacked }
import ./reading { read }
import ./tables { SanskritTables }
import /tests/helpers { empty_tables }

test "the classical tables permit what the grammars do" {
  rules = Orthography.new(classical_tables())
  expect rules.permits_stack(stacked([:sa, :ga, :ra]))
  expect not rules.permits_stack(stacked([:sa, :ta, :ra]))
  expect rules.permits_prefix([:head(:ga), :head(:ya)])
  expect not rules.permits_prefix([:head(:ga), :head(:ka)])
  expect rules.permits_vowel([:sign(:o)])
  expect not rules.permits_vowel([:sign(:o), :sign(:anusvara)])
}

test "only the thirty letters are permitted without an entry" {
  rules = Orthography.new(empty_tables)
  expect Letter.all.count(letter => rules.permits_stack([:head(letter)])) == 30
  expect Orthography.new(Tables { ..empty_tables, stacks: ["T"] }).permits_stack([:head(:tta)])
}

test "an entry with a plus permits a stack, and doesn't change how a row is read" {
  rules = Orthography.new(Tables { ..empty_tables, stacks: ["d+m", "gy"] })
  expect rules.permits_stack(stacked([:da, :ma]))
  expect rules.plain_stacks.height([:da, :ma]) == 1
  expect rules.plain_stacks.height([:ga, :ya]) == 2
}

test "the first entry with the same script is the one that's found" {
  rules = Orthography.new(Tables { ..empty_tables, syllables: ["dgas", "dags"] })
  expect rules.syllables.find([:head(:da), :head(:ga), :head(:sa)]) == read("dgas", Stacks.new())
  expect rules.syllables.has(read("dags", Stacks.new()))
}

test "a Sanskrit stack isn't a Tibetan one, and doesn't change how a row is read" {
  sanskrit = SanskritTables { stacks: [each("dm", "d+m")] }
  rules = Orthography.new(Tables { ..empty_tables, sanskrit })
  expect rules.sanskrit.stacks.has(stacked([:da, :ma]))
  expect not rules.permits_stack(stacked([:da, :ma]))
  expect rules.plain_stacks.height([:da, :ma]) == 1
}
