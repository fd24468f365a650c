// The tables that a caller supplies, and what it's told of a bad entry.

// The letter combinations that are permitted. Every entry is in Wylie.
pub data Tables {
  // Stacks such as "rgy", which are then read as stacks wherever they come before a vowel. An entry
  // with plus signs, such as "d+m", is permitted too, but is only stacked where it's typed so. The
  // thirty Tibetan letters need no entry, and a Sanskrit letter such as "T" does.
  stacks: List<Text>,
  prefixes: List<Prefix>,
  // Vowels along with any marks, such as "i" or "aM".
  vowels: List<Text>,
  // All that may follow the vowel, such as "g", "gs" or "'i".
  endings: List<Text>,
  // Whole syllables that are never flagged. Where Tibetan letters have two readings, as "dags" and
  // "dgas" do, the first that's listed here is the one that's written. But a reading whose parts
  // raise no doubt, such as "nam", wins over one that passes only by being here, such as "nama".
  syllables: List<Text>,
  // While these are empty, no syllable is Sanskrit.
  sanskrit: SanskritTables = SanskritTables {},
}

// The parts of Sanskrit words. They judge only what the Tibetan tables would flag.
pub data SanskritTables {
  // Stacks such as "d+m", and single letters too. They never decide which letters are stacked.
  stacks: List<Text> = [],
  // Vowels along with any marks, such as "a", "I" or "oM".
  vowels: List<Text> = [],
  // All that may follow the last stack's vowel, such as "T" or "'i".
  endings: List<Text> = [],
}

// A prefix, and the letters and stacks that it may come before.
pub data Prefix { letter: Text, before: List<Text> }

pub type Table =
  | stacks
  | prefixes
  | vowels
  | endings
  | syllables
  | sanskrit_stacks
  | sanskrit_vowels
  | sanskrit_endings

// An entry that isn't Wylie, or isn't the kind of thing that its table lists.
pub data BadEntry { table: Table, entry: Text }

BadEntry is Shown {
  fn text(self) -> Text { "\"{@entry}\" can't be in the table of {@table.name}" }
}
