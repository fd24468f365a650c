// The Sanskrit tables, in the form that they're looked up in.

import ./alphabet { Glyph, is_well_formed, script_of }
import ./entries {
  is_one_vowel, lists, lists_stack, lists_vowel, read_sanskrit_stacks, read_spellings, read_vowels,
}
import ./reading { Stacks }
import ./script { encode }
import ./tables { BadEntry, SanskritTables }

pub type SanskritParts {
  pub readonly stacks: Set<List<Glyph>>,
  pub readonly vowels: Set<List<Glyph>>,
  pub readonly endings: Set<List<Glyph>>,
  // These go by code points and not glyphs, since the script of "A+i" is decoded as "I".
  pub readonly vowels_by_code_points: Map<Text, List<List<Glyph>>>,
  // The longest script comes first.
  pub readonly endings_by_code_points: Map<Text, List<List<Glyph>>>,
}
  claim every script, entries in @vowels_by_code_points {
    every signs in entries { script_of(signs) == script.bytes and is_one_vowel(signs) }
  }
  claim every script, entries in @endings_by_code_points {
    every glyphs in entries {
      script_of(glyphs) == script.bytes and is_well_formed(glyphs) and @endings.has(glyphs)
    }
  }

pub spec fn SanskritParts.follows(self, tables: SanskritTables, plain_stacks: Stacks) -> Bool {
  every glyphs: List<Glyph> {
    @stacks.has(glyphs) == lists_stack(tables.stacks, glyphs)
      and @vowels.has(glyphs) == lists_vowel(tables.vowels, glyphs)
      and @endings.has(glyphs) == lists(tables.endings, glyphs, plain_stacks)
  }
}

// `plain_stacks` are the Tibetan ones, since the endings have to be read as a page is.
pub fn SanskritParts.new(tables: SanskritTables, plain_stacks: Stacks) -> SanskritParts
    fails BadEntry {
  claim if succeeds { result.follows(tables, plain_stacks) }

  stacks = read_sanskrit_stacks(tables.stacks)
  vowels = read_vowels(:sanskrit_vowels, tables.vowels)
  endings = read_spellings(:sanskrit_endings, tables.endings, plain_stacks)
  longest_first = endings.keys().sorted_by(ending => -encode(ending).size)
  SanskritParts {
    stacks,
    vowels_by_code_points: group_by_code_points(vowels.keys()),
    endings_by_code_points: group_by_code_points(longest_first),
    vowels,
    endings,
  }
}

fn group_by_code_points(entries: [List<Glyph>]) -> Map<Text, List<List<Glyph>>> {
  claim every script, group in result {
    every glyphs in group { script_of(glyphs) == script.bytes and entries.has(glyphs) }
  }

  var groups = Map<Text, List<List<Glyph>>>()
  for glyphs in entries { groups.get_or_insert(encode(glyphs), []).push(glyphs) }
  groups
}
