// The spelling of classical Tibetan, for a catalog to start its own tables from.

import ./tables { Prefix, Tables }

// Returns the combinations of classical Tibetan. Old spellings and Sanskrit aren't among them.
export fn classical_tables() -> Tables {
  Tables {
    stacks: entries("""
      rk rg rng rj rny rt rd rn rb rm rts rdz
      lk lg lng lc lj lt ld lp lb lh
      sk sg sng sny st sd sn sp sb sm sts
      ky khy gy py phy by my
      kr khr gr tr thr dr nr pr phr br mr shr sr hr
      kl gl bl zl rl sl
      kw khw gw cw nyw tw dw tsw tshw zhw zw rw lw shw sw hw
      rky rgy rmy sky sgy spy sby smy skr sgr snr spr sbr smr
      rgw rtsw grw drw phyw
      """),
    prefixes: [
      prefix("g", "c ny t d n ts zh z y sh s"),
      prefix("d", "k g ng p b m ky gy py by my kr gr pr br"),
      prefix(
        "b",
        """
          k g c t d ts zh z sh s ky gy kr gr sr kl zl rl sl
          rk rg rng rj rny rt rd rn rts rdz lt ld sk sg sng sny st sd sn sts
          rky rgy sky sgy skr sgr
          """,
      ),
      prefix("m", "kh g ng ch j ny th d n tsh dz khy gy khr gr"),
      prefix("'", "kh g ch j th d ph b tsh dz khy gy phy by khr gr dr phr br"),
    ],
    vowels: entries("a i u e o"),
    endings: entries("""
      g ng d n b m ' r l s gs ngs bs ms
      'i 'o 'am 'ang 'is 'i'o
      'u 'ur 'us 'u'i 'u'o 'u'am 'u'ang 'u'is
      """),
    // These settle all the letters that have two readings by the tables above, except དགས. Both
    // "dags" and "dgas" are in use, so that's for a catalog to settle.
    syllables: entries("dangs dbas dmas bags mags mangs 'gas 'bas"),
  }
}

fn prefix(letter: Str, before: Str) -> Prefix { Prefix { letter, before: entries(before) } }

pub fn entries(words: Str) -> List<Text> { words.words().map(word => copy word) }
