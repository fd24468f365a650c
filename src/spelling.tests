import ./reading { read }

fn some_stacks() -> Stacks {
  var stacks = Stacks.new()
  stacks.add([:ga, :ya])
  stacks.add([:ra, :ga, :ya])
  stacks
}

fn respelled(wylie: Str) -> Text { spell(read(wylie, some_stacks()), some_stacks()) }

test "a separator that's needed is written" {
  wylie = each(
    "g.yag",
    "r.gya",
    "rg.ya",
    "t.sa",
    "n.ya",
    "d.zha",
    "ts.ha",
    "ka.i",
    "pad+ma",
    "ko+o",
    "kag+y",
  )
  expect respelled(wylie) == wylie
}

test "a separator that isn't needed is left out" {
  expect respelled("b.r+g+ya.d") == "brgyad"
  expect respelled("kag.y") == "kagy"
}

expect respelled("kaa") == "ka.a"
expect respelled("oM") == "oM"

test "a dot is written between letters only if they'd be misread without it" {
  letters = ["t", "s", "h", "n", "r", "g", "y"]
  for a in letters {
    for b in letters {
      for c in letters {
        for rest in ["", "a", "+ya"] {
          glyphs = read("{a}.{b}.{c}{rest}", some_stacks())
          wylie = spell(glyphs, some_stacks())
          for at, byte in wylie.bytes {
            if byte == '.' {
              expect read(wylie[..at] + wylie[at + 1..], some_stacks()) != glyphs
            }
          }
        }
      }
    }
  }
}
