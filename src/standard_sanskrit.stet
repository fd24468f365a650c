// Sanskrit as Tibetan books usually write it, for a catalog to start its own tables from.

import ./classical { entries }
import ./tables { SanskritTables }

// Tibetan writes Sanskrit's c, ch and j as ts, tsh and dz, and its v as w or b. Its ng is left to
// the conjuncts, since by itself it would let a slip such as སཱངས pass as "sAngas".
const letters = """
  k kh g g+h ts tsh dz dz+h ny T Th D D+h N t th d d+h n p ph b b+h m y r l w sh Sh s h
  """

// A consonant is often doubled under r, as in "sarb+ba" and "kArt+ti".
const conjuncts = """
  k+k k+kh k+t k+t+y k+t+r k+t+w k+n k+m k+y k+r k+l k+w k+s
  k+Sh k+Sh+N k+Sh+m k+Sh+m+y k+Sh+y k+Sh+w kh+y
  g+g g+d g+d+h g+n g+b+h g+m g+y g+r g+r+y g+l g+w g+h+n g+h+m g+h+y g+h+r
  ng+k ng+k+t ng+k+r ng+k+Sh ng+kh ng+kh+y ng+g ng+g+y ng+g+r ng+g+h ng+m
  ts+ts ts+tsh ts+tsh+r ts+tsh+w ts+ny ts+y tsh+y tsh+r
  dz+dz dz+dz+w dz+dz+h dz+ny dz+m dz+y dz+r dz+w ny+ts ny+tsh ny+dz ny+ny
  T+k T+T T+y Th+y D+g D+D D+D+h D+y D+h+y N+T N+Th N+D N+D+y N+D+r N+D+h N+N N+m N+y N+w
  t+k t+t t+t+y t+t+r t+t+w t+th t+n t+p t+p+r t+ph t+m t+m+y t+y t+r t+r+y t+w t+s t+s+n t+s+y
  th+n th+y th+w
  d+g d+g+h d+d d+d+y d+d+h d+d+h+y d+d+h+w d+b d+b+h d+m d+y d+r d+r+y d+w d+w+y
  d+h+n d+h+m d+h+y d+h+r d+h+w
  n+t n+t+y n+t+r n+t+w n+th n+d n+d+y n+d+r n+d+w n+d+h n+d+h+y n+d+h+r n+n n+m n+y n+w n+s
  p+t p+t+y p+n p+p p+m p+y p+r p+l p+s ph+y ph+r
  b+dz b+d b+d+h b+b b+y b+r b+h+n b+h+y b+h+r b+h+w
  m+n m+p m+p+r m+ph m+b m+b+h m+m m+y m+r m+l y+y y+w
  r+k r+k+Sh r+kh r+g r+g+y r+g+h r+g+h+y r+ts r+tsh r+dz r+dz+ny r+dz+y r+N r+N+N
  r+t r+t+t r+t+m r+t+y r+th r+th+y r+d r+d+d r+d+d+h r+d+r r+d+h r+d+h+w r+n
  r+p r+b r+b+b r+b+h r+m r+m+m r+m+y r+y r+y+y r+l r+w r+sh r+sh+w r+Sh r+Sh+N r+Sh+y r+s r+h
  r+Y r+W R+y R+Y R+w R+W
  l+k l+g l+p l+b l+b+h l+m l+y l+l l+w w+y w+r
  sh+ts sh+tsh sh+n sh+m sh+y sh+r sh+l sh+w
  Sh+k Sh+k+r Sh+T Sh+T+y Sh+T+r Sh+T+w Sh+Th Sh+Th+y Sh+N Sh+p Sh+p+r Sh+ph Sh+m Sh+y Sh+w
  s+k s+k+r s+kh s+t s+t+y s+t+r s+t+w s+th s+th+y s+n s+p s+ph s+m s+y s+r s+w s+s
  h+N h+n h+m h+y h+r h+l h+w
  """

const vowels = "a A i I u U -i -I e ai o au"

// Returns Sanskrit's letters, its usual conjuncts, its vowels with their marks, and a few endings.
export fn standard_sanskrit_tables() -> SanskritTables {
  marked = entries(vowels).flat_map(vowel => entries("M ~M ~M` H").map(mark => vowel + mark))
  SanskritTables {
    stacks: entries(letters) + entries(conjuncts),
    // A virama only ever cancels an a, and an avagraha stands for an a that's lost after A, e or o.
    vowels: entries(vowels) + marked + entries("a? A& e& o&"),
    endings: entries("'i 'o s r l n m T N"),
  }
}
