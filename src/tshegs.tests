import ./classical { classical_tables }
import ./from_tibetan
import ./from_wylie
import ./orthography { Orthography }

test "after any role, a tsheg and a real space each come back as they were" {
  rules = Orthography.new(classical_tables())
  (previous, tibetan) = (each(Role.all), each("་", " "))
  wylie = from_tibetan.next_piece(tibetan, previous, rules).text
  expect from_wylie.next_piece(wylie, previous, rules).text == tibetan
}
