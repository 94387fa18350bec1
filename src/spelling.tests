// In UTF-8, ğ starts with the same byte as ı, and ű ends with the same one.
const letters = ["I", "i", "İ", "ı", "ğ", "ű", "î", "k"]

type Letter = Int where 0 <= it < 8

fn spelled(word: [Letter]) -> Text { key_of(word.map(letter => letters[letter]).join("")) }

// The first four letters count as one.
fn plain(word: [Letter]) -> List<Int> { word.map(letter => max(letter, 3)) }

test "two words are alike if they differ only in which i they have" (
  start: List<Letter>,
  end: List<Letter>,
) {
  a = start + [each(0..8)] + end
  b = start + [each(0..8)] + end.first_items(each(0, 1, end.size))
  expect is_alike(spelled(a), spelled(b)) == (plain(a) == plain(b))
  expect is_alike(spelled(b), spelled(a)) == (plain(a) == plain(b))
}
