// Records an id and then a second one, for each type of record that has an id. The second is a
// repeat just when it differs only in letter case, white space or invisible characters.
import random
import ./entries { case, defendant, loss, payment, victim }
import ./journals { post_all, replay }
import ./ledger { Ledger }
import ./records { Refusal }
import ./reports

// Each row has the cases of one character. No two rows are the same character, however alike.
const alphabet: List<List<Text>> = [
  ["a", "A"],
  ["e", "E"],
  ["k", "K", "\u{212a}"],
  ["o", "O"],
  ["é", "É"],
  ["e\u{301}", "E\u{301}"],
  ["σ", "ς", "Σ"],
  ["\u{430}", "\u{410}"],
  ["ß", "ẞ", "SS"],
  ["李"],
  ["0"],
  ["3"],
  ["\u{ff13}"],
  ["-"],
  ["_"],
  ["."],
]

// Nothing, white space and invisible characters.
const gaps: List<Text> = [
  "",
  "",
  "",
  "",
  " ",
  "  ",
  "\u{a0}",
  "\u{2003}",
  "\u{3000}",
  "\u{ad}",
  "\u{34f}",
  "\u{200b}",
  "\u{200d}",
  "\u{2060}",
  "\u{3164}",
  "\u{fe0f}",
  "\u{feff}",
  "\u{e0041}",
]

fn pick(edit rng: random.Rng, texts: [Text]) -> Text { texts[rng.below(texts.size)] }

// Types an R and then these rows of the alphabet, in any case and with any gaps.
fn typed(edit rng: random.Rng, rows: [Int]) -> Text {
  var id = pick(edit rng, gaps) + pick(edit rng, ["r", "R"])
  for row in rows { id += pick(edit rng, gaps) + pick(edit rng, alphabet[row]) }
  id + pick(edit rng, gaps)
}

type Kind = victim | defendant | case | loss | payment

fn entry_with_id(kind: Kind, id: Str) -> Text {
  match kind {
    :victim => victim(id, "V", "business")
    :defendant => defendant(id, "D")
    :case => case(id, "2026-01-05")
    :loss => loss(id, "x", "5")
    :payment => payment(id, "2026-01-05", "x", "5")
  }
}

fn Ledger.record(edit self, kind: Kind, id: Str) { post_all(edit self, [entry_with_id(kind, id)]) }

// It has a record of each type with the id x.
fn county() -> Ledger { replay(Kind.all.map(kind => entry_with_id(kind, "x"))) }

test "an id is refused however it's retyped" (seed: u64) {
  kind = each(Kind.all)
  var rng = random.new(seed), books = county()
  rows = List.filled_by(rng.below(4), _ => rng.below(alphabet.size))
  first = typed(edit rng, rows)
  books.record(kind, first)

  before = copy books
  expect books.record(kind, typed(edit rng, rows)) fails Refusal(refusal)
    and "{refusal}" == "{kind.name} {first} is already recorded"
  expect books == before
}

test "any other difference makes a new id" (seed: u64) {
  kind = each(Kind.all)
  var rng = random.new(seed), books = county()
  books.record(kind, typed(edit rng, []))
  for row in 0..alphabet.size { expect books.record(kind, typed(edit rng, [row])) succeeds }
}

test "records of different types can have the same id" {
  var books = county()
  for kind in Kind.all { expect books.record(kind, "Y 1") succeeds }
}

test "an id is printed and referred to exactly as it was recorded" {
  var books = county()
  books.record(:victim, "Ann A")
  books.record(:defendant, "Dan D")
  post_all(edit books, [loss("Front Door", "Ann A", "5")])
  expect reports.render(books, :losses).ends_with("\nFront Door,Ann A,5.00,0.00,5.00\n")

  expect post_all(edit books, [loss("L", "anna", "5")]) fails Refusal(:unknown_victim(_))
  expect post_all(edit books, [payment("R", "2026-01-05", "dan d", "5")]) fails Refusal(
    :unknown_defendant(_)
  )
}
