// Inputs that the tests of several modules share.
import random
import ./budgets { Budget, Purchase }
import ./needs { Needs, blocks_of }

// `amounts` has a number for every industry.
pub fn budget(amounts: [F64]) -> Budget {
  List
    .filled_by(amounts.size, supplier => Purchase { supplier, amount: amounts[supplier] })
    .filter(purchase => purchase.amount != 0.0)
}

// `rows` has a row for each supplier, with the need of each buyer.
pub fn needs_of(rows: [List<F64>]) -> Needs {
  Needs.new(rows.map(_ => 1.0), rows.map(row => :needs(blocks_of(row))))
}

pub fn rows_of(needs: Needs) -> List<List<F64>> {
  List.filled_by(needs.size(), row => List.filled_by(needs.size(), buyer => needs.at(row, buyer)))
}

// Reads from `bytes` as if they were a file.
pub fn read_at(bytes: [u8], at: Int, edit into: [u8]) -> Int {
  part = bytes[min(at, bytes.size)..].first_items(into.size)
  into[..part.size].copy_from(part)
  part.size
}

// Replaces up to two bytes with something that matters to a reader of CSV.
pub fn damaged(text: Str, edit rng: random.Rng) -> List<u8> {
  start = rng.below(text.size + 1)
  end = min(start + rng.below(3), text.size)
  strays = ["", "\"", ",", "\r", "\n", "\n\u{feff}", "\u{a0}", " ", "\t", "-", "1", ".", "e", "A"]
  stray: List<u8> = if rng.below(15) == 0 { [0xff] } else { strays[rng.below(strays.size)].bytes }
  concat([text.bytes[..start], stray, text.bytes[end..]])
}
