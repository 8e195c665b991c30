// Inputs that the tests of several modules share.
import math
import random
import ./budgets { Budget, Purchase }
import ./decimals
import ./economy { Economy }
import ./needs { Needs, blocks_of, lanes }
import ./pieces { Source }
import ./plain
import ./spending { Money, Order }

// Returns an order from every industry, even where the amount is 0.
pub fn orders_of(amounts: [Money]) -> List<Order> {
  List.filled_by(amounts.size, industry => Order { industry, amount: amounts[industry] })
}

// `amounts` has a number for every industry.
pub fn budget(amounts: [F64]) -> Budget {
  List
    .filled_by(amounts.size, supplier => Purchase { supplier, amount: amounts[supplier] })
    .filter(purchase => purchase.amount != 0.0)
}

// `rows` has a row for each supplier, with the need of each buyer.
pub fn needs_of(rows: [List<F64>]) -> Needs {
  Needs.new(rows.map(_ => 1.0), rows.map(row => :needs(blocks_of(row))))
}

// An economy as plain numbers, for a unit of each industry's output. `needs` is as for `needs_of`.
pub data Rates { direct: List<F64>, needs: List<List<F64>> }

pub fn Rates.economy(self, tier_count: Int) -> Economy {
  Economy.new(@direct, needs_of(@needs), tier_count)
}

// Each buys from the other, and a unit that's spent on either causes 4 kg in all.
pub const steel_and_power = Rates { direct: [2.0, 3.0], needs: [[0.0, 0.25], [0.5, 0.0]] }

// Returns rows of needs in which every industry spends `share` of its output, so that's what a tier
// passes on. It's divided among the suppliers by the weights that are drawn. If those are all 0,
// the industry buys nothing.
pub fn spending_share(share: F64, size: Size, draw_weight: fn() -> F64) -> List<List<F64>> {
  plain.transposed(List.filled_by(size, _ => {
    weights = List.filled_by(size, _ => draw_weight())
    sum = math.sum(weights)
    weights.map(weight => if sum == 0.0 { 0.0 } else { share * weight / sum })
  }))
}

// A table as a file has it. `amounts` has a row for each supplier, with what each buyer spent.
pub data Table { amounts: List<List<Int>>, outputs: List<F64> }

// Ordinary files give four-byte rows, and a long number makes its row a full one.
pub type Storage = four_bytes | full | mixed

pub fn Table.rows(self) -> List<List<F64>> {
  @amounts.map(row => List.filled_by(row.size, buyer => F64(row[buyer]) / @outputs[buyer]))
}

pub fn Table.stored(self, storage: Storage) -> Needs {
  rows = @rows()
  Needs.new(@outputs, List.filled_by(rows.size, supplier => {
    if storage is :full or (storage is :mixed and supplier % 7 == 2) {
      return :needs(blocks_of(rows[supplier]))
    }

    var codes = List.filled(rows.size.ceil_div(lanes), [u32(0); lanes])
    for buyer, amount in @amounts[supplier] {
      codes[buyer / lanes][buyer % lanes] = decimals.code_of(amount, 0) else panic("that fits")
    }

    :amounts(codes)
  }))
}

// Industries differ in size by up to a thousand times. Each spends about `share` of its output, and
// most of that at a few suppliers.
pub fn uneven_table(size: Size, share: F64, edit rng: random.Rng) -> Table {
  scales = List.filled_by(size, _ => 10.0.pow(4.0 + 3.0 * rng.float()))
  amounts = List.filled_by(size, _ => {
    scales.map(scale => (scale * rng.float().powi(40)).to_int_clamped(0, 10_000_000))
  })

  outputs = List.filled_by(size, buyer => F64(1 + amounts.sum(row => row[buyer])) / share)
  Table { amounts, outputs }
}

pub fn rows_of(needs: Needs) -> List<List<F64>> {
  List.filled_by(needs.size(), row => List.filled_by(needs.size(), buyer => needs.at(row, buyer)))
}

pub data FakeFile { bytes: [u8] }

pub FakeFile is Source {
  fn read_at(self, at: Int, edit into: [u8]) -> Int {
    part = @bytes[min(at, @bytes.size)..].first_items(into.size)
    into[..part.size].copy_from(part)
    part.size
  }
}

// Replaces up to two bytes with something that matters to a reader of CSV.
pub fn damaged(text: Str, edit rng: random.Rng) -> List<u8> {
  start = rng.below(text.size + 1)
  end = min(start + rng.below(3), text.size)
  strays = ["", "\"", ",", "\r", "\n", "\n\u{feff}", "\u{a0}", " ", "\t", "-", "1", ".", "e", "A"]
  stray: List<u8> = if rng.below(15) == 0 { [0xff] } else { strays[rng.below(strays.size)].bytes }
  concat([text.bytes[..start], stray, text.bytes[end..]])
}

// The invisible marks that are trimmed from a name.
pub const marks = "\u{200b}\u{200e}\u{200f}\u{202a}\u{202b}\u{202c}\u{202d}\u{202e}\u{2060}\u{2066}\u{2067}\u{2068}\u{2069}\u{feff}"

// Puts a mix of marks and spaces on each side of a name.
pub fn pasted(name: Str, edit rng: random.Rng) -> Text {
  choices = "{marks}  \t\u{a0}\u{feff}\u{feff}".char_list()
  sides = List.filled_by(2, _ => {
    List.filled_by(rng.below(4), _ => "{choices[rng.below(choices.size)]}").join("")
  })

  sides.join(name)
}
