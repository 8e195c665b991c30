// Holds the rows of one piece of the spending file, in 16 bytes each, and adds up those of all the
// pieces.
import ./industries { Industries }
import ./numbering { Numbering, are_numbers_of }
import ./spending { Expense, Money, Row, cents_for, cents_if, cents_in, has_each_label_once }

// A row, with the ledger's own numbers for its names.
type Entry { department: u32, label: u32, amount: Money }

// `turnover` is in cents, and counts refunds as spending. Once the entries are grouped, department
// n has those from `starts[n]` up to `starts[n + 1]`.
pub type Ledger {
  pub readonly rows: ProofOnly<List<Row>> = proof_only([]),
  pub readonly turnover: i128 = 0,
  entries: List<Entry> = [],
  starts: List<Int> = [],
  departments: Numbering = Numbering.new(),
  listed: Frozen<Industries>,
  unlisted: Numbering = Numbering.new(),
}
  claim every entry in @entries {
    entry.department < @departments.names().size
      and entry.label < labels_of(@listed, @unlisted).size
  }
  claim every row in @rows { @departments.names().has(row.department) }
  claim every department: Text {
    every label: Text {
      @entries.sum(
        entry => cents_if(
          @departments.names().get(entry.department) == department
            and labels_of(@listed, @unlisted).get(entry.label) == label,
          entry.amount,
        )
      ) == cents_in(@rows, department, label)
    }
  }
  claim are_unlisted(@unlisted, @listed)
  claim @starts.is_empty() or are_starts(@starts, @entries, @departments.names().size)

// A listed industry's number is its position, and the other labels come after those.
spec fn labels_of(listed: Industries, unlisted: Numbering) -> [Text] {
  listed.all.map(industry => industry.name) + unlisted.names()
}

spec fn are_unlisted(unlisted: Numbering, listed: Industries) -> Bool {
  every name in unlisted.names() {
    every industry in listed.all { industry.name != name }
  }
}

spec fn Ledger.labels(self) -> [Text] { labels_of(@listed, @unlisted) }

spec fn are_starts(starts: [Int], entries: [Entry], count: Int) -> Bool {
  starts.size == count + 1 and every number, start in starts {
    0 <= start <= entries.size
      and every at, entry in entries { (entry.department < number) == (at < start) }
  }
}

pub fn Ledger.new(take listed: Industries) -> Ledger {
  claim result.rows == []

  Ledger { listed: Frozen.of(listed) }
}

pub fn Ledger.add(edit self, department: Str, label: Str, amount: Money) {
  claim @rows == old @rows + [Row { department, label, amount }]

  @starts.clear()
  label_number = @listed.find(label) else (@listed.all.size + @unlisted.number_of(label))
  department_number = @departments.number_of(department)
  @entries.push(Entry { department: u32(department_number), label: u32(label_number), amount })
  @turnover += i128(amount.units).abs()
  @rows = proof_only(@rows + [Row { department, label, amount }])
}

// Puts each department's entries together, and keeps their order.
fn Ledger.group(edit self) {
  claim @rows == old @rows and identical(@listed, old @listed)

  @entries.sort_by_int(entry => entry.department)
  @starts = List.filled_by(@departments.size() + 1, number => {
    @entries.partition_point(entry => entry.department < number)
  })
}

fn Ledger.entries_of(self, department: Str) -> [Entry] {
  claim every label: Text {
    result.sum(entry => cents_if(@labels().get(entry.label) == label, entry.amount))
      == cents_in(@rows, department, label)
  }

  number = @departments.find(department) else return []
  (start, end) = (@starts[number], @starts[number + 1])

  // The department's entries are just this run, so nothing outside it adds to the sum.
  prove every at, entry in @entries {
    (@departments.names().get(entry.department) == department) == (start <= at < end)
  }

  prove every label: Text {
    @entries.sum(
      entry => cents_if(
        @departments.names().get(entry.department) == department
          and @labels().get(entry.label) == label,
        entry.amount,
      )
    )
      == @entries[start..end].sum(
        entry => cents_if(@labels().get(entry.label) == label, entry.amount)
      )
  } by {
    sum_of_run(
      @entries,
      start,
      end,
      entry => cents_if(
        @departments.names().get(entry.department) == department
          and @labels().get(entry.label) == label,
        entry.amount,
      ),
      entry => cents_if(@labels().get(entry.label) == label, entry.amount),
    )
  }

  @entries[start..end]
}

proof fn sum_of_run(
  entries: [Entry],
  start: Int,
  end: Int,
  whole: fn(Entry) -> Int,
  part: fn(Entry) -> Int,
) {
  require 0 <= start <= entries.size, 0 <= end <= entries.size, start <= end
  require every at, entry in entries {
    whole(entry) == if start <= at < end { part(entry) } else { 0 }
  }

  claim entries.sum(whole) == entries[start..end].sum(part)
}

pub spec fn rows_of(ledgers: [Ledger]) -> [Row] { ledgers.flat_map(ledger => ledger.rows) }

// The ledgers of a whole file. Each has its own numbers for the labels, and its list in
// `renumbering` turns those into places in `labels`.
pub type Books {
  pub readonly ledgers: List<Ledger>,
  pub readonly departments: List<Text>,
  labels: List<Text>,
  renumbering: List<List<Size>>,
}
  claim every row in rows_of(@ledgers) { @departments.has(row.department) }
  claim every at in 0..@departments.size {
    every other in 0..at { @departments[other] != @departments[at] }
  }
  claim every at in 0..@labels.size {
    every other in 0..at { @labels[other] != @labels[at] }
  }
  claim @renumbering.size == @ledgers.size
    and every at, ledger in @ledgers { are_numbers_of(@renumbering[at], ledger.labels(), @labels) }

pub fn Books.of(take ledgers: List<Ledger>, listed: Industries) -> Books {
  require ledgers.all(ledger => ledger.listed.all == listed.all)
  claim rows_of(result.ledgers) == rows_of(old ledgers)

  ledgers.parallel_each((at, edit ledger) => {
    invariant ledgers.size == (old ledgers).size and every other in 0..ledgers.size {
      ledgers[other].rows == (old ledgers)[other].rows and ledgers[other].listed.all == listed.all
    }

    ledger.group()
  })

  var departments = Numbering.new(), unlisted = Numbering.new()
  var renumbering = List<List<Size>>()
  for at, ledger in ledgers {
    invariant every done in 0..at {
      every row in ledgers[done].rows { departments.names().has(row.department) }
    }

    invariant are_unlisted(unlisted, listed)
    invariant renumbering.size == at and every done in 0..at {
      are_numbers_of(renumbering[done], ledgers[done].labels(), labels_of(listed, unlisted))
    }

    _ = departments.merge(ledger.departments)
    spec before = labels_of(listed, unlisted)
    past = unlisted.merge(ledger.unlisted)
    numbers = List<Size>.filled_by(listed.all.size + past.size, number => {
      if number < listed.all.size {
        number
      } else {
        listed.all.size + past[number - listed.all.size]
      }
    })

    prove before.is_prefix_of(labels_of(listed, unlisted))
    prove are_numbers_of(numbers, ledger.labels(), labels_of(listed, unlisted))
    renumbering.push(numbers)
  }

  labels = listed.all.map(industry => industry.name) + unlisted.names()
  Books { ledgers, departments: departments.names(), labels, renumbering }
}

// Returns what the department spent under each label, in the order that they first appear.
pub fn Books.expenses_of(self, department: Str) -> List<Expense> {
  claim every label: Text {
    cents_for(result, label) == cents_in(rows_of(@ledgers), department, label)
  }

  claim has_each_label_once(result)

  var totals = Map<Size, Money>()
  for at, ledger in @ledgers {
    invariant every label: Text {
      cents_under(totals, @labels, label) == cents_in(rows_of(@ledgers[..at]), department, label)
    }

    prove rows_of(@ledgers[..at + 1]) == rows_of(@ledgers[..at]) + ledger.rows
    ledger.add_to(edit totals, department, @renumbering[at], @labels)
  }

  totals.map((number, amount) => Expense { label: @labels[number], amount })
}

spec fn cents_under(totals: Map<Size, Money>, labels: [Text], label: Text) -> Int {
  totals.entry_list().sum(total => cents_if(labels.get(total.key) == label, total.value))
}

fn Ledger.add_to(
  self,
  edit totals: Map<Size, Money>,
  department: Str,
  numbers: [Size],
  labels: [Text],
) {
  proved require are_numbers_of(numbers, @labels(), labels)
  claim every label: Text {
    cents_under(totals, labels, label)
      == cents_under(old totals, labels, label) + cents_in(@rows, department, label)
  }

  entries = @entries_of(department)
  for at, entry in entries {
    invariant every label: Text {
      cents_under(totals, labels, label)
        == cents_under(old totals, labels, label)
          + entries[..at].sum(done => cents_if(@labels().get(done.label) == label, done.amount))
    }

    totals.get_or_insert(numbers[entry.label], 0) += entry.amount
  }
}
