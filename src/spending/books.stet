// The quick reader keeps the rows of each piece of the spending file in a batch, in 16 bytes each.
// The books then add up all the batches.
import ../industries { Industries }
import ../numbering { Numbering, are_numbers_of }
import ../spending { Expense, Money }
import ./model { Row, cents_for, cents_if, cents_in, has_each_label_once }

// A row, with the batch's own numbers for its names.
type Entry { department: u32, label: u32, amount: Money }

// `turnover` is in cents, and counts refunds as spending. Once the entries are grouped, department
// n has those from `starts[n]` up to `starts[n + 1]`.
pub type Batch {
  pub readonly rows: ProofOnly<List<Row>> = proof_only([]),
  pub readonly turnover: i128 = 0,
  entries: List<Entry> = [],
  starts: List<Int> = [],
  departments: Numbering = Numbering.new(),
  listed: Frozen<Industries>,
  unlisted: Numbering = Numbering.new(),
}
  claim every entry in @entries {
    entry.department < @departments.names().size
      and entry.label < labels_of(@listed, @unlisted).size
  }
  claim every row in @rows { @departments.names().has(row.department) }
  claim every department: Text {
    every label: Text {
      @entries.sum(
        entry => cents_if(
          @departments.names().get(entry.department) == department
            and labels_of(@listed, @unlisted).get(entry.label) == label,
          entry.amount,
        )
      ) == cents_in(@rows, department, label)
    }
  }
  claim are_unlisted(@unlisted, @listed)
  claim @starts.is_empty() or are_starts(@starts, @entries, @departments.names().size)

// A listed industry's number is its position, and the other labels come after those.
spec fn labels_of(listed: Industries, unlisted: Numbering) -> [Text] {
  listed.all.map(industry => industry.name) + unlisted.names()
}

spec fn are_unlisted(unlisted: Numbering, listed: Industries) -> Bool {
  every name in unlisted.names() {
    every industry in listed.all { industry.name != name }
  }
}

spec fn Batch.labels(self) -> [Text] { labels_of(@listed, @unlisted) }

spec fn are_starts(starts: [Int], entries: [Entry], count: Int) -> Bool {
  starts.size == count + 1 and every number, start in starts {
    0 <= start <= entries.size
      and every at, entry in entries { (entry.department < number) == (at < start) }
  }
}

pub fn Batch.new(take listed: Industries) -> Batch {
  claim result.rows == []

  Batch { listed: Frozen.of(listed) }
}

pub fn Batch.add(edit self, department: Str, label: Str, amount: Money) {
  claim @rows == old @rows + [Row { department, label, amount }]

  @starts.clear()
  label_number = @listed.find(label) else (@listed.all.size + @unlisted.number_of(label))
  department_number = @departments.number_of(department)
  @entries.push(Entry { department: u32(department_number), label: u32(label_number), amount })
  @turnover += i128(amount.units).abs()
  @rows = proof_only(@rows + [Row { department, label, amount }])
}

// Puts each department's entries together, and keeps their order.
fn Batch.group(edit self) {
  claim @rows == old @rows and identical(@listed, old @listed)

  @entries.sort_by_int(entry => entry.department)
  @starts = List.filled_by(@departments.size() + 1, number => {
    @entries.partition_point(entry => entry.department < number)
  })
}

fn Batch.entries_of(self, department: Str) -> [Entry] {
  claim every label: Text {
    result.sum(entry => cents_if(@labels().get(entry.label) == label, entry.amount))
      == cents_in(@rows, department, label)
  }

  number = @departments.find(department) else return []
  (start, end) = (@starts[number], @starts[number + 1])

  // The department's entries are just this run, so nothing outside it adds to the sum.
  prove every at, entry in @entries {
    (@departments.names().get(entry.department) == department) == (start <= at < end)
  }

  prove every label: Text {
    @entries.sum(
      entry => cents_if(
        @departments.names().get(entry.department) == department
          and @labels().get(entry.label) == label,
        entry.amount,
      )
    )
      == @entries[start..end].sum(
        entry => cents_if(@labels().get(entry.label) == label, entry.amount)
      )
  } by {
    sum_of_run(
      @entries,
      start,
      end,
      entry => cents_if(
        @departments.names().get(entry.department) == department
          and @labels().get(entry.label) == label,
        entry.amount,
      ),
      entry => cents_if(@labels().get(entry.label) == label, entry.amount),
    )
  }

  @entries[start..end]
}

proof fn sum_of_run(
  entries: [Entry],
  start: Int,
  end: Int,
  whole: fn(Entry) -> Int,
  part: fn(Entry) -> Int,
) {
  require 0 <= start <= entries.size, 0 <= end <= entries.size, start <= end
  require every at, entry in entries {
    whole(entry) == if start <= at < end { part(entry) } else { 0 }
  }

  claim entries.sum(whole) == entries[start..end].sum(part)
}

pub spec fn rows_of(batches: [Batch]) -> [Row] { batches.flat_map(batch => batch.rows) }

// The batches of a whole file. Each has its own numbers for the labels, and its list in
// `renumbering` turns those into places in `labels`.
pub type Books {
  pub readonly batches: List<Batch>,
  pub readonly departments: List<Text>,
  labels: List<Text>,
  renumbering: List<List<Size>>,
}
  claim every row in rows_of(@batches) { @departments.has(row.department) }
  claim every at in 0..@departments.size {
    every other in 0..at { @departments[other] != @departments[at] }
  }
  claim every at in 0..@labels.size {
    every other in 0..at { @labels[other] != @labels[at] }
  }
  claim @renumbering.size == @batches.size
    and every at, batch in @batches { are_numbers_of(@renumbering[at], batch.labels(), @labels) }

pub fn Books.of(take batches: List<Batch>, listed: Industries) -> Books {
  require batches.all(batch => batch.listed.all == listed.all)
  claim rows_of(result.batches) == rows_of(old batches)

  batches.parallel_each((at, edit batch) => {
    invariant batches.size == (old batches).size and every other in 0..batches.size {
      batches[other].rows == (old batches)[other].rows and batches[other].listed.all == listed.all
    }

    batch.group()
  })

  var departments = Numbering.new(), unlisted = Numbering.new()
  var renumbering = List<List<Size>>()
  for at, batch in batches {
    invariant every done in 0..at {
      every row in batches[done].rows { departments.names().has(row.department) }
    }

    invariant are_unlisted(unlisted, listed)
    invariant renumbering.size == at and every done in 0..at {
      are_numbers_of(renumbering[done], batches[done].labels(), labels_of(listed, unlisted))
    }

    _ = departments.merge(batch.departments)
    spec before = labels_of(listed, unlisted)
    past = unlisted.merge(batch.unlisted)
    numbers = List<Size>.filled_by(listed.all.size + past.size, number => {
      if number < listed.all.size {
        number
      } else {
        listed.all.size + past[number - listed.all.size]
      }
    })

    prove before.is_prefix_of(labels_of(listed, unlisted))
    prove are_numbers_of(numbers, batch.labels(), labels_of(listed, unlisted))
    renumbering.push(numbers)
  }

  labels = listed.all.map(industry => industry.name) + unlisted.names()
  Books { batches, departments: departments.names(), labels, renumbering }
}

// Returns what the department spent under each label, in the order that they first appear.
pub fn Books.expenses_of(self, department: Str) -> List<Expense> {
  claim every label: Text {
    cents_for(result, label) == cents_in(rows_of(@batches), department, label)
  }

  claim has_each_label_once(result)

  var totals = Map<Size, Money>()
  for at, batch in @batches {
    invariant every label: Text {
      cents_under(totals, @labels, label) == cents_in(rows_of(@batches[..at]), department, label)
    }

    prove rows_of(@batches[..at + 1]) == rows_of(@batches[..at]) + batch.rows
    batch.add_to(edit totals, department, @renumbering[at], @labels)
  }

  totals.map((number, amount) => Expense { label: @labels[number], amount })
}

spec fn cents_under(totals: Map<Size, Money>, labels: [Text], label: Text) -> Int {
  totals.entry_list().sum(total => cents_if(labels.get(total.key) == label, total.value))
}

fn Batch.add_to(
  self,
  edit totals: Map<Size, Money>,
  department: Str,
  numbers: [Size],
  labels: [Text],
) {
  proved require are_numbers_of(numbers, @labels(), labels)
  claim every label: Text {
    cents_under(totals, labels, label)
      == cents_under(old totals, labels, label) + cents_in(@rows, department, label)
  }

  entries = @entries_of(department)
  for at, entry in entries {
    invariant every label: Text {
      cents_under(totals, labels, label)
        == cents_under(old totals, labels, label)
          + entries[..at].sum(done => cents_if(@labels().get(done.label) == label, done.amount))
    }

    totals.get_or_insert(numbers[entry.label], 0) += entry.amount
  }
}
