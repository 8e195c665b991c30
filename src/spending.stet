// What each department spent. The modules in spending/ read it from its file.

// What the report calls its totals, which no department or category may pass for.
pub const company_name = "All departments"
pub const all_categories = "All categories"

pub type Money = Decimal(2)

// All that a department spent under one label, less its refunds. A label is what a row says that
// its money went on. That's meant to be an industry, or with a map, a category.
pub data Expense { label: Text, amount: Money }

// An expense whose industry was found, at this position in the list.
pub data Order { industry: Size, amount: Money }

pub data Department { name: Text, covered: List<Order>, uncovered: List<Expense> }

// A department's total in each category that it has rows for, even if that's below zero.
pub data Account { name: Text, expenses: List<Expense> }
