// Reads the map, which says where the money in each of a ledger's categories goes.
import ./industries { Industries }
import ./input { Mistake }

pub type Percent = Decimal(2)

// An industry is given by its position in the list.
pub type Target = industry(Size) | excluded

pub data Share { target: Target, percent: Percent }

// `shares` is in the order of the map's rows, and `left` is what they leave of 100.
pub type Rule { pub readonly shares: List<Share> = [], pub readonly left: Percent = 100 }
  claim every share in @shares { share.percent > 0 }
  claim @left >= 0 and @shares.sum(share => share.percent.units) + @left.units == 10_000

// Returns false, and changes nothing, if the share would take the rule over 100.
fn Rule.add(edit self, share: Share) -> Bool {
  require share.percent > 0
  claim result == (share.percent <= old @left)
  claim @shares == if result { old @shares + [share] } else { old @shares }

  if share.percent > @left { return false }
  @shares.push(share)
  @left -= share.percent
  true
}

// By category and then by department. A general rule is under "", which no department is called.
// `first_lines` has each department that the map names, in the map's order.
pub type Rules {
  by_category: Map<Text, Map<Text, Rule>> = Map(),
  pub readonly first_lines: Map<Text, Int> = Map(),
}

pub fn Rules.find(self, category: Str, department: Str) -> read Rule? {
  from self

  by_department = try @by_category.get(category)
  by_department.get(department) else by_department.get("")
}

pub fn read(text: Str, industries: Industries) -> Rules {
  var rules = Rules {}, seen = Set<(Text, Text, Target)>()
  input.each_row(text, ["category", "industry", "percent"], "department", (line, cells) => {
    (category, industry) = (input.name_in(cells[0]), input.name_in(cells[1]))
    department = input.name_in(cells.get(3) else "")
    if category.is_empty() { fail Mistake { line, reason: "the category has no name" } }
    share = read_share(line, industry, cells[2], industries)
    if not seen.add((category, department, share.target)) {
      fail Mistake { line, reason: "{rule_name(category, department)} has \"{industry}\" twice" }
    }

    edit rule = rules.by_category.get_or_insert(category, Map()).get_or_insert(department, Rule {})
    if not rule.add(share) {
      fail Mistake { line, reason: "{rule_name(category, department)} comes to over 100 percent" }
    }

    if not department.is_empty() { _ = rules.first_lines.get_or_insert(department, line) }
  })

  rules
}

fn read_share(line: Int, industry: Str, percent_cell: Str, industries: Industries) -> Share {
  target: Target = if industry == "(excluded)" {
    :excluded
  } else {
    :industry(industries.find(industry)
      else fail Mistake { line, reason: "\"{industry}\" isn't a listed industry" })
  }

  if Percent.read(percent_cell) is some(percent) and percent > 0 {
    return Share { target, percent }
  }

  fail Mistake {
    line,
    reason: "percent must be above 0, with at most two decimal places, but is \"{percent_cell}\"",
  }
}

fn rule_name(category: Str, department: Str) -> Text {
  "the rule for \"{category}\"" + if department.is_empty() { "" } else { " in \"{department}\"" }
}
