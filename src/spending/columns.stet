// What both readers ask of the spending file's columns, and of the names in them.
import ../spending { all_categories, company_name }

// Which column of the file has the labels.
pub table Basis | column: Str {
  by_industry   | "industry"
  by_category   | "category"
}

pub fn Basis.columns(self) -> [Str; 3] { ["department", @column, "amount"] }

pub inline fn fault_in_names(department: Str, label: Str, basis: Basis) -> Text? {
  if department.is_empty() { return "the department has no name" }
  if department == company_name {
    return "\"{department}\" is the report's name for the whole company, so give this department another name"
  }

  if basis is :by_category and label == all_categories {
    return "\"{label}\" is the report's name for their total, so give this category another name"
  }

  none
}
