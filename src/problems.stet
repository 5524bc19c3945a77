// Why a line of a log is refused, in the words that the user sees.

// Code that reads a line fails with a Problem, and `Parser.parse_line` blames that line for it. To
// blame any other, fail with a BadLine.
pub data BadLine { number: Int, problem: Problem }

pub BadLine is Shown {
  fn text(self) -> Text { "line {@number}: {@problem}" }
}

// Fields and feelers are counted from 1.
pub type Problem =
  | too_long(max_bytes: Int)
  | second_names
  // In a ring
  | no_line_end
  | empty_cell
  | bad_number(field: Int)
  | negative_radius(feeler: Int)
  | columns_dont_fit(fields: Int, columns: Int)
  | no_radii
  | wrong_count(found: Int, expected: Int)
  | names_dont_fit(fields: Int, names: Int)
  | depth_turns_back
  // In a LAS header
  | before_sections
  | wrapped
  | second_null
  | bad_null
  | null_without_dot
  | no_dot
  | too_many_columns
  | out_of_order(expected: Int)
  | no_feelers(prefix: Text)
  | misnamed_feeler(feeler: Int)

pub Problem is Shown {
  fn text(self) -> Text {
    match self {
      :too_long(max_bytes) => "it's over {max_bytes.with_commas()} bytes"
      :second_names => "this is a second line of column names"
      :no_line_end => "it has no line end, so the log may have been cut off"
      :empty_cell =>
        "two tabs between fields may be an empty cell, so use commas or add column names"
      :bad_number(field) => "field {field} isn't a plain decimal with at most nine whole digits"
      :negative_radius(feeler) => "feeler {feeler} has a negative radius"
      :columns_dont_fit(fields, columns) =>
        "this ring has {fields.with_noun("field", "fields")}, but ~C lists {columns} columns"
      :no_radii => "there's a depth but no radii"
      :wrong_count(found, expected) =>
        "this ring has {found.with_noun("radius", "radii")}, but the first had {expected}"
      :names_dont_fit(fields, names) =>
        "this ring has {fields} fields, but the column names number {names}"
      :depth_turns_back => "the depth turns back, but a log has to run one way"
      :before_sections => "there's text before the first section, which begins with ~"
      :wrapped => "WRAP has to be NO"
      :second_null => "NULL is repeated"
      :bad_null => "NULL isn't a plain decimal with at most nine whole digits"
      :null_without_dot => "NULL has no dot after it"
      :no_dot => "this column has no dot after its name"
      :too_many_columns => "there are more columns than a ring could have fields"
      :out_of_order(expected) =>
        "the feelers aren't in order, since this should be number {expected}"
      :no_feelers(prefix) =>
        "there are no feelers, since no column after the depth is named {prefix} and then digits"
      :misnamed_feeler(feeler) =>
        "this column looks like feeler {feeler}, but has no dot right after its number"
    }
  }
}
