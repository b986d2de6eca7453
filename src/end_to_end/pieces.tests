// Pieces of a command, from which the tests draw lines for the tables of `write_tables`.

// What a few words of a command are to the old table, if they come before its first operand.
pub type Role = option | unknown_option | variable | operand | end_of_options

pub table Piece   | text: Str    | role: Role {
  flag            | "-v"         | :option
  abbreviation    | "--ver"      | :option
  variable_value  | "--out $DIR" | :option
  dashes_as_value | "--out --"   | :option
  unknown         | "-x"         | :unknown_option
  unquoted        | "$OPTS"      | :variable
  double_quoted   | `"$@"`       | :variable
  single_quoted   | "'$A'"       | :variable
  braced          | `${A}/b`     | :variable
  later_dollar    | "a$B"        | :operand
  dash            | "-"          | :operand
  dashes          | "--"         | :end_of_options
}
