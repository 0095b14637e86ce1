// The cast. `patience` is how many seconds each will wait for a reply before getting restless.
pub table Person | title: Str | color: Literal | patience: Int {
  mia            | "Mia"      | "#ff8fb8"      | 34
  jonas          | "Jonas"    | "#62d0ff"      | 42
  priya          | "Priya"    | "#a5e86c"      | 30
  otto           | "Otto"     | "#ffa057"      | 48
  zoe            | "Zoe"      | "#c3a2ff"      | 26
  sam            | "Sam"      | "#5eead4"      | 38
}
