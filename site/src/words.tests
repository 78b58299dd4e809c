import ./rules/need { Pattern }

fn wording(count: Count, pattern: Pattern) -> Text {
  need = Need { count, pattern }
  "{tag_label(need)}: {describe(need)}"
}

// A die can't be taken back, so a tag has to say just what its strand takes.
test wording {
  1, :exactly(3) => "a 3: a 3"
  2, :exactly(5) => "5s: two 5s"
  3, :odd        => "odd: three dice showing 1, 3 or 5"
  3, :even       => "even: three dice showing 2, 4 or 6"
  1, :low        => "1s, 2s: one die showing 1 or 2"
  3, :high       => "5s, 6s: three dice showing 5 or 6"
  2, :alike      => "pair: two of a kind"
  3, :alike      => "triple: three of a kind"
  2, :run        => "run: two numbers in a row"
  3, :total(17)  => "sum 17: three dice that total 17"
}
