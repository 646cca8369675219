// A percentage as it's typed, such as 1, 0.5 or 2.5%.

type Permille = Int where 0 <= it <= 1000

pub data Percent { permille: Permille }

pub Percent is Shown {
  fn text(self) -> Text { "{@permille / 10}.{@permille % 10}%" }
}

pub Percent is FromText {
  misfit = "has to be a number from 0 to 100, with at most one digit after a point"

  fn read(text: Str) -> Percent? {
    (whole, fraction) = text.trim_suffix("%").cut('.')
    tenth = fraction else "0"
    if tenth.size != 1 or (whole.is_empty() and fraction is none) { return none }
    Percent { permille: try Permille.of(try "{whole}{tenth}".parse_digits(10)) }
  }
}
