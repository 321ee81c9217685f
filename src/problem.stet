// Why a booking can't be quoted.

pub type Problem = | too_large

pub Problem is Shown {
  fn text(self) -> Text {
    match self {
      :too_large => "the amounts are too large to add up"
    }
  }
}
