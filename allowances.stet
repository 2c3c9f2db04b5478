// How much a carving allows for flaws in its pictures.

pub data Allowance {
  // For each view, how many pixels its outline may be off by. Leave it empty for margins of 0.
  margins: List<Int> = [],
  // How many views may object to a point that stays. They can be different ones at each point.
  forgiven: Int = 0,
}

pub type AllowanceError =
  | wrong_margin_count(Int, Int)
  | negative_margin(Int, Int)
  | negative_forgiven(Int)

pub AllowanceError is Shown {
  fn text(self) -> Text {
    match self {
      :wrong_margin_count(views, given) =>
        "the {views} views need a margin each, or none at all, but got {given}"
      :negative_margin(view, margin) =>
        "a margin must be 0 or more, but that of view {view} is {margin}"
      :negative_forgiven(forgiven) =>
        "the number of objections to forgive must be 0 or more, but it's {forgiven}"
    }
  }
}

internal spec fn Allowance.suits(self, view_count: Int) -> Bool {
  (@margins.size == 0 or @margins.size == view_count)
    and every margin in @margins { margin >= 0 }
    and @forgiven >= 0
}

internal fn Allowance.check(self, view_count: Int) fails AllowanceError {
  claim succeeds == @suits(view_count)

  if not @margins.is_empty() and @margins.size != view_count {
    fail :wrong_margin_count(view_count, @margins.size)
  }

  if @margins.find_where(margin => margin < 0) is some(view) {
    fail :negative_margin(view, @margins[view])
  }

  if @forgiven < 0 { fail :negative_forgiven(@forgiven) }
}

// Returns the margin of the view at this position, which is 0 if no margins were given.
internal fn Allowance.margin(self, view: Int) -> Int {
  claim result == if 0 <= view < @margins.size { @margins[view] } else { 0 }

  @margins.get(view) else 0
}
