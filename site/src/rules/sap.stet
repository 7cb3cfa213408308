// A year's sap, counted in whole drops.
import json { Json }

// Every drop of the year's `total` is still to rise, or has gone to exactly one of three places.
pub type Ledger {
  pub readonly total: Size,
  pub readonly rising: Size,
  pub readonly shoots: Size = 0,
  pub readonly fruit: Size = 0,
  pub readonly reserve: Size = 0,
}
  claim @total == @rising + @shoots + @fruit + @reserve

// A ledger whose shares don't add up can't be read.
pub Ledger is Json

pub fn Ledger.new(total: Size) -> Ledger { Ledger { total, rising: total } }

// One week's sap on its way through the tree. `spare` is what the shoots and fruit may still drink,
// and `thirst` is what those that haven't drunk yet would like.
pub type Ration {
  pub readonly size: Size,
  pub readonly shoots: Size = 0,
  pub readonly fruit: Size = 0,
  spare: Size,
  thirst: Size,
}
  claim @shoots + @fruit + @spare <= @size

// An even share of what's still to rise. The roots hold a tenth of it back, however thirsty the
// tree is.
pub fn Ledger.ration(self, weeks_left: Int, thirst: Size) -> Ration {
  require weeks_left > 0

  size = @rising / weeks_left
  Ration { size, spare: size - size / 10, thirst }
}

// Enters a ration once the tree has drunk from it. Whatever is left goes to the reserve.
pub fn Ledger.enter(edit self, ration: Ration) {
  require ration.size <= @rising

  @rising -= ration.size
  @shoots += ration.shoots
  @fruit += ration.fruit
  @reserve += ration.size - ration.shoots - ration.fruit
}

pub type Use = shoot | fruit

// Gives a tip or a pear all that it wants, or its fair share if there's too little to go round.
pub fn Ration.pour(edit self, use: Use, want: Size) -> Size {
  claim result <= want and @size == old @size
  claim if want <= old @thirst <= old @spare { result == want }
  claim @shoots == old @shoots + (if use == :shoot { result } else { 0 })
  claim @fruit == old @fruit + (if use == :fruit { result } else { 0 })

  if want == 0 { return 0 }
  share = min(want, want * @spare / max(@thirst, want))
  @spare -= share
  @thirst = max(@thirst - want, 0)
  match use {
    :shoot => @shoots += share
    :fruit => @fruit += share
  }

  share
}
