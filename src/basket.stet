// A shopper's basket, kept as the list of changes that made it, so that a repeat is recognized.

// Names one click. A tab that sends the click again sends the same id.
pub data ClickId { tab: Int, number: Int }

pub type Quantity = Int where it >= 1
pub type Step = add(item: Text, Quantity) | remove(item: Text, Quantity)
pub data Change { id: ClickId, step: Step }

pub type Basket { pub readonly changes: List<Change> = [] }
  // No change is in a basket twice.
  claim every i in 0..@changes.size {
    every j in 0..i { @changes[i].id != @changes[j].id }
  }

pub fn Basket.new() -> Basket {
  claim result.changes.is_empty()

  Basket {}
}

pub fn Basket.has(self, id: ClickId) -> Bool {
  claim result == any change in @changes { change.id == id }

  @changes.any(change => change.id == id)
}

pub fn Basket.apply(edit self, change: Change) {
  // A new change goes on the end, a repeat does nothing, and no earlier change is disturbed.
  claim @changes == if (old self).has(change.id) { old @changes } else { old @changes + [change] }

  if not @has(change.id) { @changes.push(change) }
}

// Removing more of an item than there is leaves none of it. Totals are wider than a Quantity, so
// that they can't overflow.
fn Basket.totals(self) -> Map<Text, i128> {
  var totals = Map<Text, i128>()
  for change in @changes {
    match change.step {
      :add(item, quantity) => totals.get_or_insert(item, 0) += quantity
      :remove(item, quantity) => if edit totals.get(item) is some(total) {
        total = max(total - quantity, 0)
      }
    }
  }

  totals.filter((_, total) => total > 0)
}

pub Basket is Shown {
  fn text(self) -> Text {
    lines = @totals().map((item, total) => "{total} {item}")
    if lines.is_empty() { "empty" } else { lines.join(", ") }
  }
}

pub Step is Shown {
  fn text(self) -> Text {
    match self {
      :add(item, quantity) => "add {quantity} {item}"
      :remove(item, quantity) => "remove {quantity} {item}"
    }
  }
}
