// Shares the link between what moves ahead and what it overtakes. Moving ahead spends credit, and
// the other side's bytes earn it back. So once a head start is used up, each gets about half.

pub type Share {
  head_start: Size,

  // How many more bytes may move ahead. Any credit will do for one more update, however large.
  credit: Int,

  // Until the share is first used, its credit follows the head start.
  is_unused: Bool = true,
}

pub fn Share.new(head_start: Size) -> Share { Share { head_start, credit: head_start } }
pub fn Share.may_move_ahead(self) -> Bool { @credit > 0 }
pub spec fn Share.has_credit(self) -> Bool { @credit > 0 }
pub spec fn Share.is_in_debt(self) -> Bool { @credit < 0 }

// Gives back the whole head start.
pub fn Share.renew(edit self) { self = Share(@head_start) }

// Changes the head start, without renewing it.
pub fn Share.resize(edit self, head_start: Size) {
  @head_start = head_start
  if @is_unused { @credit = head_start }
}

// Counts bytes that moved ahead.
pub fn Share.spend(edit self, bytes: Size) {
  proved require not @is_in_debt()

  @set_credit(@credit - bytes)
}

// Counts bytes of the other side. Only the latest are saved on top of the head start.
pub fn Share.earn(edit self, bytes: Size) { @set_credit(min(@credit, @head_start) + bytes) }

// Gives up what's been saved on top of the head start.
pub fn Share.forfeit_extra(edit self) { @set_credit(min(@credit, @head_start)) }

pub fn Share.forfeit_all(edit self) { @set_credit(min(@credit, 0)) }

fn Share.set_credit(edit self, credit: Int) { (@credit, @is_unused) = (credit, false) }
