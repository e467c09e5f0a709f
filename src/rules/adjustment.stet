// Puts a won deal right by adding lines to those that it has, which never change.
import sql { Row }
import ./calendar { Day }
import ./credit { Sale, Timeline }
import ./credit_lines { Credit, amount_in, difference, lines_of, total }
import ./plan { Account, Plan }
import ./values { Cents, Name }

// A win's lines have adjustment 0, and no day or reason of their own. Adjustments count from 1.
pub data BookedLine is Row {
  deal_id: Int,
  position: Int,
  adjustment: Int,
  booked_on: Day?,
  reason: Text?,
  credit: Credit,
}

pub fn BookedLine.is_adjustment(self) -> Bool { @adjustment > 0 }

// The lines with which a win opens a deal's book.
pub fn first_lines(deal_id: Int, credits: [Credit]) -> List<BookedLine> {
  claim result.size == credits.size
  claim every at, line in result {
    line.credit == credits[at]
      and line.deal_id == deal_id
      and line.position == at
      and not line.is_adjustment()
  }

  List.filled_by(credits.size, position => BookedLine {
    deal_id,
    position,
    adjustment: 0,
    booked_on: none,
    reason: none,
    credit: credits[position],
  })
}

// All that has been booked for a won deal, in order.
pub data Book { deal_id: Int, closed_on: Day, lines: List<BookedLine> }

pub fn Book.booked(self) -> List<Credit> { @lines.map(line => line.credit) }

pub fn Book.present_credits(self) -> List<Credit> {
  claim every like: Credit { amount_in(result, like) == amount_in(@booked(), like) }
  claim total(result) == total(@booked())

  if @lines.any(line => line.is_adjustment()) { credit_lines.net(@booked()) } else { @booked() }
}

// An adjustment that a deal needs, and where it would go in the deal's book.
pub data Due {
  deal_id: Int,
  lines: List<Credit>,
  number: Int,
  first_position: Int,
  earliest: Day,  // on which it may be booked
}

// Whether these lines give everyone just what `right` does, once `added` is booked too.
pub spec fn Book.comes_to(self, added: [Credit], right: [Credit]) -> Bool {
  total(@booked()) + total(added) == total(right) and every like: Credit {
    amount_in(@booked(), like) + amount_in(added, like) == amount_in(right, like)
  }
}

pub fn Book.due(self, right: [Credit]) -> Due? {
  claim match result {
    none => @comes_to([], right)
    some(due) => due.deal_id == @deal_id and @comes_to(due.lines, right)
  }

  // A deal that's already right is left alone.
  claim if result is some(due) {
    any line in due.lines { amount_in(@booked(), line) != amount_in(right, line) }
  }

  lines = difference(@booked(), right)
  if lines.is_empty() { return none }

  latest = @lines.last() else panic("a win books at least one line")
  Due {
    deal_id: @deal_id,
    lines,
    number: latest.adjustment + 1,
    first_position: latest.position + 1,
    earliest: latest.booked_on else @closed_on,
  }
}

pub data WonDeal { account: Account, value_cents: Cents, opened_on: Day, book: Book }

fn WonDeal.due_among(self, owners: Timeline) -> Due? {
  // With what's due, its lines add up to its value.
  claim match result {
    none => total(@book.booked()) == @value_cents
    some(due) => total(@book.booked()) + total(due.lines) == @value_cents
  }

  sale = Sale { value: @value_cents, opened_on: @opened_on, closed_on: @book.closed_on }
  @book.due(lines_of(owners.split(sale)))
}

// Only claims use this. It works out the owners afresh for each deal.
fn WonDeal.due_under(self, plan: Plan) -> Due? { @due_among(plan.timeline(@account)) }

// The adjustments that these deals need, to agree with the plan. Keep an account's deals together,
// so that its owners are only worked out once.
pub fn dues_under(plan: Plan, deals: [WonDeal]) -> List<Due> {
  // No deal is left out, and each goes by the owners of its own account.
  claim every deal in deals {
    if deal.due_under(plan) returns needed and needed is some(due) { result.has(due) }
  }

  var dues = List<Due>(), owners = Timeline([])
  for at, deal in deals {
    invariant at == 0 or owners == plan.timeline(deals[at - 1].account)
    invariant every done in deals[..at] {
      if done.due_under(plan) returns needed and needed is some(due) { dues.has(due) }
    }

    if at == 0 or deal.account != deals[at - 1].account { owners = plan.timeline(deal.account) }
    if deal.due_among(owners) is some(due) { dues.push(due) }
  }

  dues
}

pub data Booking { booked_on: Day, reason: Name }

pub fn Due.rows(self, booking: Booking) -> List<BookedLine> {
  claim result.size == @lines.size
  claim every at, row in result {
    row.credit == @lines[at] and row.deal_id == @deal_id and row.booked_on == booking.booked_on
  }

  List.filled_by(@lines.size, at => BookedLine {
    deal_id: @deal_id,
    position: @first_position + at,
    adjustment: @number,
    booked_on: booking.booked_on,
    reason: booking.reason,
    credit: @lines[at],
  })
}
