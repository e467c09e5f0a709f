// A deal's credits, as they're saved and shown.
import format { Flat }
import json { Json }
import sql { Row }
import ./calendar { Day }
import ./credit { Owner, Split }
import ./values { PersonId }

pub type BasisView = territory | exception | unassigned
pub BasisView is Json
pub BasisView is Row

// An account's owner, or the lack of one, as replies show it and as credits are saved.
pub data OwnerView is Json, Row { basis: BasisView, person_id: PersonId?, territory: Text? }

pub spec fn OwnerView.stands_for(self, owner: Owner?) -> Bool {
  @person_id == owner?.person_id and match @basis {
    :unassigned => owner is none and @territory is none
    :exception => owner?.basis == :exception and @territory is none
    :territory => owner?.basis is some(:territory(name)) and @territory == name
  }
}

pub fn view_owner(owner: Owner?) -> OwnerView {
  claim result.stands_for(owner)

  match owner {
    none => OwnerView { basis: :unassigned, person_id: none, territory: none }
    some(Owner { person_id, basis: :exception }) => OwnerView {
      basis: :exception,
      person_id,
      territory: none,
    }
    some(Owner { person_id, basis: :territory(name) }) => OwnerView {
      basis: :territory,
      person_id,
      territory: name,
    }
  }
}

// Only a grace share has `handed_over_on`, and only an adjustment has negative `cents`.
pub data Credit is Json, Row { owner: Flat<OwnerView>, handed_over_on: Day?, cents: Int }

// The grace shares come first, oldest first. The last line is the owner's, or is unassigned.
pub spec fn are_lines_of(lines: [Credit], split: Split) -> Bool {
  lines.size == split.shares.size + 1
    and (every at, share in split.shares {
      lines[at].owner.value.stands_for(share.former)
        and lines[at].handed_over_on == share.handed_over_on
        and lines[at].cents == share.cents
    })
    and lines.last() is some(last)
    and last.owner.value.stands_for(split.owner)
    and last.handed_over_on is none
    and last.cents == split.rest
}

pub fn lines_of(split: Split) -> List<Credit> {
  claim are_lines_of(result, split)
  claim result.sum(line => line.cents) == split.shares.sum(share => share.cents) + split.rest

  var lines = split.shares.map(share => Credit {
    owner: Flat(view_owner(share.former)),
    handed_over_on: share.handed_over_on,
    cents: share.cents,
  })

  lines.push(Credit {
    owner: Flat(view_owner(split.owner)),
    handed_over_on: none,
    cents: split.rest,
  })

  lines
}

// Whether both have the same basis, person, territory and handover day.
pub fn Credit.is_like(self, other: Credit) -> Bool {
  @owner.value == other.owner.value and @handed_over_on == other.handed_over_on
}

// What these lines give to the basis, person, territory and handover day of `like`.
pub spec fn amount_in(lines: [Credit], like: Credit) -> Int {
  lines.sum(line => if line.is_like(like) { line.cents } else { 0 })
}

pub spec fn total(lines: [Credit]) -> Int { lines.sum(line => line.cents) }

// Reductions come before increases. Among each, the order is that of a deal's credits.
fn Credit.rank(self) -> (Bool, Bool, Int) {
  (@cents > 0, @handed_over_on is none, @handed_over_on?.number else 0)
}

// Adds up the lines that are alike, and leaves out those that come to nothing.
pub fn net(lines: [Credit]) -> List<Credit> {
  claim every like: Credit { amount_in(result, like) == amount_in(lines, like) }
  claim total(result) == total(lines)
  claim every line in result { line.cents != 0 and line.cents == amount_in(lines, line) }

  var sums = List<Credit>()
  for at, line in lines {
    invariant every like: Credit { amount_in(sums, like) == amount_in(lines[..at], like) }
    invariant total(sums) == total(lines[..at])
    invariant every i in 0..sums.size {
      every j in 0..i { not sums[i].is_like(sums[j]) }
    }

    invariant every sum in sums { sum.cents == amount_in(lines[..at], sum) }

    match sums.find_where(sum => sum.is_like(line)) {
      some(found) => sums[found].cents += line.cents
      none => sums.push(line)
    }
  }

  sums.filter(sum => sum.cents != 0).sorted_by(sum => sum.rank())
}

// The lines that take a deal from all that has been booked to its right credits.
pub fn difference(booked: [Credit], right: [Credit]) -> List<Credit> {
  claim every like: Credit {
    amount_in(booked, like) + amount_in(result, like) == amount_in(right, like)
  }

  claim total(booked) + total(result) == total(right)

  // Each line has the whole of a difference, so if there's none then there are no lines.
  claim every line in result {
    line.cents != 0 and line.cents == amount_in(right, line) - amount_in(booked, line)
  }

  net(booked.map(line => Credit { ..line, cents: -line.cents }) + right)
}
