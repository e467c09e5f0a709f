// A deal's credits, as they're saved and shown.
import format { Flat }
import json { Json }
import sql { Row }
import ./calendar { Day }
import ./credit { Owner, Split }
import ./values { Cents, PersonId }

pub type BasisView = territory | exception | unassigned
pub BasisView is Json
pub BasisView is Row

// An account's owner, or the lack of one, as replies show it and as credits are saved.
pub data OwnerView is Json, Row { basis: BasisView, person_id: PersonId?, territory: Text? }

pub spec fn OwnerView.stands_for(self, owner: Owner?) -> Bool {
  @person_id == owner?.person_id and match @basis {
    :unassigned => owner is none and @territory is none
    :exception => owner?.basis == :exception and @territory is none
    :territory => owner?.basis is some(:territory(name)) and @territory == name
  }
}

pub fn view_owner(owner: Owner?) -> OwnerView {
  claim result.stands_for(owner)

  match owner {
    none => OwnerView { basis: :unassigned, person_id: none, territory: none }
    some(Owner { person_id, basis: :exception }) => OwnerView {
      basis: :exception,
      person_id,
      territory: none,
    }
    some(Owner { person_id, basis: :territory(name) }) => OwnerView {
      basis: :territory,
      person_id,
      territory: name,
    }
  }
}

// Only a grace share has `handed_over_on`.
pub data Credit is Json, Row { owner: Flat<OwnerView>, handed_over_on: Day?, cents: Cents }

// The grace shares come first, oldest first. The last line is the owner's, or is unassigned.
pub spec fn are_lines_of(lines: [Credit], split: Split) -> Bool {
  lines.size == split.shares.size + 1
    and (every at, share in split.shares {
      lines[at].owner.value.stands_for(share.former)
        and lines[at].handed_over_on == share.handed_over_on
        and lines[at].cents == share.cents
    })
    and lines.last() is some(last)
    and last.owner.value.stands_for(split.owner)
    and last.handed_over_on is none
    and last.cents == split.rest
}

pub fn lines_of(split: Split) -> List<Credit> {
  claim are_lines_of(result, split)
  claim result.sum(line => line.cents) == split.shares.sum(share => share.cents) + split.rest

  var lines = split.shares.map(share => Credit {
    owner: Flat(view_owner(share.former)),
    handed_over_on: share.handed_over_on,
    cents: share.cents,
  })

  lines.push(Credit {
    owner: Flat(view_owner(split.owner)),
    handed_over_on: none,
    cents: split.rest,
  })

  lines
}
