// Compares two plans, to show whom a proposed redraw would help or hurt.
import json { Json }
import sql { Row }
import ./adjustment { Due }
import ./calendar { Day }
import ./credit { Sale, Split }
import ./plan { Account, Plan }
import ./proration { Target }
import ./values { Cents, PersonId }

pub data OpenDeal is Row { deal_id: Int, account: Account, value_cents: Cents, opened_on: Day }

pub data Totals is Json {
  credit_cents: Int = 0,    // from open deals, if they all closed on the day in question
  pipeline_cents: Int = 0,  // the whole value of the open deals whose accounts they then own
  target_cents: Int = 0,
}

pub type Effect = helped | hurt | mixed | neither
pub Effect is Json

// With no person, this is about what's unassigned.
pub data Impact {
  person_id: PersonId?,
  before: Totals = Totals {},
  after: Totals = Totals {},
  adjusted_cents: Int = 0,  // the net that restating the won deals would book to them
}

pub Impact is Json { writes_null = true }

// Credit is what they'd earn now, and pipeline is what they'd earn once grace has run out. A target
// moves with its territory, so it's neither a gain nor a loss by itself.
pub fn Impact.effect(self) -> Effect {
  credit = @after.credit_cents - @before.credit_cents
  pipeline = @after.pipeline_cents - @before.pipeline_cents
  changes = [credit, pipeline, @adjusted_cents]
  effect_of(gains: changes.any(cents => cents > 0), loses: changes.any(cents => cents < 0))
}

table effect_of(gains: Bool, loses: Bool) -> Effect {
  true  | false => :helped
  false | true  => :hurt
  true  | true  => :mixed
  false | false => :neither
}

pub data Comparison {
  people: List<Impact>,  // only those whose totals differ, or who would be adjusted
  changed_deal_ids: List<Int>,
  restated_deal_ids: List<Int> = [],
}

type Tally { totals: Map<PersonId?, Totals> = Map() }

fn Tally.of(edit self, person_id: PersonId?) -> edit Totals {
  @totals.get_or_insert(person_id, Totals {})
}

fn Tally.add_deal(edit self, value: Cents, split: Split) {
  for share in split.shares { @of(share.former.person_id).credit_cents += share.cents }

  edit owner = @of(split.owner?.person_id)
  owner.credit_cents += split.rest
  owner.pipeline_cents += value
}

fn Tally.add_targets(edit self, plan: Plan, targets: [Target]) {
  for target in targets {
    for stint in target.stints(plan, target.period) {
      @of(stint.person_id).target_cents += stint.cents
    }
  }
}

// Who gets how much, leaving out why.
fn payees(split: Split) -> List<(PersonId?, Cents)> {
  var lines: List<(PersonId?, Cents)> = [(split.owner?.person_id, split.rest)]
  for share in split.shares { lines.push((share.former.person_id, share.cents)) }
  lines
}

// Keep an account's deals together in `deals`, so that its owners are only worked out once. `dues`
// are what the won deals need under the proposed plan.
pub fn compare(
  current: Plan,
  proposed: Plan,
  deals: [OpenDeal],
  targets: [Target],
  closed_on: Day,
  dues: [Due],
) -> Comparison {
  var before = Tally {}, after = Tally {}, changed_deal_ids = List<Int>()
  for group in deals.chunks_by(deal => deal.account.id) {
    account = group[0].account
    (old_owners, new_owners) = (current.timeline(account), proposed.timeline(account))
    for deal in group {
      sale = Sale { value: deal.value_cents, opened_on: deal.opened_on, closed_on }
      (old_split, new_split) = (old_owners.split(sale), new_owners.split(sale))
      before.add_deal(sale.value, old_split)
      after.add_deal(sale.value, new_split)
      if payees(old_split) != payees(new_split) { changed_deal_ids.push(deal.deal_id) }
    }
  }

  before.add_targets(current, targets)
  after.add_targets(proposed, targets)
  Comparison {
    people: differences(before, after, dues),
    changed_deal_ids: changed_deal_ids.sorted(),
    restated_deal_ids: dues.map(due => due.deal_id).sorted(),
  }
}

fn differences(before: Tally, after: Tally, dues: [Due]) -> List<Impact> {
  var impacts = Map<PersonId?, Impact>()
  for person_id, totals in before.totals {
    impacts[person_id] = Impact { person_id, before: totals }
  }

  for person_id, totals in after.totals {
    impacts.get_or_insert(person_id, Impact { person_id }).after = totals
  }

  for due in dues {
    for line in due.lines {
      person_id = line.owner.value.person_id
      impacts.get_or_insert(person_id, Impact { person_id }).adjusted_cents += line.cents
    }
  }

  impacts.values()
    .filter(impact => impact.before != impact.after or impact.adjusted_cents != 0)
    .sorted_by(impact => values.listing_order(impact.person_id))
}
