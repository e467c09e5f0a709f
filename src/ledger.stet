// Every credit line, on the day that it counts: a win's closing day, or an adjustment's own.
import sql { Row }
import ./access
import ./rules/calendar { Day, Period }
import ./rules/credit_lines { Credit }

// Only an adjustment's lines have a reason.
pub data Entry is Row { booked_on: Day, deal_id: Int, position: Int, reason: Text?, credit: Credit }

pub fn during(period: Period) -> sql.Rows<Entry> {
  """
    select closed_on as booked_on, deal_id, position, reason,
      basis, person_id, territory, handed_over_on, cents
    from {access.credits()} join {access.deals()} on deal.id = credit.deal_id
    where adjustment = 0 and status = 'won'
      and closed_on between {period.first_day} and {period.last_day}
    union all
    select booked_on, deal_id, position, reason, basis, person_id, territory, handed_over_on, cents
    from {access.credits()}
    where adjustment > 0 and booked_on between {period.first_day} and {period.last_day}
    """
}
