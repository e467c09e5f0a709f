// The tables, and the rules that the database keeps about them.
import server/db
import server/db_rules
import server/idempotency_sql

pub type Migrations {}

// At startup the server runs any of these that it hasn't run before. To change a table, add a step
// at the end, and never edit one that has run.
pub Migrations is db.Schema {
  steps = [
    db.app_id("cacb3b748aac18d4"),
    idempotency_sql.create_table,
    db.step(
      "create_person",
      """
        create table person (
          id bigserial primary key,
          name text not null,
          role text not null check (role in ('representative', 'admin')),
          token_hash bytea unique);
        insert into person (name, role) values ('admin', 'admin')
        """,
    ),
    db.step(
      "create_account",
      """
        create table account (
          id bigserial primary key,
          name text not null,
          region text not null,
          industry text not null,
          employees bigint not null check (employees >= 0))
        """,
    ),
    db.step(
      "create_redraw",
      """
        create table redraw (
          id bigserial primary key,
          starts_on date not null,
          days integer not null check (days between 0 and 3650),
          percent integer not null check (percent between 0 and 100));
        create table territory (
          redraw_id bigint not null references redraw on delete cascade,
          name text not null,
          regions text[] not null,
          industries text[] not null,
          min_employees bigint not null,
          max_employees bigint,
          primary key (redraw_id, name));
        create table retirement (
          redraw_id bigint not null references redraw on delete cascade,
          territory text not null,
          primary key (redraw_id, territory));
        create table assignment (
          redraw_id bigint not null references redraw on delete cascade,
          territory text not null,
          person_id bigint references person,
          primary key (redraw_id, territory));
        create table account_exception (
          redraw_id bigint not null references redraw on delete cascade,
          account_id bigint not null references account,
          person_id bigint references person,
          primary key (redraw_id, account_id));
        create index exception_by_account on account_exception (account_id)
        """,
    ),
    db.step(
      "create_deal",
      """
        create table deal (
          id bigserial primary key,
          account_id bigint not null references account,
          name text not null,
          value_cents bigint not null check (value_cents between 0 and 1000000000000),
          status text not null default 'open' check (status in ('open', 'won', 'lost')),
          opened_on date not null,
          closed_on date check (closed_on >= opened_on),
          check ((status = 'open') = (closed_on is null)));
        create index deal_by_account on deal (account_id, id);
        create index deal_by_status on deal (status, closed_on)
        """,
    ),
    db.step(
      "create_credit",
      """
        create table credit (
          deal_id bigint not null references deal,
          position integer not null,
          basis text not null check (basis in ('territory', 'exception', 'unassigned')),
          person_id bigint references person,
          territory text,
          handed_over_on date,
          cents bigint not null check (cents >= 0),
          primary key (deal_id, position),
          check ((basis = 'unassigned') = (person_id is null)),
          check ((basis = 'territory') = (territory is not null)));
        create index credit_by_person on credit (person_id, deal_id)
        """,
    ),
    db_rules.always(
      "credits_add_up",
      "deal",
      """
        (select coalesce(sum(cents), 0) from credit where deal_id = deal.id)
          = case when status = 'won' then value_cents else 0 end
        """,
    ),
    db_rules.on_update("closed_deal_is_final", "deal", "old.status = 'open'"),
    db_rules.on_update("credit_is_final", "credit", "false"),
    db_rules.on_delete("credit_is_kept", "credit", "false"),
    db.step(
      "create_target",
      """
        create table target (
          id bigserial primary key,
          territory text not null,
          first_day date not null,
          last_day date not null check (last_day >= first_day),
          cents bigint not null check (cents between 0 and 1000000000000));
        create index target_by_end on target (last_day)
        """,
    ),
    db.step(
      "create_reclassification",
      """
        create table reclassification (
          redraw_id bigint not null references redraw on delete cascade,
          account_id bigint not null references account,
          region text not null,
          industry text not null,
          employees bigint not null check (employees >= 0),
          primary key (redraw_id, account_id));
        create index reclassification_by_account on reclassification (account_id)
        """,
    ),

    // A won deal's credits came from the map up to its closing day, and from its account's profile.
    db_rules.on_insert(
      "redraw_follows_wins",
      "redraw",
      "not exists (select 1 from deal where status = 'won' and closed_on >= new.starts_on)",
    ),
    db_rules.on_delete(
      "settled_redraw_is_kept",
      "redraw",
      "not exists (select 1 from deal where status = 'won' and closed_on >= old.starts_on)",
    ),
    db_rules.on_update("redraw_is_final", "redraw", "false"),
    db_rules.on_update(
      "first_profile_is_final",
      "account",
      "new.region = old.region and new.industry = old.industry and new.employees = old.employees",
    ),

    // An adjustment's lines follow the win's, so the rules about credits cover them too. An older
    // build would count them on the closing day.
    db.step(
      "add_adjustments",
      """
        alter table credit
          add column adjustment integer not null default 0,
          add column booked_on date,
          add column reason text,
          drop constraint credit_cents_check,
          add constraint win_or_adjustment check (
            (adjustment = 0 and cents >= 0 and booked_on is null and reason is null)
            or (adjustment > 0 and cents <> 0 and booked_on is not null and reason is not null)
          ) not valid
        """,
    ).block_rollback(),
    db.step("validate_adjustments", "alter table credit validate constraint win_or_adjustment"),
    db.step(
      "index_adjustments",
      """
        create index concurrently if not exists adjustment_by_day
        on credit (booked_on, deal_id, position) where adjustment > 0
        """,
    ),
    db_rules.on_update(
      "only_won_value_changes",
      "deal",
      """
        old.status = 'open' or (old.status = 'won' and new.status = 'won'
          and new.id = old.id and new.account_id = old.account_id and new.name = old.name
          and new.opened_on = old.opened_on and new.closed_on = old.closed_on)
        """,
    ),
    db_rules.drop("closed_deal_is_final"),

    // A late redraw now adjusts the deals that it changes, and only the server can tell which.
    db_rules.drop("redraw_follows_wins"),
    db_rules.drop("settled_redraw_is_kept"),

    // So does a fix of the profile that an account was added with.
    db_rules.drop("first_profile_is_final"),

    // A page of a list starts from an index that's in the list's order.
    db.step(
      "index_wins",
      """
        create index concurrently if not exists win_by_day
        on deal (closed_on, id) where status = 'won'
        """,
    ),
    db.step(
      "index_adjustments_by_person",
      """
        create index concurrently if not exists adjustment_by_person
        on credit (person_id, booked_on, deal_id, position) where adjustment > 0
        """,
    ),
    db.step(
      "index_redraws",
      "create index concurrently if not exists redraw_by_day on redraw (starts_on, id)",
    ),
  ]
}
