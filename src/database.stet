// The tables, and the constraints that hold whichever route or program writes to them.
import sql
import server/db
import server/db_rules

pub type Migrations {}

// At startup the server runs any of these that it hasn't run before. To change a table, add a step
// at the end, and never edit one that has run.
pub Migrations is db.Schema {
  steps = [
    // Another app has another id, so neither starts on the other's database. Only change it if you
    // copy this project to begin a new app.
    db.app_id("6910004ee2e77d76"),
    db.step(
      "create_account",
      """
        create table account (
          id bigserial primary key,
          name text not null unique,
          role text not null,
          token_hash bytea unique);
        insert into account (name, role) values ('admin', 'admin')
        """,
    ),
    db.step(
      "create_ending",
      """
        create table ending (cents bigint primary key check (cents between 0 and 99));
        insert into ending (cents) values (99)
        """,
    ),
    db.step(
      "create_item",
      """
        create table item (
          sku text primary key,
          name text not null,
          shelf text not null,
          price_cents bigint not null,
          floor_cents bigint not null,
          on_hand bigint not null check (on_hand >= 0),
          ending bigint generated always as (price_cents % 100) stored references ending,
          constraint keeps_floor check (0 < floor_cents and floor_cents <= price_cents));
        create index item_by_ending on item (ending)
        """,
    ),
    db.step(
      "create_rule",
      """
        create table rule (name text primary key, sku text not null references item);
        create index rule_by_item on rule (sku);
        create table rule_part (
          rule_name text not null references rule on delete cascade,
          sku text not null references item,
          count bigint not null check (count > 0),
          primary key (rule_name, sku));
        create index rule_part_by_item on rule_part (sku)
        """,
    ),
    // `rule_checks` has since replaced this.
    db_rules.always(
      "rule_holds",
      "rule",
      """
        (select price_cents from item where item.sku = rule.sku) < (
          select sum(part.count * piece.price_cents) from rule_part part
          join item piece on piece.sku = part.sku
          where part.rule_name = rule.name)
        """,
    ),
    db.step(
      "create_markdown",
      """
        create table markdown (
          id bigserial primary key,
          sku text not null references item,
          asked_cents bigint not null,
          total_cost_cents bigint not null check (total_cost_cents >= 0),
          proposed_at timestamptz not null default now(),
          accepted_at timestamptz);
        create index markdown_by_item on markdown (sku);
        create table price_change (
          markdown_id bigint not null references markdown on delete cascade,
          sku text not null references item,
          old_price_cents bigint not null,
          new_price_cents bigint not null check (new_price_cents < old_price_cents),
          on_hand bigint not null,
          primary key (markdown_id, sku));
        create index price_change_by_item on price_change (sku)
        """,
    ),
    db.step("index_accepted", "create index markdown_by_acceptance on markdown (accepted_at, id)"),
    // If most rules name one item, Postgres would expect the same of every item, and read all of
    // this table for each one that a markdown reaches.
    db.step(
      "spread_part_estimates",
      "alter table rule_part alter column sku set (n_distinct = -0.5)",
    ),
    // No route should be able to break these two either. They don't compare a markdown with its
    // changes, since a rule that read those made a large acceptance take half as long again.
    db_rules.on_update(
      "accepted_once",
      "markdown",
      "old.accepted_at is null and new.total_cost_cents <= old.total_cost_cents",
    ),
    db_rules.on_delete("acceptance_is_kept", "markdown", "old.accepted_at is null"),
    // Each change locks this one row, in src/turns.stet.
    db.step(
      "create_turn",
      """
        create table turn (is_only bool primary key check (is_only), taken bigint not null);
        insert into turn (is_only, taken) values (true, 0)
        """,
    ),
    db.step("create_rule_checks", rule_checks),
    db_rules.drop("rule_holds"),
    // Restorations share the markdowns' ids, since a retagging list goes by either. Their items
    // need no foreign key: each is one that an accepted markdown lowered, so it can't be removed.
    db.step(
      "create_restoration",
      """
        create table restoration (
          id bigint primary key default nextval('markdown_id_seq'),
          markdown_id bigint not null references markdown,
          value_restored_cents bigint not null check (value_restored_cents >= 0),
          proposed_at timestamptz not null default now(),
          accepted_at timestamptz);
        create index restoration_by_markdown on restoration (markdown_id);
        create table price_rise (
          restoration_id bigint not null references restoration on delete cascade,
          sku text not null,
          old_price_cents bigint not null,
          new_price_cents bigint not null check (new_price_cents > old_price_cents),
          on_hand bigint not null,
          primary key (restoration_id, sku));
        create table still_reduced (
          restoration_id bigint not null references restoration on delete cascade,
          sku text not null,
          price_cents bigint not null,
          regular_price_cents bigint not null check (regular_price_cents > price_cents),
          primary key (restoration_id, sku))
        """,
    ),
    // This finds an item's regular price at once, however often it's been marked down.
    db.step(
      "index_old_prices",
      "create index concurrently if not exists price_change_by_old_price on price_change (sku, old_price_cents)",
    ),
    db.step("drop_changes_by_item", "drop index concurrently if exists price_change_by_item"),
    db.step("check_rises_together", rise_checks),
    db.step(
      "index_accepted_restorations",
      """
        create unique index markdown_ends_once on restoration (markdown_id) where accepted_at is not null;
        create index restoration_by_acceptance on restoration (accepted_at, id)
        """,
    ),
    db_rules.on_update("restored_once", "restoration", "old.accepted_at is null"),
    db_rules.on_delete("restoration_is_kept", "restoration", "old.accepted_at is null"),
    // This has each item's latest correction. src/views/regular_prices.stet writes and reads it.
    db.step(
      "create_correction",
      """
        create table correction (
          sku text primary key references item on delete cascade,
          regular_price_cents bigint not null,
          last_accepted_at timestamptz not null)
        """,
    ),
  ]
}

// ## The triggers that keep the price rules
//
// The two migrations below have run, so they still show triggers that were later dropped. These are
// the ones in force today, and src/database.tests checks that there are no others:
//
//     Trigger     Fires on                             Checks at            Comes from
//     new_prices  an update of items                   the statement's end  rise_checks
//     new_sku     a change to an item's SKU            the commit           rise_checks
//     new_item    a new item                           the commit           rule_checks
//     new_rule    a new or changed rule                the commit           rule_checks
//     lost_part   a changed or removed part of a rule  the commit           rule_checks
//     no_parts    a truncation of the parts            the statement's end  rule_checks
//
// The routes refuse a change that breaks a rule, so if one of these triggers does, there's a bug.
// They aren't a db_rules step, since that adds a rule up again for each part that has changed.
//
// A new part needs no check, since it can only raise a sum. Each check first takes the turn, so
// that it also covers a program that doesn't wait for one. It does that by an update, which fails a
// transaction whose snapshot is older than the last check.

// `rise_checks` has since dropped `lower_prices`, its function, and `higher_price`.
const rule_checks: Sql = """
  create function take_turn() returns void language sql set search_path from current as $$
    update turn set taken = taken + 1 where xmin <> pg_current_xact_id()::xid
  $$;

  create function check_rules(names text[], limited text[], parts text[]) returns void
  language plpgsql
  set search_path from current
  set enable_seqscan = off set jit = off set plan_cache_mode = force_generic_plan as $$
  begin
    perform take_turn();
    names := names
      || array(select name from rule where sku = any(limited))
      || array(select rule_name from rule_part where sku = any(parts));
    if exists (
      select from rule where name = any(names) and (
        (select price_cents from item where item.sku = rule.sku) < (
          select sum(part.count * (select price_cents from item where item.sku = part.sku))
          from rule_part part where part.rule_name = rule.name)
      ) is not true
    ) then
      raise 'a price rule would be broken';
    end if;
  end $$;

  create function check_lower_prices() returns trigger language plpgsql
  set search_path from current as $$
  declare
    lowered text[] := array(
      select sku from (
        select sku, price_cents from new_items
        union all select sku, -price_cents from old_items) moves
      group by sku having sum(price_cents) < 0);
  begin
    if cardinality(lowered) > 0 then perform check_rules(null, null, lowered); end if;
    return null;
  end $$;

  create function check_row() returns trigger language plpgsql set search_path from current as $$
  begin
    if tg_op = 'TRUNCATE' then
      perform check_rules(array(select name from rule), null, null);
    elsif tg_table_name = 'item' then
      perform check_rules(null, array[new.sku], array[new.sku]);
    elsif tg_table_name = 'rule' then
      perform check_rules(array[new.name], null, null);
    else
      perform check_rules(array[old.rule_name], null, null);
    end if;
    return null;
  end $$;

  create trigger lower_prices after update on item
    referencing old table as old_items new table as new_items
    for each statement execute function check_lower_prices();
  create constraint trigger higher_price after update on item initially deferred
    for each row when (new.price_cents > old.price_cents or new.sku <> old.sku)
    execute function check_row();
  create constraint trigger new_item after insert on item initially deferred
    for each row execute function check_row();
  create constraint trigger new_rule after insert or update on rule initially deferred
    for each row execute function check_row();
  create constraint trigger lost_part after update or delete on rule_part initially deferred
    for each row execute function check_row();
  create trigger no_parts after truncate on rule_part
    for each statement execute function check_row()
  """

// This checks all of a statement's new prices together. `higher_price` checked them one at a time,
// which adds a rule up again for each of its parts that a restoration raises.
const rise_checks: Sql = """
  create function check_new_prices() returns trigger language plpgsql
  set search_path from current as $$
  declare
    raised text[];
    lowered text[];
  begin
    select array_agg(sku) filter (where rise > 0), array_agg(sku) filter (where rise < 0)
    into raised, lowered
    from (
      select sku, sum(price_cents) as rise from (
        select sku, price_cents from new_items
        union all select sku, -price_cents from old_items) moves
      group by sku) rises;
    if raised is not null or lowered is not null then
      perform check_rules(null, raised, lowered);
    end if;
    return null;
  end $$;

  drop trigger lower_prices on item;
  drop trigger higher_price on item;
  drop function check_lower_prices;
  create trigger new_prices after update on item
    referencing old table as old_items new table as new_items
    for each statement execute function check_new_prices();
  create constraint trigger new_sku after update on item initially deferred
    for each row when (new.sku <> old.sku) execute function check_row()
  """
