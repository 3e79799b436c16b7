// The tables.
import server/db
import server/idempotency_sql

pub type Migrations {}

// At startup the server runs any of these that it hasn't run before. To change a table, add a step
// at the end, and never edit one that has run.
pub Migrations is db.Schema {
  steps = [
    db.app_id("de5eda26e06de322"),
    idempotency_sql.create_table,
    db.step(
      "create_source",
      """
        create table source (name text primary key, token_hash bytea unique);
        insert into source (name) values ('personnel'), ('contractor')
        """,
    ),
    // A listing is never edited. An upload closes it and opens another, so the open ones are the
    // directory and the rest are its history. The foreign keys have the source in them, so that
    // one list's upload can't open or close another's listing.
    db.step(
      "create_listing",
      """
        create table upload (
          id bigserial primary key,
          source text not null references source,
          uploaded_at timestamptz not null default now(),
          created bigint not null,
          updated bigint not null,
          deactivated bigint not null,
          reactivated bigint not null,
          unique (source, id));
        create table person (id bigserial primary key);
        create table listing (
          person_id bigint not null references person,
          source text not null,
          source_id text not null,
          name text not null,
          email text not null,
          title text,
          department text,
          agency text,
          phone text,
          groups text[] not null,
          dropped_at timestamptz,
          opened_in bigint not null,
          closed_in bigint,
          foreign key (source, opened_in) references upload (source, id),
          foreign key (source, closed_in) references upload (source, id));
        create unique index one_listing_per_person on listing (person_id, source) where closed_in is null;
        create unique index one_person_per_id on listing (source, source_id) where closed_in is null
        """,
    ),
    db.step(
      "index_listing",
      """
        create index listing_by_email on listing (email) where closed_in is null;
        create index listing_by_group on listing using gin (groups) where closed_in is null
        """,
    ),
    // Holds are opened and closed as listings are.
    db.step(
      "create_hold",
      """
        alter table upload add column held bigint not null default 0;
        create table hold (
          id bigserial primary key,
          source text not null,
          source_id text not null,
          name text not null,
          email text not null,
          title text,
          department text,
          agency text,
          phone text,
          groups text[] not null,
          doubt text not null,
          candidates bigint[] not null,
          opened_in bigint not null,
          closed_in bigint,
          foreign key (source, opened_in) references upload (source, id),
          foreign key (source, closed_in) references upload (source, id));
        create unique index one_hold_per_id on hold (source, source_id) where closed_in is null
        """,
    ),
    db.step(
      "add_own_edits",
      """
        alter table person
          add column token_hash bytea unique,
          add column preferred_name text,
          add column phone text,
          add column location text
        """,
    ),
    db.step(
      "add_reversal",
      """
        alter table upload add column reversed_at timestamptz;
        create index listing_by_opener on listing (source, opened_in);
        create index listing_by_closer on listing (source, closed_in) where closed_in is not null;
        create index hold_by_opener on hold (source, opened_in);
        create index hold_by_closer on hold (source, closed_in) where closed_in is not null
        """,
    ),
    // The row that a person was created from.
    db.step(
      "add_origin",
      """
        alter table person
          add column first_source text,
          add column first_source_id text,
          add column first_email text
        """,
    ),
    // The order in which reversals removed people.
    db.step(
      "add_removal_order",
      """
        alter table person add column removal_order bigint;
        create sequence removal_order owned by person.removal_order
        """,
    ).ignorable(),
    // A write may only touch what a list's latest upload opened or closed, and a reversal has to
    // leave none of that. reversal.stet proves that the list is then back as it was. These triggers
    // aren't db_rules, whose triggers run for each row, and made a large upload 40% slower.
    db.step(
      "create_history_guard",
      """
        create function only_under_latest_upload() returns trigger language plpgsql as $$
        begin
          if exists (
            select 1
            from (
              select distinct source, case when tg_op = 'UPDATE' then closed_in else opened_in end as id
              from written) used
            where used.id is not null and used.id is distinct from (
              select max(id) from upload where source = used.source and reversed_at is null))
          then
            raise check_violation using constraint = 'only_under_latest_upload';
          end if;
          return null;
        end $$
        """,
    ).ignorable(),
    db.step(
      "guard_listing_history",
      """
        create trigger opened after insert on listing referencing new table as written
          for each statement execute function only_under_latest_upload();
        create trigger closed after update on listing referencing new table as written
          for each statement execute function only_under_latest_upload();
        create trigger reopened after update on listing referencing old table as written
          for each statement execute function only_under_latest_upload();
        create trigger deleted after delete on listing referencing old table as written
          for each statement execute function only_under_latest_upload()
        """,
    ).ignorable(),
    db.step(
      "guard_hold_history",
      """
        create trigger opened after insert on hold referencing new table as written
          for each statement execute function only_under_latest_upload();
        create trigger closed after update on hold referencing new table as written
          for each statement execute function only_under_latest_upload();
        create trigger reopened after update on hold referencing old table as written
          for each statement execute function only_under_latest_upload();
        create trigger deleted after delete on hold referencing old table as written
          for each statement execute function only_under_latest_upload()
        """,
    ).ignorable(),
    db.step(
      "guard_reversal",
      """
        create function reversal_is_complete() returns trigger language plpgsql as $$
        begin
          if old.reversed_at is not null or new.reversed_at is null
            or exists (select 1 from upload where source = new.source and id > new.id and reversed_at is null)
            or exists (select 1 from listing where source = new.source and opened_in = new.id)
            or exists (select 1 from listing where source = new.source and closed_in = new.id)
            or exists (select 1 from hold where source = new.source and opened_in = new.id)
            or exists (select 1 from hold where source = new.source and closed_in = new.id)
          then
            raise check_violation using constraint = 'reversal_is_complete';
          end if;
          return null;
        end $$;
        create trigger reversed after update on upload
          for each row execute function reversal_is_complete()
        """,
    ).ignorable(),
    // An older build can't read a hold that has this doubt, so going back to one is refused.
    db.step("add_hidden_match", "select 1 as hidden_match"),
    // These let an upload find the people who are listed now, and those whom a reversal removed,
    // without passing over leavers. Anyone removed before that order was kept comes first in it.
    db.step(
      "index_current_listing",
      """
        create index concurrently if not exists current_listing on listing (source)
          where num_nulls(closed_in, dropped_at) = 2
        """,
    ),
    db.step(
      "fill_removal_order",
      """
        update person set removal_order = 0
        where removal_order is null
          and not exists (select 1 from listing where person_id = person.id and closed_in is null)
        """,
    ).ignorable(),
    db.step(
      "index_removed_person",
      """
        create index concurrently if not exists removed_person on person (first_source_id)
          where removal_order is not null
        """,
    ),
    db.step(
      "defer_listing_keys",
      """
        alter table listing
          alter constraint listing_person_id_fkey deferrable,
          alter constraint listing_source_opened_in_fkey deferrable,
          alter constraint listing_source_closed_in_fkey deferrable
        """,
    ).ignorable(),
    db.step(
      "defer_hold_keys",
      """
        alter table hold
          alter constraint hold_source_opened_in_fkey deferrable,
          alter constraint hold_source_closed_in_fkey deferrable
        """,
    ).ignorable(),
    // An upload's report, as the JSON that's sent. It can be as large as two snapshots, so it's
    // kept apart from the uploads that are listed.
    db.step(
      "create_report",
      """
        create table report (
          upload_id bigint primary key,
          source text not null,
          body text not null,
          foreign key (source, upload_id) references upload (source, id))
        """,
    ).ignorable(),
    // An older build would let any upload through, so going back to one is refused.
    db.step("add_risk_limit", "alter table source add column risk_limit bigint"),
    // The snapshot that's waiting for approval, as JSON.
    db.step(
      "create_pending",
      "create table pending (source text primary key references source, snapshot text not null)",
    ),
    // A manager's personnel id is kept as it was sent, since it may be nobody's yet. An older build
    // would lose it when it rewrote a row, so going back to one is refused.
    db.step("add_listing_manager", "alter table listing add column manager text"),
    db.step("add_hold_manager", "alter table hold add column manager text"),
  ]
}
