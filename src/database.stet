// The tables.
import server/db
import server/db_rules
import server/idempotency_sql

pub type Migrations {}

// At startup the server runs any of these that it hasn't run before. To change a table, add a step
// at the end, and never edit one that has run.
pub Migrations is db.Schema {
  steps = [
    db.app_id("c21e9123071a8f5b"),
    idempotency_sql.create_table,
    db.step(
      "create_account",
      """
        create table account (
          id bigserial primary key,
          name text not null,
          role text not null,
          token_hash bytea unique);
        insert into account (name, role) values ('admin', 'admin')
        """,
    ),
    db.step(
      "create_company",
      "create table company (id bigserial primary key, name text not null)",
    ),
    db.step("create_person", "create table person (id bigserial primary key, name text not null)"),
    db.step(
      "create_share_class",
      """
        create table share_class (
          id bigserial primary key,
          company_id bigint not null references company,
          name text not null,
          issued bigint not null check (issued between 1 and 1000000000000000),
          votes_per_share bigint not null check (votes_per_share between 0 and 1000000),
          capital_per_share bigint not null check (capital_per_share between 0 and 1000000),
          constraint class_named_once unique (company_id, name))
        """,
    ),
    db.step(
      "create_holding",
      """
        create table holding (
          id bigserial primary key,
          share_class_id bigint not null references share_class,
          holder_person_id bigint references person,
          holder_company_id bigint references company,
          shares bigint not null check (shares > 0),
          constraint one_holder check ((holder_person_id is null) <> (holder_company_id is null)),
          constraint person_holds_once unique (holder_person_id, share_class_id),
          constraint company_holds_once unique (holder_company_id, share_class_id));
        create index holding_by_class on holding (share_class_id, id)
        """,
    ),
    db_rules.always(
      "held_within_issued",
      "share_class",
      "issued >= (select coalesce(sum(shares), 0) from holding where share_class_id = share_class.id)",
      message: "The holdings in this class would exceed the shares issued.",
    ),
    db.step(
      "create_threshold",
      """
        create table threshold (
          id bigserial primary key,
          percent numeric(7, 4) not null check (percent > 0 and percent <= 100),
          set_by bigint not null references account,
          set_at timestamptz not null default now())
        """,
    ),
  ]
}
