// The tables.
import server/db
import server/idempotency_sql

pub type Migrations {}

// At startup the server runs any of these that it hasn't run before. To change a table, add a step
// at the end, and never edit one that has run.
pub Migrations is db.Schema {
  steps = [
    db.app_id("c21e9123071a8f5b"),
    idempotency_sql.create_table,
    db.step(
      "create_account",
      """
        create table account (
          id bigserial primary key,
          name text not null,
          role text not null,
          token_hash bytea unique);
        insert into account (name, role) values ('admin', 'admin')
        """,
    ),
    db.step(
      "create_company",
      "create table company (id bigserial primary key, name text not null)",
    ),
    db.step("create_person", "create table person (id bigserial primary key, name text not null)"),
    db.step(
      "create_share_class",
      """
        create table share_class (
          id bigserial primary key,
          company_id bigint not null references company,
          name text not null,
          issued bigint not null check (issued between 1 and 1000000000000000),
          votes_per_share bigint not null check (votes_per_share between 0 and 1000000),
          capital_per_share bigint not null check (capital_per_share between 0 and 1000000),
          constraint class_named_once unique (company_id, name))
        """,
    ),
  ]
}
