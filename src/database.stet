// The tables.
import server/db
import server/db_rules
import server/idempotency_sql

pub type Migrations {}

// At startup the server runs any of these that it hasn't run before. To change a table, add a step
// at the end, and never edit one that has run.
pub Migrations is db.Schema {
  steps = [
    db.app_id("c21e9123071a8f5b"),
    idempotency_sql.create_table,
    db.step(
      "create_account",
      """
        create table account (
          id bigserial primary key,
          name text not null,
          role text not null,
          token_hash bytea unique);
        insert into account (name, role) values ('admin', 'admin')
        """,
    ),
    db.step(
      "create_company",
      "create table company (id bigserial primary key, name text not null)",
    ),
    db.step("create_person", "create table person (id bigserial primary key, name text not null)"),
    db.step(
      "create_share_class",
      """
        create table share_class (
          id bigserial primary key,
          company_id bigint not null references company,
          name text not null,
          issued bigint not null check (issued between 1 and 1000000000000000),
          votes_per_share bigint not null check (votes_per_share between 0 and 1000000),
          capital_per_share bigint not null check (capital_per_share between 0 and 1000000),
          constraint class_named_once unique (company_id, name))
        """,
    ),
    db.step(
      "create_holding",
      """
        create table holding (
          id bigserial primary key,
          share_class_id bigint not null references share_class,
          holder_person_id bigint references person,
          holder_company_id bigint references company,
          shares bigint not null check (shares > 0),
          constraint one_holder check ((holder_person_id is null) <> (holder_company_id is null)),
          constraint person_holds_once unique (holder_person_id, share_class_id),
          constraint company_holds_once unique (holder_company_id, share_class_id));
        create index holding_by_class on holding (share_class_id, id)
        """,
    ),
    db_rules.always(
      "held_within_issued",
      "share_class",
      "issued >= (select coalesce(sum(shares), 0) from holding where share_class_id = share_class.id)",
      message: "The holdings in this class would exceed the shares issued.",
    ),
    db.step(
      "create_threshold",
      """
        create table threshold (
          id bigserial primary key,
          percent numeric(7, 4) not null check (percent > 0 and percent <= 100),
          set_by bigint not null references account,
          set_at timestamptz not null default now())
        """,
    ),

    // The column and the trigger are still in use, but `widen_class_name_key` has replaced this
    // function. Today's rule for a class's name is explained there.
    db.step(
      "add_class_name_key",
      """
        alter table share_class add column name_key bytea;
        create function set_class_name_key() returns trigger language plpgsql as $$
        declare
          spaces text := '\\t-\\r \\u0085\\u00a0\\u1680\\u2000-\\u200a\\u2028\\u2029\\u202f\\u205f\\u3000';
          invisible text := '\\u00ad\\u200b-\\u200f\\u2060\\ufeff';
          seen text := regexp_replace(normalize(new.name, nfkd), '[' || spaces || invisible || ']', '', 'g');
          folded text := normalize(replace(lower(normalize(upper(seen), nfkc)), 'ß', 'ss'), nfkc);
        begin
          new.name_key := sha256(convert_to(folded, 'UTF8'));
          return new;
        end $$;
        create trigger set_class_name_key before insert or update of name on share_class
          for each row execute function set_class_name_key()
        """,
    ),
    db.step("fill_class_name_key", "update share_class set name = name"),
    db.step(
      "index_class_by_name",
      "create index concurrently if not exists class_by_name on share_class (company_id, name_key)",
    ),

    // A company may have a pair from before these rules, so the index can't be unique.
    db_rules.on_insert(
      "class_named_once",
      "share_class",
      """
        not exists (select 1 from share_class other
          where other.company_id = new.company_id and other.name_key = new.name_key and other.id <> new.id)
        """,
      message: "The company already has that class.",
    ),
    db_rules.on_update(
      "class_renamed_apart",
      "share_class",
      """
        new.name = old.name or not exists (select 1 from share_class other
          where other.company_id = new.company_id and other.name_key = new.name_key and other.id <> new.id)
        """,
      message: "The company already has that class.",
    ),

    // The rules cover an exact repeat too, which this would refuse first, without their message.
    db.step("drop_exact_class_name", "alter table share_class drop constraint class_named_once"),
    db.step(
      "create_exemption",
      """
        create table exemption (
          company_id bigint primary key references company on delete cascade,
          reason text not null check (reason in ('listed', 'state_owned')),
          set_by bigint not null references account,
          set_at timestamptz not null default now())
        """,
    ),
    db.step(
      "create_sign_off",
      """
        create table sign_off (
          id bigserial primary key,
          company_id bigint not null references company,
          signed_by bigint not null references account,
          signed_at timestamptz not null default now(),
          note text,
          report text not null);
        create index sign_off_by_company on sign_off (company_id, id)
        """,
    ),
    db_rules.on_update("sign_off_is_final", "sign_off", "false"),
    db_rules.on_delete("sign_off_is_kept", "sign_off", "false"),

    // The ids that each person has had, since a sign-off may name them by one.
    db.step(
      "create_former_id",
      """
        create table former_id (
          id bigint primary key,
          person_id bigint not null references person on delete cascade);
        create index former_id_by_person on former_id (person_id)
        """,
    ),

    // Two classes of a company have the same name if they have the same `name_key`, and the rules
    // `class_named_once` and `class_renamed_apart` refuse the second. The key ignores white space,
    // invisible characters, case, how accents were typed, and forms such as ﬁ for fi. The accents
    // themselves count. It's made in these steps:
    // 1. Take the letters apart from their accents, and drop the white space and the invisible
    //    characters, since one of those can stand between a letter and its accent.
    // 2. Normalize again, since that can have brought two accents together in the wrong order.
    // 3. Go through capitals to small letters, so that σ and ς are one, as are ß and ss. Normalize
    //    after each change of case, since it can leave an accent apart.
    // 4. Hash the result, since a normalized name can be too long for an index.
    //
    // It has to keep up with `is_invisible` and `search_key` in names.stet. To change it, add a
    // step that replaces the function and one that refills the keys, and move this comment there.
    db.step(
      "widen_class_name_key",
      """
        create or replace function set_class_name_key() returns trigger language plpgsql as $$
        declare
          spaces text := ' \\u00a0\\u1680\\u2000-\\u200a\\u2028\\u2029\\u202f\\u205f\\u3000';
          controls text := '\\u0001-\\u001f\\u007f-\\u009f';
          ignorables text := '\\u00ad\\u034f\\u061c\\u115f\\u1160\\u17b4\\u17b5\\u180b-\\u180f\\u200b-\\u200f'
            || '\\u202a-\\u202e\\u2060-\\u206f\\u3164\\ufe00-\\ufe0f\\ufeff\\uffa0\\ufff0-\\ufff8'
            || '\\U0001bca0-\\U0001bca3\\U0001d173-\\U0001d17a\\U000e0000-\\U000e0fff';
          unseen text := '[' || spaces || controls || ignorables || ']';
          seen text := normalize(regexp_replace(normalize(new.name, nfkd), unseen, '', 'g'), nfkd);
          folded text := normalize(replace(lower(normalize(upper(seen), nfkc)), 'ß', 'ss'), nfkc);
        begin
          new.name_key := sha256(convert_to(folded, 'UTF8'));
          return new;
        end $$
        """,
    ),

    // A name of printable ASCII keeps its key.
    db.step("refill_class_name_key", "update share_class set name = name where name ~ '[^ -~]'"),
  ]
}
