// The tables.
import server/db
import server/db_rules
import server/idempotency_sql
import server/members_sql
import server/session_sql

pub const accounts: members_sql.Accounts = members_sql.Accounts {}

pub type Migrations {}

// At startup the server runs any of these that it hasn't run before. To change a table, add a step
// at the end, and never edit one that has run.
pub Migrations is db.Schema {
  steps = [
    db.app_id("d3c3e0f94c4ba82f"),
    members_sql.create_table,
    session_sql.create_table,
    idempotency_sql.create_table,
    db.step(
      "create_game",
      """
        create table game (
          id bigserial primary key,
          author_id text not null references st_member,
          title text not null,
          console text not null,
          unique (author_id, title, console))
        """,
    ),
    db.step(
      "create_release",
      """
        create table release (
          id bigserial primary key,
          game_id bigint not null references game,
          version text not null,
          released_on date not null,
          unique (game_id, version),
          unique (game_id, id))
        """,
    ),
    db.step(
      "create_category",
      """
        create table category (
          id bigserial primary key,
          game_id bigint not null references game,
          name text not null,
          unique (game_id, name),
          unique (game_id, id));
        create table rule (
          category_id bigint not null references category,
          starts_on date not null,
          release_ids bigint[] not null,
          description text,
          primary key (category_id, starts_on))
        """,
    ),
    db.step(
      "create_run",
      """
        create table run (
          id bigserial primary key,
          game_id bigint not null,
          category_id bigint not null,
          release_id bigint not null,
          player_id text not null references st_member,
          score bigint not null,
          played_on date not null,
          submitted_at timestamptz not null,
          status text not null check (status in ('pending', 'verified', 'disqualified')),
          foreign key (game_id, category_id) references category (game_id, id),
          foreign key (game_id, release_id) references release (game_id, id),
          unique (player_id, category_id, release_id, played_on, score),
          unique (category_id, id));
        create index run_by_player on run (player_id, status, id);
        create index run_by_status on run (status, id);
        create table proof (
          id bigserial primary key,
          run_id bigint not null references run,
          text text not null,
          added_at timestamptz not null);
        create index proof_by_run on proof (run_id, id)
        """,
    ),
    db.step(
      "create_verdict",
      """
        create table verdict (
          id bigserial primary key,
          run_id bigint not null references run,
          moderator_id text not null references st_member,
          status text not null check (status in ('verified', 'disqualified')),
          reason text,
          given_at timestamptz not null);
        create index verdict_by_run on verdict (run_id, id)
        """,
    ),
    db.step(
      "create_record",
      """
        create table record (
          category_id bigint not null,
          run_id bigint not null,
          primary key (category_id, run_id),
          foreign key (category_id, run_id) references run (category_id, id))
        """,
    ),
    db.step(
      "create_announcement",
      """
        create table announcement (
          id bigserial primary key,
          category_id bigint not null references category,
          announced_at timestamptz not null,
          cause text not null,
          run_id bigint,
          foreign key (category_id, run_id) references run (category_id, id));
        create index announcement_by_category on announcement (category_id, id)
        """,
    ),
    db_rules.on_update("announcement_is_final", "announcement", "false"),
    db_rules.on_delete("announcement_is_kept", "announcement", "false"),
  ]
}
