// The tables.
import sql
import server/db
import server/db_rules
import server/idempotency_sql
import server/members_sql
import server/session_sql

pub const accounts: members_sql.Accounts = members_sql.Accounts {}

pub type Migrations {}

// At startup the server runs any of these that it hasn't run before. To change a table, add a step
// at the end, and never edit one that has run.
pub Migrations is db.Schema {
  steps = [
    db.app_id("d3c3e0f94c4ba82f"),
    members_sql.create_table,
    session_sql.create_table,
    idempotency_sql.create_table,
    db.step(
      "create_game",
      """
        create table game (
          id bigserial primary key,
          author_id text not null references st_member,
          title text not null,
          console text not null,
          unique (author_id, title, console))
        """,
    ),
    db.step(
      "create_release",
      """
        create table release (
          id bigserial primary key,
          game_id bigint not null references game,
          version text not null,
          released_on date not null,
          unique (game_id, version),
          unique (game_id, id))
        """,
    ),
    db.step(
      "create_category",
      """
        create table category (
          id bigserial primary key,
          game_id bigint not null references game,
          name text not null,
          unique (game_id, name),
          unique (game_id, id));
        create table rule (
          category_id bigint not null references category,
          starts_on date not null,
          release_ids bigint[] not null,
          description text,
          primary key (category_id, starts_on))
        """,
    ),
    db.step(
      "create_run",
      """
        create table run (
          id bigserial primary key,
          game_id bigint not null,
          category_id bigint not null,
          release_id bigint not null,
          player_id text not null references st_member,
          score bigint not null,
          played_on date not null,
          submitted_at timestamptz not null,
          status text not null check (status in ('pending', 'verified', 'disqualified')),
          foreign key (game_id, category_id) references category (game_id, id),
          foreign key (game_id, release_id) references release (game_id, id),
          unique (player_id, category_id, release_id, played_on, score),
          unique (category_id, id));
        create index run_by_player on run (player_id, status, id);
        create index run_by_status on run (status, id);
        create table proof (
          id bigserial primary key,
          run_id bigint not null references run,
          text text not null,
          added_at timestamptz not null);
        create index proof_by_run on proof (run_id, id)
        """,
    ),
    db.step(
      "create_verdict",
      """
        create table verdict (
          id bigserial primary key,
          run_id bigint not null references run,
          moderator_id text not null references st_member,
          status text not null check (status in ('verified', 'disqualified')),
          reason text,
          given_at timestamptz not null);
        create index verdict_by_run on verdict (run_id, id)
        """,
    ),
    db.step(
      "create_record",
      """
        create table record (
          category_id bigint not null,
          run_id bigint not null,
          primary key (category_id, run_id),
          foreign key (category_id, run_id) references run (category_id, id))
        """,
    ),
    db.step(
      "create_announcement",
      """
        create table announcement (
          id bigserial primary key,
          category_id bigint not null references category,
          announced_at timestamptz not null,
          cause text not null,
          run_id bigint,
          foreign key (category_id, run_id) references run (category_id, id));
        create index announcement_by_category on announcement (category_id, id)
        """,
    ),
    db_rules.on_update("announcement_is_final", "announcement", "false"),
    db_rules.on_delete("announcement_is_kept", "announcement", "false"),

    // The evidence is only ever added to, apart from a run's status or score, a release's date, and
    // the rules.
    db_rules.on_update("game_is_final", "game", "false"),
    db_rules.on_delete("game_is_kept", "game", "false"),
    db_rules.on_update("release_is_final", "release", "false"),
    db_rules.on_delete("release_is_kept", "release", "false"),
    db_rules.on_update("category_is_final", "category", "false"),
    db_rules.on_delete("category_is_kept", "category", "false"),
    db_rules.on_update(
      "run_changes_only_status",
      "run",
      """
        (new.id, new.game_id, new.category_id, new.release_id, new.player_id, new.score,
          new.played_on, new.submitted_at)
        = (old.id, old.game_id, old.category_id, old.release_id, old.player_id, old.score,
          old.played_on, old.submitted_at)
        """,
    ),
    db_rules.on_delete("run_is_kept", "run", "false"),
    db_rules.on_update("proof_is_final", "proof", "false"),
    db_rules.on_delete("proof_is_kept", "proof", "false"),
    db_rules.on_update("verdict_is_final", "verdict", "false"),
    db_rules.on_delete("verdict_is_kept", "verdict", "false"),

    // So a run begins as pending, and each change of its status leaves a verdict behind.
    db_rules.always(
      "status_is_last_verdict",
      "run",
      """
        status = coalesce(
          (select verdict.status from verdict where verdict.run_id = run.id
            order by verdict.id desc limit 1),
          'pending')
        """,
    ),
    db_rules.on_insert(
      "nobody_verifies_own_run",
      "verdict",
      """
        new.status <> 'verified'
        or new.moderator_id <> (select run.player_id from run where run.id = new.run_id)
        """,
    ),
    db.step("champions_follow_evidence", champions_follow_evidence),
    db.step(
      "create_revision",
      """
        create table revision (
          category_id bigint not null references category,
          number bigint not null,
          moderator_id text references st_member,
          made_at timestamptz not null,
          cause text not null,
          run_id bigint,
          reason text,
          rule_before jsonb,
          rule_after jsonb,
          gains json not null,
          player_ids text[] not null,
          last_announcement_id bigint references announcement,
          primary key (category_id, number),
          foreign key (category_id, run_id) references run (category_id, id))
        """,
    ),
    db.step(
      "create_snapshot",
      """
        create table snapshot (
          category_id bigint not null,
          month bigint not null,
          revision bigint not null,
          run_ids bigint[] not null,
          primary key (category_id, month, revision),
          foreign key (category_id, revision) references revision)
        """,
    ),
    db_rules.on_update("revision_is_final", "revision", "false"),
    db_rules.on_delete("revision_is_kept", "revision", "false"),
    db_rules.on_update("snapshot_is_final", "snapshot", "false"),
    db_rules.on_delete("snapshot_is_kept", "snapshot", "false"),

    // An older build would give verdicts that leave no revision, so it must not start.
    db.step("revisions_follow_records", revisions_follow_records).block_rollback(),

    // No score has been corrected yet, so each run still has the one that was announced. The rule
    // against editing an announcement is only off inside this step's transaction.
    db.step(
      "add_announcement_score",
      """
        alter table announcement add column score bigint;
        alter table announcement disable trigger user;
        update announcement set score = run.score from run where run.id = announcement.run_id;
        alter table announcement enable trigger user
        """,
    ).block_rollback(),
    db_rules.on_insert(
      "announcement_has_score",
      "announcement",
      "new.score is not distinct from (select run.score from run where run.id = new.run_id)",
    ),
    db.step(
      "add_revision_scores",
      """
        alter table revision add column score_before bigint, add column score_after bigint;
        create index correction_by_run on revision (category_id, run_id, number)
          where score_before is not null
        """,
    ),

    // Each change of a score leaves a revision behind, which has the old one.
    db_rules.on_update(
      "new_score_is_last_correction",
      "run",
      """
        new.score = old.score or (old.score, new.score) = (
          select score_before, score_after from revision
          where revision.category_id = new.category_id and revision.run_id = new.id
            and score_before is not null
          order by number desc limit 1)
        """,
    ),
    db_rules.on_insert(
      "nobody_corrects_own_run",
      "revision",
      """
        new.score_before is null
        or new.moderator_id <> (select run.player_id from run where run.id = new.run_id)
        """,
    ),
    db_rules.on_update(
      "run_changes_only_status_or_score",
      "run",
      """
        (new.id, new.game_id, new.category_id, new.release_id, new.player_id, new.played_on,
          new.submitted_at)
        = (old.id, old.game_id, old.category_id, old.release_id, old.player_id, old.played_on,
          old.submitted_at)
        """,
    ),
    db_rules.drop("run_changes_only_status"),

    // No verdict, correction or change of rules leaves a stale score announced. It can't be an
    // `always`, since an older build may have left one.
    db_rules.on_insert(
      "present_score_is_announced",
      "revision",
      """
        not exists (
          select 1 from announcement join run on run.id = announcement.run_id
          where announcement.score <> run.score and announcement.id = (
            select max(latest.id) from announcement latest where latest.category_id = new.category_id))
        """,
    ).block_rollback(),

    // No run is dated before its release. An `always` would read all of a release's runs each time.
    db.step("index_run_by_release", "create index run_by_release on run (release_id, played_on)"),
    db_rules.on_insert(
      "run_follows_release",
      "run",
      "new.played_on >= (select released_on from release where release.id = new.release_id)",
    ),
    db_rules.on_update(
      "release_precedes_runs",
      "release",
      "not exists (select 1 from run where run.release_id = new.id and run.played_on < new.released_on)",
    ),
    db_rules.on_update(
      "release_changes_only_date",
      "release",
      "(new.id, new.game_id, new.version) = (old.id, old.game_id, old.version)",
    ),
    db_rules.drop("release_is_final"),
  ]
}

// Catches a write that should have rebuilt the records or announced a champion, and didn't. Before
// a change to a judged run or to a rule is committed, this works out the records of the days that
// it's about, and compares them with the saved ones. A db_rules.always would read the whole
// category again, even for a pending run, and that doubles the time of a verdict.
const champions_follow_evidence: Sql = """
  create function check_champions(of_category bigint, first_day date, until date) returns void
  language plpgsql as $$
  declare
    accepted bigint[];
    to_beat bigint;
    saved bigint[];
    due bigint[];
    champion bigint;
  begin
    perform from category where id = of_category for no key update;

    -- One rule is in force on all of these days.
    select release_ids into accepted from rule
    where category_id = of_category and starts_on <= first_day order by starts_on desc limit 1;

    select max(score) filter (where played_on < first_day),
      array_agg(id order by id) filter (where played_on >= first_day and played_on < until),
      (array_agg(id order by played_on desc))[1]
    into to_beat, saved, champion
    from record join run on run.id = record.run_id where record.category_id = of_category;

    select array_agg(id order by id) into due
    from (
      select id, score, greatest(to_beat, max(score) over (
        order by played_on, score desc, id rows between unbounded preceding and 1 preceding)) as best
      from run
      where category_id = of_category and played_on >= first_day and played_on < until
        and status = 'verified' and release_id in (select unnest(accepted))) competing
    where best is null or score > best;

    -- With this code, the server logs the rule's name, as it does for db_rules.
    if saved is distinct from due then
      raise using errcode = '23R01', constraint = 'records_follow_evidence',
        message = 'the saved records do not follow the evidence';
    end if;

    if champion is distinct from
      (select run_id from announcement where category_id = of_category order by id desc limit 1)
    then
      raise using errcode = '23R01', constraint = 'champion_is_announced',
        message = 'the latest announcement does not name the champion';
    end if;
  end $$;

  create function check_after_run() returns trigger language plpgsql as $$
  begin
    perform check_champions(new.category_id, new.played_on, new.played_on + 1);
    return null;
  end $$;

  create function check_after_rule() returns trigger language plpgsql as $$
  begin
    perform check_champions(category_id, starts_on, coalesce(
      (select min(later.starts_on) from rule later
        where later.category_id = changed.category_id and later.starts_on > changed.starts_on),
      'infinity'))
    from (select old.category_id, old.starts_on union select new.category_id, new.starts_on) changed
    where category_id is not null;
    return null;
  end $$;

  -- An announcement changes no day's records, so it has none compared.
  create function check_after_announcement() returns trigger language plpgsql as $$
  begin
    perform check_champions(new.category_id, null, null);
    return null;
  end $$;

  create constraint trigger champions_follow_run after insert or update on run
  deferrable initially deferred for each row when (new.status <> 'pending')
  execute function check_after_run();

  create constraint trigger champions_follow_rule after insert or update or delete on rule
  deferrable initially deferred for each row execute function check_after_rule();

  create constraint trigger champion_is_announced after insert on announcement
  deferrable initially deferred for each row execute function check_after_announcement()
  """

// Catches a verdict or a change of rules that moves the records and adds no revision, as one from
// an older build that's still running would.
const revisions_follow_records: Sql = """
  create function check_last_revision() returns trigger language plpgsql as $$
  declare
    of_category bigint := coalesce(new.category_id, old.category_id);
  begin
    if array(select run_id from record where category_id = of_category order by 1) <> array(
      select unnest((
        select run_ids from snapshot where category_id = of_category and month = wanted
        order by revision desc limit 1))
      from generate_series(
        (select min(month) from snapshot where category_id = of_category),
        (select max(month) from snapshot where category_id = of_category)) wanted
      order by 1)
    then
      raise using errcode = '23R01', constraint = 'revisions_follow_records',
        message = 'the last revision does not have the saved records';
    end if;

    return null;
  end $$;

  -- Triggers run in order of name, so check_champions has locked the category by then.
  create constraint trigger revisions_follow_run after insert or update on run
  deferrable initially deferred for each row when (new.status <> 'pending')
  execute function check_last_revision();

  create constraint trigger revisions_follow_rule after insert or update or delete on rule
  deferrable initially deferred for each row execute function check_last_revision()
  """
