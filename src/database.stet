// The tables, and the rules that the database itself keeps. The steps below are a history, and
// some undo others. Apart from keys and the checks beside each column, it keeps these today:
// - firing_matches_its_live_calibrations: a firing's use is what its calibrations give.
// - fires_once_at_a_time: a thruster's firings don't overlap.
// - ends_after_its_duration: a firing's end matches its duration.
// - one_allowance_at_a_time: a thruster's allowances don't overlap.
// - admin_has_no_stored_token: only ADMIN_TOKEN signs in the first manager.
import server/db
import server/db_rules
import server/idempotency_sql

pub type Migrations {}

// At startup the server runs any of these that it hasn't run before. To change a table, add a step
// at the end, and never edit one that has run.
pub Migrations is db.Schema {
  steps = [
    // Another app has another id, so neither starts on the other's database.
    db.app_id("4ecccdd7bb68d6d0"),
    idempotency_sql.create_table,
    db.step(
      "create_account",
      """
        create table account (
          id bigserial primary key,
          name text not null,
          role text not null,
          token_hash bytea unique);
        insert into account (name, role) values ('admin', 'manager')
        """,
    ),
    db.step(
      "create_craft",
      """
        create table craft (
          id bigint primary key default 1 check (id = 1),
          dry_mass_mg bigint not null check (dry_mass_mg > 0),
          loaded_mg bigint not null,
          loaded_uncertainty_mg bigint not null check (loaded_uncertainty_mg between 0 and loaded_mg),
          reserve_mg bigint not null check (reserve_mg >= 0))
        """,
    ),
    db.step(
      "create_thruster",
      "create table thruster (id bigserial primary key, name text not null unique)",
    ),
    db.step(
      "create_calibration",
      """
        create table calibration (
          id bigserial primary key,
          thruster_id bigint not null references thruster,
          effective_from timestamptz not null,
          flow_ug_per_s bigint not null,
          flow_uncertainty_ug_per_s bigint not null,
          exhaust_m_per_s bigint not null,
          exhaust_uncertainty_m_per_s bigint not null,
          entered_by bigint not null references account,
          check (flow_ug_per_s > 0 and flow_uncertainty_ug_per_s between 0 and flow_ug_per_s),
          check (exhaust_uncertainty_m_per_s between 0 and exhaust_m_per_s - 1));
        create index calibration_in_force on calibration (thruster_id, effective_from, id)
        """,
    ),
    db.step(
      "create_firing",
      """
        create table firing (
          id bigserial primary key,
          thruster_id bigint not null references thruster,
          started_at timestamptz not null,
          ended_at timestamptz not null check (ended_at > started_at),
          duration_ms bigint not null,
          calibration_id bigint not null references calibration,
          low_mg bigint not null check (low_mg >= 0),
          best_mg bigint not null,
          high_mg bigint not null check (best_mg between low_mg and high_mg),
          entered_by bigint not null references account,
          voided_by bigint references account,
          -- The id is made a range because comparing it with = would need an extension.
          constraint fires_once_at_a_time exclude using gist (
            int8range(thruster_id, thruster_id, '[]') with &&,
            tstzrange(started_at, ended_at) with &&) where (voided_by is null));
        create index firing_by_start on firing (started_at, id);
        create index firing_by_thruster on firing (thruster_id, started_at, id)
        """,
    ),
    db.step(
      "create_estimate",
      """
        create table estimate (
          id bigserial primary key,
          measured_at timestamptz not null,
          amount_mg bigint not null check (amount_mg >= 0),
          uncertainty_mg bigint not null check (uncertainty_mg >= 0),
          method text not null,
          entered_by bigint not null references account,
          voided_by bigint references account);
        create index estimate_by_time on estimate (measured_at, id);
        create index firing_by_end on firing (ended_at)
        """,
    ),
    db.step(
      "create_maneuver",
      """
        create table maneuver (
          id bigserial primary key,
          name text not null,
          kind text not null check (kind in ('required', 'optional')),
          decision text not null check (decision in ('proposed', 'approved', 'canceled')),
          priority bigint check (priority >= 1),
          thruster_id bigint not null references thruster,
          planned_at timestamptz not null,
          delta_v_mm_per_s bigint not null check (delta_v_mm_per_s > 0),
          proposed_by bigint not null references account,
          check (kind = 'optional' or decision <> 'proposed'));
        create index maneuver_by_time on maneuver (planned_at, id);
        alter table firing add maneuver_id bigint references maneuver;
        create index firing_by_maneuver on firing (maneuver_id) where maneuver_id is not null
        """,
    ),
    db.step(
      "create_impact",
      """
        create table impact (
          calibration_id bigint primary key references calibration,
          put_at_risk bigint[] not null,
          margin_before_mg bigint not null,
          margin_after_mg bigint not null)
        """,
    ),
    // A firing is charged by its duration, but its end decides what it overlaps.
    db.step(
      "check_firing_duration",
      """
        alter table firing add constraint ends_after_its_duration
          check (ended_at - started_at = duration_ms * interval '1 millisecond')
        """,
    ),
    // Dropped below. It charged all of a firing at the calibration in force when it began.
    db_rules.always(
      "firing_matches_its_calibration",
      "firing",
      """
        voided_by is not null or (
          select calibration.id = firing.calibration_id
            and firing.best_mg * 1000000 - flow_ug_per_s * firing.duration_ms
              between -499999 and 500000
            and (flow_ug_per_s - flow_uncertainty_ug_per_s) * firing.duration_ms
              - firing.low_mg * 1000000 between 0 and 999999
            and (flow_ug_per_s + flow_uncertainty_ug_per_s) * firing.duration_ms
              - firing.high_mg * 1000000 between -999999 and 0
          from calibration
          where calibration.thruster_id = firing.thruster_id and effective_from <= firing.started_at
          order by effective_from desc, calibration.id desc limit 1)
        """,
    ),
    // Only ADMIN_TOKEN signs in the first manager, so changing it takes that account back.
    db.step(
      "admin_has_no_stored_token",
      """
        update account set token_hash = null where id = 1;
        alter table account add constraint admin_has_no_stored_token
          check (id <> 1 or token_hash is null)
        """,
    ),
    // From here on, each part of a firing is charged at its own calibration. An older build would
    // charge all of it at the first.
    db_rules.drop("firing_matches_its_calibration").block_rollback(),
    db.step(
      "charge_each_part_of_a_firing",
      """
        update firing set (low_mg, best_mg, high_mg) = (
          select
            div(sum((flow_ug_per_s - flow_uncertainty_ug_per_s) * seconds), 1000),
            div(sum(flow_ug_per_s * seconds) + 500, 1000),
            ceil(sum((flow_ug_per_s + flow_uncertainty_ug_per_s) * seconds) * 0.001)
          from (
            select flow_ug_per_s, flow_uncertainty_ug_per_s, extract(epoch from
              lead(effective_from, 1, firing.ended_at) over (order by effective_from, id)
                - greatest(effective_from, firing.started_at)) as seconds
            from calibration
            where thruster_id = firing.thruster_id and effective_from < firing.ended_at
              and (effective_from, id) >= (
                (select effective_from from calibration where id = firing.calibration_id),
                firing.calibration_id)) as part)
        where voided_by is null and ended_at > (
          select min(effective_from) from calibration
          where thruster_id = firing.thruster_id and effective_from > firing.started_at)
        """,
    ),
    // Dropped below. It was today's rule, from before a calibration could be voided.
    db_rules.always(
      "firing_matches_its_calibrations",
      "firing",
      """
        voided_by is not null or (
          select opening.id = firing.calibration_id and (
            select firing.best_mg * 1000 - sum(part.flow * part.seconds) between -499.999999 and 500
              and sum((part.flow - part.uncertainty) * part.seconds) - firing.low_mg * 1000
                between 0 and 999.999999
              and sum((part.flow + part.uncertainty) * part.seconds) - firing.high_mg * 1000
                between -999.999999 and 0
            from (
              select flow_ug_per_s as flow, flow_uncertainty_ug_per_s as uncertainty,
                extract(epoch from
                  lead(effective_from, 1, firing.ended_at) over (order by effective_from, id)
                    - greatest(effective_from, firing.started_at)) as seconds
              from calibration
              where calibration.thruster_id = firing.thruster_id
                and (effective_from, id) >= (opening.effective_from, opening.id)
                and effective_from < firing.ended_at) as part)
          from calibration as opening
          where opening.thruster_id = firing.thruster_id
            and opening.effective_from <= firing.started_at
          order by opening.effective_from desc, opening.id desc limit 1)
        """,
    ),
    // An older build would approve maneuvers with the propellant that these set aside.
    db.step(
      "create_allowance",
      """
        create table allowance (
          id bigserial primary key,
          name text not null,
          thruster_id bigint not null references thruster,
          starts_at timestamptz not null,
          ends_at timestamptz not null check (ends_at > starts_at),
          logged_until timestamptz not null check (logged_until between starts_at and ends_at),
          rate_mg_per_day bigint not null check (rate_mg_per_day > 0),
          uncertainty_mg_per_day bigint not null
            check (uncertainty_mg_per_day between 0 and rate_mg_per_day),
          entered_by bigint not null references account,
          voided_by bigint references account,
          constraint one_allowance_at_a_time exclude using gist (
            int8range(thruster_id, thruster_id, '[]') with &&,
            tstzrange(starts_at, ends_at) with &&) where (voided_by is null))
        """,
    ).block_rollback(),
    db.step(
      "create_allowance_impact",
      """
        create table allowance_impact (
          allowance_id bigint primary key references allowance,
          put_at_risk bigint[] not null,
          margin_before_mg bigint not null,
          margin_after_mg bigint not null)
        """,
    ),
    // An older build would go on using a calibration that's been voided.
    db.step("void_calibration", "alter table calibration add voided_by bigint references account")
      .block_rollback(),
    db_rules.drop("firing_matches_its_calibrations"),
    // Today's rule for a firing's use, which leaves out voided firings and voided calibrations. A
    // firing names the calibration in force when it began. Each part of it is charged at the one in
    // force during that part. Its use is the nearest milligram to the sum of the parts, and its
    // bounds are the closest that hold. The differences are in micrograms, and are exact.
    db_rules.always(
      "firing_matches_its_live_calibrations",
      "firing",
      """
        voided_by is not null or (
          select opening.id = firing.calibration_id and (
            select firing.best_mg * 1000 - sum(part.flow * part.seconds) between -499.999999 and 500
              and sum((part.flow - part.uncertainty) * part.seconds) - firing.low_mg * 1000
                between 0 and 999.999999
              and sum((part.flow + part.uncertainty) * part.seconds) - firing.high_mg * 1000
                between -999.999999 and 0
            from (
              select flow_ug_per_s as flow, flow_uncertainty_ug_per_s as uncertainty,
                extract(epoch from
                  lead(effective_from, 1, firing.ended_at) over (order by effective_from, id)
                    - greatest(effective_from, firing.started_at)) as seconds
              from calibration
              where calibration.thruster_id = firing.thruster_id and calibration.voided_by is null
                and (effective_from, id) >= (opening.effective_from, opening.id)
                and effective_from < firing.ended_at) as part)
          from calibration as opening
          where opening.thruster_id = firing.thruster_id and opening.voided_by is null
            and opening.effective_from <= firing.started_at
          order by opening.effective_from desc, opening.id desc limit 1)
        """,
    ),
  ]
}
