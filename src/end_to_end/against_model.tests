// On generated studies, the commands print what the slow model says that they should.
import server/scenarios { CommandResult, run_command }
import ../model
import ../samples { Study, random_pricing, random_study, study_with_low_roads }
import ./output { single_spaced, table_rows }
import ./studies { prepare_schedule, raising_options, report_command, site_options, with_study }

fn check_report(study: Study, run: CommandResult) {
  expect run.stderr == model.road_warning(study, [study.proposed])
  expect run.stdout.cut_text("\n\n").0 == model.summary(study).join("\n")
  expect table_rows(run, "Storage by level") == model.storage_rows(study)
  expect table_rows(run, "Hollows, in the order they join") == model.hollow_rows(study)
  if model.stored(study.site, study.proposed) is none {
    expect run.exit_code == 1 and not run.stdout.contains("Area of each plot")
  } else {
    expect run.exit_code == 0
    expect table_rows(run, "Area of each plot") == model.plot_rows(study)
    expect table_rows(run, "Dry land newly cut off from access") == model.piece_rows(study)
  }
}

fn check_map(study: Study, run: CommandResult) {
  expect run.stderr == model.road_warning(study, [study.proposed])
  expect run.exit_code == if model.stored(study.site, study.proposed) is none { 1 } else { 0 }
  expect run.stdout.cut_text("\n\n").0 == model.map_rows(study).join("\n")
}

test "all that the three commands print is the model's" (seed: u32) with scenarios {
  study = random_study(seed, has_gaps: each(false, true))
  site = study.site
  with_study(study, () => {
    check_report(study, run_command(report_command(study)))
    check_map(study, run_command("map heights {site_options(site)} {raising_options(study)}"))
    joins = run_command("joins heights {site_options(site)}")
    expect joins.stdout.lines().map(line => single_spaced(line)) == model.join_rows(site)
  })
}

test "each command flags the levels that escape" (seed: u32) with scenarios {
  study = random_study(seed, has_gaps: each(false, true))
  site = study.site
  notice = model.escape_notice(site)
  with_study(study, () => {
    options = "{site_options(site)} {raising_options(study)}"
    report = run_command("report heights plots {options}")
    joins = run_command("joins heights {site_options(site)}")
    for printed in [report.stdout, joins.stderr] {
      expect printed.lines().first_where(line => line.contains("water escapes")) == notice
    }

    expect run_command("map heights {options}").stdout.contains("Water escapes at level")
      == (model.stored(site, study.proposed) is none)
  })
}

test "a schedule's tables and warnings are the model's" (seed: u32) with scenarios {
  study = random_study(seed, has_gaps: each(false, true))
  pricing = random_pricing(seed, study, has_fencing: each(false, true))
  escapes = pricing.levels.any(level => model.stored(study.site, level) is none)
  with_study(study, () => {
    command = prepare_schedule(study, pricing)
    for by in ["plot", "owner", "level"] {
      run = run_command("{command} --by {by}")
      expect run.exit_code == if escapes { 1 } else { 0 }
      expect run.stderr
        == model.register_warning(study, pricing) + model.road_warning(study, pricing.levels)
      expect run.stdout.lines()[1..].map(line => Text(line))
        == pricing.levels.sorted().flat_map(level => {
          rows = model.schedule_rows(Study { ..study, proposed: level }, pricing, by)
          rows.map(row => "{level},{row}")
        })
    }
  })
}

test "each command warns exactly when a level that's held floods every road" (seed: u32)
    with scenarios {
  study = study_with_low_roads(seed)
  pricing = random_pricing(seed, study)
  with_study(study, () => {
    expect run_command(prepare_schedule(study, pricing)).stderr
      == model.register_warning(study, pricing) + model.road_warning(study, pricing.levels)
    for command in ["report heights plots", "map heights"] {
      expect run_command("{command} {site_options(study.site)} {raising_options(study)}").stderr
        == model.road_warning(study, [study.proposed])
    }
  })
}
