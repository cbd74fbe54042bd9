// Getting each digest out once, whatever fails.
import tasks
import server/scenarios { read_file, run_command, set_peer, write_file }
import ../main { with_tool }
import ./helpers { command, distinct_mails, first_week, header, inbox, wardens }

test "what a relay that's down didn't get goes with the next run, whatever its files"
    with scenarios {
  with_tool(() => {
    set_peer("smtp", :down)
    failed = run_command("{command} --week 2027-02-15 log.csv")
    expect failed.exit_code == 1 and failed.stderr.contains("can't use the mail relay")

    set_peer("smtp", :ok)
    write_file("dry.csv", header)
    expect run_command("{command} dry.csv").exit_code == 0
    expect inbox("bo") == ["2027-02-15: 1 wet episode", "2027-02-22: no wet episodes"]
  })
}

fn is_marked_reported() -> Bool {
  read_file("state/ledger.json") is some(saved)
    and saved.contains(`"reported_weeks":["2027-02-15"]`)
}

test "whatever fails, a week isn't marked early, and the next run gets each digest out"
    with scenarios {
  with_tool(() => {
    _ = simulate(() => run_command(first_week))
    if is_marked_reported() { expect wardens.all(name => not inbox(name).is_empty()) }

    expect run_command(first_week).exit_code == 0
    expect is_marked_reported()
    expect distinct_mails("ann") == ["Harbour House, week of 2027-02-15: 1 wet episode"]
    expect distinct_mails("bo") == distinct_mails("ann")
    expect distinct_mails("cy") == ["Harbour House, week of 2027-02-15: no wet episodes"]
  })
}

test "a mail that the relay never confirms leaves its week unreported" with scenarios {
  with_tool(() => {
    set_peer("smtp", each(:drop, :stall, :status(451), :status(550)))
    expect run_command(first_week).exit_code == 1
    expect not is_marked_reported()

    set_peer("smtp", :ok)
    expect run_command(first_week).exit_code == 0
    expect wardens.all(name => distinct_mails(name).size == 1)
  })
}

test "runs at the same time send each digest once" with scenarios {
  with_tool(() => {
    results = simulate(only: [], () => tasks.map_index(3, _ => run_command(first_week)))
    expect results.all(result => result.exit_code == 0)
    expect wardens.all(name => inbox(name).size == 1)
  })
}

test "whatever fails as an episode spreads, each warden has it in just one message" with scenarios {
  with_tool(() => {
    expect run_command("{command} --week 2027-02-15 before.csv").exit_code == 0
    _ = simulate(() => run_command("{command} after.csv"))

    write_file(
      "hall.csv",
      "{header}2027-02-22T06:06:00Z,2-hall,p4,probe_trip\n2027-02-22T06:07:00Z,1-lobby,p5,probe_trip\n",
    )
    expect run_command("{command} after.csv hall.csv").exit_code == 0
    expect distinct_mails("ann").filter(subject => subject.ends_with("1 wet episode"))
      == ["Harbour House, week of 2027-02-15 (addition): 1 wet episode"]
    expect distinct_mails("bo").filter(subject => subject.ends_with("1 wet episode"))
      == ["Harbour House, week of 2027-02-15: 1 wet episode"]
  })
}
