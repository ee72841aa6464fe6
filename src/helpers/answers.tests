// What the server tells someone in a scene.
import server/scenarios { TestClient }
import ../../share/clock
import ../balances { Account }
import ../generator
import ../logbook
import ../reports { RunReport }
import ../timers

pub fn account_of(member: TestClient) -> Account {
  member.send(Server.balances.statement(none)).account
}

// Gives the latest first.
pub fn log_of(member: TestClient) -> List<Text> {
  member.send(Server.logbook.mine(none)).entries.map(entry => {
    "{entry.machine}, {entry.span.full_text()}, by {entry.logged_by else entry.member}"
  })
}

pub fn timers_seen_by(member: TestClient) -> List<Text> {
  member.send(Server.timers.going())
    .map(it => "{it.member}, {it.machine}, {clock.time_text(it.start)}")
}

pub fn waiting_seen_by(member: TestClient) -> List<Text> {
  member.send(Server.generator.waiting())
    .map(run => "{run.span.full_text()}, {run.marked_on_by} to {run.marked_off_by}")
}

pub fn report_of(member: TestClient, run_id: Str) -> RunReport {
  member.send(Server.reports.of_run(run_id))
}

pub fn runs_seen_by(member: TestClient) -> List<Text> {
  member.send(Server.reports.of_month(none)).runs.map(run => run.span.hours_text())
}
