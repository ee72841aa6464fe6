// A month's charges as a spreadsheet. It has only what the runs' screens show, so any member may
// download it.
import csv
import time
import server/backend
import server/http { Request, SignedIn }
import server/sheets
import server/verbs { Verbs }
import ../share/bill { makerspace_name }
import ../share/clock
import ./account { name_of }
import ./billing { bill_for }
import ./state { Run, State, database }

pub fn add_download(edit router: backend.Router) {
  router.read(
    "GET /charges/:month",
    (_: SignedIn<Text>, request: Request, month: time.YearMonth) => {
      database.read(request, db => sheets.download("charges-{month}.csv", sheet_for(db, month)))
    },
  )
}

pub fn sheet_for(db: State, month: time.YearMonth) -> csv.Writer {
  var sheet = csv.Writer.for_people(',', [:general, :general, :general, :words, :words])
  sheet.write_row([
    "Date", "From", "Until", "Status", "Who", "Minutes", "Idling (NGN)", "Load (NGN)",
    "Total (NGN)",
  ])
  for (_, run) in db.runs_in(month) {
    bill = bill_for(db, run)
    for charge in bill.charges {
      sheet.write_row(
        cells(run, name_of(db, charge.member_id), charge.minutes, charge.idling, charge.load)
      )
    }

    sheet.write_row(
      cells(
        run, makerspace_name, bill.unclaimed_minutes, bill.makerspace_idling, bill.makerspace_load,
      )
    )
  }

  sheet
}

fn cells(run: Run, who: Str, minutes: Int, idling: Int, load: Int) -> List<Text> {
  [
    "{clock.date_at(run.span.start)}",
    clock.time_text(run.span.start),
    clock.time_text(run.span.end),
    if run.is_settled() { "Settled" } else { "Open" },
    who,
    "{minutes}",
    "{idling}",
    "{load}",
    "{idling + load}",
  ]
}
