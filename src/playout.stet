// The day as a CSV playout list. Every requested spot has a row, so that a break that couldn't be
// packed shows up in the list, but only a spot that airs has a start and a length.
import csv
import time { Date }
import server/http { Request, Response, SignedIn }
import server/sheets
import server/verbs { Verbs }
import ./state { database }
import ./views { BreakView }

pub fn add_routes(edit router: http.Router<Text>) {
  router.read("GET /days/:date/playout.csv", download)
}

fn download(_: SignedIn<Text>, request: Request, date: Date) -> Response {
  database.read(request, state => {
    // Playout needs each cell exactly as it is, and no id can be a spreadsheet's formula.
    var sheet = csv.Writer.for_programs(',')
    sheet.write_row(["break", "spot", "status", "start", "frames", "problem"])
    for view in views.of_day(state, date).breaks { write_break(edit sheet, view) }
    sheets.download("playout-{date}.csv", sheet)
  })
}

fn write_break(edit sheet: csv.Writer, view: BreakView) {
  match view.status {
    :packed => {
      for placed in view.placed {
        sheet.write_row([view.id, placed.spot, "placed", "{placed.start}", "{placed.frames}", ""])
      }

      for spot in view.not_fitting { sheet.write_row([view.id, spot, "not_fitting", "", "", ""]) }
    }
    :pending | :failed => for spot in view.spots {
      failure = view.failures.first_where(failure => failure.spot == spot)
      problem = failure?.problem.name else ""
      sheet.write_row([view.id, spot, view.status.name, "", "", problem])
    }
  }
}
