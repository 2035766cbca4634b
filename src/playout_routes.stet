// The route that sends a day's playout list.
import time { Date }
import server/http { Request, Response, SignedIn }
import server/sheets
import server/verbs { Verbs }
import ./playout
import ./state { database }
import ./views

pub fn add_routes(edit router: http.Router<Text>) {
  router.read("GET /days/:date/playout.csv", download)
}

fn download(_: SignedIn<Text>, request: Request, date: Date) -> Response {
  claim if succeeds { sheets.download returned result }
  claim before sheets.download(_, sheet) {
    any views.of_day(_, _) returned day {
      day.date == date and playout.holds(sheet, playout.table_of(day.breaks))
    }
  }

  database.read(request, state => {
    sheets.download("playout-{date}.csv", playout.sheet_of(views.of_day(state, date)))
  })
}
