// An object's weighings as a spreadsheet, for its treatment report.
import csv
import error
import server/backend { User }
import server/http { Request }
import server/sheets
import server/verbs { Verbs }
import ./access
import ./records { WeighingLine }
import ./state { database }

pub fn add(edit router: backend.Router) {
  router.read("GET /downloads/weighings/:id", (user: User, request: Request, id: Str) => {
    database.read(request, db => {
      object = access.object(db, user, id) catch _ { fail error.not_found() }
      lines = records.weighing_lines(db, user, object)
      sheets.download("{object.label.number} weighings.csv", sheet_of(lines))
    })
  })
}

fn sheet_of(lines: [WeighingLine]) -> csv.Writer {
  var sheet = csv.Writer.for_people(',')
  sheet.write_row(["Date", "Time in Japan", "Strength (%)", "Weight (g)", "By", "Correction"])
  for line in lines {
    sheet.write_row([
      "{line.day}",
      "{line.time_of_day.hour.zero_pad(2)}:{line.time_of_day.minute.zero_pad(2)}",
      "{line.strength}",
      "{line.grams}",
      line.author,
      line.strike else "",
    ])
  }

  sheet
}
