// Starts the built server on data that was saved before some stored types and a table were renamed.
// before-tidying/ is that release's DATA folder, and before-tidying-report.json is its report.
// Ann's palette is text #808080 and note #888888, which are both fixed, so nothing fits. Three
// deutans and three protans need 16. The first two deutans have rejected #6f6f6f and #989898, and
// the first two protans #6a6a6a and #9e9e9e, with 9 right each.
import web
import ./api { PairReport, Vision }
import ./steps { finish, kill, log_in, report, report_text, start_check, start_on }

const old_files = embed "before-tidying/"
const old_report: [u8] = embed "before-tidying-report.json"

const theme = "066494366541d8affeada0ce4b03c8fa"

// Checks that nothing fits, and that just these groups lack evidence. Returns the palette's pair.
fn check_blocked(designer: web.Client, lacking: [Vision]) -> PairReport {
  found = report(designer, theme)
  if found.palette?.status != "no_fit" { panic("the palette isn't blocked") }
  if found.lacking_evidence != lacking { panic("the wrong groups lack evidence") }
  found.pairs[0]
}

fn main() {
  server = start_on(old_files)
  (ann, deutan, protan) = (log_in("ann"), log_in("deutan-c"), log_in("protan-r"))
  if report_text(ann, theme).bytes != old_report { panic("the report changed") }

  refusal =
    deutan.send("/sessions", web.Request { method: "POST", body: :json(`{"vision":"deutan"}`) })
  if not (refusal is :response(reply)
      and reply.status == 409
      and reply.body.contains("nothing_to_judge")) {
    panic("a deutan wasn't turned away")
  }

  _ = finish(protan, start_check(protan, :protan, "#6a6a6a", "#9e9e9e"))
  _ = check_blocked(ann, [:typical, :deutan, :tritan, :monochrome])

  _ = finish(deutan, start_check(deutan, :deutan, "#6f6f6f", "#989898"))
  pair = check_blocked(ann, [:typical, :tritan, :monochrome])
  if pair.groups.any(group => group.rejected is not none) { panic("a rejection wasn't undone") }

  kill(server)
}
