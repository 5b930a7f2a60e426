import server/scenarios
import ./helpers { add_sheet, red_six, sheet, with_ten_point_quiz }

with scenarios

test "a correction, a settling or a deletion that has a query is refused" {
  with_ten_point_quiz((ann, course, quiz) => {
    al = "{quiz}/sheets/{add_sheet(ann, course, sheet("al", red_six))}"
    for query in ["preview=true", "preview=false", "dry_run=1"] {
      corrected = ann.put("{quiz}/keys?{query}", `{"bonus":1.5}`)
      expect corrected.status() == 400
      expect corrected.text_at("message").contains("preview goes in the body")
      expect ann.put("{al}/version?{query}", `{"version":"blue"}`).status() == 400
      expect ann.delete("{al}?{query}").status() == 400
      expect ann.delete("{quiz}?{query}").status() == 400
    }

    previewed = ann.put("{quiz}/keys", `{"bonus":1.5,"preview":true}`)
    expect previewed.json_at("changes.0.after.total") == "7.50"
    expect ann.get("{quiz}/grades.csv").body.contains("al,graded,red,6.00,")
    expect not ann.get(quiz).contains("bonus")
    expect ann.get("{quiz}/sheets?limit=1").int_at("sheets.size") == 1
  })
}
