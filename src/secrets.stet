// Proves that what anyone but a course's teacher is told doesn't depend on its keys or grades.
// Nothing calls this code. secrets.tests tries the same on the real routes.
import error
import multipart
import server/attachments
import server/http { SignedIn }
import server/members { Members }
import server/private_rows
import ./access
import ./batches
import ./exam { Exam }
import ./exam_form
import ./state { State }

type Answer<T> = replied(T) | refused(error.Error)

fn answer<T>(make_reply: fn() -> T fails error.Error) -> Answer<T> {
  :replied(make_reply() catch refusal { return :refused(refusal) })
}

// A teacher's routes begin with this check. It refuses everyone else, in words that don't depend on
// any exam or sheet.
pub fn a_refusal_says_nothing(a: State, b: State, user_id: Str, course: Str) -> ProofOnly<Bool>
    fails nothing {
  proved require identical(a.courses, b.courses)
  claim result

  if a.courses.get(course)?.teacher == user_id { return proof_only(true) }
  first = answer(() => { _ = access.teacher(a, user_id, course) })
  second = answer(() => { _ = access.teacher(b, user_id, course) })
  proof_only(first is :refused(_) and identical(first, second))
}

// Nor does an uploader's check say anything of them, to someone whom it refuses.
pub fn an_upload_is_refused_alike(
  a: State,
  b: State,
  everyone: Members,
  caller: SignedIn<Text>,
  course: Str,
) -> ProofOnly<Bool> fails nothing {
  proved require identical(a.courses, b.courses)
  claim result

  first = answer(() => { _ = access.uploader(a, everyone, caller, course) })
  second = answer(() => { _ = access.uploader(b, everyone, caller, course) })
  proof_only(identical(first, second))
}

// Whether two exams differ only in their bonuses and their versions, which have the keys.
spec fn look_alike(a: Exam, b: Exam) -> Bool {
  a.name == b.name
    and a.options == b.options
    and a.question_count == b.question_count
    and a.maximum == b.maximum
}

pub proof fn a_summary_hides_the_keys(id: Str, a: Exam, b: Exam) {
  require look_alike(a, b)
  claim exam_form.summary(id, a) == exam_form.summary(id, b)
}

// Whether the two states have sheets under the same ids, whose files had the same problems or none.
// Their students, marks, versions and grades may all differ.
spec fn have_same_files(a: State, b: State) -> Bool {
  every key: (Text, Text, Text) {
    (a.sheets.row(key) is none) == (b.sheets.row(key) is none)
      and batches.saved_problem(a, key) == batches.saved_problem(b, key)
  }
}

spec fn holds(state: State, course: Str, exam_id: Str, exam: Exam) -> Bool {
  state.exams.row((course, exam_id)) is some(stored)
    and stored.read(private_rows.read_as(course)) == exam
}

// This checks an uploader, and assesses and saves their files, as `batches.submit` does. It does so
// in two states, whose exams have other keys and whose sheets have other grades. In each, the keys
// may be corrected between the assessing and the saving. Anyone but the course's teacher gets the
// same receipts from both, or the same refusal.
pub fn a_receipt_hides_keys_and_grades(
  edit a: State,
  edit b: State,
  earlier_a: Exam,
  earlier_b: Exam,
  exam_a: Exam,
  exam_b: Exam,
  everyone: Members,
  caller: SignedIn<Text>,
  course: Str,
  exam_id: Str,
  files: [multipart.UploadedFile],
  stored: [attachments.File],
  now: Moment,
) -> ProofOnly<Bool> {
  proved require identical(a.courses, b.courses), not a.is_teacher(caller.id, course)
  proved require look_alike(exam_a, exam_b), have_same_files(a, b), stored.size == files.size
  proved require exam_a.has_layout_of(earlier_a), exam_b.has_layout_of(earlier_b)
  proved require holds(a, course, exam_id, exam_a), holds(b, course, exam_id, exam_b)
  claim succeeds and result

  // `an_upload_is_refused_alike` covers those who are refused.
  in_a = access.uploader(a, everyone, caller, course) catch _ { return proof_only(true) }
  in_b = access.uploader(b, everyone, caller, course)
  batch_a = batches.assess_all(exam_id, earlier_a, files).regraded(exam_id, exam_a)
  batch_b = batches.assess_all(exam_id, earlier_b, files).regraded(exam_id, exam_b)
  prove every i in 0..files.size { batch_a.uploads[i].id == batch_b.uploads[i].id }
  prove every i in 0..files.size {
    batches.is_in_doubt(a, course, batch_a, i) == batches.is_in_doubt(b, course, batch_b, i)
  }

  first = batches.save(edit a, in_a, batch_a, stored, now) catch refusal {
    _ = batches.save(edit b, in_b, batch_b, stored, now) catch other {
      return proof_only(identical(refusal, other))
    }

    return proof_only(false)
  }

  second = batches.save(edit b, in_b, batch_b, stored, now)
  prove every i in 0..files.size { first.sheets[i].is_repeat == second.sheets[i].is_repeat }
  prove every i in 0..files.size {
    if not first.sheets[i].is_repeat { first.sheets[i].problem == second.sheets[i].problem }
  }

  prove every i in 0..files.size { first.sheets[i].problem == second.sheets[i].problem }

  spec agree = first.sheets.size == second.sheets.size
    and every i, receipt in first.sheets { receipt == second.sheets[i] }

  proof_only(first.exam_id == second.exam_id and agree)
}
