// An exam as it's sent and shown in JSON, and the checks that turn one into an Exam.
import error
import json { Json }
import ./bubbles { OptionCount }
import ./exam { Bonus, Exam, Name, Version, max_questions, max_versions }
import ./question { Answer, Points, Question, QuestionPoints, max_other_answers }

pub type OtherAnswerForms = List<Text>
  where it.size <= max_other_answers, "must have at most 3 answers"

// An answer is the letters of its options, such as "B" or "AC". `also` and `dropped` are optional
// so that they're only shown where they're in use.
pub data QuestionForm is Json {
  correct: Text,
  points: QuestionPoints = 1,
  also: OtherAnswerForms? = none,
  dropped: Bool? = none,
}

pub type QuestionForms = List<QuestionForm>
  where 1 <= it.size <= max_questions, "must have 1 to 500 questions"

pub data VersionForm is Json { name: Name, questions: QuestionForms }

pub type VersionForms = List<VersionForm>
  where 2 <= it.size <= max_versions, "must have 2 to 26 versions"

// The largest exam's keys take a little over 2 MiB, or about 5 if they're indented.
pub const max_body = 8 << 20

pub data ExamForm is Json {
  name: Name,
  options: OptionCount,
  versions: VersionForms,
  bonus: Bonus = 0,
}

// Fails with a 400 that names the field at fault.
pub fn ExamForm.to_exam(self) -> Exam {
  claim if succeeds {
    result.name == @name
      and result.options == @options
      and result.bonus == @bonus
      and result.versions.size == @versions.size
      and every at, version in result.versions {
        version.name == @versions[at].name
          and version.questions.size == @versions[at].questions.size
      }
  }

  // Whichever version a student is handed, getting everything right has it detected.
  claim if succeeds {
    every own, version in result.versions {
      result.detect(version.questions.map(question => question.correct)) == :version(own)
    }
  }

  var versions = List<Version>()
  for at, form in @versions {
    field = "versions[{at}]"
    version = form.to_version(@options, field)
    for earlier in versions {
      if clash(earlier, version) is some(reason) { fail bad_field(field, reason) }
    }

    versions.push(version)
  }

  (question_count, maximum) = (versions[0].questions.size, versions[0].maximum())
  made = Exam { name: @name, options: @options, question_count, maximum, versions, bonus: @bonus }

  // If a version's perfect sheet ties, another key agrees at least as much with any sheet. This
  // goes backward so that, of two that are the same, the later one is blamed.
  for at, version in reverse made.versions {
    if made.detect(version.questions.map(question => question.correct)) != :version(at) {
      fail bad_field(
        "versions[{at}]",
        "can't be detected, as another version has all of its answers",
      )
    }
  }

  made
}

// The exam with other keys, another bonus or both. Fails with a 400 that names the field at fault.
pub fn corrected(exam: Exam, new_versions: VersionForms?, new_bonus: Bonus?) -> Exam {
  claim if succeeds {
    result.has_layout_of(exam) and result.bonus == (new_bonus else exam.bonus)
  }

  // A bonus alone is never refused, and changes nothing else.
  claim if new_versions is none { succeeds and Exam { ..result, bonus: exam.bonus } == exam }

  // It's the exam that saving these keys afresh would make, so it has passed the same checks.
  claim if succeeds and new_versions is some(keys) {
    spec form = ExamForm {
      name: exam.name,
      options: exam.options,
      versions: keys,
      bonus: result.bonus,
    }

    form.to_exam() returns afresh and afresh == result
  }

  bonus = new_bonus else exam.bonus
  versions = new_versions else return Exam { ..exam, bonus }
  if versions.size != exam.versions.size {
    fail bad_field("versions", "must have as many versions as the exam")
  }

  for at, form in versions {
    if form.name != exam.versions[at].name {
      fail bad_field("versions[{at}].name", "must stay as it is, with the versions in their order")
    }

    if form.questions.size != exam.question_count {
      fail bad_field("versions[{at}].questions", "must have as many questions as the exam")
    }
  }

  ExamForm { name: exam.name, options: exam.options, versions, bonus }.to_exam()
}

fn bad_field(field: Str, reason: error.Sentence) -> error.Error {
  error.with_field(error.bad_request(reason), field)
}

fn VersionForm.to_version(self, options: OptionCount, field: Str) -> Version {
  claim if succeeds {
    result.name == @name and result.questions.size == @questions.size
  }

  var questions = List<Question>()
  for at, form in @questions {
    questions.push(form.to_question(options, "{field}.questions[{at}]"))
  }

  if questions.all(question => question.is_dropped) {
    fail bad_field("{field}.questions", "can't all be dropped")
  }

  Version { name: @name, questions }
}

fn QuestionForm.to_question(self, options: OptionCount, field: Str) -> Question {
  correct = read_answer(@correct, options, "{field}.correct")
  var also = List<Answer>()
  for at, letters in @also else [] {
    answer = read_answer(letters, options, "{field}.also[{at}]")
    if answer == correct or also.has(answer) {
      fail bad_field("{field}.also[{at}]", "has the same letters as another of the answers")
    }

    also.push(answer)
  }

  Question { correct, points: @points, also, is_dropped: @dropped == true }
}

fn read_answer(letters: Str, options: OptionCount, field: Str) -> Answer {
  error.check_field(
    field,
    if letters.is_empty() { none } else { bubbles.from_letters(letters, options) },
    "must be one or more of the options' capital letters, each at most once",
  )
}

// Why two versions can't be in one exam.
fn clash(a: Version, b: Version) -> error.Sentence? {
  if a.name == b.name { return "has the same name as another version" }
  if a.questions.size != b.questions.size { return "must have as many questions as the others" }
  if a.maximum() != b.maximum() { return "must be worth as many points as the others" }
  none
}

pub fn version_form(version: Version) -> VersionForm {
  questions = version.questions.map(it => QuestionForm {
    correct: bubbles.to_letters(it.correct),
    points: it.points,
    also: if it.also.is_empty() { none } else { it.also.map(answer => bubbles.to_letters(answer)) },
    dropped: if it.is_dropped { true } else { none },
  })

  VersionForm { name: version.name, questions }
}

// An exam without its keys or its bonus.
pub data Summary is Json {
  id: Text,
  name: Text,
  options: Int,
  question_count: Int,
  maximum: Points,
}

pub fn summary(id: Str, exam: Exam) -> Summary {
  Summary {
    id,
    name: exam.name,
    options: exam.options,
    question_count: exam.question_count,
    maximum: exam.maximum,
  }
}
