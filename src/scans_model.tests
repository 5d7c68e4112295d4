// A plain model of which scans count, written from the rules. Its book is A^2(-A2).
import server/scenarios { CommandResult, run_command, write_file }
import ./encoding { byte_order_mark }
import ./main { with_book }
import ./scan_helpers { Subject, nameless_advice, retake_message }

type Image = a | b | c | d | e

table Remark | written: Str   | shown: Str    | ends_in_reject: Bool {
  glare      | " glare"       | "glare"       | false
  dark       | "\ttoo  dark " | "too dark"    | false
  keyword    | "\u{a0}reject" | "reject"      | true
  run_in     | " glarereject" | "glarereject" | true
  past       | " rejected"    | "rejected"    | false
  capital    | " Reject"      | "Reject"      | false
  near_name  | " a,"          | "a,"          | false
}

type Phrase = remark(Remark) | name(Image)
type Reason = List<Phrase> where it.size <= 4

fn Phrase.written(self) -> Text {
  match self {
    :remark(remark) => remark.written
    :name(image) => " {image.name}"
  }
}

fn Phrase.shown(self) -> Text {
  match self {
    :remark(remark) => remark.shown
    :name(image) => image.name
  }
}

type Step = bare(Subject) | named(Subject, Image, is_respelled: Bool) | reject(Image, Reason) | gap

fn Step.written(self) -> Text {
  match self {
    :bare(subject) => subject.label
    :named(subject, image, false) => "{subject.label} = {image.name}"
    :named(subject, image, true) => "{subject.respelled}={image.name}"
    :reject(image, reason) => "reject {image.name}{reason.map(part => part.written()).join("")}"
    :gap => ""
  }
}

fn Step.repeats(self, earlier: Step) -> Bool {
  match (self, earlier) {
    (:named(subject, image, _), :named(other, name, _)) => subject == other and image == name
    (:reject(image, _), :reject(name, _)) => image == name
    else => false
  }
}

fn is_named(steps: [Step], image: Image) -> Bool {
  steps.any(step => step is :named(_, name, _) and name == image)
}

fn is_in_use(steps: [Step], image: Image) -> Bool {
  is_named(steps, image) and not steps.any(step => step is :reject(name, _) and name == image)
}

// The names that begin the reason, or follow a word that ends in "reject".
fn slips(reason: Reason) -> List<Image> {
  var found = List<Image>(), is_cued = true
  for part in reason {
    if is_cued and part is :name(image) { found.push(image) }
    is_cued = part is :remark(remark) and remark.ends_in_reject
  }

  found
}

// `given` is what pages would print for the image. A stray has some words from its message.
data Counted { line: Int, subject: Subject, given: Text }

data Model {
  counted: List<Counted> = [],
  rejected: List<(Subject, Text)> = [],
  strays: List<(Int, Text)> = [],
  to_retake: List<Subject> = [],
}

fn Model.of(steps: [Step]) -> Model {
  has_nameless = steps.any(step => step is :bare(:front | :back | :lost | :elsewhere))
  var model = Model {}
  for at, step in steps {
    line = at + 1
    is_repeat = steps[..at].any(earlier => step.repeats(earlier))
    if is_repeat and step is not :reject(_, _) { continue }
    match step {
      :gap => {}
      :bare(:cover | :spine) => model.strays.push((line, "isn't a label"))
      :bare(subject) => model.add(Counted { line, subject, given: "line {line}" })
      :reject(image, reason) => if not is_repeat and not is_named(steps, image) {
        advice = if has_nameless { nameless_advice } else { "" }
        model.strays.push((line, "no scan has {image.name} as its name{advice}"))
      } else if slips(reason).first_where(other => is_in_use(steps, other)) is some(missed) {
        model.strays.push((line, "doesn't reject {missed.name}, so write one rejection"))
      }
      :named(subject, image, _) => {
        rejection = steps.first_where(other => other is :reject(name, _) and name == image)
        if rejection is some(:reject(_, reason)) {
          why = reason.map(part => part.shown()).join(" ")
          model.rejected.push(
            (subject, "{image.name}{if why.is_empty() { "" } else { ": " }}{why}")
          )
        } else if steps.any(
          other => other is :named(of, name, _) and name == image and of != subject
        ) {
          model.strays.push((line, "{image.name} has two labels"))
        } else {
          model.add(Counted { line, subject, given: image.name })
        }
      }
    }
  }

  for step in steps {
    if step is :named(subject, _, _)
        and subject is :cover | :spine
        and model.rejected.any(image => image.0 == subject)
        and not model.counted.any(scan => scan.subject == subject) {
      model.to_retake.push_unique(subject)
    }
  }

  model
}

fn Model.add(edit self, take scan: Counted) {
  match scan.subject {
    :lost => @strays.push((scan.line, "recorded as lost"))
    :elsewhere => @strays.push((scan.line, "isn't in the book"))
    :front | :back | :cover | :spine => @counted.push(scan)
  }
}

fn Model.status(self, page: Subject) -> Text {
  lines = @counted.filter(scan => scan.subject == page).map(scan => "{scan.line}")
  rejected = @rejected.filter(image => image.0 == page).map(image => image.1)
  if lines.size > 1 { return "{lines.size} scans (lines {lines.join(", ")})" }
  if lines.size == 1 { return "line {lines[0]}" }
  if rejected.is_empty() { "no scan" } else { "rejected ({rejected.join("; ")})" }
}

fn expect_as_modeled(steps: [Step]) {
  model = Model.of(steps)
  var requests = "", pages = ""
  for at, page in [Subject.front, :back] {
    own = model.counted.filter(scan => scan.subject == page)
    if own.size != 1 { requests.add("{page.label}  {model.status(page)}\n") }
    given: Text = if own is [only] { only.given } else { "needs rescanning" }
    pages.add("{at + 1}\t{page.label}\t{given}\n")
  }

  for scan in model.counted {
    if scan.subject is :cover | :spine { pages.add("extra\t{scan.subject.label}\t{scan.given}\n") }
  }

  with_book("A^2(-A2)", () => {
    write_file("scans", steps.map(step => step.written()).join("\n"))
    outcome = run_command("rescan book scans")
    expect outcome.stdout == requests
    is_complete = requests.is_empty() and model.strays.is_empty() and model.to_retake.is_empty()
    expect outcome.exit_code == if is_complete { 0 } else { 1 }

    messages = outcome.stderr.lines()
    expect messages.size == model.strays.size + model.to_retake.size
    expect outcome.stderr.ends_with(
      model.to_retake.map(extra => retake_message(extra.label)).join("")
    )
    for at, (line, words) in model.strays {
      expect messages[at].starts_with("gatherings: line {line}: ") and messages[at].contains(words)
      expect messages[at].contains("delete its line") == words.contains("delete its line")
    }

    expect run_command("pages book scans") == CommandResult { ..outcome, stdout: pages }

    drawn = run_command("draw book scans")
    expect (drawn.exit_code, drawn.stderr) == (0, outcome.stderr)
    expect drawn.stdout.contains("front: {model.status(:front)}  back: {model.status(:back)}\n")
  })
}

test "each command counts the scans that the model does" (steps: List<Step>) with scenarios {
  expect_as_modeled(steps)
}

type Rejections = List<(Image, Reason)> where 1 <= it.size <= 3

fn rejecting(rejections: Rejections) -> List<Step> {
  rejections.map(((image, reason)) => Step.reject(image, reason))
}

// Until something is rejected, every image counts and nothing is wrong.
fn complete_list() -> List<Step> {
  extras =
    Image.all.map(image => Step.named(if image is :a | :e { :spine } else { :cover }, image, false))
  [Step.bare(:front), :bare(:back)] + extras
}

test "rejections in a complete list match the model" (rejections: Rejections) with scenarios {
  expect_as_modeled(complete_list() + rejecting(rejections))
}

test "joining two lists never loses a rejection unnoticed" (
  first: Rejections,
  second: Rejections,
  has_mark: Bool,
) with scenarios {
  lists = [complete_list() + rejecting(first), rejecting(second)].map(
    steps => steps.map(step => step.written()).join("\n")
  )
  with_book("A^2(-A2)", () => {
    joined = lists.join(if has_mark { byte_order_mark } else { "" })
    outcome = run_command("pages book -", input: joined)
    for (image, _) in first + second {
      if outcome.stdout.contains("\t{image.name}\n") {
        expect outcome.exit_code == 1 and not outcome.stderr.is_empty()
      }
    }
  })
}
