import sim

test "a title names its own subject and no other" {
  for subject in Subject.all {
    expect Subject.all.filter(other => other.is_called(subject.title)) == [subject]
  }
}

test "a guess may be singular, plural, a synonym or a short phrase" {
  expect Subject.dogs.is_called(each("dog", " DOGS ", "Puppies", "breeds of dog"))
  expect Subject.math.is_called(each("maths", "numbers"))
}

test "a blank, a fragment or a long list is no guess" {
  expect not Subject.dogs.is_called(each("", " ", "s", "do", "dogma", "cars trees law dogs"))
}

test "reading a sample back doesn't name the subject" {
  for subject in Subject.all {
    expect subject.samples.words().list().size == 6
    for sample in subject.samples.words() { expect not subject.is_called(sample) }
  }
}

// None of these names a subject, though several have a name inside them.
const fillers = "a of the s parts things warehouse dogma carénage 猫cars İdog"
const separators = " ,.?!-/_'’7\t\u{a0}…🐘"

type FewSubjects = List<Subject> where it.size <= 6

// Draws a guess that names just these subjects, each from one to three times, among other words.
fn draw_guess(subjects: [Subject]) -> Text {
  var words = List.filled_by(Sim.below(8), _ => Text(sim.one_of(fillers.words().list())))
  for subject in subjects {
    for _ in 0..=Sim.below(3) { words.insert(Sim.below(words.size + 1), draw_name(subject)) }
  }

  var guess = ""
  for i, word in words { guess.add(draw_gap(least: min(i, 1)) + word) }
  guess + draw_gap()
}

fn draw_gap(least: Int = 0) -> Text {
  var gap = ""
  for _ in 0..least + Sim.below(2) { gap.push_char(sim.one_of(separators.char_list())) }
  gap
}

fn draw_name(subject: Subject) -> Text {
  names = "{subject.title.replace(" ", "")} {other_names(subject)}"
  name = sim.one_of(names.words().list())
  sim.one_of([Text(name), "{name}s", Text(name.trim_suffix("s")), name.upper_ascii()])
}

test "a guess is right for the subjects that it names, up to three, however it's written" (
  subjects: FewSubjects,
) {
  guess = draw_guess(subjects)
  named = Subject.all.filter(subject => subjects.has(subject))
  accepted = Subject.all.filter(subject => subject.is_called(guess))
  expect accepted == if named.size <= 3 { named } else { [] }
}
