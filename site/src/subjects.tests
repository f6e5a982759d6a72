test "a title names its own subject and no other" {
  for subject in Subject.all {
    expect Subject.all.filter(other => other.is_called(subject.title)) == [subject]
  }
}

test "a guess may be singular, plural, a synonym or a short phrase" {
  expect Subject.dogs.is_called(each("dog", " DOGS ", "Puppies", "breeds of dog"))
  expect Subject.math.is_called(each("maths", "numbers"))
}

test "a blank, a fragment or a long list is no guess" {
  expect not Subject.dogs.is_called(each("", " ", "s", "do", "dogma", "cars trees law dogs"))
}

test "reading a sample back doesn't name the subject" {
  for subject in Subject.all {
    expect subject.samples.words().list().size == 6
    for sample in subject.samples.words() { expect not subject.is_called(sample) }
  }
}
