test "the words of the brief are in the table" {
  expect shared_words(:trees, :luggage) == ["box", "case", "key", "trunk"]
  expect shared_words(:trees, :dogs).join(" ") == "bark bay brush litter pine ring shed stick train"
  expect shared_words(:sea_life, :mail) == ["seal"]
  expect meaning("bark", :dogs) == "a sharp, loud cry"
  expect meaning("bark", :luggage) is none
}

expect normalize("\u{a0} TrUnK ") == "trunk"
expect not is_listed(each("", "trun", "trunks", "oak"), :trees)

test "the words are plain, in order, and never repeated" {
  for i, entry in entries {
    expect entry.word.size >= 3 and entry.word.bytes.all(letter => letter is 'a'..='z')
    if i > 0 { expect entries[i - 1].word < entry.word }
  }
}

test "each word has at least two subjects, each of them once" {
  for entry in entries {
    expect 2 <= entry.senses.size == Set.of(entry.senses.map(sense => sense.subject)).size
  }
}

test "no meaning gives its word away, since hints use them as riddles" {
  giveaways = entries.filter(entry => {
    entry.senses.any(sense => sense.meaning.lower_ascii().contains(entry.word))
  })

  expect giveaways.map(entry => entry.word) == []
}

test "no sample word is a double meaning" {
  for subject in Subject.all {
    for sample in subject.samples.words() { expect senses(sample) == [] }
  }
}
