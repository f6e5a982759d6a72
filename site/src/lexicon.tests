test "the words of the brief are in the table" {
  expect shared_words(:trees, :luggage) == ["box", "case", "key", "trunk"]
  expect shared_words(:trees, :dogs).join(" ") == "bark bay brush litter pine ring shed stick train"
  expect shared_words(:sea_life, :mail) == ["seal"]
  expect meaning("bark", :dogs) == "a sharp, loud cry"
  expect meaning("bark", :luggage) is none
}

expect normalize("\u{a0} TrUnK ") == "trunk"
expect not is_listed(each("", "trun", "trunks", "oak"), :trees)

// The claims about a crossing trust `is_listed`, so this reads the file in another way.
test "a word is listed under a subject exactly when its line in the file says so" {
  for line in source.lines() {
    (word, _) = line.cut(' ')
    listed = Subject.all.filter(subject => line.contains("| {subject.name}: "))
    expect Subject.all.filter(subject => is_listed(word, subject)) == listed
    senses = listed.map(subject => "{subject.name}: {meaning(word, subject) else ""}")
    expect line.split_text(" | ").list()[1..].sorted().join("|") == senses.sorted().join("|")
  }
}

test "only case and surrounding spaces are ignored in a word" {
  for entry in entries {
    word = entry.word
    for typed in [word, word.upper_ascii(), "\t{word} "] { expect normalize(typed) == word }
    for typed in ["{word}.", "{word} {word}", "{word[..1]} {word[1..]}", "{word}-"] {
      expect not is_listed(normalize(typed), entry.senses[0].subject)
    }
  }
}

test "the words are plain, in order, and never repeated" {
  for i, entry in entries {
    expect entry.word.size >= 3 and entry.word.bytes.all(letter => letter is 'a'..='z')
    if i > 0 { expect entries[i - 1].word < entry.word }
  }
}

test "each word has at least two subjects, each of them once" {
  for entry in entries {
    expect 2 <= entry.senses.size == Set.of(entry.senses.map(sense => sense.subject)).size
  }
}

test "no meaning gives its word away, since hints use them as riddles" {
  giveaways = entries.filter(entry => {
    entry.senses.any(sense => sense.meaning.lower_ascii().contains(entry.word))
  })

  expect giveaways.map(entry => entry.word) == []
}

test "no meaning has its subject's title in it, since a riddle may be about a hidden waterhole" {
  for entry in entries {
    for sense in entry.senses {
      title = sense.subject.title.lower_ascii().trim_prefix("the ").trim_suffix("s")
      words = unicode.split_where(sense.meaning.lower_ascii(), c => not unicode.is_letter(c))
      expect not " {words.join(" ")} ".replace("s ", " ").contains(" {title} ")
    }
  }
}

// A riddle has two of a word's meanings, and either could name the waterhole that it leads to.
test "no word in a meaning is a right guess for any subject in the same entry" {
  giveaways = entries.filter(entry => {
    meanings = entry.senses.map(sense => sense.meaning).join(" ")
    words = unicode.split_where(meanings, c => not unicode.is_letter(c))
    entry.senses.any(sense => words.any(word => sense.subject.is_called(word)))
  })

  expect giveaways.map(entry => entry.word).join(" ") == ""
}

test "no sample word is a double meaning" {
  for subject in Subject.all {
    for sample in subject.samples.words() { expect senses(sample) == [] }
  }
}
